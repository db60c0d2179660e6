// Saves a graph's files as one folder.
import file_trees
import io
import system
import ./svg

pub data File { name: Text, contents: Text }

pub data ForeignFolder {}

pub ForeignFolder is Shown {
  fn text(self) -> Text {
    "it holds files that aren't part of a graph; name a new folder"
  }
}

pub const guide_name = "guide.txt"
pub const guide_heading = "Tactile graph"

pub fn sheet_name(index: Int) -> Text { "sheet-{index + 1}.svg" }
pub fn key_name(index: Int) -> Text { "key-{index + 1}.svg" }

pub fn sheet_title(index: Int, count: Int) -> Text { "Sheet {index + 1} of {count}" }
pub fn key_title(index: Int) -> Text { "Key {index + 1}" }

// The whole folder is replaced in one step. A sheet that was left from an earlier run would have
// other axes, and nothing about it would say so.
pub fn save(folder: Path, files: [File]) {
  claim before file_trees.save_tree_with(_, _, _) { may_replace(folder) returned true }

  if not may_replace(folder) { fail ForeignFolder {} }
  options = system.TreeOptions {
    max_total_bytes: files.sum(file => file.contents.size),
    mode: 0o666,
    replace_target: true,
  }

  file_trees.save_tree_with(folder, options, (edit tree) => {
    for file in files { tree.add_file(file.name, add => add(file.contents)) }
  })
}

// Whether the folder is missing or empty, or holds an earlier graph and nothing else.
fn may_replace(folder: Path) -> Bool {
  names = io.list_names(folder) catch io.Error { reason: :missing, .. } { List<Text>() }
  names.is_empty() or (names.has(sheet_name(0)) and names.all(name => is_ours(folder, name)))
}

// A name isn't enough, since other programs save sheets too. The file has to begin as this program
// begins the file of that name.
fn is_ours(folder: Path, name: Str) -> Bool {
  if name == guide_name { return text_of(folder, name).starts_with(guide_heading) }
  if number_in(name, "sheet-") is some(number) {
    return svg.title_of(text_of(folder, name)) is some(title)
      and title.starts_with("Sheet {number} of ")
  }

  number = number_in(name, "key-") else return false
  svg.title_of(text_of(folder, name)) == "Key {number}"
}

// A folder or a pipe has no text. If the file is gone, another run has just replaced the folder.
fn text_of(folder: Path, name: Str) -> Text {
  path: Path = "{folder}/{name}"
  stat = io.stat(path) else fail io.error(folder, :busy)
  if stat.kind is :file { io.read(path).utf8_lossy() } else { "" }
}

fn number_in(name: Str, prefix: Str) -> Str? { name.strip_prefix(prefix)?.strip_suffix(".svg") }
