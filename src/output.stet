// Saves a graph's files as one folder.
import file_trees
import io
import system

pub data File { name: Text, contents: Text }

pub data ForeignFolder {}

pub ForeignFolder is Shown {
  fn text(self) -> Text {
    "it holds files that aren't part of a graph; name a new folder"
  }
}

pub const guide_name = "guide.txt"

pub fn sheet_name(index: Int) -> Text { "sheet-{index + 1}.svg" }
pub fn key_name(index: Int) -> Text { "key-{index + 1}.svg" }

// The whole folder is replaced in one step. A sheet that was left from an earlier run would have
// other axes, and nothing about it would say so.
pub fn save(folder: Path, files: [File]) {
  claim before file_trees.save_tree_with(_, _, _) { may_replace returned true }

  names = io.list_names(folder) catch io.Error { reason: :missing, .. } { List<Text>() }
  if not may_replace(names) { fail ForeignFolder {} }
  options = system.TreeOptions {
    max_total_bytes: files.sum(file => file.contents.size),
    mode: 0o666,
    replace_target: true,
  }

  file_trees.save_tree_with(folder, options, (edit tree) => {
    for file in files { tree.add_file(file.name, add => add(file.contents)) }
  })
}

// Whether a folder with these names is empty, or holds an earlier graph and nothing else.
fn may_replace(names: [Text]) -> Bool {
  names.is_empty() or (names.has(sheet_name(0)) and names.all(name => is_ours(name)))
}

fn is_ours(name: Str) -> Bool {
  name == guide_name or is_numbered(name, "sheet-") or is_numbered(name, "key-")
}

fn is_numbered(name: Str, prefix: Str) -> Bool {
  name.strip_prefix(prefix)?.strip_suffix(".svg")?.parse_digits(10) is not none
}

expect may_replace([]) and may_replace(["sheet-1.svg", "sheet-12.svg"])
expect not may_replace(["sheet-1.svg", "sheet-old.svg"]) and not may_replace(["sheet-2.svg"])
