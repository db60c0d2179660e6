// Keeps the labels of a graph unambiguous. They're compared in braille, since that's what is read,
// and a table may give two characters the same dots.
import unicode
import ./braille { Phrase }

pub data Entry { abbreviation: Phrase, meaning: Phrase }

// `spelled_out` has the names that are short enough to be their own labels.
pub type Key { pub readonly spelled_out: List<Phrase>, pub readonly entries: List<Entry> = [] }
  claim every entry in @entries {
    @entries.count(other => other.abbreviation.cells == entry.abbreviation.cells) == 1
  }
  claim every entry in @entries {
    every name in @spelled_out { name.cells != entry.abbreviation.cells }
  }

// Whether a reader who looks up this label finds one entry, and it gives this name.
pub spec fn Key.explains(self, label: Phrase, name: Phrase) -> Bool {
  @entries.count(entry => entry.abbreviation.cells == label.cells) == 1
    and @entries.any(entry => entry.abbreviation == label and entry.meaning == name)
}

pub data OutOfAbbreviations { name: Text }

pub OutOfAbbreviations is Shown {
  fn text(self) -> Text {
    "the braille table has too few small letters to abbreviate \"{@name}\""
  }
}

// Gives an entry to each name that has more than `max_cells`, which is the second of each pair.
// `letters` are those that an abbreviation may use.
pub fn Key.new(names: [(Phrase, Int)], letters: [Phrase]) -> Key {
  claim if succeeds {
    every pair in names {
      if pair.0.cells.size <= pair.1 { result.spelled_out.has(pair.0) }
    }
  }

  var key = Key {
    spelled_out: names
      .filter(((name, max_cells)) => name.cells.size <= max_cells)
      .map(((name, _)) => name),
  }

  for (name, max_cells) in names {
    if name.cells.size <= max_cells or key.entries.any(entry => entry.meaning == name) { continue }
    abbreviation = key.abbreviate(name, max_cells, letters)
      else fail OutOfAbbreviations { name: name.print }
    key.entries.push(Entry { abbreviation, meaning: name })
  }

  key
}

// What to print for one of the names that the key was made with.
pub fn Key.label_for(self, name: Phrase, max_cells: Int) -> Phrase {
  claim if name.cells.size <= max_cells { result == name } else { @explains(result, name) }

  if name.cells.size <= max_cells { return name }
  entry =
    @entries.first_where(each => each.meaning == name) else panic("the key was made with this name")
  entry.abbreviation
}

// The entries in the order in which a reader would look them up.
pub fn Key.in_order(self) -> List<Entry> {
  claim is_permutation(result, @entries)

  @entries.sorted_by(entry => entry.abbreviation.print[..])
}

fn Key.is_free(self, label: Phrase) -> Bool {
  @spelled_out.all(name => name.cells != label.cells)
    and @entries.all(entry => entry.abbreviation.cells != label.cells)
}

// Prefers two letters that recall the name. Failing that, it counts: aa, ab and so on, then aaa.
fn Key.abbreviate(self, name: Phrase, max_cells: Int, letters: [Phrase]) -> Phrase? {
  claim if result is some(label) { @is_free(label) }

  for label in reminders(name, letters) {
    if @is_free(label) { return label }
  }

  var labels = copy letters
  for _ in 2..=max_cells {
    labels = labels.flat_map(start => letters.map(letter => start.followed_by(letter)))
    for label in labels {
      if @is_free(label) { return label }
    }
  }

  none
}

// The name's first letter, followed by the initial of a later word or else by any later letter.
fn reminders(name: Phrase, letters: [Phrase]) -> List<Phrase> {
  small = unicode.lower(name.print)
  words = small.words().map(word => letters_of(word, letters)).filter(word => not word.is_empty())
  if words.is_empty() { return [] }
  seconds = words[1..].map(word => word[0]) + words.flat_map(word => copy word[1..])
  seconds.map(second => words[0][0].followed_by(second))
}

fn letters_of(word: Str, letters: [Phrase]) -> List<Phrase> {
  word.char_list().flat_map(character => letters.filter(letter => letter.print == "{character}"))
}
