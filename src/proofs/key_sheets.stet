// Why setting the sorted entries one after another sets each of them exactly once.
part of key_sheets

spec fn follows(felt: [Felt], entries: [Entry]) -> Bool {
  felt.size == entries.size and every i, entry in entries { felt[i].gives(entry) }
}

proof fn each_is_there_once(felt: [Felt], sorted: [Entry], whole: key.Key) {
  require follows(felt, sorted), is_permutation(sorted, whole.entries)
  claim has_each_once(felt, whole.entries)

  prove every entry in whole.entries {
    felt.count(each => each.abbreviation.cells == entry.abbreviation.cells) == 1
  } by {
    prove felt.count(each => each.abbreviation.cells == entry.abbreviation.cells)
      == sorted.count(each => each.abbreviation.cells == entry.abbreviation.cells)
  }
}
