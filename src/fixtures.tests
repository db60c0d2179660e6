// Values that the tests of several modules share.
import ./braille_table { Table }

pub const ueb_text: Str = embed "../tables/ueb.txt"

pub fn ueb() -> Table { braille_table.parse(ueb_text) }
