// What the routes have in common.
import json { Json }
import sql { Row }
import unicode
import server/owned

// Reads a list's `after` and `limit` from the query string.
pub type Paging = owned.Wanted<100>

pub type Name = Text
  where it.char_count() <= 100 and not unicode.trim(it).is_empty(),
    "must have 1 to 100 characters, and not be blank"

// Names that differ only in case, in width, in invisible characters or in the spaces around them
// have the same key.
pub fn name_key(name: Str) -> Text {
  var visible = ""
  for character in name.chars {
    if not unicode.is_default_ignorable(character) { visible.push_char(character) }
  }

  unicode.name_key(unicode.nfkc(visible))
}

expect name_key(" Silk ") == name_key("silk")
expect name_key("ｳｰﾙ") == name_key("ウール")
expect name_key("\u{FEFF} si\u{AD}lk\u{200B}") == name_key("silk")
expect name_key("raw silk") != name_key("silk")

// The reply to a request that adds a row.
pub data Added is Json, Row { id: Int }
