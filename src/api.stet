// What the routes have in common.
import error
import format
import json { Json }
import sql { Row }
import unicode
import url
import server/http
import server/owned

// For a route that judges every mark of one student or more, which outgrows the default 250 ms of
// CPU. With a time limit, `cpu` is for each stretch between reads, even when the server is busy.
pub const long_read = http.Options { time_limit: 60s, cpu: 3s }

// Reads a list's `after` and `limit` from the query string.
pub type Paging = owned.Wanted<100>

// The library skips a query parameter that it doesn't know. A handler that takes one of these,
// ahead of its query's record, refuses any that isn't a field of that record.
pub type Only<Query> {}

const names_in<Query: http.Query>: List<Str> = format.names_of<Query, http.InQuery>()

pub Only<Query: http.Query> is http.Input {
  source = :request

  fn read(request: http.Request, _name: Str) -> Only<Query> {
    query = request.target().cut('?').1 else return Only {}
    for param in url.parse_query(query) {
      if not names_in<Query>.has(param.name) {
        fail error.with_field(error.bad_request("isn't one of this route's parameters"), param.name)
      }
    }

    Only {}
  }
}

// This is for requests. A saved name is read as Text, since it may have been let in by an older
// rule.
pub type Name = Text
  where it.char_count() <= 100 and not name_key(it).is_empty(),
    "must have 1 to 100 characters, and not be blank"

// Names that differ only in case, in width, in spaces or in invisible characters have the same key.
// Keys are saved, so a change to this needs a migration.
pub fn name_key(name: Str) -> Text {
  var visible = ""
  for character in unicode.nfkd(name).chars {
    if is_visible(character) { visible.push_char(character) }
  }

  unicode.name_key(visible)
}

const braille_blank = '\u{2800}'

fn is_visible(character: Char) -> Bool {
  not character.is_space()
    and unicode.category(character) is not :control | :format
    and not unicode.is_default_ignorable(character)
    and character != braille_blank
}

expect name_key(" Silk ") == name_key("silk")
expect name_key("ｳｰﾙ") == name_key("ウール")
expect name_key("\u{FEFF} si\u{AD}lk\u{200B}") == name_key("silk")
expect name_key("raw silk") != name_key("silk")

// A table's unique key isn't enough, since an entry that an earlier version saved may still have
// that version's key. So this goes by the names themselves.
pub fn refuse_taken_name(name: Str, others: [Text]) {
  key = name_key(name)
  if others.any(other => name_key(other) == key) { fail error.conflict("it already exists") }
}

// The reply to a request that adds a row.
pub data Added is Json, Row { id: Int }
