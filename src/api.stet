// What the routes have in common.
import json { Json }
import sql { Row }
import unicode
import server/owned

// Reads a list's `after` and `limit` from the query string.
pub type Paging = owned.Wanted<100>

pub type Name = Text
  where it.char_count() <= 100 and not unicode.trim(it).is_empty(),
    "must have 1 to 100 characters, and not be blank"

// The reply to a request that adds a row.
pub data Added is Json, Row { id: Int }
