// What the routes have in common.
import error
import format
import json { Json }
import sql { Row }
import url
import server/http
import server/owned

// For a route that judges every mark of one student or more, which outgrows the default 250 ms of
// CPU. With a time limit, `cpu` is for each stretch between reads, even when the server is busy.
pub const long_read = http.Options { time_limit: 60s, cpu: 3s }

// Reads a list's `after` and `limit` from the query string.
pub type Paging = owned.Wanted<100>

// The library skips a query parameter that it doesn't know. A handler that takes one of these,
// ahead of its query's record, refuses any that isn't a field of that record.
pub type Only<Query> {}

const names_in<Query: http.Query>: List<Str> = format.names_of<Query, http.InQuery>()

pub Only<Query: http.Query> is http.Input {
  source = :request

  fn read(request: http.Request, _name: Str) -> Only<Query> {
    query = request.target().cut('?').1 else return Only {}
    for param in url.parse_query(query) {
      if not names_in<Query>.has(param.name) {
        fail error.with_field(error.bad_request("isn't one of this route's parameters"), param.name)
      }
    }

    Only {}
  }
}

// The reply to a request that adds a row.
pub data Added is Json, Row { id: Int }
