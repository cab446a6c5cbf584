// The query and the reply that every list shares.
import error
import format
import json { Json }
import url
import server/http

pub type PageSize = Int where 1 <= it <= 1000

pub data Wanted is http.Query { cursor: Text = "", limit: PageSize = 100 }

// Fails if the request has a parameter that a T doesn't. The server library skips those, so a
// misspelt filter would list everything.
pub fn refuse_unknown<T: http.Query>(request: http.Request, _wanted: T) {
  known = format.names_of<T, http.InQuery>() catch _ { panic("a query is a record") }
  (_, query) = request.target().cut('?')
  for parameter in url.parse_query(query else "") {
    if not known.has(parameter.name) {
      fail error.with_field(error.bad_request("this list has no such parameter"), parameter.name)
    }
  }
}

// `next` is the following page's cursor, or null on the last page.
pub data Page<T> { items: List<T>, next: Text? }
pub Page<T: Json> is Json { writes_null = true }
