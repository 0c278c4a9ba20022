// How lists are asked for, and sent in pages.
import format
import json { Json }
import server/http
import ./inputs

pub type PageSize = Int where 1 <= it <= 200

// `from` is the `next` of the page before.
pub data PageQuery is http.Query { from: Text = "", limit: PageSize = 50 }

// `next` is null on the last page.
pub data Page<T> { items: List<T>, next: Text? }
pub Page<T: Json> is Json { writes_null = true }

// Refuses a parameter that isn't a field of the list's query. The library would skip it, and a list
// that wasn't filtered would pass for one that was.
pub fn check_names<Query: http.Query>(request: http.Request) {
  known = format.names_of<Query, http.InQuery>() catch _ { panic("a query is a record") }
  inputs.check_parameters(request, known)
}
