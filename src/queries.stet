// The library ignores the names in a query that a route doesn't read. This is for routes whose
// reply would then mislead.
import error
import format
import url
import server/http { Request }

// The names that a record reads from a query.
pub const names_in<T: http.Query>: List<Str> = format.names_of<T, http.InQuery>()

// Refuses the first name in the request's query that isn't `taken`.
pub fn require_only(request: Request, taken: [Str]) {
  query = request.target().cut('?').1 else return
  for param in url.parse_query(query) {
    if not taken.has(param.name) {
      fail error.with_field(
        error.bad_request("isn't a known name", code: "unknown_name"),
        param.name,
      )
    }
  }
}
