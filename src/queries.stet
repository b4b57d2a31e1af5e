// The library skips a query's unknown names. This refuses them, for a route that mustn't go ahead
// with part of its request ignored.
import error
import url
import server/http { Request }

// Fails with 400 if the query has a name that isn't `allowed`. The first is the error's field.
pub fn refuse_other_names(request: Request, allowed: [Str], reason: Literal) {
  query = request.target().cut('?').1 else return
  if url.parse_query(query).first_where(param => not allowed.has(param.name)) is some(other) {
    fail error.with_field(error.bad_request("{reason}"), other.name)
  }
}
