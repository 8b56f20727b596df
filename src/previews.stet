// The query string of a route that reads the next request.
import error
import url
import server/http
import ./access { Scope }
import ./dates { StorableDate }

// `?through=` leaves later entries out of the next request. The date is private, so that no route
// can use it without having the rest of its query checked.
pub type Preview { through: StorableDate? }
pub Preview is http.Query { null_is_none = false }

// Fails with 400 for any parameter but `through` and the route's `others`, or a misspelled date
// would give the whole case. Otherwise it returns which entries to read.
pub fn Preview.check_query(self, request: http.Request, others: [Str] = []) -> Scope {
  (_, query) = request.target().cut('?')
  for parameter in url.parse_query(query else "") {
    if parameter.name != "through" and not others.has(parameter.name) {
      fail error.with_field(error.bad_request("isn't a parameter of this route"), parameter.name)
    }
  }

  :next_request(@through)
}
