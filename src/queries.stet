// The library ignores a name in a query that the handler doesn't read, so a misspelled filter would
// give the whole list. Each caller in access.stet has such names refused here.
import error
import url
import server/http

// The names that each route's handler reads. A route that isn't listed takes none.
table names_taken(method: Str, route: Str) -> List<Text> {
  "GET" or "HEAD" | "/types" or "/phases" or "/pits" => ["after", "limit"]
  "GET" or "HEAD" | "/accounts" or "/dates/:kind"    => ["after", "limit"]
  "GET" or "HEAD" | "/layers"                        => ["after", "limit", "pit_id", "phase_id"]
  "GET" or "HEAD" | "/relations"                     => ["after", "limit", "above_id", "below_id"]
  "GET" or "HEAD" | "/finds"                         => ["after", "limit", "layer_id", "type_id"]
  "GET" or "HEAD" | "/vessels"                       => ["after", "limit", "type_id", "find_id"]
  "GET" or "HEAD" | "/tables/type-by-phase"          => ["count"]
  _               | _                                => []
}

// The refusal is worded as the library's is for an unknown field in a body.
pub fn refuse_unknown_names(request: http.Request) {
  (_, query) = request.target().cut('?')
  params = url.parse_query(query else return)
  taken = names_taken(request.method, request.route())
  unknown = params.first_where(param => not taken.has(param.name)) else return
  fail error.with_field(
    error.bad_request("isn't a known field", code: "unknown_name"),
    unknown.name,
  )
}
