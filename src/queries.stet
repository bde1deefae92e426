// What each route reads from its query. The library ignores any other name, so a misspelled filter
// would give the whole list. Each caller in access.stet has such names refused here.
import error
import format
import url
import server/http
import ./paging { Paging }
import ./tabulation { Unit }

pub data LayerFilter is http.Query { pit_id: Int?, phase_id: Int? }
pub data RelationFilter is http.Query { above_id: Int?, below_id: Int? }
pub data FindFilter is http.Query { layer_id: Int?, type_id: Int? }
pub data VesselFilter is http.Query { type_id: Int?, find_id: Int? }
pub data TableOptions is http.Query { count: Unit = :fragments }

const names<Q: http.Query>: List<Str> = format.names_of<Q, http.InQuery>()

// The library doesn't say which records a route's handler takes, so this does. A route that isn't
// listed takes none.
table names_taken(method: Str, route: Str) -> List<Str> {
  "GET" or "HEAD" | "/types" or "/phases" or "/pits" => names<Paging>
  "GET" or "HEAD" | "/accounts" or "/dates/:kind"    => names<Paging>
  "GET" or "HEAD" | "/layers"                        => names<Paging> + names<LayerFilter>
  "GET" or "HEAD" | "/relations"                     => names<Paging> + names<RelationFilter>
  "GET" or "HEAD" | "/finds"                         => names<Paging> + names<FindFilter>
  "GET" or "HEAD" | "/vessels"                       => names<Paging> + names<VesselFilter>
  "GET" or "HEAD" | "/tables/type-by-phase"          => names<TableOptions>
  _               | _                                => []
}

// The refusal is worded as the library's is for an unknown field in a body.
pub fn refuse_unknown_names(request: http.Request) {
  (_, query) = request.target().cut('?')
  params = url.parse_query(query else return)
  taken = names_taken(request.method, request.route())
  unknown = params.first_where(param => not taken.has(param.name)) else return
  fail error.with_field(
    error.bad_request("isn't a known field", code: "unknown_name"),
    unknown.name,
  )
}
