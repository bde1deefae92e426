// When two transactions conflict, the database has one start again, and among many long ones the
// same one can lose for seconds on end. So those wait in line here, before they begin. This only
// saves time, and no rule about the records rests on it: each copy of the server has its own lines.
import error
import server/http { Order }
import server/slots
import ./access { Bearer }

pub data InLine { max_body: Size }

pub InLine is Order<Bearer> {
  fn answer(
    self,
    edit arrived: http.Arrived<Bearer>,
    steps: http.OrderSteps<Bearer>,
  ) -> http.Response {
    usual = http.UsualOrder {}
    place = place_of(edit arrived) else return usual.answer(edit arrived, steps)

    // A slow sender mustn't hold up the line. A bad body is refused later, in the usual order.
    arrived.read_body(steps, @max_body) catch _ {}
    slots.run_when_free_by_size(place.line, place.width, line_width, 30s, () => {
      usual.answer(edit arrived, steps)
    }) else fail error.new(503)
  }
}

const line_width = 4

// A new relation and a merge each read every relation. The first is quick, so a few may go abreast.
table Place    | line: Str   | width: Size {
  new_relation | "relations" | 1
  layer_going  | "relations" | line_width
  vessel       | "vessels"   | line_width
}

// None if the request needn't wait. A stranger never does.
fn place_of(edit arrived: http.Arrived<Bearer>) -> Place? {
  (method, path) = (arrived.request().method, arrived.request().path)

  // No handler reads a delete's body, so if `answer` did, one that's too large would go unrefused.
  if method == "DELETE" and arrived.request().has_body() { return none }

  route = try arrived.routes_at(path).first_where(found => found.writes and found.method == method)
  _ = try arrived.caller()
  match (route.method, arrived.pattern(route)) {
    ("POST", "/relations") => :new_relation
    (_, "/vessels" | "/vessels/:id") => :vessel

    // A delete holds its layer while it looks for relations, so it could deadlock with a merge.
    ("POST", "/layers/:id/merge") | ("DELETE", "/layers/:id") => {
      (_, id) = arrived.values(route)[0]
      if access.is_slow_to_remove(try id.to_int()) { :layer_going } else { none }
    }
    else => none
  }
}
