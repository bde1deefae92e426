// What keeps writers apart.
//
// The records are kept right by the database's constraints, and by serializable transactions, which
// main.stet asks for. When two of those conflict, the database has one start again. That can be
// slow in two ways, and the safeguards below are there so that a write still takes under 2 seconds.
//
// Two writes that lock rows in opposite orders deadlock, which costs a second. Locks prevent that.
// They're in the database, so they hold for every copy of the server.
// - `take_vessel_turn` is for two writes to vessels.
// - `lock_finds_and_read_types` is for a write to a vessel, and one to a find that's in it.
// - `lock_layers` is for two layers that are merged into each other.
// - The trigger `lock_names` in database.stet is for two records that trade names.
//
// Among many long writes, the same one can start again for seconds on end. Lines prevent that, by
// having those writes wait before their transactions begin. Each copy of the server has its own.
// - One line is for writes to vessels.
// - The other is for new relations, and for removing a layer that `is_slow_to_remove`.
//
// So vessels need both. A write that waits for the turn has already begun its transaction, so it
// starts again once the one ahead commits, and may lose its place each time. The line keeps them in
// order, but only the turn keeps two servers from deadlocking.
import error
import server/db { Tx }
import server/http { Order }
import server/row
import server/slots
import ./access { Cataloger }
import ./sign_in { Bearer }

// ## Locks

// Vessels and their pieces are written by one transaction at a time. access.stet asks for this
// before it gives out either table to change.
pub check VesselTurn {}

// This updates a row where it could just lock it, so that a transaction that had to wait starts
// again at once, and not after it has written up to 1,000 pieces.
pub fn take_vessel_turn(cataloger: Cataloger, edit tx: Tx) -> VesselTurn {
  tx.execute("update {access.vessel_turns(cataloger)} set taken = taken + 1")
  VesselTurn {}
}

// Deleting or retyping a find locks it and then its pieces, so a vessel's finds have to be locked
// before any piece is written. Returns the type of each of them that exists.
pub fn lock_finds_and_read_types(cataloger: Cataloger, edit tx: Tx, ids: [Int]) -> List<Int> {
  finds = access.finds_to_change(cataloger)
  tx.all<Int>("select type_id from {finds} where id = any({ids}) for key share")
}

// The lower id is locked first, whichever way round the two are merged. A plain `for update` would
// also hold up a new relation of either layer, and could deadlock with it.
pub fn lock_layers(cataloger: Cataloger, edit tx: Tx, one: Int, other: Int) {
  layers = access.layers_to_change(cataloger)
  _ = tx.all<Int>(
    "select id from {layers} where id in ({one}, {other}) order by id for no key update"
  )
}

// ## Lines

pub data InLine { max_body: Size }

pub InLine is Order<Bearer> {
  fn answer(
    self,
    edit arrived: http.Arrived<Bearer>,
    steps: http.OrderSteps<Bearer>,
  ) -> http.Response {
    usual = http.UsualOrder {}
    place = place_of(edit arrived) else return usual.answer(edit arrived, steps)

    // A slow sender mustn't hold up the line. A bad body is refused later, in the usual order.
    arrived.read_body(steps, @max_body) catch _ {}
    slots.run_when_free_by_size(place.line, place.width, line_width, 30s, () => {
      usual.answer(edit arrived, steps)
    }) else fail error.new(503)
  }
}

const line_width = 4

// A new relation and a merge each read every relation. The first is quick, so a few may go abreast.
table Place    | line: Str   | width: Size {
  new_relation | "relations" | 1
  layer_going  | "relations" | line_width
  vessel       | "vessels"   | line_width
}

// None if the request needn't wait. A stranger never does.
fn place_of(edit arrived: http.Arrived<Bearer>) -> Place? {
  (method, path) = (arrived.request().method, arrived.request().path)

  // No handler reads a delete's body, so if `answer` did, one that's too large would go unrefused.
  if method == "DELETE" and arrived.request().has_body() { return none }

  route = try arrived.routes_at(path).first_where(found => found.writes and found.method == method)
  bearer = try arrived.caller()
  match (route.method, arrived.pattern(route)) {
    ("POST", "/relations") => :new_relation
    (_, "/vessels" | "/vessels/:id") => :vessel

    // A delete holds its layer while it looks for relations, so it could deadlock with a merge.
    ("POST", "/layers/:id/merge") | ("DELETE", "/layers/:id") => {
      (_, id) = arrived.values(route)[0]
      if is_slow_to_remove(bearer, try id.to_int()) { :layer_going } else { none }
    }
    else => none
  }
}

// A merge that moves no more finds than this is quick enough to start again.
const most_finds_without_waiting = 100

// Whether a layer is in a relation, or has many finds.
fn is_slow_to_remove(bearer: Bearer, layer_id: Int) -> Bool {
  (relations, finds) = access.relations_and_finds(bearer)
  row.required(db.one<Bool>("""
    select exists (select from {relations} where {layer_id} in (above_id, below_id))
      or exists (select from {finds} where layer_id = {layer_id} offset {most_finds_without_waiting})
    """))
}
