// The order of the layers in the ground. A dig may be thousands of layers deep, with many routes
// down, so nothing here recurses, and each search passes through a layer only once.
import graph
import json { Json }
import sql { Row }
import ./years { Year }

// One layer lies over another.
pub data Relation { above_id: Int, below_id: Int }
pub Relation is Json
pub Relation is Row

// The layers that lie directly over each one.
fn overlying(relations: [Relation]) -> Map<Int, List<Int>> {
  var over = Map<Int, List<Int>>()
  for relation in relations {
    over.get_or_insert(relation.below_id, []).push(relation.above_id)
  }

  over
}

// The layers of the shortest loop that `new` would close, from its upper layer downward. The last
// of them lies over the first.
pub fn loop_closed_by(relations: [Relation], new: Relation) -> List<Int>? {
  over = overlying(relations)

  // Climb from the upper layer, and note the way back down from each layer that's reached.
  var reached: List<Int> = [new.above_id], step_down = Map<Int, Int>(), at = 0
  while at < reached.size {
    layer = reached[at]
    if layer == new.below_id { return loop_through(step_down, new) }
    for above in over.get(layer) else [] {
      if above == new.above_id or step_down.has(above) { continue }
      step_down[above] = layer
      reached.push(above)
    }

    at += 1
  }

  none
}

fn loop_through(step_down: Map<Int, Int>, new: Relation) -> List<Int> {
  var layers: List<Int> = [new.above_id], next = new.below_id
  while next != new.above_id {
    layers.push(next)
    next = step_down[next]
  }

  layers
}

// These layers, and all those beneath them.
pub fn with_all_beneath(relations: [Relation], layers: [Int]) -> Set<Int> {
  under = relations.group_by(relation => relation.above_id)
  graph.reachable(layers, layer => (under.get(layer) else []).map(relation => relation.below_id))
}

// A year, and the layer that it comes from.
pub data Dated { year: Year, layer_id: Int }
pub Dated is Row

// The later year wins, and in a tie, the lower id.
fn Dated.beats(self, rival: Dated?) -> Bool {
  other = rival else return true
  @year > other.year or (@year == other.year and @layer_id < other.layer_id)
}

// Given a year for some of the layers, finds the latest of those that are beneath each layer. A
// layer with none beneath it has no entry.
pub fn latest_beneath(relations: [Relation], year_of: Map<Int, Year>) -> Map<Int, Dated> {
  over = overlying(relations)
  var latest = Map<Int, Dated>()

  // Each year climbs until it meets one that beats it. The best go first, so none is overtaken.
  sources = year_of.map((layer_id, year) => Dated { year, layer_id })
  for source in sources.sorted_by(dated => (-dated.year, dated.layer_id)) {
    var pending: List<Int> = [source.layer_id]
    while pending.pop() is some(layer) {
      for above in over.get(layer) else [] {
        if not source.beats(latest.get(above)) { continue }
        latest[above] = source
        pending.push(above)
      }
    }
  }

  latest
}

// The date by sequence of the deposit that these layers make up. `dates` has each layer's own
// earliest date, and `beneath` is the `latest_beneath` of those.
pub fn date_of(layers: [Int], dates: Map<Int, Year>, beneath: Map<Int, Dated>) -> Dated? {
  var own: Dated? = none, deeper: Dated? = none
  for layer_id in layers {
    if dates.get(layer_id) is some(year) and Dated { year, layer_id }.beats(own) {
      own = Dated { year, layer_id }
    }

    if beneath.get(layer_id) is some(below) and below.beats(deeper) { deeper = below }
  }

  if own is some(mine) and deeper is some(below) and below.year > mine.year { return deeper }
  own else deeper
}
