// The order of the layers in the ground. A dig may be thousands of layers deep, with many routes
// down, so nothing here recurses, and each search passes through a layer only once.
import json { Json }
import sql { Row }

// One layer lies over another.
pub data Relation { above_id: Int, below_id: Int }
pub Relation is Json
pub Relation is Row

// The layers that lie directly over each one.
fn overlying(relations: [Relation]) -> Map<Int, List<Int>> {
  var over = Map<Int, List<Int>>()
  for relation in relations {
    over.get_or_insert(relation.below_id, []).push(relation.above_id)
  }

  over
}

// The layers of the shortest loop that `new` would close, from its upper layer downward. The last
// of them lies over the first.
pub fn loop_closed_by(relations: [Relation], new: Relation) -> List<Int>? {
  over = overlying(relations)

  // Climb from the upper layer, and note the way back down from each layer that's reached.
  var reached: List<Int> = [new.above_id], step_down = Map<Int, Int>(), at = 0
  while at < reached.size {
    layer = reached[at]
    if layer == new.below_id { return loop_through(step_down, new) }
    for above in over.get(layer) else [] {
      if above == new.above_id or step_down.has(above) { continue }
      step_down[above] = layer
      reached.push(above)
    }

    at += 1
  }

  none
}

fn loop_through(step_down: Map<Int, Int>, new: Relation) -> List<Int> {
  var layers: List<Int> = [new.above_id], next = new.below_id
  while next != new.above_id {
    layers.push(next)
    next = step_down[next]
  }

  layers
}
