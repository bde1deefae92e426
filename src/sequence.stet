// The order of the layers in the ground. A dig may be thousands of layers deep, with many routes
// down, so no code here recurses, and each search passes through a layer only once.
part sequence_lemmas

import graph
import json { Json }
import sql { Row }
import ./years { Year }

// One layer lies over another.
pub data Relation { above_id: Int, below_id: Int }
pub Relation is Json
pub Relation is Row

spec fn lies_over(relations: [Relation], upper: Int, lower: Int) -> Bool {
  any relation in relations { relation.above_id == upper and relation.below_id == lower }
}

spec data Steps { count: Int }

// Whether one or more relations, and at most `steps`, lead down from `upper` to `lower`.
spec fn leads_down(relations: [Relation], upper: Int, lower: Int, steps: Int) -> Bool {
  decreases steps

  steps > 0 and any relation in relations {
    relation.above_id == upper
      and (relation.below_id == lower or leads_down(relations, relation.below_id, lower, steps - 1))
  }
}

pub spec fn is_beneath(relations: [Relation], lower: Int, upper: Int) -> Bool {
  any steps: Steps { leads_down(relations, upper, lower, steps.count) }
}

// The layers that lie directly over each one.
fn overlying(relations: [Relation]) -> Map<Int, List<Int>> {
  claim every relation in relations {
    result.get(relation.below_id) is some(layers) and layers.has(relation.above_id)
  }

  claim every lower, layers in result {
    every upper in layers { lies_over(relations, upper, lower) }
  }

  var over = Map<Int, List<Int>>()
  for relation in relations {
    over.get_or_insert(relation.below_id, []).push(relation.above_id)
  }

  over
}

// The layers of the shortest loop that `new` would close, from its upper layer downward. The last
// of them lies over the first.
pub fn loop_closed_by(relations: [Relation], new: Relation) -> List<Int>? {
  claim (result is not none)
    == (new.above_id == new.below_id or is_beneath(relations, new.above_id, new.below_id))

  over = overlying(relations)

  // Climb from the upper layer, and note the way back down from each layer that's reached.
  var reached: List<Int> = [new.above_id], step_down = Map<Int, Int>(), at = 0
  while at < reached.size {
    invariant every id in reached {
      id == new.above_id or is_beneath(relations, new.above_id, id)
    }

    invariant not reached[..at].has(new.below_id)
    invariant every relation in relations {
      if reached[..at].has(relation.below_id) { reached.has(relation.above_id) }
    }

    layer = reached[at]
    if layer == new.below_id { return loop_through(step_down, new) }
    aboves = over.get(layer) else []
    for done, above in aboves {
      invariant every id: Int { reached.has(id) == (id == new.above_id or step_down.has(id)) }
      invariant every id in aboves[..done] { reached.has(id) }

      if above == new.above_id or step_down.has(above) { continue }
      proof one_step_up(relations, above, layer, new.above_id)
      step_down[above] = layer
      reached.push(above)
    }

    at += 1
  }

  proof a_climb_misses_nothing(relations, reached, new.above_id, new.below_id)
  none
}

fn loop_through(step_down: Map<Int, Int>, new: Relation) -> List<Int> {
  var layers: List<Int> = [new.above_id], next = new.below_id
  while next != new.above_id {
    layers.push(next)
    next = step_down[next]
  }

  layers
}

fn Relation.joins(self, one: Int, other: Int) -> Bool {
  (@above_id == one and @below_id == other) or (@above_id == other and @below_id == one)
}

// The relations that aren't between these two layers.
spec fn apart_from(relations: [Relation], gone: Int, kept: Int) -> [Relation] {
  relations.filter(relation => not relation.joins(gone, kept))
}

// The shortest way down from one of two layers to the other that has more layers between them, with
// both its ends. Merging the two would make it a loop. A relation between the two is just dropped.
pub fn loop_closed_by_merge(relations: [Relation], gone: Int, kept: Int) -> List<Int>? {
  require gone != kept
  claim (result is not none)
    == (is_beneath(apart_from(relations, gone, kept), kept, gone)
      or is_beneath(apart_from(relations, gone, kept), gone, kept))

  others = relations.filter(relation => not relation.joins(gone, kept))
  way_down(others, gone, kept) else way_down(others, kept, gone)
}

fn way_down(relations: [Relation], upper: Int, lower: Int) -> List<Int>? {
  layers = try loop_closed_by(relations, Relation { above_id: lower, below_id: upper })
  layers[1..] + [lower]
}

// These layers, and all those beneath them.
pub fn with_all_beneath(relations: [Relation], layers: [Int]) -> Set<Int> {
  under = relations.group_by(relation => relation.above_id)
  graph.reachable(layers, layer => (under.get(layer) else []).map(relation => relation.below_id))
}

// A year, and the layer that it comes from.
pub data Dated { year: Year, layer_id: Int }
pub Dated is Row

// The later year wins, and in a tie, the lower id.
fn Dated.beats(self, rival: Dated?) -> Bool {
  other = rival else return true
  @year > other.year or (@year == other.year and @layer_id < other.layer_id)
}

// Whether `found` is later than this layer's year, or else as late and from no higher an id.
spec fn covers(found: Dated?, year: Int, layer_id: Int) -> Bool {
  found is some(best) and (best.year > year or (best.year == year and best.layer_id <= layer_id))
}

// Given a year for some of the layers, finds the latest of those that are beneath each layer. A
// layer with none beneath it has no entry.
pub fn latest_beneath(relations: [Relation], year_of: Map<Int, Year>) -> Map<Int, Dated> {
  // Each answer is the year of a layer beneath, and no layer beneath has a better one.
  claim every upper, found in result {
    year_of.get(found.layer_id) == found.year and is_beneath(relations, found.layer_id, upper)
  }

  claim every upper: Int {
    every lower, year in year_of {
      if is_beneath(relations, lower, upper) { covers(result.get(upper), year, lower) }
    }
  }

  over = overlying(relations)
  var latest = Map<Int, Dated>()

  // Any order gives the same answer, but if the best go first, no layer is passed through twice.
  sources = year_of
    .map((layer_id, year) => Dated { year, layer_id })
    .sorted_by(dated => (-dated.year, dated.layer_id))
  prove every source in sources { year_of.get(source.layer_id) == source.year }
  for at, source in sources {
    // What a layer has, the layers over it have too, so a later climb can stop there.
    invariant is_carried_up(relations, latest)
    invariant every earlier in sources[..at] {
      is_raised(relations, latest, earlier.layer_id, earlier)
    }

    carry_up(relations, over, source, edit latest)
  }

  prove every upper: Int {
    every lower, year in year_of {
      if is_beneath(relations, lower, upper) { covers(latest.get(upper), year, lower) }
    }
  } by {
    a_year_reaches_the_top(relations, latest, Dated { year, layer_id: lower }, upper)
  }

  latest
}

// Whether each layer that's directly over `layer` has `dated`, or better.
spec fn is_raised(
  relations: [Relation],
  latest: Map<Int, Dated>,
  layer: Int,
  dated: Dated,
) -> Bool {
  every relation in relations {
    if relation.below_id == layer {
      covers(latest.get(relation.above_id), dated.year, dated.layer_id)
    }
  }
}

spec fn is_carried_up(relations: [Relation], latest: Map<Int, Dated>) -> Bool {
  every layer, found in latest { is_raised(relations, latest, layer, found) }
}

// Climbs from a layer with its year, until it meets years that beat it.
fn carry_up(
  relations: [Relation],
  over: Map<Int, List<Int>>,
  source: Dated,
  edit latest: Map<Int, Dated>,
) {
  proved require every relation in relations {
    over.get(relation.below_id) is some(layers) and layers.has(relation.above_id)
  }

  proved require every lower, layers in over {
    every upper in layers { lies_over(relations, upper, lower) }
  }

  proved require is_carried_up(relations, latest)
  claim is_carried_up(relations, latest)
  claim is_raised(relations, latest, source.layer_id, source)
  claim every layer, found in old latest { covers(latest.get(layer), found.year, found.layer_id) }
  claim every layer, found in latest {
    (old latest).get(layer) == found
      or (found == source and is_beneath(relations, source.layer_id, layer))
  }

  var pending: List<Int> = [source.layer_id]
  while pending.pop() is some(layer) {
    invariant every id in pending {
      id == source.layer_id or is_beneath(relations, source.layer_id, id)
    }

    invariant every id, found in latest {
      (found == source and pending.has(id)) or is_raised(relations, latest, id, found)
    }

    invariant pending.has(source.layer_id) or is_raised(relations, latest, source.layer_id, source)

    aboves = over.get(layer) else []
    for done, above in aboves {
      invariant every id in pending {
        id == source.layer_id or is_beneath(relations, source.layer_id, id)
      }

      invariant every id, found in latest {
        (found == source and (id == layer or pending.has(id)))
          or is_raised(relations, latest, id, found)
      }

      invariant layer == source.layer_id
        or pending.has(source.layer_id)
        or is_raised(relations, latest, source.layer_id, source)
      invariant every id, found in old latest { covers(latest.get(id), found.year, found.layer_id) }
      invariant every id, found in latest {
        (old latest).get(id) == found
          or (found == source and is_beneath(relations, source.layer_id, id))
      }

      invariant every id in aboves[..done] { covers(latest.get(id), source.year, source.layer_id) }

      if not source.beats(latest.get(above)) { continue }
      proof one_step_up(relations, above, layer, source.layer_id)
      latest[above] = source
      pending.push(above)
    }
  }
}

// The date by sequence of the deposit that these layers make up. `dates` has each layer's own
// earliest date, and `beneath` is the `latest_beneath` of those.
pub fn date_of(layers: [Int], dates: Map<Int, Year>, beneath: Map<Int, Dated>) -> Dated? {
  // It's one of the layers' own dates, or one from beneath that's later than all of those.
  claim if result is some(found) {
    (layers.has(found.layer_id) and dates.get(found.layer_id) == found.year)
      or (layers.any(id => beneath.get(id) == found)
        and layers.all(id => not (dates.get(id) is some(year) and year >= found.year)))
  }

  claim every id in layers {
    if dates.get(id) is some(year) { covers(result, year, id) }
  }

  // Only one of the layers' own dates wins a tie against a lower id from beneath.
  claim every id in layers {
    if beneath.get(id) is some(below) {
      covers(result, below.year, below.layer_id)
        or (result is some(found) and found.year == below.year and layers.has(found.layer_id))
    }
  }

  var own: Dated? = none, deeper: Dated? = none
  for at, layer_id in layers {
    invariant if own is some(found) {
      layers.has(found.layer_id) and dates.get(found.layer_id) == found.year
    }

    invariant if deeper is some(found) { layers.any(id => beneath.get(id) == found) }
    invariant every id in layers[..at] {
      if dates.get(id) is some(year) { covers(own, year, id) }
    }

    invariant every id in layers[..at] {
      if beneath.get(id) is some(below) { covers(deeper, below.year, below.layer_id) }
    }

    if dates.get(layer_id) is some(year) and Dated { year, layer_id }.beats(own) {
      own = Dated { year, layer_id }
    }

    if beneath.get(layer_id) is some(below) and below.beats(deeper) { deeper = below }
  }

  if own is some(mine) and deeper is some(below) and below.year > mine.year { return deeper }
  own else deeper
}

// The harms that the rules above have to prevent.

pub spec fn has_no_loop(relations: [Relation]) -> Bool {
  every layer: Int { not is_beneath(relations, layer, layer) }
}

pub proof fn an_accepted_relation_puts_no_layer_beneath_itself(
  relations: [Relation],
  new: Relation,
) {
  require has_no_loop(relations), loop_closed_by(relations, new) is none
  claim has_no_loop(relations + [new])

  prove every layer: Int { not is_beneath(relations + [new], layer, layer) } by {
    prove every steps: Steps { not leads_down(relations + [new], layer, layer, steps.count) } by {
      a_new_way_takes_the_new_relation(relations, new, layer, layer, steps.count)
      beneath_is_transitive(relations, new.above_id, layer, new.below_id)
    }
  }
}

spec fn merged_id(layer: Int, gone: Int, kept: Int) -> Int {
  if layer == gone { kept } else { layer }
}

spec fn becomes(before: Relation, after: Relation, gone: Int, kept: Int) -> Bool {
  after.above_id == merged_id(before.above_id, gone, kept)
    and after.below_id == merged_id(before.below_id, gone, kept)
}

// Whether `after` has the relations of `before` with `kept` in place of `gone`, apart from any that
// would then put a layer directly over itself. Their order and any repeats make no difference.
pub spec fn is_merged(before: [Relation], after: [Relation], gone: Int, kept: Int) -> Bool {
  (every new in after {
    new.above_id != new.below_id and any was in before { becomes(was, new, gone, kept) }
  })
    and every was in before {
      merged_id(was.above_id, gone, kept) == merged_id(was.below_id, gone, kept)
        or any new in after { becomes(was, new, gone, kept) }
    }
}

pub proof fn a_merge_is_refused_just_when_it_would_put_a_layer_beneath_itself(
  before: [Relation],
  after: [Relation],
  gone: Int,
  kept: Int,
) {
  require gone != kept, has_no_loop(before), is_merged(before, after, gone, kept)
  claim if loop_closed_by_merge(before, gone, kept) returns found {
    has_no_loop(after) == (found is none)
  }

  spec others = apart_from(before, gone, kept)
  prove every relation in others { relation.above_id != relation.below_id } by {
    one_step_up(before, relation.above_id, relation.below_id, relation.below_id)
  }

  if is_beneath(others, kept, gone) or is_beneath(others, gone, kept) {
    a_way_is_kept(others, after, gone, kept, gone, kept)
    a_way_is_kept(others, after, gone, kept, kept, gone)

    // Both ends of the way down become the kept layer.
    prove is_beneath(after, kept, kept)
  } else {
    // Merging a layer with itself changes no id, so each way by `others` is one by `before`.
    prove every layer: Int { not is_beneath(others, layer, layer) } by {
      a_way_is_kept(others, before, kept, kept, layer, layer)
    }

    prove every layer: Int { not is_beneath(after, layer, layer) } by {
      prove every steps: Steps { not leads_down(after, layer, layer, steps.count) } by {
        a_merged_way_is_old_or_joins_two(others, after, gone, kept, layer, layer, steps.count)
        beneath_is_transitive(others, gone, layer, gone)
      }
    }
  }
}

// The layer that gives the date may be in another pit or phase, or far below.
pub proof fn no_deposit_is_older_than_its_layers_or_those_beneath(
  relations: [Relation],
  dates: Map<Int, Year>,
  layers: [Int],
) {
  claim every id, year in dates {
    if layers.any(own => own == id or is_beneath(relations, id, own)) {
      date_of(layers, dates, latest_beneath(relations, dates)) is some(found) and found.year >= year
    }
  }
}

// Whatever is found in `upper`, or taken out of it, the date of `lower` and its source stay the
// same.
pub proof fn no_layer_dates_one_beneath_it(
  relations: [Relation],
  before: Map<Int, Year>,
  after: Map<Int, Year>,
  upper: Int,
  lower: Int,
) {
  require has_no_loop(relations), is_beneath(relations, lower, upper)
  require every id: Int { id == upper or after.get(id) == before.get(id) }
  claim date_of([lower], after, latest_beneath(relations, after))
    == date_of([lower], before, latest_beneath(relations, before))

  beneath_is_transitive(relations, upper, lower, upper)
  prove latest_beneath(relations, after).get(lower) == latest_beneath(relations, before).get(lower)
}
