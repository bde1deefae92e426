// Lemmas about the ways down from one layer to another, mostly by induction on their steps.
part of sequence

proof fn leads_to_beneath(relations: [Relation], upper: Int, lower: Int, steps: Steps) {
  require leads_down(relations, upper, lower, steps.count)
  claim is_beneath(relations, lower, upper)
}

proof fn one_step_up(relations: [Relation], upper: Int, middle: Int, lower: Int) {
  require lies_over(relations, upper, middle)
  require middle == lower or is_beneath(relations, lower, middle)
  claim is_beneath(relations, lower, upper)

  if middle == lower {
    leads_to_beneath(relations, upper, lower, Steps { count: 1 })
  } else {
    prove every steps: Steps {
      if leads_down(relations, middle, lower, steps.count) { is_beneath(relations, lower, upper) }
    } by {
      leads_to_beneath(relations, upper, lower, Steps { count: steps.count + 1 })
    }
  }
}

proof fn a_climb_misses_nothing(relations: [Relation], reached: [Int], lower: Int, upper: Int) {
  require reached.has(lower)
  require every relation in relations {
    if reached.has(relation.below_id) { reached.has(relation.above_id) }
  }

  claim if is_beneath(relations, lower, upper) { reached.has(upper) }

  prove every steps: Steps {
    if leads_down(relations, upper, lower, steps.count) { reached.has(upper) }
  } by {
    climbs(relations, reached, lower, upper, steps.count)
  }
}

proof fn climbs(relations: [Relation], reached: [Int], lower: Int, upper: Int, steps: Int) {
  require reached.has(lower)
  require every relation in relations {
    if reached.has(relation.below_id) { reached.has(relation.above_id) }
  }

  claim if leads_down(relations, upper, lower, steps) { reached.has(upper) }
  decreases steps

  if steps > 0 {
    prove every relation in relations {
      if leads_down(relations, relation.below_id, lower, steps - 1) {
        reached.has(relation.below_id)
      }
    } by {
      climbs(relations, reached, lower, relation.below_id, steps - 1)
    }
  }
}

proof fn a_year_reaches_the_top(
  relations: [Relation],
  latest: Map<Int, Dated>,
  source: Dated,
  upper: Int,
) {
  require is_carried_up(relations, latest), is_raised(relations, latest, source.layer_id, source)
  claim if is_beneath(relations, source.layer_id, upper) {
    covers(latest.get(upper), source.year, source.layer_id)
  }

  prove every steps: Steps {
    if leads_down(relations, upper, source.layer_id, steps.count) {
      covers(latest.get(upper), source.year, source.layer_id)
    }
  } by {
    rises(relations, latest, source, upper, steps.count)
  }
}

proof fn rises(
  relations: [Relation],
  latest: Map<Int, Dated>,
  source: Dated,
  upper: Int,
  steps: Int,
) {
  require is_carried_up(relations, latest), is_raised(relations, latest, source.layer_id, source)
  claim if leads_down(relations, upper, source.layer_id, steps) {
    covers(latest.get(upper), source.year, source.layer_id)
  }

  decreases steps

  if steps > 0 {
    prove every relation in relations {
      if leads_down(relations, relation.below_id, source.layer_id, steps - 1) {
        covers(latest.get(relation.below_id), source.year, source.layer_id)
      }
    } by {
      rises(relations, latest, source, relation.below_id, steps - 1)
    }
  }
}

proof fn beneath_is_transitive(relations: [Relation], lower: Int, middle: Int, upper: Int) {
  claim if is_beneath(relations, lower, middle) and is_beneath(relations, middle, upper) {
    is_beneath(relations, lower, upper)
  }

  if is_beneath(relations, lower, middle) {
    prove every steps: Steps {
      if leads_down(relations, upper, middle, steps.count) { is_beneath(relations, lower, upper) }
    } by {
      ways_join(relations, lower, middle, upper, steps.count)
    }
  }
}

proof fn ways_join(relations: [Relation], lower: Int, middle: Int, upper: Int, steps: Int) {
  require is_beneath(relations, lower, middle)
  claim if leads_down(relations, upper, middle, steps) { is_beneath(relations, lower, upper) }
  decreases steps

  if steps > 0 {
    prove every relation in relations {
      if relation.below_id == middle
          or leads_down(relations, relation.below_id, middle, steps - 1) {
        is_beneath(relations, lower, relation.above_id)
      }
    } by {
      ways_join(relations, lower, middle, relation.below_id, steps - 1)
      one_step_up(relations, relation.above_id, relation.below_id, lower)
    }
  }
}

spec fn is_at_or_beneath(relations: [Relation], lower: Int, upper: Int) -> Bool {
  lower == upper or is_beneath(relations, lower, upper)
}

// Whether there's a way down by the old relations alone, or by `new` and those on each side of it.
spec fn has_way(relations: [Relation], new: Relation, upper: Int, lower: Int) -> Bool {
  is_beneath(relations, lower, upper)
    or (is_at_or_beneath(relations, new.above_id, upper)
      and is_at_or_beneath(relations, lower, new.below_id))
}

proof fn a_new_way_takes_the_new_relation(
  relations: [Relation],
  new: Relation,
  upper: Int,
  lower: Int,
  steps: Int,
) {
  claim if leads_down(relations + [new], upper, lower, steps) {
    has_way(relations, new, upper, lower)
  }

  decreases steps

  if steps > 0 {
    a_new_way_takes_the_new_relation(relations, new, new.below_id, lower, steps - 1)
    prove every relation in relations {
      if relation.below_id == lower
          or leads_down(relations + [new], relation.below_id, lower, steps - 1) {
        has_way(relations, new, relation.above_id, lower)
      }
    } by {
      a_new_way_takes_the_new_relation(relations, new, relation.below_id, lower, steps - 1)
      if is_at_or_beneath(relations, lower, relation.below_id) {
        one_step_up(relations, relation.above_id, relation.below_id, lower)
      }
    }
  }
}

proof fn a_way_is_kept(
  before: [Relation],
  after: [Relation],
  gone: Int,
  kept: Int,
  upper: Int,
  lower: Int,
) {
  require every was in before {
    any new in after { becomes(was, new, gone, kept) }
  }

  claim if is_beneath(before, lower, upper) {
    is_beneath(after, merged_id(lower, gone, kept), merged_id(upper, gone, kept))
  }

  prove every steps: Steps {
    if leads_down(before, upper, lower, steps.count) {
      is_beneath(after, merged_id(lower, gone, kept), merged_id(upper, gone, kept))
    }
  } by {
    steps_are_kept(before, after, gone, kept, upper, lower, steps.count)
  }
}

proof fn steps_are_kept(
  before: [Relation],
  after: [Relation],
  gone: Int,
  kept: Int,
  upper: Int,
  lower: Int,
  steps: Int,
) {
  require every was in before {
    any new in after { becomes(was, new, gone, kept) }
  }

  claim if leads_down(before, upper, lower, steps) {
    is_beneath(after, merged_id(lower, gone, kept), merged_id(upper, gone, kept))
  }

  decreases steps

  if steps > 0 {
    prove every was in before {
      if was.below_id == lower or leads_down(before, was.below_id, lower, steps - 1) {
        is_beneath(after, merged_id(lower, gone, kept), merged_id(was.above_id, gone, kept))
      }
    } by {
      steps_are_kept(before, after, gone, kept, was.below_id, lower, steps - 1)
      one_step_up(
        after,
        merged_id(was.above_id, gone, kept),
        merged_id(was.below_id, gone, kept),
        merged_id(lower, gone, kept),
      )
    }
  }
}

// Whether there's an old way down, or else one to either of the merged layers and one from either.
// It's also true if one of those two is beneath one of them, which the caller rules out.
spec fn has_merged_way(before: [Relation], gone: Int, kept: Int, upper: Int, lower: Int) -> Bool {
  is_beneath(before, lower, upper)
    or (reaches_either(before, gone, kept, upper)
      and is_reached_by_either(before, gone, kept, lower)
      and (upper != kept or lower != kept))
    or (is_beneath(before, gone, gone)
      or is_beneath(before, gone, kept)
      or is_beneath(before, kept, gone)
      or is_beneath(before, kept, kept))
}

spec fn reaches_either(before: [Relation], gone: Int, kept: Int, upper: Int) -> Bool {
  upper == kept or is_beneath(before, gone, upper) or is_beneath(before, kept, upper)
}

spec fn is_reached_by_either(before: [Relation], gone: Int, kept: Int, lower: Int) -> Bool {
  lower == kept or is_beneath(before, lower, gone) or is_beneath(before, lower, kept)
}

proof fn a_merged_way_is_old_or_joins_two(
  before: [Relation],
  after: [Relation],
  gone: Int,
  kept: Int,
  upper: Int,
  lower: Int,
  steps: Int,
) {
  require every new in after {
    any was in before { becomes(was, new, gone, kept) }
  }

  claim if leads_down(after, upper, lower, steps) {
    has_merged_way(before, gone, kept, upper, lower)
  }

  decreases steps

  if steps > 0 {
    prove every was in before {
      if merged_id(was.below_id, gone, kept) == lower
          or leads_down(after, merged_id(was.below_id, gone, kept), lower, steps - 1) {
        has_merged_way(before, gone, kept, merged_id(was.above_id, gone, kept), lower)
      }
    } by {
      a_merged_way_is_old_or_joins_two(
        before,
        after,
        gone,
        kept,
        merged_id(was.below_id, gone, kept),
        lower,
        steps - 1,
      )
      one_step_up(before, was.above_id, was.below_id, was.below_id)
      beneath_is_transitive(before, lower, was.below_id, was.above_id)
    }
  }
}
