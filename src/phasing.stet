// Whether a layer's finds, and the layers beneath it, fit the phase that it was put in.
import json { Json }
import ./dating { Tally }
import ./sequence { Dated }
import ./years { Years }

pub type Problem = finds_too_late | finds_too_early | over_later_finds | over_later_phase
pub Problem is Json

// `type_ids` are the types that show the problem, and `below_id` is the layer beneath that does.
pub data Disagreement { problem: Problem, type_ids: List<Int>, below_id: Int? = none }

spec fn is_evidence(find: Tally) -> Bool { not find.intrusive and find.years is not none }

spec fn is_too_late(find: Tally, phase: Years) -> Bool {
  not find.intrusive and find.years is some(made) and made.first > phase.last
}

spec fn is_too_early(find: Tally, phase: Years) -> Bool {
  not find.intrusive and find.years is some(made) and made.last < phase.first
}

spec fn types_at_fault(finds: [Tally], phase: Years, problem: Problem) -> [Int] {
  match problem {
    :finds_too_late | :over_later_finds =>
      finds.filter(find => is_too_late(find, phase)).map(find => find.type_id)
    :finds_too_early => finds.filter(find => is_too_early(find, phase)).map(find => find.type_id)
    :over_later_phase => []
  }
}

// One late find is enough, since nothing is buried before it's made. Old pots linger, though, so
// early finds only count against a phase when the layer has nothing else.
pub fn disagreement(finds: [Tally], phase: Years) -> Disagreement? {
  claim (result?.problem == :finds_too_late) == finds.any(find => is_too_late(find, phase))
  claim (result?.problem == :finds_too_early)
    == (finds.any(find => is_evidence(find))
      and finds.all(find => not is_evidence(find) or is_too_early(find, phase)))

  claim if result is some(found) {
    found.problem is :finds_too_late | :finds_too_early and found.below_id is none
  }

  // It names the type of each find that shows the problem, and no other, in order of id.
  claim if result is some(found) {
    found.type_ids.is_sorted()
      and is_permutation(found.type_ids, types_at_fault(finds, phase, found.problem))
  }

  var late = List<Int>(), early = List<Int>(), has_fit = false
  for find in finds {
    if find.intrusive { continue }
    made = find.years else continue
    if made.first > phase.last {
      late.push(find.type_id)
    } else if made.last < phase.first {
      early.push(find.type_id)
    } else {
      has_fit = true
    }
  }

  if not late.is_empty() {
    return Disagreement { problem: :finds_too_late, type_ids: late.sorted() }
  }

  if has_fit or early.is_empty() { return none }
  Disagreement { problem: :finds_too_early, type_ids: early.sorted() }
}

// `finds` are those of a layer beneath. They count against the phase if they'd be too late for it
// in the layer itself.
pub fn over_later_finds(below_id: Int, finds: [Tally], phase: Years) -> Disagreement? {
  claim (result is not none) == (dating.earliest_date(finds) is some(year) and year > phase.last)
  claim if result is some(found) {
    found.problem == :over_later_finds
      and found.below_id == below_id
      and found.type_ids.is_sorted()
      and is_permutation(found.type_ids, types_at_fault(finds, phase, :over_later_finds))
  }

  found = try disagreement(finds, phase)
  if found.problem != :finds_too_late { return none }
  Disagreement { problem: :over_later_finds, type_ids: found.type_ids, below_id }
}

// `start` is the first year of the phase of a layer beneath.
pub fn over_later_phase(start: Dated, phase: Years) -> Disagreement? {
  claim (result is not none) == (start.year > phase.last)
  claim if result is some(found) {
    found.problem == :over_later_phase
      and found.below_id == start.layer_id
      and found.type_ids.is_empty()
  }

  if start.year <= phase.last { return none }
  Disagreement { problem: :over_later_phase, type_ids: [], below_id: start.layer_id }
}

// A layer that can't have been laid down until after its phase never goes unnoticed.
pub proof fn an_impossible_phase_is_flagged(finds: [Tally], phase: Years) {
  claim if dating.earliest_date(finds) is some(year) and year > phase.last {
    disagreement(finds, phase) is not none
  }
}

// Nor is the director sent to check a layer whose pottery was all being made during its phase.
pub proof fn pottery_of_its_time_is_not_flagged(finds: [Tally], phase: Years) {
  require every find in finds {
    if find.years is some(made) { max(made.first, phase.first) <= min(made.last, phase.last) }
  }

  claim disagreement(finds, phase) is none
}

// A flag always gives the director a type to look at, and never blames one for a find that's
// undated, is already marked as intrusive, or was being made during the phase.
pub proof fn a_flag_blames_only_pottery_from_another_time(finds: [Tally], phase: Years) {
  claim if disagreement(finds, phase) is some(found) { not found.type_ids.is_empty() }
  claim if disagreement(finds, phase) is some(found) {
    every type_id in found.type_ids {
      any find in finds {
        find.type_id == type_id
          and not find.intrusive
          and find.years is some(made)
          and max(made.first, phase.first) > min(made.last, phase.last)
      }
    }
  }
}

// Intrusive and undated finds neither raise a flag nor hide one.
pub proof fn an_intrusive_or_undated_find_changes_no_flag(
  before: [Tally],
  find: Tally,
  after: [Tally],
  phase: Years,
) {
  require find.intrusive or find.years is none, before.size + after.size < 1 << 48
  claim disagreement(before + [find] + after, phase)?.problem
    == disagreement(before + after, phase)?.problem
}

// Nor do they raise or hide one in a layer that's over them.
pub proof fn an_intrusive_or_undated_find_changes_no_flag_above(
  before: [Tally],
  find: Tally,
  after: [Tally],
  below_id: Int,
  phase: Years,
) {
  require find.intrusive or find.years is none, before.size + after.size < 1 << 48
  claim over_later_finds(below_id, before + [find] + after, phase)?.problem
    == over_later_finds(below_id, before + after, phase)?.problem
}
