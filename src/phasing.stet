// Whether a layer's finds fit the phase that it was put in.
import json { Json }
import ./dating { Tally }
import ./years { Years }

pub type Problem = finds_too_late | finds_too_early
pub Problem is Json

// `type_ids` are the types that show the problem.
pub data Disagreement { problem: Problem, type_ids: List<Int> }

spec fn is_evidence(find: Tally) -> Bool { not find.intrusive and find.years is not none }

spec fn is_too_late(find: Tally, phase: Years) -> Bool {
  not find.intrusive and find.years is some(made) and made.first > phase.last
}

spec fn is_too_early(find: Tally, phase: Years) -> Bool {
  not find.intrusive and find.years is some(made) and made.last < phase.first
}

spec fn types_at_fault(finds: [Tally], phase: Years, problem: Problem) -> [Int] {
  match problem {
    :finds_too_late => finds.filter(find => is_too_late(find, phase)).map(find => find.type_id)
    :finds_too_early => finds.filter(find => is_too_early(find, phase)).map(find => find.type_id)
  }
}

// One late find is enough, since nothing is buried before it's made. Old pots linger, though, so
// early finds only count against a phase when the layer has nothing else.
pub fn disagreement(finds: [Tally], phase: Years) -> Disagreement? {
  claim (result?.problem == :finds_too_late) == finds.any(find => is_too_late(find, phase))
  claim (result?.problem == :finds_too_early)
    == (finds.any(find => is_evidence(find))
      and finds.all(find => not is_evidence(find) or is_too_early(find, phase)))

  // It names the type of each find that shows the problem, and no other, in order of id.
  claim if result is some(found) {
    found.type_ids.is_sorted()
      and is_permutation(found.type_ids, types_at_fault(finds, phase, found.problem))
  }

  var late = List<Int>(), early = List<Int>(), has_fit = false
  for find in finds {
    if find.intrusive { continue }
    made = find.years else continue
    if made.first > phase.last {
      late.push(find.type_id)
    } else if made.last < phase.first {
      early.push(find.type_id)
    } else {
      has_fit = true
    }
  }

  if not late.is_empty() {
    return Disagreement { problem: :finds_too_late, type_ids: late.sorted() }
  }

  if has_fit or early.is_empty() { return none }
  Disagreement { problem: :finds_too_early, type_ids: early.sorted() }
}

// A layer that can't have been laid down until after its phase never goes unnoticed.
pub proof fn an_impossible_phase_is_flagged(finds: [Tally], phase: Years) {
  claim if dating.earliest_date(finds) is some(year) and year > phase.last {
    disagreement(finds, phase) is not none
  }
}

// Nor is the director sent to check a layer whose pottery was all being made during its phase.
pub proof fn pottery_of_its_time_is_not_flagged(finds: [Tally], phase: Years) {
  require every find in finds {
    if find.years is some(made) { max(made.first, phase.first) <= min(made.last, phase.last) }
  }

  claim disagreement(finds, phase) is none
}

// A flag always gives the director a type to look at, and never blames one for a find that's
// undated, is already marked as intrusive, or was being made during the phase.
pub proof fn a_flag_blames_only_pottery_from_another_time(finds: [Tally], phase: Years) {
  claim if disagreement(finds, phase) is some(found) { not found.type_ids.is_empty() }
  claim if disagreement(finds, phase) is some(found) {
    every type_id in found.type_ids {
      any find in finds {
        find.type_id == type_id
          and not find.intrusive
          and find.years is some(made)
          and max(made.first, phase.first) > min(made.last, phase.last)
      }
    }
  }
}

// Intrusive and undated finds neither raise a flag nor hide one.
pub proof fn an_intrusive_or_undated_find_changes_no_flag(
  before: [Tally],
  find: Tally,
  after: [Tally],
  phase: Years,
) {
  require find.intrusive or find.years is none, before.size + after.size < 1 << 48
  claim disagreement(before + [find] + after, phase)?.problem
    == disagreement(before + after, phase)?.problem
}
