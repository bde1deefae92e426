// Whether a layer's finds fit the phase that it was put in.
import json { Json }
import ./dating { Tally }
import ./years { Years }

pub type Problem = finds_too_late | finds_too_early
pub Problem is Json

// `type_ids` are the types that show the problem.
pub data Disagreement { problem: Problem, type_ids: List<Int> }

spec fn is_evidence(find: Tally) -> Bool { not find.intrusive and find.years is not none }

spec fn is_too_late(find: Tally, phase: Years) -> Bool {
  not find.intrusive and find.years is some(made) and made.first > phase.last
}

spec fn is_too_early(find: Tally, phase: Years) -> Bool {
  not find.intrusive and find.years is some(made) and made.last < phase.first
}

// One late find is enough, since nothing is buried before it's made. Old pots linger, though, so
// early finds only count against a phase when the layer has nothing else.
pub fn disagreement(finds: [Tally], phase: Years) -> Disagreement? {
  claim (result?.problem == :finds_too_late) == finds.any(find => is_too_late(find, phase))
  claim (result?.problem == :finds_too_early)
    == (finds.any(find => is_evidence(find))
      and finds.all(find => not is_evidence(find) or is_too_early(find, phase)))

  var late = List<Int>(), early = List<Int>(), has_fit = false
  for find in finds {
    if find.intrusive { continue }
    made = find.years else continue
    if made.first > phase.last {
      late.push(find.type_id)
    } else if made.last < phase.first {
      early.push(find.type_id)
    } else {
      has_fit = true
    }
  }

  if not late.is_empty() {
    return Disagreement { problem: :finds_too_late, type_ids: late.sorted() }
  }

  if has_fit or early.is_empty() { return none }
  Disagreement { problem: :finds_too_early, type_ids: early.sorted() }
}

// A layer that can't have been laid down until after its phase never goes unnoticed.
pub proof fn an_impossible_phase_is_flagged(finds: [Tally], phase: Years) {
  claim if dating.earliest_date(finds) is some(year) and year > phase.last {
    disagreement(finds, phase) is not none
  }
}

// Nor is the director sent to check a layer whose pottery was all being made during its phase.
pub proof fn pottery_of_its_time_is_not_flagged(finds: [Tally], phase: Years) {
  require every find in finds {
    if find.years is some(made) { max(made.first, phase.first) <= min(made.last, phase.last) }
  }

  claim disagreement(finds, phase) is none
}
