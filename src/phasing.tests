import ./years { Year }

fn made(first: Year, last: Year, intrusive: Bool = false) -> Tally {
  Tally { type_id: first, years: Years { first, last }, count: 1, intrusive }
}

const undated = Tally { type_id: 0, years: none, count: 1 }

fn in_1740_to_1780(finds: [Tally]) -> Disagreement? {
  disagreement(finds, Years { first: 1740, last: 1780 })
}

fn late(take type_ids: List<Int>) -> Disagreement? {
  Disagreement { problem: :finds_too_late, type_ids }
}

fn early(take type_ids: List<Int>) -> Disagreement? {
  Disagreement { problem: :finds_too_early, type_ids }
}

test in_1740_to_1780 {
  []                                         => none
  [undated]                                  => none
  [made(1780, 1830)]                         => none
  [made(1781, 1830)]                         => late([1781])
  [made(1781, 1830, true)]                   => none
  [made(1820, 1900), made(1762, 1820), made(1781, 1830)] => late([1781, 1820])
  [made(1600, 1700), made(1820, 1900)]       => late([1820])
  [made(1600, 1740)]                         => none
  [made(1600, 1739), undated]                => early([1600])
  [made(1600, 1739), made(1762, 1820)]       => none
  [made(1600, 1739), made(1762, 1820, true)] => early([1600])
}
