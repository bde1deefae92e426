fn made(first: Year, last: Year, count: Count, intrusive: Bool = false) -> Tally {
  Tally { type_id: 1, years: Years { first, last }, count, intrusive }
}

fn undated(count: Count) -> Tally { Tally { type_id: 2, years: none, count } }

test earliest_date {
  []                                 => none
  [undated(9)]                       => none
  [made(1830, 1900, 1, true)]        => none
  [made(1762, 1820, 1), made(1600, 1802, 90)] => 1762
  [made(1762, 1820, 1), made(1830, 1900, 9, true)] => 1762
  [made(-1200, -500, 1), undated(9)] => -1200
}

fn mean_of(tallies: [Tally]) -> MeanDate? { summarize(tallies).mean_date }

test mean_of {
  []                                         => none
  [undated(9)]                               => none
  [made(1775, 1830, 4)]                      => 1802.5
  [made(1762, 1820, 30), made(1600, 1802, 10)] => 1768.5
  [made(1700, 1700, 2), made(1701, 1701, 1)] => 1700.3
  [made(1700, 1700, 1), made(1700, 1701, 1)] => 1700.3  // a tie, at 1700.25
  [made(-501, -500, 1), made(-500, -500, 1)] => -500.2
  [made(1700, 1700, 1), made(1900, 1900, 1, true)] => 1800.0
}

expect summarize([made(1762, 1820, 3), undated(500)])
  == Summary { total: 503, dated: 3, mean_date: 1791.0 }

test "a vessel counts once, even if its pieces aren't next to each other" {
  plate = Piece { vessel_id: 1, type_id: 1, years: Years { first: 1762, last: 1820 } }
  jar = Piece { vessel_id: 2, type_id: 2, years: none }
  expect tally_vessels([plate, jar, plate]) == [made(1762, 1820, 1), undated(1)]
  expect tally_vessels([]).is_empty()
}

test "a vessel counts once without intrusions unless all of its pieces are intrusive" {
  plate = Piece { vessel_id: 1, type_id: 1, years: Years { first: 1762, last: 1820 } }
  marks = [each(false, true), each(false, true), each(false, true)]
  figures = by_vessels(marks.map(intrusive => Piece { ..plate, intrusive }))

  once = Summary { total: 1, dated: 1, mean_date: 1791.0 }
  nothing = Summary { total: 0, dated: 0, mean_date: none }
  expect figures.all.value == once
  expect figures.without_intrusive == if marks.has(false) { once } else { nothing }
}
