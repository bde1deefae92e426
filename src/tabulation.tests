import ./years { Years }

const phases: List<PhaseHeading> = [
  PhaseHeading { id: 8, name: "Settlement" },
  PhaseHeading { id: 3, name: "Tenancy" },
]

const types: List<TypeHeading> = [
  TypeHeading { id: 5, name: "Delft", first_year: 1600, last_year: 1802 },
  TypeHeading { id: 2, name: "Colonoware", first_year: none, last_year: none },
]

test "a vessel counts once in a phase's cell, and an undated one is in every total" {
  bowl = Piece { vessel_id: 1, type_id: 5, years: Years { first: 1600, last: 1802 } }
  (mug, jar) = (Piece { ..bowl, vessel_id: 2 }, Piece { vessel_id: 3, type_id: 2, years: none })
  var pieces = Map<Int?, List<Piece>>()
  pieces[3] = [bowl, jar, mug, bowl, jar]
  pieces[none] = [bowl]

  table = of_vessels(phases, types, pieces)
  expect table.rows.map(row => (copy row.counts, row.total)) == [([0, 2, 1], 2), ([0, 1, 0], 1)]
  expect table.columns.map(column => column.figures.value.all.value.total) == [0, 3, 1]
    and table.total == 3
  expect table.columns[1].figures.value.all.value.mean_date == 1701.0
}
