// Each pair is a layer and one that it lies over.
fn of_pairs(pairs: [(Int, Int)]) -> List<Relation> {
  pairs.map(((above_id, below_id)) => Relation { above_id, below_id })
}

fn closed_loop(pairs: [(Int, Int)], above_id: Int, below_id: Int) -> List<Int>? {
  loop_closed_by(of_pairs(pairs), Relation { above_id, below_id })
}

test "a loop is named from its upper layer downward, by the shortest way" {
  expect closed_loop([], 1, 1) == [1]
  expect closed_loop([(2, 1)], 1, 2) == [1, 2]
  expect closed_loop([(2, 1), (3, 2), (4, 3)], 1, 4) == [1, 4, 3, 2]
  expect closed_loop([(2, 1), (3, 2), (4, 3), (4, 2)], 1, 4) == [1, 4, 2]
}

test "a relation that's implied, or that joins two routes, closes no loop" {
  expect closed_loop([], 1, 2) is none
  expect closed_loop([(3, 2), (2, 1)], 3, 1) is none
  expect closed_loop([(4, 2), (4, 3), (2, 1), (3, 1)], 2, 3) is none
}

type LayerId = Int where 1 <= it <= 7

// The fewest relations that lead down from one layer to another, which is 0 for the same layer.
fn distance(pairs: [(Int, Int)], from: Int, to: Int) -> Int? {
  var level: List<Int> = [from]
  for steps in 0..=pairs.size {
    if level.has(to) { return steps }
    level = pairs.filter(pair => level.has(pair.0)).map(pair => pair.1)
  }

  none
}

test "just the relations that would close a loop are found to" (tried: [(LayerId, LayerId); 20]) {
  var pairs = List<(Int, Int)>()
  for (above, below) in tried {
    found = closed_loop(pairs, above, below)
    expect found.map(layers => layers.size - 1) == distance(pairs, below, above)
    if found is none { pairs.push((above, below)) }
  }
}

fn merge_loop(pairs: [(Int, Int)], gone: Int, kept: Int) -> List<Int>? {
  loop_closed_by_merge(of_pairs(pairs), gone, kept)
}

test merge_loop {
  [], 1, 2                               => none
  [(2, 1)], 1, 2                         => none
  [(2, 1)], 2, 1                         => none
  [(4, 2), (4, 3), (2, 1), (3, 1)], 2, 3 => none
  [(3, 2), (2, 1)], 3, 1                 => [3, 2, 1]
  [(3, 2), (2, 1)], 1, 3                 => [3, 2, 1]
  [(3, 2), (2, 1), (3, 1)], 1, 3         => [3, 2, 1]
  [(4, 3), (3, 2), (2, 1), (4, 2)], 4, 1 => [4, 2, 1]
}

test "just the merges that would close a loop are found to" (
  tried: [(LayerId, LayerId); 12],
  gone: LayerId,
) {
  var pairs = List<(Int, Int)>()
  for (above, below) in tried {
    if distance(pairs, below, above) is none { pairs.push((above, below)) }
  }

  for kept in 1..=7 {
    if kept == gone { continue }
    merged = pairs
      .map(((a, b)) => (if a == gone { kept } else { a }, if b == gone { kept } else { b }))
      .filter(((above, below)) => above != below)
    shortest = merged
      .filter(((above, _)) => above == kept)
      .filter_map(((_, below)) => distance(merged, below, kept))
      .min()
    found = merge_loop(pairs, gone, kept)
    expect found.map(layers => layers.size - 2) == shortest
    if found is some(layers) {
      for at in 1..layers.size { expect pairs.has((layers[at - 1], layers[at])) }
    }
  }
}

fn date_and_source(layers: [Int], pairs: [(Int, Int)], dates: [(Int, Year)]) -> (Int, Int)? {
  own = Map.of_pairs(dates)
  dated = try date_of(layers, own, latest_beneath(of_pairs(pairs), own))
  (dated.year, dated.layer_id)
}

test date_and_source {
  [], [], []                                       => none
  [1], [(2, 1)], [(2, 1775)]                       => none
  [1], [(2, 1)], [(1, 1600), (2, 1775)]            => (1600, 1)
  [3], [(3, 2), (2, 1)], [(1, 1775), (3, 1600)]    => (1775, 1)
  [3], [(3, 2), (2, 1)], [(1, -20_000)]            => (-20_000, 1)
  [3], [(3, 2), (2, 1)], [(1, 1775), (3, 1775)]    => (1775, 3)
  [3], [(3, 2), (2, 1)], [(2, 1775), (1, 1775)]    => (1775, 1)
  [3], [(3, 1), (1, 2)], [(2, 1775), (1, 1775)]    => (1775, 1)
  [4, 3], [(3, 1)], [(1, 1775), (3, 1600), (4, 1775)] => (1775, 4)
  [4, 3], [(4, 3), (3, 1)], [(1, 1775), (4, 1775), (3, 1775)] => (1775, 3)
  [3, 4], [(3, 2), (4, 1)], [(2, 1775), (1, 1775)] => (1775, 1)
}

type Decade = Int where 0 <= it < 3

test "a date by sequence is the best of all that can be reached" (
  tried: [(LayerId, LayerId); 10],
  decades: [Decade?; 7],
  deposit: [LayerId; 2],
) {
  var pairs = List<(Int, Int)>()
  for (above, below) in tried {
    if distance(pairs, below, above) is none { pairs.push((above, below)) }
  }

  layers = deposit.map(id => Int(id))
  reached = List
    .filled_by(7, at => at + 1)
    .filter(id => layers.any(from => distance(pairs, from, id) is not none))
  expect with_all_beneath(of_pairs(pairs), layers) == Set.of(reached)

  var dates = List<(Int, Year)>()
  for at, decade in decades { dates.push((at + 1, 1760 + 10 * (decade else continue))) }
  best = dates
    .filter(((id, _)) => reached.has(id))
    .min_by(((id, year)) => (-year, not layers.has(id), id))
  expect date_and_source(layers, pairs, dates) == best.map(((id, year)) => (Int(year), id))
}
