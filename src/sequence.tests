// Each pair is a layer and one that it lies over.
fn of_pairs(pairs: [(Int, Int)]) -> List<Relation> {
  pairs.map(((above_id, below_id)) => Relation { above_id, below_id })
}

fn closed_loop(pairs: [(Int, Int)], above_id: Int, below_id: Int) -> List<Int>? {
  loop_closed_by(of_pairs(pairs), Relation { above_id, below_id })
}

test "a loop is named from its upper layer downward, by the shortest way" {
  expect closed_loop([], 1, 1) == [1]
  expect closed_loop([(2, 1)], 1, 2) == [1, 2]
  expect closed_loop([(2, 1), (3, 2), (4, 3)], 1, 4) == [1, 4, 3, 2]
  expect closed_loop([(2, 1), (3, 2), (4, 3), (4, 2)], 1, 4) == [1, 4, 2]
}

test "a relation that's implied, or that joins two routes, closes no loop" {
  expect closed_loop([], 1, 2) is none
  expect closed_loop([(3, 2), (2, 1)], 3, 1) is none
  expect closed_loop([(4, 2), (4, 3), (2, 1), (3, 1)], 2, 3) is none
}

type LayerId = Int where 1 <= it <= 7

// The fewest relations that lead down from one layer to another, which is 0 for the same layer.
fn distance(pairs: [(Int, Int)], from: Int, to: Int) -> Int? {
  var level: List<Int> = [from]
  for steps in 0..=pairs.size {
    if level.has(to) { return steps }
    level = pairs.filter(pair => level.has(pair.0)).map(pair => pair.1)
  }

  none
}

test "just the relations that would close a loop are found to" (tried: [(LayerId, LayerId); 20]) {
  var pairs = List<(Int, Int)>()
  for (above, below) in tried {
    found = closed_loop(pairs, above, below)
    expect found.map(layers => layers.size - 1) == distance(pairs, below, above)
    if found is none { pairs.push((above, below)) }
  }
}
