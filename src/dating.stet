// How counts of pottery become dates.
import format
import json { Json }
import ./years { Year, Years }

pub type Count = Size where it >= 1

// Some fragments or vessels of one type, and the years in which that was made, if they're known.
pub data Tally { type_id: Int, years: Years?, count: Count, intrusive: Bool = false }

// A year, to the nearest tenth.
pub type MeanDate = Decimal(1)

pub data Summary {
  total: Int,
  dated: Int,  // how many of those the mean date rests on
  mean_date: MeanDate?,
}

pub Summary is Json { writes_null = true }

// The earliest that a deposit with these finds could have been laid down, its terminus post quem.
pub fn earliest_date(finds: [Tally]) -> Year? {
  // No find that belongs there was first made after it, and one was first made in that year.
  claim every find in finds {
    if not find.intrusive and find.years is some(made) {
      result is some(year) and made.first <= year
    }
  }

  claim if result is some(year) {
    any find in finds {
      not find.intrusive and find.years is some(made) and made.first == year
    }
  }

  var latest: Year? = none
  for find in finds {
    if find.intrusive { continue }
    made = find.years else continue
    latest = max(made.first, latest else made.first)
  }

  latest
}

spec fn dated_count(tallies: [Tally]) -> Int {
  tallies.sum(tally => if tally.years is none { 0 } else { tally.count })
}

// The sum of each type's middle year times its count. A middle year may end in .5, so it's in
// tenths.
spec fn weighted_tenths(tallies: [Tally]) -> Int {
  tallies.sum(tally => if tally.years is some(made) {
    tally.count * 5 * (made.first + made.last)
  } else {
    0
  })
}

pub fn summarize(tallies: [Tally]) -> Summary {
  claim result.total == tallies.sum(tally => tally.count)
  claim result.dated == dated_count(tallies)
  claim (result.mean_date is none) == tallies.all(tally => tally.years is none)

  // It's the nearest tenth to the exact mean, and the later one in a tie.
  claim if result.mean_date is some(mean) {
    (2 * mean.units - 1) * result.dated
      <= 2 * weighted_tenths(tallies)
      < (2 * mean.units + 1) * result.dated
  }

  var total = 0, dated = 0, tenths = i128(0)
  for tally in tallies {
    total += tally.count
    made = tally.years else continue
    dated += tally.count
    tenths += i128(tally.count) * 5 * (made.first + made.last)
  }

  if dated == 0 { return Summary { total, dated, mean_date: none } }
  rounded = (2 * tenths + dated).floor_div(2 * i128(dated))
  Summary { total, dated, mean_date: MeanDate.units(Int(rounded)) }
}

// The part of a vessel that came from one find.
pub data Piece { vessel_id: Int, type_id: Int, years: Years?, intrusive: Bool = false }

// How many different vessels the pieces came from. Each is counted at its first piece.
pub spec fn vessel_count(pieces: [Piece]) -> Int {
  last = pieces.last() else return 0
  earlier = pieces[..pieces.size - 1]
  vessel_count(earlier) + if has_vessel(earlier, last.vessel_id) { 0 } else { 1 }
}

// The same, for the vessels of one type.
pub spec fn vessels_of_type(pieces: [Piece], type_id: Int) -> Int {
  last = pieces.last() else return 0
  earlier = pieces[..pieces.size - 1]
  is_counted = last.type_id == type_id and not has_vessel(earlier, last.vessel_id)
  vessels_of_type(earlier, type_id) + if is_counted { 1 } else { 0 }
}

spec fn has_vessel(pieces: [Piece], vessel_id: Int) -> Bool {
  pieces.any(piece => piece.vessel_id == vessel_id)
}

pub spec fn count_of_type(tallies: [Tally], type_id: Int) -> Int {
  tallies.sum(tally => if tally.type_id == type_id { tally.count } else { 0 })
}

// Counts each vessel once, however many of a deposit's layers its pieces came from.
pub fn tally_vessels(pieces: [Piece]) -> List<Tally> {
  claim result.sum(tally => tally.count) == vessel_count(pieces)
  claim every type_id: Int {
    count_of_type(result, type_id) == vessels_of_type(pieces, type_id)
  }

  claim result.size == one_of_each_vessel(pieces).size
  claim every at, piece in one_of_each_vessel(pieces) {
    result[at].count == 1
      and result[at].type_id == piece.type_id
      and result[at].years == piece.years
  }

  one_of_each_vessel(pieces)
    .map(piece => Tally { type_id: piece.type_id, years: piece.years, count: 1 })
}

fn one_of_each_vessel(pieces: [Piece]) -> List<Piece> {
  claim every piece in pieces { result.count(kept => kept.vessel_id == piece.vessel_id) == 1 }
  claim every kept in result { pieces.has(kept) }
  claim result.size == vessel_count(pieces)
  claim every type_id: Int {
    result.count(kept => kept.type_id == type_id) == vessels_of_type(pieces, type_id)
  }

  var seen = Set<Int>(), kept = List<Piece>()
  for at, piece in pieces {
    invariant every id: Int { seen.has(id) == has_vessel(pieces[..at], id) }
    invariant every id: Int {
      kept.count(other => other.vessel_id == id) == if seen.has(id) { 1 } else { 0 }
    }

    invariant every type_id: Int {
      kept.count(other => other.type_id == type_id) == vessels_of_type(pieces[..at], type_id)
    }

    if seen.add(piece.vessel_id) { kept.push(piece) }
  }

  kept
}

// A summary of all that was found, and beside it one that leaves out the intrusive finds.
pub data Figures { all: format.Flat<Summary>, without_intrusive: Summary }
pub Figures is Json { writes_null = true }

pub fn by_fragments(finds: [Tally]) -> Figures {
  claim result.all.value == summarize(finds)
  claim result.without_intrusive == summarize(finds.filter(find => not find.intrusive))

  Figures {
    all: format.Flat(summarize(finds)),
    without_intrusive: summarize(finds.filter(find => not find.intrusive)),
  }
}

// The intrusive pieces are left out before the vessels are counted, so that any other piece still
// counts its vessel.
pub fn by_vessels(pieces: [Piece]) -> Figures {
  claim result.all.value == summarize(tally_vessels(pieces))
  claim result.without_intrusive.total == vessel_count(pieces.filter(piece => not piece.intrusive))
  claim result.without_intrusive
    == summarize(tally_vessels(pieces.filter(piece => not piece.intrusive)))

  Figures {
    all: format.Flat(summarize(tally_vessels(pieces))),
    without_intrusive: summarize(tally_vessels(pieces.filter(piece => not piece.intrusive))),
  }
}

// The harms that the rules above have to prevent.

pub proof fn an_undated_type_moves_no_date(before: [Tally], undated: Tally, after: [Tally]) {
  require undated.years is none, before.size + after.size < 1 << 48
  claim earliest_date(before + [undated] + after) == earliest_date(before + after)
  claim summarize(before + [undated] + after).mean_date == summarize(before + after).mean_date
}

pub proof fn an_intrusion_leaves_the_earliest_date(
  before: [Tally],
  intrusion: Tally,
  after: [Tally],
) {
  require intrusion.intrusive, before.size + after.size < 1 << 48
  claim earliest_date(before + [intrusion] + after) == earliest_date(before + after)
}

pub proof fn an_intrusive_find_moves_nothing_without_intrusive(
  before: [Tally],
  intrusion: Tally,
  after: [Tally],
) {
  require intrusion.intrusive, before.size + after.size < 1 << 48
  claim by_fragments(before + [intrusion] + after).without_intrusive
    == by_fragments(before + after).without_intrusive
}

pub proof fn an_intrusive_piece_moves_nothing_without_intrusive(
  before: [Piece],
  intrusion: Piece,
  after: [Piece],
) {
  require intrusion.intrusive, before.size + after.size < 1 << 48
  claim by_vessels(before + [intrusion] + after).without_intrusive
    == by_vessels(before + after).without_intrusive
}

// A vessel is counted however few its pieces are, and is never counted again for another layer's.
pub proof fn a_spread_vessel_counts_once(pieces: [Piece], another: Piece) {
  require pieces.size < 1 << 48
  claim if pieces.any(piece => piece.vessel_id == another.vessel_id) {
    summarize(tally_vessels(pieces + [another])).total == summarize(tally_vessels(pieces)).total
  } else {
    summarize(tally_vessels(pieces + [another])).total == summarize(tally_vessels(pieces)).total + 1
  }
}

// The same holds without the intrusions, where an intrusive piece doesn't hide a later one.
pub proof fn a_spread_vessel_counts_once_without_intrusive(pieces: [Piece], another: Piece) {
  require not another.intrusive, pieces.size < 1 << 48
  claim by_vessels(pieces + [another]).without_intrusive.total
      - by_vessels(pieces).without_intrusive.total
    == if pieces.any(piece => piece.vessel_id == another.vessel_id and not piece.intrusive) {
      0
    } else {
      1
    }
}

pub proof fn the_mean_is_within_the_years_of_manufacture(tallies: [Tally], span: Years) {
  require every tally in tallies {
    if tally.years is some(made) { span.first <= made.first and made.last <= span.last }
  }

  claim if summarize(tallies).mean_date is some(mean) {
    10 * span.first <= mean.units <= 10 * span.last
  }

  weights_are_within(tallies, span)
}

proof fn weights_are_within(tallies: [Tally], span: Years) {
  require every tally in tallies {
    if tally.years is some(made) { span.first <= made.first and made.last <= span.last }
  }

  claim 10 * span.first * dated_count(tallies) <= weighted_tenths(tallies)
  claim weighted_tenths(tallies) <= 10 * span.last * dated_count(tallies)

  if not tallies.is_empty() { weights_are_within(tallies[..tallies.size - 1], span) }
}
