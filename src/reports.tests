// Enters a generated dig through the routes, and compares every report with a plain model. The
// model is written from the words of SPEC.md and NOTES.md, and calls nothing of the server's.
import keys
import server/scenarios { Reply }
import ./dig { director, server_keys, with_server }

with scenarios
with Keys, keys.KeyChecks = server_keys()

// Each ware is made for a different span, which ends or starts on an edge of the phases or next to
// it.
table Ware   | made: (Int, Int)? {
  borderware | (1550, 1699)
  delft      | (1600, 1741)
  agateware  | (1740, 1775)
  creamware  | (1741, 1820)
  pearlware  | (1781, 1830)
  colonoware | none
}

table Phase  | first: Int | last: Int {
  settlement | 1700       | 1740
  tenancy    | 1741       | 1780
}

type Pit = well | cellar
type Pot = first | second  // which of its ware's two vessels a find is part of
type LayerIndex = Int where 0 <= it < 4
type Few = Int where 1 <= it <= 9

data Layer { phase: Phase?, pit: Pit? }
data Find { layer: LayerIndex, ware: Ware, fragments: Few, intrusive: Bool, pot: Pot? }
data Site { layers: [Layer; 4], finds: [Find?; 14] }

fn Site.finds_where(self, is_wanted: fn(Int, Layer) -> Bool) -> List<Find> {
  @finds.filter_map(find => find).filter(find => is_wanted(find.layer, @layers[find.layer]))
}

// Every id is one more than a position.
fn enter(site: Site) {
  for ware in Ware.all {
    _ = match ware.made {
      some((first, last)) => dig.add_type(ware.name, first, last)
      none => dig.created_id(director().post("/types", `{"name":"undated"}`))
    }
  }

  for phase in Phase.all { _ = dig.add_phase(phase.name, phase.first, phase.last) }
  for pit in Pit.all { _ = dig.add_pit(pit.name) }
  for at, layer in site.layers {
    _ = dig.add_layer(
      "{at}",
      layer.phase.map(phase => Int(phase) + 1),
      layer.pit.map(pit => Int(pit) + 1),
    )
  }

  var vessels = Map<Text, List<(Int, Int)>>()
  for find in site.finds_where((_, _) => true) {
    id = dig.add_find(find.layer + 1, Int(find.ware) + 1, find.fragments, find.intrusive)
    if find.pot is some(pot) { vessels.get_or_insert("{find.ware} {pot}", []).push((id, 1)) }
  }

  for name, pieces in vessels { _ = dig.add_vessel(name, pieces) }
}

// The ware of each fragment, or of each vessel.
fn things(finds: [Find], unit: Str) -> List<Ware> {
  if unit == "fragments" {
    return finds.flat_map(find => List.filled(find.fragments, find.ware))
  }

  var wares = List<Ware>()
  for ware in Ware.all {
    for pot in Pot.all {
      if finds.any(find => find.ware == ware and find.pot == pot) { wares.push(ware) }
    }
  }

  wares
}

fn expect_summary(reply: Reply, path: Str, wares: [Ware]) {
  middles = wares.filter_map(ware => ware.made).map(((first, last)) => F64(first + last) / 2.0)
  expect reply.int_at("{path}.total") == wares.size and reply.int_at("{path}.dated") == middles.size
  var sum = 0.0
  for middle in middles { sum += middle }
  mean = if middles.is_empty() {
    "null"
  } else {
    ((sum * 10.0 / F64(middles.size)).round() / 10.0).to_fixed(1)
  }

  expect reply.json_at("{path}.mean_date") == mean
}

fn trusted_years(finds: [Find]) -> List<(Int, Int)> {
  finds.filter(find => not find.intrusive).filter_map(find => find.ware.made)
}

fn problem_of(site: Site, index: Int) -> Text? {
  phase = try site.layers[index].phase
  spans = trusted_years(site.finds_where((at, _) => at == index))
  if (try spans.map(span => span.0).max()) > phase.last { return "finds_too_late" }
  if (try spans.map(span => span.1).max()) < phase.first { return "finds_too_early" }
  none
}

fn expect_flags(reply: Reply, path: Str, site: Site, is_wanted: fn(Int, Layer) -> Bool) {
  var count = 0
  for at, layer in site.layers {
    if not is_wanted(at, layer) { continue }
    problem = problem_of(site, at) else continue
    expect reply.int_at("{path}.{count}.layer_id") == at + 1
    expect reply.text_at("{path}.{count}.problem") == problem
    count += 1
  }

  expect reply.int_at("{path}.size") == count
}

fn expect_dates(list: Reply, index: Int, site: Site, is_wanted: fn(Int, Layer) -> Bool) {
  (path, finds) = ("items.{index}", site.finds_where(is_wanted))
  earliest = trusted_years(finds).map(span => span.0).max().map(year => "{year}")
  expect list.json_at("{path}.earliest_date") == (earliest else "null")
  for unit in ["fragments", "vessels"] {
    expect_summary(list, "{path}.{unit}", things(finds, unit))
  }

  expect_flags(list, "{path}.flags", site, is_wanted)
}

// The wares and the phases are declared in the table's order.
fn expect_table(site: Site, unit: Str) {
  table = director().get("/tables/type-by-phase?count={unit}")
  columns: [Phase?; 3] = [:settlement, :tenancy, none]
  for column, phase in columns {
    wares = things(site.finds_where((_, layer) => layer.phase == phase), unit)
    expect_summary(table, "columns.{column}", wares)
    for row, ware in Ware.all {
      expect table.int_at("rows.{row}.counts.{column}") == wares.count(other => other == ware)
    }
  }

  wares = things(site.finds_where((_, _) => true), unit)
  expect table.int_at("total") == wares.size
  for row, ware in Ware.all {
    expect table.int_at("rows.{row}.total") == wares.count(other => other == ware)
  }
}

test "every report agrees with a plain model" (site: Site) {
  set_time_limit(5m)
  with_server(() => {
    enter(site)
    layers = director().get("/dates/layers")
    for index in 0..4 { expect_dates(layers, index, site, (at, _) => at == index) }

    pits = director().get("/dates/pits")
    for index, pit in Pit.all {
      expect_dates(pits, index, site, (_, layer) => layer.pit == pit)
    }

    phases = director().get("/dates/phases")
    for index, phase in Phase.all {
      expect_dates(phases, index, site, (_, layer) => layer.phase == phase)
    }

    expect_flags(director().get("/flags"), "items", site, (_, _) => true)
    for unit in ["fragments", "vessels"] { expect_table(site, unit) }
  })
}
