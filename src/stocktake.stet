// Compares a count of the van with what it should have held, and corrects the stock.
import error
import json { Json }
import uuid { Uuid }
import server/db { Tx }
import server/http
import server/verbs { Verbs }
import ./access { Crew }
import ./items
import ./outflow { is_known, not_carried_back }
import ./reprints { OrderLine, Parcel }
import ./sales { Line }
import ./sheets
import ./standing
import ./stops
import ./terms { Note, Units }
import ./van { Adjustment }

pub fn add_routes(edit router: http.Router<Text>) {
  router.change("POST /tours/:tour/van/count", count_van)
}

data VanCountLine is Json { sku_id: Uuid, units: Units }
data NewVanCount is Json { lines: List<VanCountLine>, note: Note = "" }

// `difference` is negative when some are missing.
data Finding is Json { sku_id: Uuid, expected: Int, counted: Units, difference: Int }
data Findings is Json { lines: List<Finding> }

fn count_van(crew: Crew, edit tx: Tx, count: NewVanCount) -> Findings {
  skus = count.lines.map(line => line.sku_id)
  items.check_skus(crew, edit tx, skus)
  now = Clock.now()
  findings = compare(count.lines, expected_stock(crew, edit tx, skus, now))
  changes = corrections(findings)
  if not changes.is_empty() {
    check_no_blank_sheet(crew, edit tx, now)
    check_no_reprint_came(crew, edit tx, changes)
  }

  van.change_by_hand(crew, edit tx, changes, count.note)
  standing.record_van_count(crew, edit tx, skus, now)
  Findings { lines: findings }
}

// The van's list only drops when a night is settled. If what an unsettled one took were found
// missing now, that would leave the list twice.
fn expected_stock(crew: Crew, edit tx: Tx, skus: [Uuid], now: Moment) -> Map<Uuid, Int> {
  stock = van.stock(crew, edit tx)
  var should_hold = Map.of(skus, id => (id, Int(van.units_of(stock, id))))
  for stop in stops.unsettled(crew, edit tx) {
    (sheet, doors_at) = (sheets.lines(crew, edit tx, stop.id), stop.details.doors_at)
    allow_for_night(edit should_hold, sheet, has_begun: doors_at < now) catch bad {
      refusal = error.conflict(
        "has missing or impossible counts for the show at {doors_at}. Enter those first",
        code: "{bad.fault}",
      )

      fail error.with_field(refusal, "{bad.sku_id}")
    }
  }

  should_hold
}

// A difference may be the sales of a show whose sheet is still to be entered. One that expects
// nobody has been canceled.
fn check_no_blank_sheet(crew: Crew, edit tx: Tx, now: Moment) {
  doors_at = tx.one<Moment>("""
    select stop.doors_at from {crew.stops()}
    where stop.doors_at < {now} and stop.expected_attendance > 0
      and not exists (select 1 from {crew.settlements()} where stop_id = stop.id)
      and not exists (select 1 from {crew.lines()} where stop_id = stop.id and count_in is not null)
    order by stop.doors_at limit 1
    """)
    else return
  fail error.conflict(
    "the show at {doors_at} has no counts. Enter those first, or delete it if it was canceled",
    code: "not_counted_in",
  )
}

// Boxes that were counted now would join the van again when they're marked received.
fn check_no_reprint_came(crew: Crew, edit tx: Tx, changes: [Adjustment]) {
  if changes.all(change => change.units < 0) { return }
  differences = Map.of(changes, change => (change.sku_id, change.units))
  parcels =
    reprints.on_their_way(crew, edit tx, items.all(crew, edit tx).map(item => item.id.value))
  Surplus { sku_id, units, reprint_id } = likeliest_boxes(differences, parcels) else return

  // The message may be logged, which is safe for an id that the server made.
  reprint = error.any_text("reprint {reprint_id}")
  refusal = error.conflict(
    "is {units} over, which may be {reprint}. Mark that received, or load them by hand",
    code: "reprint_not_received",
  )

  fail error.with_field(refusal, "{sku_id}")
}

data Surplus { sku_id: Uuid, units: Int, reprint_id: Uuid }

spec fn may_have_come(line: OrderLine, differences: Map<Uuid, Int>) -> Bool {
  differences.get(line.sku_id) is some(difference) and difference * 2 >= line.units
}

// If several reprints could be a surplus, this gives the one that's nearest to it.
fn likeliest_boxes(differences: Map<Uuid, Int>, parcels: [Parcel]) -> Surplus? {
  claim (result is none) == every parcel in parcels {
    every line in parcel.lines { not may_have_come(line, differences) }
  }

  claim if result is some(surplus) {
    any parcel in parcels {
      parcel.reprint_id == surplus.reprint_id and any line in parcel.lines {
        line.sku_id == surplus.sku_id and may_have_come(line, differences)
      }
    }
  }

  var likeliest: Surplus? = none, least_gap = 0
  for parcel in parcels {
    for line in parcel.lines {
      units = differences.get(line.sku_id) else continue
      gap = (units - line.units).abs()
      if units * 2 >= line.units and (likeliest is none or gap < least_gap) {
        likeliest = Surplus { sku_id: line.sku_id, units, reprint_id: parcel.reprint_id }
        least_gap = gap
      }
    }
  }

  likeliest
}

fn allow_for_night(edit should_hold: Map<Uuid, Int>, sheet: [Line], has_begun: Bool) {
  claim fails == any line in sheet {
    (old should_hold).has(line.sku_id) and not is_known(line, has_begun)
  }

  // It allows for just what `aftermath.gone` takes from the van when that sheet is settled.
  claim every sku_id: Uuid {
    if succeeds and (old should_hold).get(sku_id) is some(before) {
      should_hold.get(sku_id) is some(after)
        and before - after
          == sheet.sum(line => if line.sku_id == sku_id { not_carried_back(line) } else { 0 })
    }
  }

  // A sheet that can be settled never stands in the way of a count.
  claim if every line in sheet { sales.is_sound(line) } { succeeds }

  for line in sheet {
    if edit should_hold.get(line.sku_id) is some(units) {
      units -= outflow.checked(line, has_begun)
    }
  }
}

fn compare(lines: [VanCountLine], should_hold: Map<Uuid, Int>) -> List<Finding> {
  claim result.size == lines.size
  claim every at, found in result {
    found.sku_id == lines[at].sku_id
      and found.counted == lines[at].units
      and should_hold.get(found.sku_id) == some(found.expected)
      and found.difference == found.counted - found.expected
  }

  lines.map(line => {
    expected = should_hold[line.sku_id]
    Finding {
      sku_id: line.sku_id,
      expected,
      counted: line.units,
      difference: line.units - expected,
    }
  })
}

spec fn difference_in(sku_id: Uuid, findings: [Finding]) -> Int {
  findings.sum(found => if found.sku_id == sku_id { found.difference } else { 0 })
}

spec fn change_to(sku_id: Uuid, changes: [Adjustment]) -> Int {
  changes.sum(change => if change.sku_id == sku_id { change.units } else { 0 })
}

fn corrections(findings: [Finding]) -> List<Adjustment> {
  claim result.size == findings.count(found => found.difference != 0)
  claim every change in result {
    change.units != 0 and any found in findings { found.sku_id == change.sku_id }
  }

  claim every sku_id: Uuid { change_to(sku_id, result) == difference_in(sku_id, findings) }

  findings
    .filter(found => found.difference != 0)
    .map(found => Adjustment { sku_id: found.sku_id, units: found.difference })
}

// Once a count's corrections are made, the same count finds no difference.
pub proof fn same_count_agrees(
  lines: [VanCountLine],
  before: Map<Uuid, Int>,
  findings: [Finding],
  after: Map<Uuid, Int>,
) {
  require every at, line in lines {
    every other in lines[..at] { other.sku_id != line.sku_id }
  }

  require findings == compare(lines, before)
  require every line in lines {
    before.get(line.sku_id) is some(was)
      and after.get(line.sku_id) is some(now)
      and now == was + change_to(line.sku_id, corrections(findings))
  }

  claim every found in compare(lines, after) { found.difference == 0 }
  claim corrections(compare(lines, after)).is_empty()

  prove every at in 0..lines.size {
    difference_in(lines[at].sku_id, findings) == findings[at].difference
  }
}
