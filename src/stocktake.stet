// Compares a count of the van with what it should have held, and corrects the stock.
import error
import json { Json }
import uuid { Uuid }
import server/db { Tx }
import server/http
import server/verbs { Verbs }
import ./access { Crew }
import ./items
import ./sales { BadLine, Line }
import ./sheets
import ./stops
import ./terms { Note, Units }
import ./van { Adjustment }

pub fn add_routes(edit router: http.Router<Text>) {
  router.change("POST /tours/:tour/van/count", count_van)
}

data Counted is Json { sku_id: Uuid, units: Units }
data NewCount is Json { lines: List<Counted>, note: Note = "" }

// `difference` is negative when some are missing.
data Finding is Json { sku_id: Uuid, expected: Int, counted: Units, difference: Int }
data Findings is Json { lines: List<Finding> }

fn count_van(crew: Crew, edit tx: Tx, count: NewCount) -> Findings {
  skus = count.lines.map(line => line.sku_id)
  items.check_skus(crew, edit tx, skus)
  now = Clock.now()
  findings = compare(count.lines, expected_stock(crew, edit tx, skus, now))
  changes = corrections(findings)
  if not changes.is_empty() { check_no_blank_sheet(crew, edit tx, now) }
  van.change_by_hand(crew, edit tx, changes, count.note)
  Findings { lines: findings }
}

// The van's list only drops when a night is settled. If what an unsettled one took were found
// missing now, that would leave the list twice.
fn expected_stock(crew: Crew, edit tx: Tx, skus: [Uuid], now: Moment) -> Map<Uuid, Int> {
  stock = van.stock(crew, edit tx)
  var should_hold =
    Map.of(skus, id => (id, Int(stock.get(id) else panic("the van's list has every SKU"))))
  for stop in stops.unsettled(crew, edit tx) {
    (sheet, doors_at) = (sheets.lines(crew, edit tx, stop.id), stop.details.doors_at)
    allow_for_night(edit should_hold, sheet, has_begun: doors_at < now) catch bad {
      refusal = error.conflict(
        "has missing or impossible counts for the show at {doors_at}. Enter those first",
        code: "{bad.fault}",
      )

      fail error.with_field(refusal, "{bad.sku_id}")
    }
  }

  should_hold
}

// A difference may be the sales of a show whose sheet is still to be entered. One that expects
// nobody has been canceled.
fn check_no_blank_sheet(crew: Crew, edit tx: Tx, now: Moment) {
  doors_at = tx.one<Moment>("""
    select stop.doors_at from {crew.stops()}
    where stop.doors_at < {now} and stop.expected_attendance > 0
      and not exists (select 1 from {crew.settlements()} where stop_id = stop.id)
      and not exists (select 1 from {crew.lines()} where stop_id = stop.id and count_in is not null)
    order by stop.doors_at limit 1
    """)
    else return
  fail error.conflict(
    "the show at {doors_at} has no counts. Enter those first, or delete it if it was canceled",
    code: "not_counted_in",
  )
}

fn allow_for_night(edit should_hold: Map<Uuid, Int>, sheet: [Line], has_begun: Bool) {
  for line in sheet {
    if edit should_hold.get(line.sku_id) is some(units) { units -= out_of_van(line, has_begun) }
  }
}

// Once the doors have opened, only a count out says how much is back in the van.
fn out_of_van(line: Line, has_begun: Bool) -> Int {
  if not has_begun and line.count_out is none and line.count_in is some(went_in) {
    return went_in + line.added
  }

  sales.sold_by_counts(line) + line.given_away + line.damaged
}

fn compare(lines: [Counted], should_hold: Map<Uuid, Int>) -> List<Finding> {
  lines.map(line => {
    expected = should_hold[line.sku_id]
    Finding {
      sku_id: line.sku_id,
      expected,
      counted: line.units,
      difference: line.units - expected,
    }
  })
}

fn corrections(findings: [Finding]) -> List<Adjustment> {
  findings
    .filter(found => found.difference != 0)
    .map(found => Adjustment { sku_id: found.sku_id, units: found.difference })
}
