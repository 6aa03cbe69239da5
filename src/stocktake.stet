// Compares a count of the van with what it should have held, and corrects the stock.
import json { Json }
import uuid { Uuid }
import server/db { Tx }
import server/http
import server/verbs { Verbs }
import ./access { Crew }
import ./items
import ./sales { Line }
import ./sheets
import ./stops
import ./terms { Note, Units }
import ./van { Adjustment }

pub fn add_routes(edit router: http.Router<Text>) {
  router.change("POST /tours/:tour/van/count", count_van)
}

data Counted is Json { sku_id: Uuid, units: Units }
data NewCount is Json { lines: List<Counted>, note: Note = "" }

// `difference` is negative when some are missing.
data Finding is Json { sku_id: Uuid, expected: Int, counted: Units, difference: Int }
data Findings is Json { lines: List<Finding> }

fn count_van(crew: Crew, edit tx: Tx, count: NewCount) -> Findings {
  skus = count.lines.map(line => line.sku_id)
  items.check_skus(crew, edit tx, skus)
  stock = van.stock(crew, edit tx)
  var should_hold =
    Map.of(skus, id => (id, Int(stock.get(id) else panic("the van's list has every SKU"))))
  for stop in stops.unsettled(crew, edit tx) {
    allow_for_night(edit should_hold, sheets.lines(crew, edit tx, stop.id))
  }

  findings = compare(count.lines, should_hold)
  van.change_by_hand(crew, edit tx, corrections(findings), count.note)
  Findings { lines: findings }
}

// The van's list only drops when a night is settled. If what it took were found missing now, that
// would leave the list twice.
fn allow_for_night(edit should_hold: Map<Uuid, Int>, sheet: [Line]) {
  for line in sheet {
    if edit should_hold.get(line.sku_id) is some(units) { units -= out_of_van(line) }
  }
}

fn out_of_van(line: Line) -> Int {
  (line.count_in else 0) + line.added - (line.count_out else 0)
}

fn compare(lines: [Counted], should_hold: Map<Uuid, Int>) -> List<Finding> {
  lines.map(line => {
    expected = should_hold[line.sku_id]
    Finding {
      sku_id: line.sku_id,
      expected,
      counted: line.units,
      difference: line.units - expected,
    }
  })
}

fn corrections(findings: [Finding]) -> List<Adjustment> {
  findings
    .filter(found => found.difference != 0)
    .map(found => Adjustment { sku_id: found.sku_id, units: found.difference })
}
