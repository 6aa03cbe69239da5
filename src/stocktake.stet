// Compares a count of the van with what it should have held, and corrects the stock.
import json { Json }
import uuid { Uuid }
import server/db { Tx }
import server/http
import server/verbs { Verbs }
import ./access { Crew }
import ./items
import ./terms { Note, Units }
import ./van { Adjustment }

pub fn add_routes(edit router: http.Router<Text>) {
  router.change("POST /tours/:tour/van/count", count_van)
}

data Counted is Json { sku_id: Uuid, units: Units }
data NewCount is Json { lines: List<Counted>, note: Note = "" }

// `difference` is negative when some are missing.
data Finding is Json { sku_id: Uuid, expected: Int, counted: Units, difference: Int }
data Findings is Json { lines: List<Finding> }

fn count_van(crew: Crew, edit tx: Tx, count: NewCount) -> Findings {
  items.check_skus(crew, edit tx, count.lines.map(line => line.sku_id))
  findings = compare(count.lines, van.stock(crew, edit tx))
  van.change_by_hand(crew, edit tx, corrections(findings), count.note)
  Findings { lines: findings }
}

fn compare(lines: [Counted], stock: Map<Uuid, Size>) -> List<Finding> {
  lines.map(line => {
    expected = stock.get(line.sku_id) else panic("the van's list has every SKU")
    Finding {
      sku_id: line.sku_id,
      expected,
      counted: line.units,
      difference: line.units - expected,
    }
  })
}

fn corrections(findings: [Finding]) -> List<Adjustment> {
  findings
    .filter(found => found.difference != 0)
    .map(found => Adjustment { sku_id: found.sku_id, units: found.difference })
}
