// Settles a night: saves its statement, takes what's gone out of the van, and keeps its sales for
// the forecasts to learn from.
import error
import format
import json { Json }
import sql { Row }
import uuid { Uuid }
import server/db { Tx }
import server/http { Created }
import server/verbs { Verbs }
import ./access { Crew, Manager }
import ./aftermath
import ./bodies { NoBody }
import ./sales { BadLine, Line, NothingCountedIn, Statement }
import ./sheets
import ./stops { Stop }
import ./terms { Attendance }

pub fn add_routes(edit router: http.Router<Text>) {
  router.query("GET /tours/:tour/stops/:stop/settlement", show)
  router.change("POST /tours/:tour/stops/:stop/settlement", settle)
  router.change("DELETE /tours/:tour/stops/:stop/settlement", reopen)
}

// With no `settled_at`, it's a draft of what settling would save.
data Settlement { settled_at: Moment?, attendance: Attendance, statement: format.Flat<Statement> }
Settlement is Json { writes_null = true }

// The statement is kept whole, so that no later change to a rate or an item can alter it.
data SettlementRow is Row {
  stop_id: Uuid,
  settled_at: Moment,
  attendance: Attendance,
  statement: json.AsText<Statement>,
}

fn show(crew: Crew, edit tx: Tx, stop: Uuid) -> Settlement {
  found = stops.find(crew, edit tx, stop)
  saved = tx.one<SettlementRow>("select * from {crew.settlements()} where stop_id = {stop}")
    else return draft(crew, edit tx, found, sheets.lines(crew, edit tx, stop))
  Settlement {
    settled_at: saved.settled_at,
    attendance: saved.attendance,
    statement: format.Flat(saved.statement.value),
  }
}

fn draft(crew: Crew, edit tx: Tx, stop: Stop, lines: [Line]) -> Settlement {
  takings = sheets.takings(crew, edit tx, stop.id)
    else fail error.conflict("the takings haven't been entered", code: "no_takings")
  statement = sales.settle(lines, stop.details.cut_percent, takings.cash + takings.card) catch e {
    match e {
      BadLine(bad) => fail error.with_field(refusal(bad), "{bad.sku_id}")
      NothingCountedIn(_) =>
        fail error.conflict("there are takings, but nothing was counted in", code: "not_counted_in")
    }
  }

  Settlement { settled_at: none, attendance: takings.attendance, statement: format.Flat(statement) }
}

fn refusal(bad: BadLine) -> error.Error {
  match bad.fault {
    :not_counted_in => error.conflict("hasn't been counted in", code: "not_counted_in")
    :not_counted_out => error.conflict("hasn't been counted out", code: "not_counted_out")
    :more_out_than_in => error.conflict("has more going out than came in", code: "more_out_than_in")
    :discount_over_sales =>
      error.conflict("has more discount than sales", code: "discount_over_sales")
  }
}

fn settle(crew: Crew, edit tx: Tx, stop: Uuid, _: NoBody) -> Created<Settlement> {
  found = stops.find_open(crew, edit tx, stop)
  lines = sheets.lines(crew, edit tx, stop)
  Settlement { attendance, statement, .. } = draft(crew, edit tx, found, lines)
  settled_at = Clock.now()
  tx.insert(crew.settlements(), SettlementRow {
    stop_id: stop,
    settled_at,
    attendance,
    statement: json.AsText(statement.value),
  })

  sold = statement.value.lines
  _ = tx.insert_all(crew.van_changes(), aftermath.gone(stop, lines))
  _ = tx.insert_all(crew.sales(), aftermath.lessons(stop, lines, sold, attendance))
  Created(Settlement { settled_at, attendance, statement })
}

// The database deletes all that came of the settlement along with it.
fn reopen(manager: Manager, edit tx: Tx, stop: Uuid, _: NoBody) {
  tx.must_change("delete from {manager.crew.settlements()} where stop_id = {stop}")
}
