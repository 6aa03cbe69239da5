// Makes a count of the van stand, whatever is entered afterwards about a show that was over by
// then. The van is taken to hold its list, less what unsettled nights took. So when such a show's
// sheet comes to say that it took more or less, the list is corrected by as much, and the two
// cancel out.
import sql { Row }
import uuid { Uuid }
import server/db { Tx }
import ./access { Crew }
import ./outflow { Flow, is_flow_of, not_carried_back }
import ./sales { Line }
import ./stops { Details }
import ./van { Adjustment }

// What a SKU's last count takes a show to have had from the van already. Only the rest of what its
// sheet says moves the stock.
data Allowance {
  units: Size,
  was_over: Bool,  // Its dates have put the show before that count, even if it's been moved since.
}

// An allowance is only saved once it differs from what this gives.
fn Allowance.as_counted(flow: Flow, show: Details, counted_at: Moment) -> Allowance {
  // It's what a count of the van allows for, if that isn't refused.
  claim every line: Line {
    if is_flow_of(flow, line) { result.units == max(not_carried_back(line), 0) }
  }

  Allowance { units: flow.so_far(), was_over: show.leaves_at < counted_at }
}

// The allowance once the show has this flow and these dates.
fn Allowance.following(self, flow: Flow, show: Details, counted_at: Moment) -> Allowance {
  spec is_before = show.leaves_at < counted_at

  // Settling a show that was before the count takes nothing that hasn't been allowed for.
  claim every line: Line {
    if is_before and is_flow_of(flow, line) and sales.is_sound(line) {
      result.units == not_carried_back(line)
    }
  }

  claim if is_before and flow == Flow {} { result.units == 0 }

  // A later show never adds to the list, and one that has always been later gets no correction.
  claim if not is_before { result.units <= @units }
  claim if not is_before and not @was_over { result == self }

  gone = flow.once_counted() else 0
  if show.leaves_at < counted_at { return Allowance { units: gone, was_over: true } }

  // Clearing a postponed show's old counts puts nothing back in the van.
  is_postponed = @was_over and counted_at <= show.doors_at
  Allowance { ..self, units: if is_postponed { min(@units, gone) } else { @units } }
}

// ## Saving

// A new count has allowed for every sheet as it now is.
pub fn record_van_count(crew: Crew, edit tx: Tx, skus: [Uuid], now: Moment) {
  tx.execute("delete from {crew.allowances()} where sku_id = any({skus})")
  tx.execute("""
    insert into {crew.van_counts()} (sku_id, counted_at)
    select unnest({skus}::uuid[]), {now}::timestamptz
    on conflict (tour_id, sku_id) do update set counted_at = excluded.counted_at
    """)
}

data LastVanCount is Row { sku_id: Uuid, counted_at: Moment }

// When each SKU was last counted in the van, if it has been.
pub fn last_van_counts(crew: Crew, edit tx: Tx) -> Map<Uuid, Moment> {
  rows = tx.all<LastVanCount>("select * from {crew.van_counts()}")
  Map.of(rows, count => (count.sku_id, count.counted_at))
}

data AllowanceRow is Row { sku_id: Uuid, allowance: Allowance }

// Every change to a stop's counts, entries or dates has to be made through this.
pub fn keep_van_counts<R: Owned, E>(
  crew: Crew,
  edit tx: Tx,
  stop: Uuid,
  change: fn(edit Tx) -> R fails E,
) -> R {
  van_counts = last_van_counts(crew, edit tx)
  if van_counts.is_empty() { return change(edit tx) }

  (old_show, old_flows) = read_show(crew, edit tx, stop)
  changed = change(edit tx)
  (show, flows) = read_show(crew, edit tx, stop)
  rows = tx.all<AllowanceRow>("select * from {crew.allowances()} where stop_id = {stop}")
  saved = Map.of(rows, row => (row.sku_id, row.allowance))

  var corrections = List<Adjustment>(), to_save = List<AllowanceRow>()
  for sku_id, counted_at in van_counts {
    (old_flow, flow) = (old_flows.get(sku_id) else Flow {}, flows.get(sku_id) else Flow {})
    before = saved.get(sku_id) else Allowance.as_counted(old_flow, old_show, counted_at)
    after = before.following(flow, show, counted_at)
    if after.units != before.units {
      corrections.push(Adjustment { sku_id, units: after.units - before.units })
    }

    if after != (saved.get(sku_id) else Allowance.as_counted(flow, show, counted_at)) {
      to_save.push(AllowanceRow { sku_id, allowance: after })
    }
  }

  save(crew, edit tx, stop, to_save)
  van.correct_for_show(crew, edit tx, stop, corrections)
  changed
}

fn read_show(crew: Crew, edit tx: Tx, stop: Uuid) -> (Details, Map<Uuid, Flow>) {
  (stops.find(crew, edit tx, stop).details, outflow.flows_at(crew, edit tx, stop))
}

fn save(crew: Crew, edit tx: Tx, stop: Uuid, rows: [AllowanceRow]) {
  if rows.is_empty() { return }
  skus = rows.map(row => row.sku_id)
  (units, were_over) =
    (rows.map(row => row.allowance.units), rows.map(row => row.allowance.was_over))
  tx.execute("""
    insert into {crew.allowances()} (stop_id, sku_id, units, was_over)
    select {stop}::uuid, unnest({skus}::uuid[]), unnest({units}::int[]), unnest({were_over}::boolean[])
    on conflict (tour_id, stop_id, sku_id) do update
    set units = excluded.units, was_over = excluded.was_over
    """)
}
