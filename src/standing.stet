// Makes a count of the van stand, whatever is entered afterwards about a show that was over by
// then.
//
// The van is taken to hold its list, less what unsettled nights took. Say that the list has 90,
// last night's sheet says that 40 are gone, and a count finds the 50 that it expects. That count
// has an allowance of 40 for last night. If the sheet is then corrected to 42, the allowance
// follows it, and the list gets a correction of 2. So the van is taken to hold 92 less 42, which is
// still 50.
import sql { Row }
import uuid { Uuid }
import server/db { Tx }
import ./access { Crew }
import ./outflow { Flow, is_flow_of, not_carried_back }
import ./sales { Line }
import ./stops { Details }
import ./van { Adjustment }

// ## Allowances

// What a SKU's last count takes a show to have had from the van already. Only the rest of what its
// sheet says moves the stock.
data Allowance {
  units: Size,
  was_over: Bool,  // Its dates have put the show before that count, even if it's been moved since.
}

// What a count at that time would have allowed for, if the show then had this flow and these dates.
fn Allowance.as_counted(flow: Flow, show: Details, counted_at: Moment) -> Allowance {
  // It's what a count of the van allows for, if that isn't refused.
  claim every line: Line {
    if is_flow_of(flow, line) { result.units == max(not_carried_back(line), 0) }
  }

  Allowance { units: flow.so_far(), was_over: show.leaves_at < counted_at }
}

// The allowance once the show has this flow and these dates.
fn Allowance.following(self, flow: Flow, show: Details, counted_at: Moment) -> Allowance {
  spec is_before = show.leaves_at < counted_at

  // Settling a show that was before the count takes nothing that hasn't been allowed for.
  claim every line: Line {
    if is_before and is_flow_of(flow, line) and sales.is_sound(line) {
      result.units == not_carried_back(line)
    }
  }

  claim if is_before and flow == Flow {} { result.units == 0 }

  // A later show never adds to the list, and one that has always been later gets no correction.
  claim if not is_before { result.units <= @units }
  claim if not is_before and not @was_over { result == self }

  gone = flow.once_counted() else 0
  if show.leaves_at < counted_at { return Allowance { units: gone, was_over: true } }

  // A postponed show's old counts are for a night that it no longer has, so lowering or clearing
  // them puts nothing back in the van.
  is_postponed = @was_over and counted_at <= show.doors_at
  Allowance { ..self, units: if is_postponed { min(@units, gone) } else { @units } }
}

// A stop's dates and its sheet, at one moment.
data Show { details: Details, flows: Map<Uuid, Flow> }

fn Show.flow(self, sku_id: Uuid) -> Flow { @flows.get(sku_id) else Flow {} }

// Most allowances are never saved. One that isn't is worked out from the show as it stands, which
// is right just after a count. That spares each count from writing a row for every size at every
// stop. A row is only needed once a show changes and its allowance doesn't follow. Say that
// tonight's sheet is blank at the count, and later has 15 gone. Working it out would now give 15,
// so the 0 that the count really allowed for has to be saved.
fn Show.allowance(self, last: LastVanCount, saved: Allowance?) -> Allowance {
  saved else Allowance.as_counted(@flow(last.sku_id), @details, last.counted_at)
}

// What a change to a show means for one SKU that's been counted in the van.
data Revision { sku_id: Uuid, correction: Int, to_save: Allowance? }

fn revise(last: LastVanCount, saved: Allowance?, before: Show, after: Show) -> Revision {
  // Saved or not, the allowance that's found next time differs from the old one by the correction.
  claim after.allowance(last, result.to_save else saved).units
    == before.allowance(last, saved).units + result.correction

  was = before.allowance(last, saved)
  now = was.following(after.flow(last.sku_id), after.details, last.counted_at)
  Revision {
    sku_id: last.sku_id,
    correction: now.units - was.units,
    to_save: if now == after.allowance(last, saved) { none } else { now },
  }
}

// ## Counts of the van

// A new count has allowed for every sheet as it now is, so none of its allowances needs saving.
pub fn record_van_count(crew: Crew, edit tx: Tx, skus: [Uuid], now: Moment) {
  tx.execute("delete from {crew.allowances()} where sku_id = any({skus})")
  tx.execute("""
    insert into {crew.van_counts()} (sku_id, counted_at)
    select unnest({skus}::uuid[]), {now}::timestamptz
    on conflict (tour_id, sku_id) do update set counted_at = excluded.counted_at
    """)
}

data LastVanCount is Row { sku_id: Uuid, counted_at: Moment }

// When each SKU was last counted in the van, if it has been.
pub fn last_van_counts(crew: Crew, edit tx: Tx) -> Map<Uuid, Moment> {
  Map.of(read_van_counts(crew, edit tx), last => (last.sku_id, last.counted_at))
}

fn read_van_counts(crew: Crew, edit tx: Tx) -> List<LastVanCount> {
  tx.all<LastVanCount>("select * from {crew.van_counts()}")
}

// ## Changing a show

// Every change to a stop's counts, entries or dates has to be made through this.
pub fn keep_van_counts<R: Owned, E>(
  crew: Crew,
  edit tx: Tx,
  stop: Uuid,
  change: fn(edit Tx) -> R fails E,
) -> R {
  van_counts = read_van_counts(crew, edit tx)
  if van_counts.is_empty() { return change(edit tx) }

  before = read_show(crew, edit tx, stop)
  changed = change(edit tx)
  after = read_show(crew, edit tx, stop)

  saved = read_allowances(crew, edit tx, stop)
  revisions = van_counts.map(last => revise(last, saved.get(last.sku_id), before, after))
  save_allowances(crew, edit tx, stop, revisions)
  van.correct_for_show(crew, edit tx, stop, corrections(revisions))
  changed
}

fn read_show(crew: Crew, edit tx: Tx, stop: Uuid) -> Show {
  flows = outflow.flows_at(crew, edit tx, stop)
  Show { details: stops.find(crew, edit tx, stop).details, flows }
}

fn corrections(revisions: [Revision]) -> List<Adjustment> {
  revisions
    .filter(each => each.correction != 0)
    .map(each => Adjustment { sku_id: each.sku_id, units: each.correction })
}

data AllowanceRow is Row { sku_id: Uuid, allowance: Allowance }

fn read_allowances(crew: Crew, edit tx: Tx, stop: Uuid) -> Map<Uuid, Allowance> {
  rows = tx.all<AllowanceRow>("select * from {crew.allowances()} where stop_id = {stop}")
  Map.of(rows, row => (row.sku_id, row.allowance))
}

fn save_allowances(crew: Crew, edit tx: Tx, stop: Uuid, revisions: [Revision]) {
  rows =
    revisions.filter_map(each => AllowanceRow { sku_id: each.sku_id, allowance: try each.to_save })
  if rows.is_empty() { return }
  skus = rows.map(row => row.sku_id)
  (units, were_over) =
    (rows.map(row => row.allowance.units), rows.map(row => row.allowance.was_over))
  tx.execute("""
    insert into {crew.allowances()} (stop_id, sku_id, units, was_over)
    select {stop}::uuid, unnest({skus}::uuid[]), unnest({units}::int[]), unnest({were_over}::boolean[])
    on conflict (tour_id, stop_id, sku_id) do update
    set units = excluded.units, was_over = excluded.was_over
    """)
}
