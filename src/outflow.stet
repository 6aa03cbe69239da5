// What a night took from the van. That's all that went into the venue and didn't come back out,
// whether it was sold, given away or damaged. With 40 in, 10 added and 27 out, it's 23.
//
// There are three ways to read it, which agree on a finished sheet. They differ in what they make
// of one that's unfinished or wrong:
//
//   A SKU has                         so_far   once_counted   checked
//   40 in, and no count out           40       none           40 until the doors open, then fails
//   no count in, 10 added and 5 out   5        none           fails
//   40 in and 41 out                  0        none           fails
//   40 in, 38 out and 3 given away    2        2              fails
import sql { Row }
import uuid { Uuid }
import server/db { Tx }
import ./access { Crew }
import ./sales { Line, Total }
import ./terms { Units }

// The part of a sheet's line that moves stock. Giveaways and damage only say where the units went.
pub data Flow { count_in: Units? = none, added: Total = 0, count_out: Units? = none }

pub fn Flow.of(line: Line) -> Flow {
  Flow { count_in: line.count_in, added: line.added, count_out: line.count_out }
}

// ## The rules

pub spec fn not_carried_back(line: Line) -> Int { sales.brought_in(line) - (line.count_out else 0) }

pub spec fn is_flow_of(flow: Flow, line: Line) -> Bool {
  flow.count_in == line.count_in and flow.added == line.added and flow.count_out == line.count_out
}

// Once the doors have opened, only a count out says how much is back in the van.
pub spec fn is_known(line: Line, has_begun: Bool) -> Bool {
  match (line.count_in, line.count_out) {
    (some(_), some(_)) => sales.units_sold(line) >= 0
    (some(_), none) => not has_begun or sales.brought_in(line) + line.given_away + line.damaged == 0
    (none, some(_)) => false
    (none, none) => line.added + line.given_away + line.damaged == 0
  }
}

// ## The three readings

fn Flow.in_less_out(self) -> Int { (@count_in else 0) + @added - (@count_out else 0) }

// Takes a missing count for 0, and never gives less than 0. It's for a sheet that has already been
// checked, as one has that's being settled.
pub fn Flow.so_far(self) -> Size { max(@in_less_out(), 0) }

// None until the SKU has both counts, and while more came out than went in. It's for a sheet that
// may be half entered, where there's nobody to refuse: a count in alone doesn't mean that all of
// those units are gone.
pub fn Flow.once_counted(self) -> Size? {
  if @count_in is none or @count_out is none { return none }
  Size.of(@in_less_out())
}

// Fails where settling would fail for the line's counts, except that before the doors open, what's
// been counted in is taken to be in the venue. It's for a count of the van, which would otherwise
// turn a guess into a lasting correction.
pub fn checked(line: Line, has_begun: Bool) -> Size {
  claim succeeds == is_known(line, has_begun)
  claim if succeeds { result == not_carried_back(line) and result >= 0 }

  is_waiting_for_doors = not has_begun and line.count_in is not none and line.count_out is none
  if not is_waiting_for_doors { _ = sales.sold_by_counts(line) }
  Flow.of(line).so_far()
}

// ## Reading sheets

data FlowRow is Row { sku_id: Uuid, flow: Flow }

// The flow of each SKU that's on one stop's sheet. `sheets.lines` has the same numbers, but this
// runs twice for each change to a sheet, so it does without that query's joins.
pub fn flows_at(crew: Crew, edit tx: Tx, stop: Uuid) -> Map<Uuid, Flow> {
  rows = tx.all<FlowRow>("""
    select sku_id, max(count_in) as count_in, sum(added) as added, max(count_out) as count_out
    from (
      select sku_id, count_in, 0 as added, count_out from {crew.lines()} where stop_id = {stop}
      union all
      select sku_id, null, coalesce(units, 0), null from {crew.entries()}
      where stop_id = {stop} and type = 'addition'
    ) sheet group by sku_id
    """)

  Map.of(rows, row => (row.sku_id, row.flow))
}

// The stops where a SKU has been counted, and what each of them took.
pub data CountedStops is Row { sku_id: Uuid, stops: List<Uuid>, gone: List<Size> }

// This is `Flow.once_counted` over many sheets, and a test holds the two together. It's worked out
// in SQL for speed: a plan may cover 250,000 lines, and this way each sends back a single number.
pub fn counted_stops(crew: Crew, edit tx: Tx, stops: [Uuid], skus: [Uuid]) -> List<CountedStops> {
  tx.all<CountedStops>("""
    select night.sku_id, array_agg(night.stop_id) as stops, array_agg(night.gone) as gone
    from (
      select line.sku_id, line.stop_id,
        line.count_in + coalesce(added.units, 0) - line.count_out as gone
      from {crew.lines()}
      left join (
        select stop_id, sku_id, sum(units) as units from {crew.entries()}
        where type = 'addition' and stop_id = any({stops}) group by stop_id, sku_id
      ) added on added.stop_id = line.stop_id and added.sku_id = line.sku_id
      where line.stop_id = any({stops}) and line.sku_id = any({skus})
    ) night
    where night.gone >= 0 group by night.sku_id
    """)
}
