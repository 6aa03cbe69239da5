// When the van's stock came. Its list is one number for each SKU, but the forecast goes through
// shows that have been played and not settled, and has to know how much of that number each could
// sell. Nothing records when boxes really came, so the van's changes are dated in two ways:
// - The likely dating is the best guess. It says what a show is forecast to have had.
// - The fullest dating puts as much in the van as can have been there. It says how far that guess
//   may give way, when a show's counts say that it took more.
//
// Say that the van had 100, and a reprint of 55 was received this morning, so the list has 155. By
// the likely dating, last night had 100 to sell. If it has no counts, that's all that's needed. But
// if they say that 140 are gone, the other 40 came from somewhere:
// - If the reprint was ordered before the band left, its boxes may have been opened mid-show. So 40
//   are taken to have come then, and the next show starts with 15.
// - If it was ordered afterwards, they can't have been. So the 40 are put down to a load that
//   wasn't recorded, and the next show starts with all 55.
//
// That's why `Outlook.receipts` uses both. With the likely dating alone, it could promise the next
// show boxes that have been sold. With the fullest alone, it would have a show with no counts sell
// boxes that were still at the printer.
import sql { Row }
import uuid { Uuid }
import server/db { Tx }
import ./access { Crew }
import ./standing

data MovesRow is Row { sku_id: Uuid, times: List<Moment>, units: List<Int> }

// ## The likely dating
// A settled night sold at its doors. A reprint came when it was due to go on sale, or when it was
// received if that was sooner, and before a show whose doors opened at the same moment. Changes by
// hand are left out, since they may be recorded long after they were made.

pub data LikelyMove { at: Moment, units: Int }

// Each SKU's moves after that time, latest first, which is the order that `on_hand` needs.
pub fn likely_moves(
  crew: Crew,
  edit tx: Tx,
  skus: [Uuid],
  from: Moment,
) -> Map<Uuid, List<LikelyMove>> {
  rows = tx.all<MovesRow>("""
    select moved.sku_id, array_agg(moved.at order by moved.at desc, moved.units) as times,
      array_agg(moved.units order by moved.at desc, moved.units) as units
    from (
      select van_change.sku_id, van_change.units, stop.doors_at as at
      from {crew.van_changes()} join {crew.stops()} on stop.id = van_change.stop_id
      union all
      select van_change.sku_id, van_change.units, least(reprint.received_at,
        greatest(stop.doors_at, reprint.ships_at + stop.transit_days * interval '24 hours'))
      from {crew.van_changes()}
      join {crew.reprints()} on reprint.id = van_change.reprint_id
      join {crew.stops()} on stop.id = reprint.stop_id
    ) moved
    where moved.at > {from} and moved.sku_id = any({skus}) group by moved.sku_id
    """)

  Map.of(rows, row => (row.sku_id, row.likely_moves()))
}

fn MovesRow.likely_moves(self) -> List<LikelyMove> {
  List.filled_by(@times.size, n => LikelyMove { at: @times[n], units: @units[n] })
}

// The least that the van has held since that time, found by undoing its moves, latest first.
// Undoing a reprint can take it below 0, if the boxes were short and that was corrected by hand.
pub spec fn least_held(stock: Int, moves: [LikelyMove], from: Moment) -> Int {
  claim 0 <= result <= max(stock, 0)

  if moves.first() is some(latest) and latest.at > from {
    min(max(stock, 0), least_held(stock - latest.units, moves[1..], from))
  } else {
    max(stock, 0)
  }
}

pub proof fn least_held_never_falls(
  stock: Int,
  moves: [LikelyMove],
  earlier: Moment,
  later: Moment,
) {
  require earlier <= later
  claim least_held(stock, moves, earlier) <= least_held(stock, moves, later)

  if moves.first() is some(latest) {
    least_held_never_falls(stock - latest.units, moves[1..], earlier, later)
  }
}

// The most that the unsettled shows up to that time can have sold. The rest of the stock hadn't
// come yet, or was sold on a later night.
pub fn on_hand(stock: Size, moves: [LikelyMove], from: Moment) -> Size {
  claim result == least_held(stock, moves, from)

  // No show sells what came after it.
  claim if every move in moves { move.at > from } {
    result <= max(stock - moves.sum(move => move.units), 0)
  }

  var held: Int = stock, least = stock
  for done, move in moves {
    invariant held == stock - moves[..done].sum(each => each.units) and least <= max(held, 0)
    invariant min(least, least_held(held, moves[done..], from)) == least_held(stock, moves, from)

    if move.at <= from { break }
    held -= move.units
    least = min(least, max(held, 0))
  }

  least
}

// ## The fullest dating
// A reprint came as soon as it was ordered. A settled night's units were there until the band left,
// and those taken off by hand until that was recorded. Loads by hand are left out, since they may
// always have been there, and so are corrections, which move nothing.

data FullestMove { at: Moment, units: Int }

// All that's certain about when one SKU's stock came. Its moves are only ever added up, so they're
// in no order.
pub type FullestDating { moves: List<FullestMove>, van_counted_at: Moment? }

// A SKU is left out if it has no moves.
pub fn fullest_datings(crew: Crew, edit tx: Tx, skus: [Uuid]) -> Map<Uuid, FullestDating> {
  rows = tx.all<MovesRow>("""
    select moved.sku_id, array_agg(moved.at) as times, array_agg(moved.units) as units
    from (
      select van_change.sku_id, van_change.units, stop.leaves_at as at
      from {crew.van_changes()} join {crew.stops()} on stop.id = van_change.stop_id
      union all
      select van_change.sku_id, van_change.units, reprint.ordered_at
      from {crew.van_changes()} join {crew.reprints()} on reprint.id = van_change.reprint_id
      union all
      select sku_id, units, at from {crew.van_changes()}
      where stop_id is null and corrects_stop_id is null and units < 0
    ) moved
    where moved.sku_id = any({skus}) group by moved.sku_id
    """)

  van_counts = standing.last_van_counts(crew, edit tx)
  Map.of(rows, row => (row.sku_id, row.fullest_dating(van_counts.get(row.sku_id))))
}

fn MovesRow.fullest_dating(self, van_counted_at: Moment?) -> FullestDating {
  moves = List.filled_by(@times.size, n => FullestMove { at: @times[n], units: @units[n] })
  FullestDating { moves, van_counted_at }
}

// How much of the van's list can't have gone to a show that the band left at that time. That's what
// the list has gained since, unless the van has been counted since too. A count makes the list
// right for all that earlier shows took, so none of it is held back from them. In the example
// above, a count of 15 this afternoon would settle that the next show starts with 15.
pub fn FullestDating.held_back_from(self, leaves_at: Moment) -> Size {
  if @van_counted_at is some(counted_at) and leaves_at < counted_at { return 0 }
  max(@moves.sum(move => if move.at > leaves_at { move.units } else { 0 }), 0)
}
