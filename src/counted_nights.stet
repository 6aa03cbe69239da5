// Nights that aren't settled, but whose sheets have a SKU's counts in and out.
import uuid { Uuid }
import server/db { Tx }
import ./access { Crew }
import ./outflow
import ./standing
import ./stops { Stop }
import ./van

pub data CountedNight {
  gone: Size,  // what went into the venue and didn't come back out
  // How much of the van's stock is sure to have come after the band left. Once the van has been
  // counted since then, that count says what's left, so this is 0.
  came_later: Size,
}

// By SKU and by stop.
pub type CountedNights = Map<(Uuid, Uuid), CountedNight>

pub fn at_stops(crew: Crew, edit tx: Tx, shows: [Stop], skus: [Uuid]) -> CountedNights {
  rows = outflow.counted_stops(crew, edit tx, shows.map(show => show.id), skus)
  leaving_times = Map.of(shows, show => (show.id, show.details.leaves_at))
  moves = van.moves_at_fullest(crew, edit tx, rows.map(nights => nights.sku_id))
  van_counts = standing.last_van_counts(crew, edit tx)
  var counted = CountedNights()
  for nights in rows {
    changes = moves.get(nights.sku_id) else []
    counted_at = van_counts.get(nights.sku_id)
    for at, stop_id in nights.stops {
      leaves_at = leaving_times.get(stop_id) else panic("only these shows were read")
      later = if counted_at is some(time) and leaves_at < time {
        0
      } else {
        changes.sum(move => if move.at > leaves_at { move.units } else { 0 })
      }

      counted[(nights.sku_id, stop_id)] = CountedNight {
        gone: nights.gone[at],
        came_later: max(later, 0),
      }
    }
  }

  counted
}
