// Nights that aren't settled, but whose sheets have a SKU's counts in and out.
import uuid { Uuid }
import server/db { Tx }
import ./access { Crew }
import ./outflow
import ./stops { Stop }
import ./timeline

pub data CountedNight {
  gone: Size,       // what it took from the van, by `Flow.once_counted`
  held_back: Size,  // how much of the van's list that can't have come from, by the fullest dating
}

// By SKU and by stop.
pub type CountedNights = Map<(Uuid, Uuid), CountedNight>

pub fn at_stops(crew: Crew, edit tx: Tx, shows: [Stop], skus: [Uuid]) -> CountedNights {
  rows = outflow.counted_stops(crew, edit tx, shows.map(show => show.id), skus)
  leaving_times = Map.of(shows, show => (show.id, show.details.leaves_at))
  datings = timeline.fullest_datings(crew, edit tx, rows.map(nights => nights.sku_id))
  var counted = CountedNights()
  for nights in rows {
    dating = datings.get(nights.sku_id)
    for at, stop_id in nights.stops {
      leaves_at = leaving_times.get(stop_id) else panic("only these shows were read")
      held_back = dating?.held_back_from(leaves_at) else 0
      counted[(nights.sku_id, stop_id)] = CountedNight { gone: nights.gone[at], held_back }
    }
  }

  counted
}
