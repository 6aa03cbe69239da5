// What the counts at nights that aren't settled say has left the van.
import sql { Row }
import uuid { Uuid }
import server/db { Tx }
import ./access { Crew }

// `gone` is what went into the venue and didn't come back out.
pub data Count { gone: Size }

// By SKU and by stop.
pub type Counts = Map<(Uuid, Uuid), Count>

data NightsRow is Row { sku_id: Uuid, stops: List<Uuid>, gone: List<Size> }

// A SKU is counted at a stop once it has both counts, unless more came out than went in.
pub fn at_stops(crew: Crew, edit tx: Tx, stops: [Uuid], skus: [Uuid]) -> Counts {
  rows = tx.all<NightsRow>("""
    select night.sku_id, array_agg(night.stop_id) as stops, array_agg(night.gone) as gone
    from (
      select line.sku_id, line.stop_id,
        line.count_in + coalesce(added.units, 0) - line.count_out as gone
      from {crew.lines()}
      left join (
        select stop_id, sku_id, sum(units) as units from {crew.entries()}
        where type = 'addition' and stop_id = any({stops}) group by stop_id, sku_id
      ) added on added.stop_id = line.stop_id and added.sku_id = line.sku_id
      where line.stop_id = any({stops}) and line.sku_id = any({skus})
    ) night
    where night.gone >= 0 group by night.sku_id
    """)

  var counts = Counts()
  for nights in rows {
    for at, stop_id in nights.stops {
      counts[(nights.sku_id, stop_id)] = Count { gone: nights.gone[at] }
    }
  }

  counts
}
