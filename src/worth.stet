// What an order costs, and what the band would keep from the sales that it saves.
import json
import ./terms { CutRate, CutRates, Kind, Price }

// An amount that can be too large for Money, since the forecast has no limit of its own.
pub data Worth { cents: i128 } where cents >= 0

// In JSON it's a number with two places, as Money is.
pub Worth is StandIn {
  fn stand_in(self) -> json.Number {
    json.Number.of("{@cents / 100}.{Int(@cents % 100).zero_pad(2)}") else panic("that's a number")
  }

  fn from_stand_in(take number: json.Number) -> Worth? {
    (whole, places) = number.source.cut('.')
    if (try places).size != 2 { return none }
    cents = i128.parse(whole + (try places)) catch _ { return none }
    if cents >= 0 { Worth { cents } } else { none }
  }
}

pub fn cost(run: [Int], unit_cost: Price) -> Worth {
  claim result.cents == run.sum() * unit_cost.units

  Worth { cents: run.sum(units => i128(units)) * unit_cost.units }
}

// The cut is rounded down to the cent. Rates are in hundredths of a percent.
pub spec fn after_cut(cents: Int, rates: CutRates, kind: Kind) -> Int {
  match kind {
    :apparel => cents - cents * rates.apparel.units / 10_000
    :music => cents - cents * rates.music.units / 10_000
    :other => cents - cents * rates.other.units / 10_000
  }
}

// What's left of one show's sales of an item, after the venue's cut.
pub fn kept(sales: Worth, rates: CutRates, kind: Kind) -> Worth {
  claim result.cents == after_cut(sales.cents, rates, kind)

  // The band is never promised more than the fans would pay.
  claim result.cents <= sales.cents

  Worth { cents: sales.cents - sales.cents * rate_for(rates, kind).units / 10_000 }
}

fn rate_for(rates: CutRates, kind: Kind) -> CutRate {
  match kind {
    :apparel => rates.apparel
    :music => rates.music
    :other => rates.other
  }
}
