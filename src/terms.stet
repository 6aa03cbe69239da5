// The values that the whole service shares, each with the range that it's held to where it comes
// in.

import json { Json }
import sql { Row }

pub type Name = Text where 1 <= it.char_count() <= 100
pub type Note = Text where it.char_count() <= 200

// The most of one SKU that one count, entry or change by hand may have.
pub const max_units = 100_000
pub type Units = Int where 0 <= it <= max_units
pub type SomeUnits = Units where it >= 1

// A reprint may be for the whole rest of a tour.
pub type OrderedUnits = Int where 1 <= it <= 10_000_000

// The most additions, giveaways, damage and discounts that one night may have.
pub const max_entries = 2000

// What a venue sets a rate for. Shirts are apparel, and records are music.
pub type Kind = apparel | music | other
pub Kind is Json
pub Kind is Row

// An amount in the tour's one currency.
pub type Money = Decimal(2)
pub type Price = Money where 0 <= it <= 1_000_000
pub type Amount = Money where 0 <= it <= 1_000_000_000

// Whole days of 24 hours, at the printer or with the carrier.
pub type Days = Int where 0 <= it <= 365

// A printer's terms for an item, and how long before its deadline the band wants to be told.
pub type Pack = Int where 1 <= it <= 1000
pub type MinRun = Int where 1 <= it <= 10_000
pub type NoticeDays = Days where it >= 1

pub type Attendance = Int where 0 <= it <= 1_000_000

// The share of each kind's sales that a venue takes.
pub type Percent = Decimal(2)
pub type CutRate = Percent where 0 <= it <= 100
pub data CutRates { apparel: CutRate, music: CutRate, other: CutRate }
pub CutRates is Json

pub CutRates is Row {
  apparel as "apparel_cut"
  music as "music_cut"
  other as "other_cut"
}
