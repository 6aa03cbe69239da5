// The terms and lemmas that only demand's proofs use.
part of demand

spec fn is_sellout(night: Showing) -> Bool { night.attendance > 0 and night.sold_out }

spec fn is_best_first(nights: [Showing]) -> Bool {
  every later in 0..nights.size {
    every earlier in 0..later {
      not beats(nights[later], nights[earlier].sold, nights[earlier].attendance)
    }
  }
}

spec fn sold_above(rate: Rate, night: Showing) -> Int {
  if beats(night, rate.sold, rate.attendees) { night.sold } else { 0 }
}

spec fn attended_above(rate: Rate, night: Showing) -> Int {
  if beats(night, rate.sold, rate.attendees) { night.attendance } else { 0 }
}

proof fn splits_in_two(rate: Rate, nights: [Showing]) {
  spec sellouts = nights.filter(night => is_sellout(night))
  claim nights.sum(night => if counts_for(rate, night) { night.sold } else { 0 })
    == sold_in_full(nights) + sellouts.sum(night => sold_above(rate, night))
  claim nights.sum(night => if counts_for(rate, night) { night.attendance } else { 0 })
    == attended_in_full(nights) + sellouts.sum(night => attended_above(rate, night))
}

// An average is never above all that it's made of.
proof fn some_night_matches(rate: Rate, nights: [Showing]) {
  spec sold = nights.sum(night => if counts_for(rate, night) { night.sold } else { 0 })
  spec attendees = nights.sum(night => if counts_for(rate, night) { night.attendance } else { 0 })
  claim (any night in nights {
    night.attendance > 0 and night.sold * rate.attendees >= rate.sold * night.attendance
  })
    or (sold == 0 and attendees == 0)
    or sold * rate.attendees < rate.sold * attendees

  if not nights.is_empty() { some_night_matches(rate, nights[..nights.size - 1]) }
}

proof fn in_order(better: Showing, worse: Showing, rate: Rate) {
  require better.attendance > 0 and not beats(worse, better.sold, better.attendance)
  claim if beats(worse, rate.sold, rate.attendees) { beats(better, rate.sold, rate.attendees) }
}
