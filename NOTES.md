# Notes

## What must always hold
1. What we sold is the count in, plus additions, less the count out, giveaways and damage. A night
   whose counts are missing or impossible isn't settled.
2. The venue never takes a cut of a giveaway, or more than its rate for each kind of item.
3. A reprint is only sent to a stop that accepts parcels, and that it reaches before we leave.
4. A settled night stays as it was settled, unless a manager reopens it.
5. Each night's sales leave the van's stock once, and it's never below zero. However often a receipt
   is made and undone, a reprint's boxes are in it once while it's received, and otherwise not at
   all.
6. The plan's order is in whole packs, meets the minimum, and covers the rest of the tour from where
   it catches up. Take away any one pack, and one of those fails. It doesn't repeat what's on its
   way.
7. Nobody outside our crew sees or changes our tour, or joins it by an invitation that was made
   before someone's removal from it. A seller can't order reprints, or change the venues' rates or
   the price list. The one exception is staff, who run the service. Their own tokens open no tour,
   but they may replace a member's token, which signs that member out, and could then use it.
8. Once a size has been counted out at every night played so far, the next show is forecast to start
   with what's really in the van, whichever of those nights are settled. That's so long as loads and
   receipts are entered, and a reprint's order is entered before its boxes are sold: no night is
   taken to have sold a reprint that was ordered after the band left it.
9. If the forecast stays the same, an order that's placed any time before the last call, to its
   stop, saves every sale that ordering now would. One that's placed after it, to any stop, doesn't.
10. A count of the van stands. The same count, sent again straight away, finds no difference, and
    nothing that's entered about a show that we'd already left undoes it. It changes no settlement,
    no size's sales per attendee, and no size that it doesn't list.

## Other rules
These are the ones that neither SPEC.md nor README.md gives.

### Crews and stops
- A tour always has a manager. An invitation works once, for a week, and only while its sender is
  still a manager. Leaving a crew is a removal too, but a change of job isn't.
- Stops can't overlap: the band leaves one no later than the next one's doors.
- Deleting a stop deletes its sheet. A settled stop can't be deleted.
- A stop that a reprint names can't be deleted. If its show is off, set its expected attendance to 0
  and `accepts_parcels` to false, or the plan may still send boxes there.

### Sheets and settlements
- A SKU that's added to or counted out needs a count in, even if that's 0, and one that was in the
  venue needs a count out. One that's in neither count is taken to have stayed in the van.
- A night keeps each price from when it first mentioned that SKU, unless its count in gives another.
  Removing that count in doesn't undo the price while the SKU has another count or an entry.
- A night's price may be 0.
- The venue's cut comes from what the counts say was sold and not from the takings, so a short till
  is the band's loss.
- A night is settled with the venue's rates and the items' kinds as they are then.
- If the van never had what's gone, a night can't be settled until the missing load is recorded or
  the van is counted, though its draft can still be read.
- A refusal to settle names a SKU that's at fault, if there is one.

### Counts of the van
- If unsettled nights took more than the van's list has, a count's `expected` is negative, and its
  difference makes up the missing load. `GET /van` only comes down to the count once they're
  settled.
- A size can't be counted in the van while an unsettled night lacks a count of it that settling
  would need, or has more of it going out than came in. But until that show's doors open, what's
  been counted in and not out is taken to be in the venue.
- A count of the van that finds a difference is refused while an unsettled show whose doors have
  opened has nothing counted in at all, unless its expected attendance is 0.
- Those two refusals come before `reprint_not_received`. If several reprints could be a surplus,
  that names the one whose units are nearest to it, and the first ordered of a tie.
- A show is before a count of the van if its `leaves_at` is sooner, and not if it's the very moment.
  Its correction is made as its sheet changes, and goes by what's gone once a size is counted there.
  A change that would take the list below zero, as later nights sold a load that wasn't recorded, is
  409.
- Moving a show to before a count of the van puts the stock back as if it had always been there.
  Moving one from before a count to after it changes no stock, but later changes to its sheet do. If
  its doors are after the count too, it was postponed, so lowering or clearing its old counts puts
  nothing back.

### The forecast
- A SKU's rate is its units sold over the attendance, on the settled nights when some were sold or
  some were left. A night with an attendance of 0 is left out. A sell-out, which is a night that
  ends with none left, counts only if that raises the rate, so if a SKU has always sold out, its
  best night sets the rate.
- The demand so far along the tour is the rate times the crowds so far, rounded up. So each show's
  is less than one unit from its own crowd's share.
- A forecast covers every stop that isn't settled, even a past one, so delete a canceled show.
- A size is counted at an unsettled night once it has both counts there, and the count out isn't
  more than the count in plus additions. Its `demand` is then all that left the van, giveaways and
  damage too, and that night's crowd plays no part in its demand elsewhere. It misses nothing there,
  and if more left than the van is known to have had, `left` is 0. Counts teach no rate until
  they're settled.
- Counts at a show whose doors haven't opened are believed too, but they use up no boxes that are
  still on their way.
- Boxes that arrive after a stop's doors open are forecast to sell from the next show.
- A received reprint came when it was due to go on sale, or when it was received if that was sooner.
  Unsettled nights before then aren't forecast to sell it, so it's in `in_van` and is also
  `delivered` at the first show that can, less what later settled nights took. A change by hand has
  no such date, and counts from the first unsettled night.
- If counted nights took more than those dates allow, that much came sooner and is `delivered`
  there, as when boxes are opened mid-show. What's still lacking is put down to a load that wasn't
  recorded, so the next show is forecast to have all of a reprint that was ordered after the band
  left, until settling the night takes the difference from the van's list, or the van is counted.
- Once the band has left a stop, a reprint that was sent there and not received is listed as
  overdue, and isn't counted on until it's received or redirected.

### The plan
- The order rounds each size's `need.reprint` up to whole packs. While the total is under `min_run`,
  a pack (or one unit, with no `pack`) goes to the size with the least cover. That's what it would
  have left after the last show, with the order so far, over its rate. The size that's listed first
  wins a tie, and one with no rate or a rate of 0 gets none.
- `saves` values each show's saved sales at the price list, and takes off that stop's cut for the
  item's kind, rounded down to the cent once for the show. Spare units and `missed_anyway` earn
  nothing. It and `cost` are exact however large they are.
- An order that's placed after `ship_to`'s `order_before` would miss the band there, or that stop's
  show.
- The last call is the latest deadline that any stop gives for having the boxes on sale at the first
  show where they save a sale. They must reach that stop by its doors, or an earlier one before the
  band leaves, even if that one is settled. The earlier stop wins a tie, so long as an order that's
  placed now would still reach it.
- Once a last call has passed, that show's sales are `missed_anyway`, and the plan goes by the next
  show where it can save one. So a verdict can go from `reprint` back to `wait`.
- If the plan asks for more than a reprint's 10,000,000 of a size, its order is refused as it
  stands, and has to be placed as several.

### Reprints
- Printing and transit take whole 24-hour days from the order, with no regard to weekends or
  holidays.
- A parcel that would arrive at the very moment that the band leaves is too late.
- While a reprint is on its way, its stop can't be changed so that it would miss. A reprint that's
  redirected after it has shipped takes the new stop's whole transit time from then.
- A reprint is received whole, even before it's due to ship. If the boxes are short, correct the
  van's stock.
- Undoing a receipt leaves the reprint with the stop and shipping time that it had, so it may be
  overdue at once. It's refused if the van's list lacks the boxes, or if that stop has been changed
  so that it takes no parcels or they'd miss the band.
