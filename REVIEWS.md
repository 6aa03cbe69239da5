# Reviews

## 2027-01-09, a second look at the same code
**No bug found.** The gaps below could hurt a user. README.md and NOTES.md allow each, or don't say, so
they're for the owner to decide. They're numbered on from those of the review below, which still stand.

### What was tried
All of it went through development builds of the server, on Postgres.
- Upgrades from three older builds, with a tour under way and three new copies starting at once. The
  stock, sheets, settlements, reprints, invitations and retry keys were all kept.
- Two copies, with 1,030 database connections cut, 179 of them at a commit's reply. With keys, six tours
  did each write once, and each count found just what was lost. One key at both copies at once was done
  once. With the database away, a read got 503, and worked once it was back.
- 500 random tours played half a day at a time, with sheets left blank for days, nights that sold out or
  were reopened, and the plan ordered whole or in part, to its stop or the last call's. All 128,178
  forecasts of a size at a show to come matched a model of the van. No whole order was asked for twice.
- Gap 8 at a large real tour's size: 150 sizes and 180 stops, with up to 60 nights unsettled, alone, among
  1,500 other tours, and with stale statistics. No plan, forecast, count or settling took over 0.6 s. With
  500 items, 500 stops and 999 reprints, the plan took 0.2 s, and a count of the van 1.9 s.
- Odd PATCH bodies, times and cursors, a key reused on another tour or after a demotion, a parcel going
  overdue by the real clock, and README.md's first night as it's printed.

### Gaps for the owner, worst first
12 to 15 start from the same tour as the gaps below.

11. **Someone who's removed can come back by a spare invitation, and take the tour.** Ann invites Bob,
    a seller, as a manager. His `POST /join` is 409 `already_on_crew`, which leaves the invitation good.
    She removes him. That week he joins with it and removes her, and she gets 404 for her own tour. No
    route lists or withdraws an invitation. Should removing someone end the tour's open ones?
12. **A postponed show keeps its old counts.** Count 40 M in and 40 out at a show for 500 that's called
    off, and move it to day 20. It's forecast to want no M, so the plan orders 30 where 50 is right. On
    the new night, count 50 in and forget the count out. It's settled on the old one, with 10 sold, and
    not refused. As in gap 3, the counts can't be cleared. Should moving a show offer that?
13. **A show that expects nobody doesn't hold up a count, even if it was played.** Enter last night's show
    with an expected attendance of 0, as it wasn't known. It sold 20 M, and its sheet is blank. Count 30 M
    and then settle it. As in gap 1, the van lists 10 M and the plan orders 70, where 30 and 50 are right.
14. **A size that has only sold out can be called `enough`.** A new shirt has 22 in the van. Just 2 go into
    a show of 1,000, and both sell. Each later show is forecast to want 1, and the verdict is `enough`.
    Neither reply says that the rate is only the least that it could be.
15. **Two things about a parcel are accepted with no warning.**
    - Order 30 M to B, and send its receipt with `lines` of the 10 that came. It's 204, the body is
      ignored, and the van gains 30. A route that takes a body refuses a field that it doesn't know.
    - Order the plan's 30 M and 7 L to B, and then change B's `venue` to another town. The verdict stays
      `enough`, though the boxes are addressed to the old one.
16. **Staff can't be shut out for sure.** One can add another staff account and keep its token, which
    still works once their own is replaced. No route lists accounts or takes the role away.
17. **`GET /healthz` is 200 while the database is away,** and a tour's `GET /van` is 503.

## 2027-01-09, after counting the van was added
**No bug found.** The gaps below could hurt a user. NOTES.md or README.md allows each, so they're for
the owner to decide.

### What was tried
All of it went through the running server, on Postgres.
- 600 random tours, played against a model of the real van. They had loads, losses, counts of the van,
  reprints that were redirected, received mid-show and undone, and nights that were settled and reopened
  in any order. Every count found just what was lost, and all 9,025 forecasts started the next show with
  what was really in the van.
- Odd numbers, text, times and fields, and lists of several pages. None got a 500 or lost a row.
- A stranger, another tour's ids, and an `Idempotency-Key` that was reused, or replayed after leaving.
- Eight callers who settled, reopened, received, counted and read the plan at once. The plan never
  wavered. Twelve equal counts at once made one correction, and an invitation let one of eight in.
- A restart during a run of counts, which kept every one that was answered, and no part of another.
- Tours of 500 sizes and 500 stops, in a database with several hundred other tours (gap 8).

### Gaps for the owner, worst first
All but 7 and 8 start from the ticket's tour, with its settled show three days ago. The van has 50 M,
shows B to E want 20 M each, and the plan orders 30 M. None of 1 to 5 gives a warning.

1. **A half-entered sheet lets a night's sales leave the van twice.** Last night's sheet has its S counts,
   but none yet for M, which sold 20. Count 30 M in the van: it's 200, with 20 missing. Enter M's 50 in
   and 30 out, and settle. The van lists 10 M and the plan orders 70, where 30 and 50 are right. A sheet
   with only a count in of 0 M, entered to set that night's price, also gets past the 409 for a blank one.
   Should any size that a played night lacks hold up a count, or be warned of?
2. **Putting a record right after a count makes the stock wrong,** until the van is counted again. This
   is NOTES.md's second open question, and a count is just what brings such slips to light.
   - Order 15 M. They come, the van is counted at 65, and then they're marked received. The van lists
     80, and the plan orders no M, though the tour is 15 short.
   - A count out is typed as 60 for 50, and settled. A count of the van finds 10 missing. Reopen the
     night, correct it and settle it. The van lists 40, and the plan orders 40.
   - Mark 30 M received by mistake, count 50, and undo the receipt. The van lists 20, and the plan orders
     30 on top of the 30 that are coming. The open question doesn't name this one.
3. **Counts that were entered at the wrong stop can't be taken back.** Enter 50 M in and 30 out at C, ten
   days off. `units: null` is 400, and there's no DELETE. Set both to 0, and C is forecast to want no M,
   so the plan orders 10 and not 30. Entering 0 in and 1 out mends the plan, but then M can't be counted
   in the van. A manager can delete C and add it again, but not once a reprint names it.
4. **A count in that's entered days ahead adds stock that isn't there.** Count 40 M in at B, six days
   off, while they're still in the van. Count the van's 50: it expects 10, and finds 40 more. The van lists
   90, and the plan orders no M. Should a count in only leave the van close to the doors?
5. **A size that stayed in the van is forecast to have sold there.** Last night's sheet isn't settled, and
   rightly has no M. A count of 50 M agrees, but the forecast starts B with 30, and the plan orders 50
   until that night is settled.
6. **A seller can change the venue's cut and the plan.** With a night's price set to 0, 20 M are settled
   with sales, cut and `over_or_short` all 0. A seller can also settle E, 18 days off, with takings of 0,
   and the plan drops to 10 M until a manager reopens it.
7. **The 20,000 lines can't be won back.** On a tour with 500 sizes, a seller uses them up with 40
   changes of 0 units. Then nothing can be loaded by hand or corrected by a count, and a night that sold
   an unrecorded load can't be settled.
8. **With very many unsettled nights, the time depends on what else is in the database.** These sizes
   are within the limits but beyond a real tour's, so this isn't listed as a bug. Each was seen with over
   600 other tours stored, on a development build.
   - `run(nights=499, reprints=50)` of test/largest.py leaves 498 counted nights of 500 sizes unsettled.
     Its forecast and plan then got 504 after 30 s, four times in nine, and otherwise took about a
     second. The log put the first in the statement of `counts.at_stops`.
   - In that database, 100 sizes with 100 unsettled nights, each with 20 additions, took 6.4 s for the
     plan, and later 0.03 s. The 504s didn't come back after a restart, and neither was seen on a
     second database.
   - On the second, a count of the van for the 498 nights took 11 to 17 s, while it held the tour's lock.
     On the first it took 1.5 s.
9. **A missing load can be taken out of a later reprint.** Last night sold 70 M, as a load of 20 was never
   recorded. Order and receive 80. The forecast rightly starts B with 80, but the night is then settled
   without the usual 409, and the van lists 60.
10. **Staff can open any tour,** by replacing a member's token and using it. Rule 7 says so.
