# Merchandise on the Road

An HTTP service on Postgres for a touring band. The seller counts merchandise into each venue and
out again, and the service works out what was sold and the venue's cut. It learns each size's sales
per attendee, projects the van's stock along the remaining dates, and tells the manager what to
reprint and which stop the boxes can catch up at.

## Running it
Build it with `stet release`, and give it a database on Postgres 14 or later. It makes its own
tables, and listens on 127.0.0.1:8080 unless you set HOST and PORT. Several copies can share one
database.

    export ADMIN_TOKEN=$(openssl rand -hex 16)
    DATABASE_URL=postgres://merch:secret@localhost/merch out/main

When you upgrade, stop every copy of the old build first. If a count of the van didn't stand in that
build, it kept no record of its counts, so count the van again. Nor did it record who was removed from
which crew, so that upgrade may end all unused invitations.

## A first night
This uses curl, jq and GNU date, in a shell that has the same ADMIN_TOKEN.

```sh
api() { curl -sS -X "$1" "127.0.0.1:8080$2" -H "Authorization: Bearer $TOKEN" ${3:+--json "$3"}; }
count() { echo '{"lines": [{"sku_id": "'$SKU'", "units": '$1'}]}'; }
stop() {
  api POST $TOUR/stops '{"venue": "'$1'", "expected_attendance": 400,
    "doors_at": "'$(date -Is -d "$2 days")'", "leaves_at": "'$(date -Is -d "$2 days 5 hours")'",
    "cut_percent": {"apparel": 20, "music": 10, "other": 0},
    "accepts_parcels": '$3', "transit_days": 2}' | jq -r .id
}

# The admin adds an account, which starts a tour and loads the van.
TOKEN=$ADMIN_TOKEN
ANN=$(api POST /accounts '{"name": "Ann", "role": "member"}' | jq .id)
TOKEN=$(api POST /accounts/$ANN/token | jq -r .token)
TOUR=/tours/$(api POST /tours '{"name": "Spring"}' | jq -r .id)
SKU=$(api POST $TOUR/items '{"name": "Moth shirt", "kind": "apparel", "print_days": 3,
  "skus": [{"size": "M", "price": 25}]}' | jq -r '.skus[0].id')
api POST $TOUR/van/changes "$(count 100)"
NIGHT=$TOUR/stops/$(stop Leeds 0 true)
stop York 2 true; stop Hull 6 false; stop Derby 8 true

# 40 go in, 2 are given away and 18 come out. So 20 were sold, and the venue gets 100.00.
api PATCH $NIGHT/count-in "$(count 40)"
api POST $NIGHT/entries '{"type": "giveaway", "sku_id": "'$SKU'", "units": 2}'
api PATCH $NIGHT/count-out "$(count 18)"
api PUT $NIGHT/takings '{"attendance": 200, "cash": 150, "card": 350}'
api POST $NIGHT/settlement | jq

# York is too soon and Hull takes no parcels, so the plan sends 40 to Derby. Order them.
api GET $TOUR/reprint-plan | jq
api POST $TOUR/reprints "$(api GET $TOUR/reprint-plan | jq '.items[0].order')" | jq
```

## Routes
Bodies are JSON, times are RFC 3339, and money has two decimal places. A write that's sent again
with the same `Idempotency-Key` header is done once, except those that make a token. A refusal is
`{"error": …}`, often with a `code`. A list that has a `next` takes it as `?after=`. A write
that takes no body may be sent `{}`, and any other body is 400.

| Route | Body, or what it gives |
|-|-|
| `POST /accounts`, `POST /accounts/:id/token` | `name` and `role` (`member` or `staff`). Only for the admin and staff |
| `POST /tours`, `GET /tours` | `name`. Whoever starts a tour manages it |
| `POST /join` | An invitation's `token` |

The rest are under `/tours/:tour`, for that tour's crew. Those in **bold** are for its managers.

| Route | Body, or what it gives |
|-|-|
| **`POST /invitations`**, **`PUT /crew/:account`** | `job`, which is `seller` or `manager` |
| `GET /crew`, **`DELETE /crew/:account`** | Removing anyone ends all of the tour's unused invitations |
| `GET /items`, **`POST /items`**, **`PATCH /items/:id`** | `name`, `kind` (`apparel`, `music` or `other`), `print_days` if it can be reprinted, any of its terms (below), and for a new one, `skus` |
| **`POST /items/:id/skus`**, **`PATCH /skus/:id`** | `size` and `price`. A SKU is one size of an item |
| `GET /van`, `GET /van/changes`, `POST /van/changes` | `lines` of `sku_id` and `units`, which are negative to take stock off, and a `note` |
| `POST /van/count` | `lines` of `sku_id` and the `units` that are really in the van, and a `note`. It gives each line's `expected`, `counted` and `difference` |
| `GET /stops`, **`POST /stops`**, **`PATCH /stops/:id`**, **`DELETE /stops/:id`** | As in the example. `transit_days` is from the printer to that stop |
| `PATCH /stops/:id/count-in`, `PATCH /stops/:id/count-out` | `lines`, which set just the SKUs that they list. Null `units` remove that count. In a count in, any other line may have that night's `price` |
| `POST /stops/:id/entries`, `DELETE /stops/:id/entries/:entry` | `sku_id`, a `note`, and a `type` of `addition`, `giveaway` or `damage` with `units`, or `discount` with the whole `amount` taken off. Leave damaged units out of the count out |
| `PUT /stops/:id/takings` | `attendance`, `cash` and `card` |
| `GET /stops/:id/sheet` | All that has been recorded for that night |
| `GET /stops/:id/settlement` | The settlement, or a draft if `settled_at` is null |
| `POST /stops/:id/settlement`, **`DELETE /stops/:id/settlement`** | Settles the night, or reopens it |
| `GET /items/:id/forecast` | For each size, its sales per attendee, and what's wanted, missed and left at each stop |
| `GET /reprint-plan` | For each item, a `verdict`, each size's `need`, and any `order`, with its `ship_to`, `cost`, `saves` and `last_call` |
| `GET /reprints`, **`POST /reprints`**, **`DELETE /reprints/:id`** | `item_id`, `stop_id` and `lines`, as in the plan's `order`. This records an order, and doesn't contact the printer |
| **`PUT /reprints/:id/stop`** | `stop_id`, to redirect it |
| `POST /reprints/:id/receipt`, **`DELETE /reprints/:id/receipt`** | Puts its boxes in the van, or takes them out again and leaves it on its way |

A size with no counts or entries left is as if that night had never mentioned it. Moving a show keeps
its sheet, so when one is postponed, clear it: reopen it if it's settled, send null `units` to both
counts, and delete its entries. Its takings stay until you enter the new night's.

A count of the van records each `difference` that isn't 0 as a change by hand. It's negative when
some are missing. `expected` is the van's list, less what nights that aren't settled have taken. So
enter those nights' counts first: while they're missing, a count can be refused with 409.

Mark any boxes that have come as received first, too. A count is 409 `reprint_not_received` if a size's
`difference` is at least half of what any one unreceived reprint, overdue or not, has of that size. The
refusal names the size and the reprint. Mark that received, or enter a real surplus by hand.

A count stands, even if it agreed. Whatever is later entered, corrected, removed or settled for a show
whose `leaves_at` is before it, the van is still taken to hold the same of each size that it listed.
That night's settlement and the sales per attendee follow its sheet, and the van's changes get a line
that makes up the difference. It has that show as its `corrects_stop_id`, and isn't a change by hand.

Nothing says when boxes or loads really came. So count the van again after any of these:
- A count took in a smaller surplus that was part of a reprint, and that's then marked received.
- A load from before a count is recorded after it.
- A receipt from before a count is undone.
- A show's date was wrong, and putting it right moves the show from one side of a count to the other.

An item's terms are `pack` (1 to 1,000: each size is printed in multiples of this), `min_run` (1 to
10,000: the fewest units in an order), `unit_cost`, and `notice_days` (1 to 365: how long before the
deadline to be told to order). Each is null if there's no such term. The plan's order keeps to them,
but a manager's own needn't.

An item with an order is `not_worth_it` (its `cost` is more than it `saves`), or else `wait` (its last
call is more than `notice_days` away), or else `reprint`. One with no order is `enough`,
`out_of_reach` (it will run short, and no reprint can arrive in time to help), `not_reprintable` (it
will run short, and has no `print_days`) or `unknown` (a size has no sales to go by). A `need` has the
sales that would be missed (`short`), and splits them into those that a `reprint` saves and those that
are `missed_anyway`.

`cost` is the order's units at `unit_cost`, or null without one, and `saves` is what the band would
keep from the sales that it saves. A `last_call` has the first stop where it saves one (`needed_at`),
the latest deadline for that (`order_before`), and the `stop_id` and `venue` to send it to by then.
That may not be the stop in the `order`, which is the one for ordering now.

A tour may have 500 stops, 500 SKUs and 2,000 entries a night, and a count, an entry or a change by
hand may have 100,000 units of each, though a count's difference may be more. A reprint may have
10,000,000 of a size. src/quota.stet and src/terms.stet have the other limits, and NOTES.md has the
finer rules.

A tour has one currency, and no sales tax or card fees. It may have 20,000 lines of van changes by
hand, counting those of 0 units, and no more can be recorded after that. A count of the van only uses
one for each size that differs. There's no limit on how often an account writes, though each write
with an `Idempotency-Key` keeps its reply for a day.

## What's proved, and what isn't
### Proved
These hold of the calculations, whenever they give an answer. Reading their inputs from the database,
and saving and sending the results, is only tested, as is that the largest numbers allowed don't
overflow. They go by what's been entered, and can't tell if that's wrong.

**A night's statement** (src/sales.stet)
- Units sold are the count in, plus additions, less the count out, giveaways and damage. A line's
  gross is those units at its price, and its net is that less its discount.
- A sheet gets no statement exactly when a SKU lacks a count that it needs, more went out than came
  in, a discount is more than its sales, or money was taken and there's no count in, not even one of 0.
  If a SKU is at fault, the refusal names one that is. That settling also needs the takings to be
  entered, and the van to have had what's gone, isn't part of the proof.
- No unit is reported sold without both of its counts.
- Each kind's sales are the net of its lines, and its cut is the venue's rate on those, rounded down
  to the cent. The cuts are the same whether a unit is given away or carried back out.
- The lines and the kinds add up to the totals. The venue's cut is never more than the sales, and it
  and what the band keeps add up to the takings.

**What settling leaves behind** (src/aftermath.stet)
- The van loses just what went into the venue and didn't come back out.
- The forecast learns from just the lines that sold some or had some left. It takes each one's units
  sold, without giveaways or damage, and counts it as sold out if none were left.

**A count of the van** (src/stocktake.stet, src/standing.stet)
- An unsettled night lowers `expected` by what went into its venue and hasn't come back out, as
  settling it would. Going through all such nights is only tested.
- A night's sheet holds up a count exactly when a listed size lacks a count that settling would need,
  or has more going out than came in. Before the doors open, a count in is enough.
- A size that isn't on the sheet, or has only a count in of 0, doesn't hold it up. So if that size did
  sell, its sales are reported missing. Refusing a count because a show has no counts at all is only
  tested.
- A surplus is put down to a reprint exactly when it's at least half of that reprint's line for its
  size, and the size and reprint that are named are such a pair. Finding the unreceived reprints, and
  choosing among several, is only tested.
- The reply's lines are in the order sent, and each `difference` is `counted` less `expected`.
- Each size is corrected by its difference. There's no change for one that agrees, or isn't listed.
- Once those corrections are added to `expected`, the same count finds no difference. That saving them
  does add them is only tested.
- Once a size's line on a show that was before its last count can be settled, or is gone, that count
  allows for just what settling takes from the van. A show that has always been later gets no
  correction. Saving the corrections, and so that a count stands, is only tested.

**The forecast** (src/demand.stet, src/forecasts.stet)
- A size's rate is its units over the attendance, on the nights that didn't sell out and on just the
  sell-outs that beat that rate. If it has always sold out, it's the best night's. It's never above
  the best night's, nor below that of the nights that didn't sell out. A night with an attendance of 0
  is left out, whatever it sold. A size with no nights to go by has no rate, and no forecast.
- At an unsettled night where a size is counted in and out, its demand is what's gone, and it misses
  nothing. That's so even if the show is still to come. Finding those nights, and what's gone by their
  counts, is only tested.
- At the other shows, the demand so far is the rate times their crowds so far, rounded up. So each
  one's is less than one unit from its own crowd's share.
- If a size is counted at every unsettled night that's been played, the next show starts with the
  van's stock less all that's gone, plus any parcels that are due. This isn't proved if those nights
  took more than the van had by then, if a parcel that was due at one of them isn't marked received, or
  if a received reprint came after the next show's doors. Finding what the van had by then is only
  tested.
- A reprint that's on its way is counted once, at the first show that can sell it, unless the band
  has left its stop. Then it's listed as overdue.
- An unsettled show isn't forecast to sell a received reprint that came after its doors, unless the
  counts need those boxes to have come sooner. Finding when each came, and putting that in order with
  the settled nights, is only tested.
- What's missed and left at each stop, and where a size first runs out, follow from those. The
  `learned` figures in the reply are only tested.

**The plan** (src/plans.stet, src/printing.stet, src/worth.stet, src/shipping.stet)

A sale here is one that's forecast. A size with no rate is taken to miss none, so the plan orders none
of it, however few are left.
- An item has an order exactly when a reprint to some stop would save a sale. Its verdict and each
  size's `need` are as described above.
- The order's stop accepts parcels and is reached before the band leaves, and no other stop would
  get the goods on sale at an earlier show.
- The order is in whole packs, meets the minimum, and has a unit for each sale that would be missed
  from that show on. Take away any one pack, and one of those fails.
- A pack that's only there to meet the minimum goes to a size that sells. Without it, that size's
  leftovers would serve the fewest fans. The size that's listed first wins a tie.
- `cost` is the order's units at `unit_cost`. `saves` is each show's saved sales at the price list, less
  that stop's cut for the item's kind, which is rounded down to the cent. That this agrees with
  settling those sales is only tested.
- `needed_at` is the first show at which the order saves a sale. Of the stops that an order placed now
  could reach in time for it, the last call names the one with the latest deadline, and the earlier of
  a tie. That deadline is never in the past.
- If nothing else changes, the plan's order placed any time before the last call, to its stop, reaches
  that stop and saves the very sales that ordering now would. Any order that's placed after it, to any
  stop that it may be sent to, leaves some size missing more.
- If the plan's order is placed now and nothing else changes, no size runs short once the boxes are on
  sale, and the plan has no further order for the item. That `POST /reprints` saves the order with the
  plan's shipping time is only tested.
- An order that's placed before `ship_to`'s `order_before` still reaches that stop, and the same shows
  can sell it, given that stops don't overlap. A later one misses the band, or that stop's show.

### Checked as it runs
The database refuses any commit that breaks one of these, whichever route makes it. Tests try to
break each.
- A reprint that's on its way is bound for a stop that accepts parcels and that it reaches in time,
  going by its saved shipping time.
- The van's stock isn't below zero. A settled night has taken from it just what went in and didn't
  come back out, and a reprint has added its lines if it's been received, and otherwise nothing.
- A settlement is never edited, and nor are its night's counts, prices, entries and takings.
- A tour's stops don't overlap.
- When someone is removed from a crew, that tour is left with no unused invitation.
- No token is stored for the admin's account, so changing ADMIN_TOKEN ends the only one that it has.

The server checks that the stops ahead are in order each time that it reads them.

### Only tested
- Who may see and change what, including that only a manager reopens a night or undoes a receipt. An
  access test tries each route as another band, as a seller and as someone who has left, and the
  routes for accounts as someone who isn't staff. A few routes are tested for a refusal that gives
  another tour away.
- Invitations, quotas, that a tour keeps a manager, a reprint's shipping time, retries, and callers
  who act at once.
- That a receipt can be undone whenever the rules allow it, and that the plan's order is accepted at
  any size up to the limit.
- The limits on an item's terms, and that they bind no order that a manager records.
- That a count of the van changes no settlement and no size's sales per attendee, and that one that's
  refused changes nothing.
- That removing a count or an entry leaves a sheet with just the sizes that still have one.
- That every write refuses a field that it doesn't know. The test finds each route by itself.
- That no run of requests gets a 500.

src/plans.tests plays small tours an hour at a time, and compares them with the plan. test/tours.py
plays random tours, on random terms, through two copies of the built server.
