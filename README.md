# Merchandise on the Road

This is an HTTP service for a touring band that sells shirts and records. Each night, the seller
counts the merchandise into the venue and out again, and the service works out what was sold and
what the venue is owed. From those nights it learns how each size sells, and forecasts what the van
will hold for the rest of the tour. It then tells the manager what to reprint, and which stop to
send it to.

## Running it
Build it with `stet release`, and give it a database on Postgres 14 or later. It makes its own
tables, and listens on 127.0.0.1:8080 unless you set HOST and PORT. Several copies can share one
database. If you already run an older build, read [Upgrading](#upgrading) first.

    export ADMIN_TOKEN=$(openssl rand -hex 16)
    DATABASE_URL=postgres://merch:secret@localhost/merch out/main

## A first night
This example settles one night and orders a reprint. It uses curl, jq and GNU date, in a shell that
has the same ADMIN_TOKEN. First the admin adds an account for Ann, who starts a tour of four stops
with 100 shirts in the van.

```sh
api() { curl -sS -X "$1" "127.0.0.1:8080$2" -H "Authorization: Bearer $TOKEN" ${3:+--json "$3"}; }
count() { echo '{"lines": [{"sku_id": "'$SKU'", "units": '$1'}]}'; }
stop() {  # takes the venue, how many days away it is, and whether it accepts parcels
  api POST $TOUR/stops '{"venue": "'$1'", "expected_attendance": 400,
    "doors_at": "'$(date -Is -d "$2 days")'", "leaves_at": "'$(date -Is -d "$2 days 5 hours")'",
    "cut_percent": {"apparel": 20, "music": 10, "other": 0},
    "accepts_parcels": '$3', "transit_days": 2}' | jq -r .id
}

TOKEN=$ADMIN_TOKEN
ANN=$(api POST /accounts '{"name": "Ann", "role": "member"}' | jq .id)
TOKEN=$(api POST /accounts/$ANN/token | jq -r .token)
TOUR=/tours/$(api POST /tours '{"name": "Spring"}' | jq -r .id)
SKU=$(api POST $TOUR/items '{"name": "Moth shirt", "kind": "apparel", "print_days": 3,
  "skus": [{"size": "M", "price": 25}]}' | jq -r '.skus[0].id')
api POST $TOUR/van/changes "$(count 100)"
NIGHT=$TOUR/stops/$(stop Leeds 0 true)
{ stop York 2 true; stop Hull 6 false; stop Derby 8 true; } > /dev/null
```

At Leeds, 40 shirts go in, 2 are given away and 18 come out.

```sh
api PATCH $NIGHT/count-in "$(count 40)"
api POST $NIGHT/entries '{"type": "giveaway", "sku_id": "'$SKU'", "units": 2}' > /dev/null
api PATCH $NIGHT/count-out "$(count 18)"
api PUT $NIGHT/takings '{"attendance": 200, "cash": 150, "card": 350}'
api POST $NIGHT/settlement | jq -c '{sold: .lines[0].sold, sales, venue_cut, band_keeps, over_or_short}'
```
```json
{"sold":20,"sales":500,"venue_cut":100,"band_keeps":400,"over_or_short":0}
```

So 20 were sold for 500.00, and the venue gets 100.00. (Some versions of jq drop the decimal
places.) One fan in ten bought a shirt, so each of the next three shows will want 40, and the van
has only 78 left. Ann asks for the plan.

```sh
api GET $TOUR/reprint-plan | jq -c '.items[0] | {verdict, to: .ship_to.venue, saves}, .skus[0].need'
```
```json
{"verdict":"reprint","to":"Derby","saves":800}
{"short":42,"reprint":40,"missed_anyway":2}
```

The tour is 42 short. Boxes take five days, so York is too soon, and Hull takes no parcels. Two
sales will be missed at Hull whatever she does, but 40 shirts sent to Derby will earn the band
800.00. She places that order with the printer, and records it.

```sh
api POST $TOUR/reprints "$(api GET $TOUR/reprint-plan | jq '.items[0].order')" > /dev/null
```

## Using it
Bodies are JSON, times are RFC 3339, and money has two decimal places. A write that's sent again
with the same `Idempotency-Key` header is done once, unless it makes a token. A refusal is
`{"error": …}`, often with a `code`. A list that has a `next` takes it as `?after=`. A write that
takes no body may be sent `{}`, and any other body is 400.

Routes that start with `…` are under `/tours/:tour`, and are for that tour's crew. Those in **bold**
are just for its managers. NOTES.md has the finer rules for each job.

### Setting up a tour

| Route | What it takes or gives |
|-|-|
| `POST /accounts`, `POST /accounts/:id/token` | The admin or staff add an account with a `name` and a `role` (`member` or `staff`), and give it a token. |
| `POST /tours`, `GET /tours` | A tour has a `name`. Whoever starts it manages it. |
| **`POST …/invitations`**, **`PUT …/crew/:account`** | These take a `job`, which is `seller` or `manager`. |
| `POST /join` | This takes an invitation's `token`. |
| `GET …/crew`, **`DELETE …/crew/:account`** | Removing anyone ends all of the tour's unused invitations. |
| `GET …/items`, **`POST …/items`**, **`PATCH …/items/:id`** | An item has a `name`, a `kind` (`apparel`, `music` or `other`), `print_days` if it can be reprinted, and any [terms](#deciding-what-to-reprint). A new one also needs `skus`. |
| **`POST …/items/:id/skus`**, **`PATCH …/skus/:id`** | A SKU is one `size` of an item, with its `price`. |
| `GET …/stops`, **`POST …/stops`**, **`PATCH …/stops/:id`**, **`DELETE …/stops/:id`** | A stop is as in the example. Its `transit_days` are from the printer to that stop. |

### Selling and settling a night

| Route | What it takes or gives |
|-|-|
| `PATCH …/stops/:id/count-in`, `PATCH …/stops/:id/count-out` | Their `lines` set just the SKUs that they list, and null `units` remove that count. In a count in, any other line may have that night's `price`. |
| `POST …/stops/:id/entries`, `DELETE …/stops/:id/entries/:entry` | An entry has a `sku_id`, a `note` and a `type`. An `addition`, `giveaway` or `damage` has `units`, and a `discount` has the whole `amount` taken off. |
| `PUT …/stops/:id/takings` | This takes `attendance`, `cash` and `card`. |
| `GET …/stops/:id/sheet` | This gives all that has been recorded for that night. |
| `GET …/stops/:id/settlement` | This gives the settlement, or a draft if `settled_at` is null. |
| `POST …/stops/:id/settlement`, **`DELETE …/stops/:id/settlement`** | These settle the night, and reopen it. |

- Units sold are the count in, plus additions, less the count out, giveaways and damage. So leave
  damaged units out of the count out.
- The venue's cut is its rate on each kind's sales after discounts, rounded down to the cent.
- A night isn't settled without its takings, while a count is missing, if more went out than came
  in, or if a discount is more than its sales. If money was taken, it needs a count in, even one of
  0.
- A size with no counts or entries left is as if that night had never mentioned it.
- Moving a show keeps its sheet. So when one is postponed, reopen it if it's settled, send null
  `units` to both counts, and delete its entries. Its takings stay until you enter the new night's.

### Loading and counting the van

| Route | What it takes or gives |
|-|-|
| `GET …/van`, `GET …/van/changes` | These give the van's list, and the changes that add up to it. A night's sales only come off the list when it's settled. |
| `POST …/van/changes` | A change by hand has a `note`, and `lines` of `sku_id` and `units`, which are negative to take stock off. |
| `POST …/van/count` | This takes a `note`, and `lines` with the `units` that are really in the van. It gives each line's `expected`, `counted` and `difference`, in the order sent. |

Before you count the van, enter the counts of any nights that aren't settled, and mark any boxes
that have come as received. `expected` is the van's list, less what those nights have taken, and a
count can be refused with 409 while their counts are missing. It's 409 `reprint_not_received` if a
size's `difference` is at least half of what any one unreceived reprint, overdue or not, has of that
size. That refusal names the size and the reprint. Mark that one received, or enter a real surplus
by hand.

Each `difference` that isn't 0 is recorded as a change by hand, which is negative when some are
missing. The count then stands, even if it agreed. Whatever is later entered, corrected, removed or
settled for a show whose `leaves_at` is before it, the van is still taken to hold the same of each
size that was counted. That night's settlement and the sales per attendee follow its sheet, and the
van's changes get a line that makes up the difference. It has that show as its `corrects_stop_id`,
and isn't a change by hand.

The service only knows the dates that it's given. So count the van again after any of these:
- You put a show's date right, and that moves it from one side of a count to the other.
- A count took in a smaller surplus that was part of a reprint, and that's then marked received.
- A load from before a count is recorded after it.
- A receipt from before a count is undone.

### Deciding what to reprint

| Route | What it takes or gives |
|-|-|
| `GET …/items/:id/forecast` | For each size, this gives its sales per attendee, and what's wanted, missed and left at each stop. |
| `GET …/reprint-plan` | For each item, this gives a `verdict`, each size's `need`, and any `order`, with its `ship_to`, `cost`, `saves` and `last_call`. |

A size's `need` has the sales that would be missed (`short`), and splits them into those that a
`reprint` saves and those that are `missed_anyway`. A size with no settled sales to go by has no
forecast, so the plan orders none of it, however few are left.

An item may have terms. Each size is printed in multiples of `pack` (1 to 1,000), an order has at
least `min_run` units (1 to 10,000), and each unit has a `unit_cost`. Its `notice_days` (1 to 365)
say how long before the deadline you want to be told to order. Each is null if there's no such term.

| Verdict | Has an order | What it means |
|-|-|-|
| `not_worth_it` | yes | The order's `cost` is more than it `saves`. |
| `wait` | yes | It's worth it, but its last call is more than `notice_days` 24-hour days away. |
| `reprint` | yes | It's worth it, and it's time to order. |
| `out_of_reach` | no | The item will run short, and no reprint can arrive in time to help. |
| `not_reprintable` | no | It will run short, and has no `print_days`. |
| `unknown` | no | Nothing is known to run short, but a size has no sales to go by. |
| `enough` | no | No size will run short. |

- The `order` is for ordering now, and adds no safety margin. It goes to the stop that gets the
  boxes on sale soonest, even if the shortage is weeks off. That holds until `ship_to`'s
  `order_before`.
- `cost` is the order's units at `unit_cost`, or null without one. `saves` is what the band would
  keep from the sales that it saves.
- The `last_call` has the first stop where the order saves a sale (`needed_at`), the latest deadline
  for that (`order_before`), and the `stop_id` and `venue` to send it to by then. That may not be
  the stop in the `order`.

### Ordering and receiving a reprint

| Route | What it takes or gives |
|-|-|
| `GET …/reprints`, **`POST …/reprints`**, **`DELETE …/reprints/:id`** | A reprint has an `item_id`, a `stop_id` and `lines`, as in the plan's `order`. |
| **`PUT …/reprints/:id/stop`** | This redirects it to another `stop_id`. |
| `POST …/reprints/:id/receipt`, **`DELETE …/reprints/:id/receipt`** | These put its boxes in the van, or take them out again and leave it on its way. |

The service only records an order, and doesn't contact the printer. An item's terms bind just the
plan, so a manager may record an order that's off them, and new terms alter none that's been
recorded. The stop has to accept parcels, and the boxes have to reach it before the band leaves.

## Limits
A tour may have 500 stops, 500 SKUs, 1,000 reprints and 2,000 entries a night. Its crew and their
unused invitations may come to 100. A count, an entry or a change by hand may have 100,000 units of
a size, though a count's difference may be more, and a reprint may have 10,000,000. A tour may have
20,000 lines of changes by hand, counting those of 0 units, and no more can be recorded after that.
A count of the van only uses one for each size that differs. src/quota.stet and src/terms.stet have
the other limits.

A tour has one currency, and no sales tax or card fees. There's no limit on how often an account
writes, though each write with an `Idempotency-Key` keeps its reply for a day.

The service has these weak spots too, and gives no warning of them:
- A count in is taken to have left the van, even days before the show. So if those units are still
  in the van, a count of the van adds them to the list a second time.
- If the van is counted during a show, a size that isn't on that sheet yet has its sales found
  missing, and loses them again at settling. Count the van once the band has left.
- A size that isn't on an unsettled night's sheet is forecast to have sold there. If it stayed in
  the van, count it 0 in and 0 out, or settle the night.
- A size that has always sold out may sell faster than its rate, even if the verdict is `enough`.
- Changing a stop's `venue` doesn't readdress the reprints that are on their way to it.
- A seller can lower the venue's cut by setting a night's price, and can settle a show that's still
  to come, which takes it out of the plan until a manager reopens it.
- No route lists or withdraws an invitation, lists accounts, or takes the staff role away. Staff can
  add more staff, so replacing one's token may not shut them out.
- With hundreds of unsettled nights of hundreds of sizes, in a database with many other tours, a
  forecast or a plan has been seen to get 504 after 30 seconds, and a count of the van to take 17
  seconds.
- `GET /healthz` is 200 even while the database is away.

## Upgrading
Stop every copy of the old build first. If a count of the van didn't stand in that build, it kept no
record of its counts, so count the van again. Nor did it record who was removed from which crew, so
that upgrade may end all unused invitations.

## What's proved, and what's only tested
**These are proved** of the calculations, whenever they give an answer. They go by what's been
entered, and a sale in the plan is one that's forecast. `stet prove --list-claims` gives the exact
claims.
- A night's units sold, sales and cuts follow the rules above, and add up. The venue gets the same
  whether a unit is given away or carried back out. The sums are refused just when a count that's
  needed is missing, or a count or a discount is impossible. Settling takes from the van just what
  went in and didn't come back out.
- A count of the van allows for an unsettled night just as settling it would, and once its
  differences are added, the same count finds none. A surplus is put down to a reprint just when
  it's at least half of what that reprint has of the size.
- A size's rate comes from its settled sales, without giveaways or damage. It's never above its best
  night's, or below that of the nights that didn't sell out. What's missed and left at each stop
  follows from the rate, the counts and the deliveries, and a reprint that's on its way is counted
  at most once.
- An item has an order just when a reprint could save a sale. The order goes to a stop that accepts
  parcels and is reached in time, and no other stop would get it on sale at an earlier show. It
  keeps to the terms, and covers the rest of the tour from there with no pack to spare. Its `need`,
  `cost`, `saves` and verdict are as described above.
- If nothing else changes, placing that order leaves nothing more to order. Placing it before the
  last call, to that call's stop, saves the same sales, and any order after the last call saves
  fewer of some size.

**The database checks these** at every commit, and tests try to break each. A reprint that's on its
way can reach its stop. The van is never below zero, and each settled night and received reprint has
changed it by just the right amount. A settlement and its sheet are never edited. Stops don't
overlap. No invitation outlasts a removal from its crew, and no token is stored for the admin.

**The rest is only tested.** That includes reading the calculations' inputs from the database, such
as the unsettled nights and when boxes came, and saving and sending their results. So although steps
of each are proved, it's only tested that a count of the van stands, and that the next show is
forecast to start with what's really in the van. Tests alone cover who may see and change what,
invitations, quotas, retries and callers who act at once. They also check that the largest numbers
don't overflow, and that no run of requests gets a 500.

Run the proofs with `stet prove`, and the tests with `stet test --scripts`.
