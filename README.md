# Merchandise on the Road

An HTTP service on Postgres for a touring band. The seller counts merchandise into each venue and
out again, and the service works out what was sold and the venue's cut. It learns each size's sales
per attendee, projects the van's stock along the remaining dates, and tells the manager what to
reprint and which stop the boxes can catch up at.

## Running it
Build it with `stet release`, and give it a database on Postgres 14 or later. It makes its own
tables, and listens on 127.0.0.1:8080 unless you set HOST and PORT. Several copies can share one
database.

    export ADMIN_TOKEN=$(openssl rand -hex 16)
    DATABASE_URL=postgres://merch:secret@localhost/merch out/main

## A first night
This uses curl, jq and GNU date, in a shell that has the same ADMIN_TOKEN.

```sh
api() { curl -sS -X "$1" "127.0.0.1:8080$2" -H "Authorization: Bearer $TOKEN" ${3:+--json "$3"}; }
count() { echo '{"lines": [{"sku_id": "'$SKU'", "units": '$1'}]}'; }
stop() {
  api POST $TOUR/stops '{"venue": "'$1'", "expected_attendance": 400,
    "doors_at": "'$(date -Is -d "$2 days")'", "leaves_at": "'$(date -Is -d "$2 days 5 hours")'",
    "cut_percent": {"apparel": 20, "music": 10, "other": 0},
    "accepts_parcels": '$3', "transit_days": 2}' | jq -r .id
}

# The admin adds an account, which starts a tour and loads the van.
TOKEN=$ADMIN_TOKEN
ANN=$(api POST /accounts '{"name": "Ann", "role": "member"}' | jq .id)
TOKEN=$(api POST /accounts/$ANN/token | jq -r .token)
TOUR=/tours/$(api POST /tours '{"name": "Spring"}' | jq -r .id)
SKU=$(api POST $TOUR/items '{"name": "Moth shirt", "kind": "apparel", "print_days": 3,
  "skus": [{"size": "M", "price": 25}]}' | jq -r '.skus[0].id')
api POST $TOUR/van/changes "$(count 100)"
NIGHT=$TOUR/stops/$(stop Leeds 0 true)
stop York 2 true; stop Hull 6 false; stop Derby 8 true

# 40 go in, 2 are given away and 18 come out. So 20 were sold, and the venue gets 100.00.
api PATCH $NIGHT/count-in "$(count 40)"
api POST $NIGHT/entries '{"type": "giveaway", "sku_id": "'$SKU'", "units": 2}'
api PATCH $NIGHT/count-out "$(count 18)"
api PUT $NIGHT/takings '{"attendance": 200, "cash": 150, "card": 350}'
api POST $NIGHT/settlement | jq

# York is too soon and Hull takes no parcels, so the plan sends 40 to Derby. Order them.
api GET $TOUR/reprint-plan | jq
api POST $TOUR/reprints "$(api GET $TOUR/reprint-plan | jq '.items[0].order')" | jq
```

## Routes
Bodies are JSON, times are RFC 3339, and money has two decimal places. A write that's sent again
with the same `Idempotency-Key` header is done once, except those that make a token. A refusal is
`{"error": …}`, often with a `code`. A list that has a `next` takes it as `?after=`.

| Route | Body, or what it gives |
|-|-|
| `POST /accounts`, `POST /accounts/:id/token` | `name` and `role` (`member` or `staff`). Only for the admin and staff |
| `POST /tours`, `GET /tours` | `name`. Whoever starts a tour manages it |
| `POST /join` | An invitation's `token` |

The rest are under `/tours/:tour`, for that tour's crew. Those in **bold** are for its managers.

| Route | Body, or what it gives |
|-|-|
| **`POST /invitations`**, **`PUT /crew/:account`** | `job`, which is `seller` or `manager` |
| `GET /crew`, **`DELETE /crew/:account`** | |
| `GET /items`, **`POST /items`**, **`PATCH /items/:id`** | `name`, `kind` (`apparel`, `music` or `other`), `print_days` if it can be reprinted, and for a new one, `skus` |
| **`POST /items/:id/skus`**, **`PATCH /skus/:id`** | `size` and `price`. A SKU is one size of an item |
| `GET /van`, `GET /van/changes`, `POST /van/changes` | `lines` of `sku_id` and `units`, which are negative to take stock off, and a `note` |
| `GET /stops`, **`POST /stops`**, **`PATCH /stops/:id`**, **`DELETE /stops/:id`** | As in the example. `transit_days` is from the printer to that stop |
| `PATCH /stops/:id/count-in`, `PATCH /stops/:id/count-out` | `lines`, which set just the SKUs that they list. In a count in, a line may have that night's `price` |
| `POST /stops/:id/entries`, `DELETE /stops/:id/entries/:entry` | `sku_id`, a `note`, and a `type` of `addition`, `giveaway` or `damage` with `units`, or `discount` with the whole `amount` taken off. Leave damaged units out of the count out |
| `PUT /stops/:id/takings` | `attendance`, `cash` and `card` |
| `GET /stops/:id/sheet` | All that has been recorded for that night |
| `GET /stops/:id/settlement` | The settlement, or a draft if `settled_at` is null |
| `POST /stops/:id/settlement`, **`DELETE /stops/:id/settlement`** | Settles the night, or reopens it |
| `GET /items/:id/forecast` | For each size, its sales per attendee, and what's wanted, missed and left at each stop |
| `GET /reprint-plan` | For each item, a `verdict`, each size's `need`, and any `ship_to` and `order` |
| `GET /reprints`, **`POST /reprints`**, **`DELETE /reprints/:id`** | `item_id`, `stop_id` and `lines`, as in the plan's `order`. This records an order, and doesn't contact the printer |
| **`PUT /reprints/:id/stop`** | `stop_id`, to redirect it |
| `POST /reprints/:id/receipt` | Puts its boxes in the van |

A verdict is `reprint`, `enough`, `out_of_reach` (it will run short, and no reprint can arrive in
time to help), `not_reprintable` (it will run short, and has no `print_days`) or `unknown` (a size
has no sales to go by). A `need` has the sales that would be missed (`short`), and splits them into
those that a `reprint` saves and those that are `missed_anyway`.

A tour may have 500 stops, 500 SKUs and 2,000 entries a night, and a count may have 100,000 units of
each. src/quota.stet and src/terms.stet have the other limits, and NOTES.md has the finer rules.

## What's proved, and what isn't
These are proved of the calculations, for every input. Reading those inputs from the database, and
saving and showing the results, is only tested.
- Units sold are the count in, plus additions, less the count out, giveaways and damage. A sheet is
  refused exactly when a count out is missing, more went out than came in, or a discount is more
  than its sales.
- The venue's cut is its rate on each kind's sales after discounts, rounded down to the cent. It's
  never more than the sales, and it's the same whether a unit is given away or carried back out. The
  cut and what the band keeps add up to the takings.
- The stop that the plan names accepts parcels, and is reached before the band leaves. The search
  finds a stop whenever there is one, and none gets the goods on sale sooner.
- With no sell-outs, a size's rate is its units over the attendance, and a sell-out never puts it
  below that of the other nights. Which sell-outs count is only tested.
- Given each show's demand and deliveries, a reprint quantity is the fewest units that miss no sale
  from a given show on. Which show that is, when other reprints come in, and how the tour's demand
  is split among its shows are only tested.

The database checks these at every commit: a reprint that's on its way is bound for a stop that
accepts parcels and that it reaches in time, the van's stock isn't below zero, a night or a reprint
changes that stock once, and a settlement is never edited.

These are only tested: who may see and change what, that a settled night's sheet is closed, and
retries and callers who act at once. test/tours.py also plays random tours through two copies of
the built server.
