// What becomes of an older build's rows when this one starts on its database.
import sql
import server/test_db
import ../main { upgrading_from }
import ./helpers { admin, breaks }

with main

const tour: Sql = "insert into tour values ('old', 'Spring')"
const item: Sql = "insert into item (tour_id, name, kind) values ('old', 'Cap', 'apparel')"

const sku: Sql =
  "insert into sku (tour_id, item_id, size, price) select 'old', id, 'M', 9 from item"

test "the database stores no token for the admin, and ends one that it had" {
  stored: Sql = "update account set token_hash = sha256('a stored token')"
  upgrading_from(:before_admin_token_rule, [stored], () => {
    expect test_db.rows("select id from account where token_hash is not null").is_empty()
    expect admin().get("/tours").status() == 200
    expect breaks("admin_has_no_stored_token", "update account set token_hash = sha256('another')")
  })
}

test "an item from before there were terms has none" {
  upgrading_from(:before_item_terms, [tour, item], () => {
    expect test_db.rows("select name, pack, min_run, unit_cost, notice_days from item")
      == [["Cap", none, none, none, none]]
  })
}

test "changes from before they had 64 bits are kept, and still can't go below zero" {
  load: Sql = "insert into van_change (tour_id, sku_id, units) select 'old', id, 40 from sku"
  upgrading_from(:before_64_bit_changes, [tour, item, sku, load], () => {
    expect test_db.rows("select units, pg_typeof(units) from van_change") == [["40", "bigint"]]
    expect breaks("more from the van than it has", "update van_change set units = -1")
  })
}

test "an invitation from an older build is ended, unless nobody was ever removed" {
  (removal, kept): (Sql, Int) =
    each(("delete from st_seat where who = 'bo'", 0), ("delete from st_seat where false", 1))
  crew: Sql = """
    insert into st_seat (tenant, who, role) values ('old', 'ann', 'manager'), ('old', 'bo', 'seller')
    """
  invitation: Sql = """
    insert into invitation values (sha256('a'), 'old', 'manager', 'ann', now() + interval '7 days')
    """
  upgrading_from(:before_lasting_van_counts, [tour, crew, invitation, removal], () => {
    expect test_db.rows("select job from invitation").size == kept
  })
}

test "an empty line from an older build is removed, unless its night is settled" {
  shows: Sql = """
    insert into stop (tour_id, venue, doors_at, leaves_at, expected_attendance, apparel_cut,
      music_cut, other_cut, accepts_parcels, transit_days)
    select 'old', venue, now() + n * interval '2 hours', now() + (n * 2 + 1) * interval '1 hour',
      0, 0, 0, 0, true, 0
    from unnest(array['empty', 'counted', 'entered', 'settled']) with ordinality as shows (venue, n)
    """
  sheets: Sql = """
    insert into line (tour_id, stop_id, sku_id, price, count_out)
    select 'old', stop.id, sku.id, 9, case when venue = 'counted' then 0 end from stop, sku
    """
  entry: Sql = """
    insert into entry (tour_id, stop_id, sku_id, type, units, note)
    select 'old', stop.id, sku.id, 'giveaway', 1, '' from stop, sku where venue = 'entered'
    """
  settlement: Sql =
    "insert into settlement select 'old', id, now(), 0, 'null' from stop where venue = 'settled'"
  inserts = [tour, item, sku, shows, sheets, entry, settlement]
  upgrading_from(:before_lasting_van_counts, inserts, () => {
    expect test_db.rows("select venue from line join stop on stop.id = stop_id order by venue")
      == [["counted"], ["entered"], ["settled"]]
  })
}
