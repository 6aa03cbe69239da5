// The tables. Every statement in the program is checked against them.
import server/db
import server/db_rules
import server/idempotency_sql
import server/owned

pub type Migrations {}

// At startup the server runs any of these that it hasn't run before. To change a table, add a step
// at the end, and never edit one that has run.
//
// A tour's rows have random ids, which say nothing about other tours. A column `n` keeps the order
// in which they were added, and is never shown.
pub Migrations is db.Schema {
  steps = [
    // Another app has another id, so neither starts on the other's database.
    db.app_id("0ada14d5f813f86a"),
    idempotency_sql.create_table,
    db.step(
      "create_account",
      """
        create table account (
          id bigserial primary key,
          name text not null,
          role text not null,
          token_hash bytea unique);
        insert into account (name, role) values ('admin', 'staff')
        """,
    ),
    owned.create_memberships_table,
    db.step("create_tour", "create table tour (id text primary key, name text not null)"),
    db.step(
      "count_tours_started",
      "alter table account add column tours_started int not null default 0",
    ),
    db.step(
      "create_invitation",
      """
        create table invitation (
          token_hash bytea primary key,
          tour_id text not null references tour,
          job text not null,
          sent_by text not null,
          expires_at timestamptz not null);
        create index invitation_by_tour on invitation (tour_id)
        """,
    ),
    db.step(
      "create_item_and_sku",
      """
        create table item (
          tour_id text not null references tour,
          id uuid primary key default gen_random_uuid(),
          n bigserial,
          name text not null,
          kind text not null,
          print_days int,
          unique (tour_id, id));
        create table sku (
          tour_id text not null,
          id uuid primary key default gen_random_uuid(),
          n bigserial,
          item_id uuid not null,
          size text not null,
          price numeric(9, 2) not null,
          foreign key (tour_id, item_id) references item (tour_id, id),
          unique (tour_id, id),
          unique (tour_id, item_id, size))
        """,
    ),
    db.step(
      "create_van_change",
      """
        create table van_change (
          tour_id text not null,
          id uuid primary key default gen_random_uuid(),
          at timestamptz not null default now(),
          sku_id uuid not null,
          units int not null,
          note text not null default '',
          foreign key (tour_id, sku_id) references sku (tour_id, id));
        create index van_change_by_sku on van_change (sku_id);
        create index van_change_by_time on van_change (tour_id, at, id)
        """,
    ),
    db_rules.always(
      "van_is_never_below_zero",
      "sku",
      "(select coalesce(sum(units), 0) from van_change where sku_id = sku.id) >= 0",
      message: "That takes more from the van than it has. Record what was loaded first.",
    ),
    db.step(
      "create_stop",
      """
        create table stop (
          tour_id text not null references tour,
          id uuid primary key default gen_random_uuid(),
          venue text not null,
          doors_at timestamptz not null,
          leaves_at timestamptz not null check (leaves_at > doors_at),
          expected_attendance int not null,
          apparel_cut numeric(5, 2) not null,
          music_cut numeric(5, 2) not null,
          other_cut numeric(5, 2) not null,
          accepts_parcels boolean not null,
          transit_days int not null,
          unique (tour_id, id))
        """,
    ),
    db.step(
      "create_sheet",
      """
        create table line (
          tour_id text not null,
          stop_id uuid not null,
          sku_id uuid not null,
          price numeric(9, 2) not null,
          count_in int not null default 0,
          count_out int,
          primary key (tour_id, stop_id, sku_id),
          foreign key (tour_id, stop_id) references stop (tour_id, id) on delete cascade,
          foreign key (tour_id, sku_id) references sku (tour_id, id));
        create table entry (
          tour_id text not null,
          id uuid primary key default gen_random_uuid(),
          n bigserial,
          stop_id uuid not null,
          sku_id uuid not null,
          type text not null,
          units int check ((units is null) = (type = 'discount')),
          amount numeric(12, 2) check ((amount is not null) = (type = 'discount')),
          note text not null,
          foreign key (tour_id, stop_id, sku_id) references line on delete cascade);
        create index entry_by_line on entry (tour_id, stop_id, sku_id);
        create table takings (
          tour_id text not null,
          stop_id uuid not null,
          attendance int not null,
          cash numeric(12, 2) not null,
          card numeric(12, 2) not null,
          primary key (tour_id, stop_id),
          foreign key (tour_id, stop_id) references stop (tour_id, id) on delete cascade)
        """,
    ),
    db.step(
      "create_settlement",
      """
        create table settlement (
          tour_id text not null,
          stop_id uuid not null,
          settled_at timestamptz not null,
          attendance int not null,
          statement jsonb not null,
          primary key (tour_id, stop_id),
          foreign key (tour_id, stop_id) references stop (tour_id, id));
        alter table van_change
          add column stop_id uuid,
          add foreign key (tour_id, stop_id) references settlement on delete cascade,
          add unique (tour_id, stop_id, sku_id)
        """,
    ),
    db_rules.on_update("settlement_is_final", "settlement", "false"),
    db.step(
      "create_sale",
      """
        create table sale (
          tour_id text not null,
          stop_id uuid not null,
          sku_id uuid not null,
          sold int not null,
          attendance int not null,
          sold_out boolean not null,
          primary key (tour_id, stop_id, sku_id),
          foreign key (tour_id, stop_id) references settlement on delete cascade,
          foreign key (tour_id, sku_id) references sku (tour_id, id));
        create index sale_by_sku on sale (tour_id, sku_id)
        """,
    ),
    db.step(
      "create_reprint",
      """
        create table reprint (
          tour_id text not null,
          id uuid primary key,
          item_id uuid not null,
          stop_id uuid not null,
          ordered_at timestamptz not null,
          ships_at timestamptz not null,
          received_at timestamptz,
          foreign key (tour_id, item_id) references item (tour_id, id),
          foreign key (tour_id, stop_id) references stop (tour_id, id),
          unique (tour_id, id));
        create index reprint_by_stop on reprint (stop_id);
        create table reprint_line (
          tour_id text not null,
          n bigserial,
          reprint_id uuid not null,
          sku_id uuid not null,
          units int not null,
          primary key (tour_id, reprint_id, sku_id),
          foreign key (tour_id, reprint_id) references reprint (tour_id, id) on delete cascade,
          foreign key (tour_id, sku_id) references sku (tour_id, id));
        alter table van_change
          add column reprint_id uuid,
          add foreign key (tour_id, reprint_id) references reprint (tour_id, id),
          add unique (tour_id, reprint_id, sku_id)
        """,
    ),
    db_rules.always(
      "reprint_reaches_its_stop",
      "reprint",
      """
        received_at is not null or exists (
          select 1 from stop where stop.id = reprint.stop_id and stop.accepts_parcels
            and reprint.ships_at + stop.transit_days * interval '24 hours' < stop.leaves_at)
        """,
      message: "A reprint that's on its way would miss that stop. Redirect or cancel it first.",
    ),

    // The handlers look first, so that they can say why. These rules are for one that forgets.
    db_rules.on_insert("line_joins_an_open_night", "line", new_night_is_open),
    db_rules.on_update("line_changes_on_an_open_night", "line", both_nights_are_open),
    db_rules.on_delete("line_leaves_an_open_night", "line", old_night_is_open),
    db_rules.on_insert("entry_joins_an_open_night", "entry", new_night_is_open),
    db_rules.on_update("entry_changes_on_an_open_night", "entry", both_nights_are_open),
    db_rules.on_delete("entry_leaves_an_open_night", "entry", old_night_is_open),
    // A settled night has its one row of takings, so the key refuses another.
    db_rules.on_update("takings_changes_on_an_open_night", "takings", both_nights_are_open),
    db_rules.on_delete("takings_leaves_an_open_night", "takings", old_night_is_open),
    db_rules.on_insert("new_stop_overlaps_none", "stop", overlaps_no_stop),
    db_rules.on_update("changed_stop_overlaps_none", "stop", overlaps_no_stop),

    // The unique keys stop a night or a reprint from changing the van twice. These make it do so
    // once, and by the right number.
    db_rules.always("settled_night_leaves_the_van", "settlement", night_has_left_the_van),
    db_rules.always("received_reprint_joins_the_van", "reprint", receipt_has_joined_the_van),
    db.step(
      "count_in_may_be_missing",
      "alter table line alter column count_in drop default, alter column count_in drop not null",
    ),

    // The admin's token is a setting, and changing that wouldn't end one that's stored.
    db.step("end_stored_admin_token", "update account set token_hash = null where id = 1"),
    db_rules.always("admin_has_no_stored_token", "account", "id <> 1 or token_hash is null"),
    db.step(
      "add_item_terms",
      """
        alter table item
          add column pack int,
          add column min_run int,
          add column unit_cost numeric(9, 2),
          add column notice_days int
        """,
    ),

    // A count's difference can be all that a tour's reprints have brought. A column's type can't
    // change under the rules that read it, so those are dropped, and added again as they were.
    db_rules.drop("van_is_never_below_zero"),
    db_rules.drop("settled_night_leaves_the_van"),
    db_rules.drop("received_reprint_joins_the_van"),
    db.step("widen_van_change_units", "alter table van_change alter column units type bigint"),
    db_rules.always(
      "van_is_never_below_zero_2",
      "sku",
      "(select coalesce(sum(units), 0) from van_change where sku_id = sku.id) >= 0",
      message: "That takes more from the van than it has. Record what was loaded first.",
    ),
    db_rules.always("settled_night_leaves_the_van_2", "settlement", night_has_left_the_van),
    db_rules.always("received_reprint_joins_the_van_2", "reprint", receipt_has_joined_the_van),

    // An invitation works for whoever has it, so none may outlast anyone's removal.
    db_rules.on_delete(
      "removal_ends_invitations",
      "st_seat",
      "not exists (select 1 from invitation where tour_id = old.tenant)",
    ),

    // All that's left of an earlier removal is a gap in the seats' numbers, which names no tour.
    db.step(
      "end_invitations_after_any_removal",
      "delete from invitation where (select count(*) from st_seat) < (select last_value from st_seat_n_seq)",
    ),

    // A correction outlasts the stop that it's for, so `corrects_stop_id` has no foreign key.
    db.step(
      "create_van_count",
      """
        create table van_count (
          tour_id text not null,
          sku_id uuid not null,
          counted_at timestamptz not null,
          primary key (tour_id, sku_id),
          foreign key (tour_id, sku_id) references sku (tour_id, id));
        create table allowance (
          tour_id text not null,
          stop_id uuid not null,
          sku_id uuid not null,
          units int not null,
          was_over boolean not null,
          primary key (tour_id, stop_id, sku_id),
          foreign key (tour_id, stop_id) references stop (tour_id, id) on delete cascade,
          foreign key (tour_id, sku_id) references van_count);
        alter table van_change add column corrects_stop_id uuid;
        create unique index van_correction on van_change (tour_id, corrects_stop_id, sku_id)
          where corrects_stop_id is not null
        """,
    ),

    // Removing a SKU's last entry used to leave its line. A settled night stays as it is.
    db.step(
      "remove_empty_lines",
      """
        delete from line where count_in is null and count_out is null
          and not exists (
            select 1 from entry e
            where e.tour_id = line.tour_id and e.stop_id = line.stop_id and e.sku_id = line.sku_id)
          and not exists (
            select 1 from settlement s where s.tour_id = line.tour_id and s.stop_id = line.stop_id)
        """,
    ),
  ]
}

// These are part of steps that have run, so don't edit them.

const new_night_is_open: Literal = """
  not exists (select 1 from settlement s where s.tour_id = new.tour_id and s.stop_id = new.stop_id)
  """

const old_night_is_open: Literal = """
  not exists (select 1 from settlement s where s.tour_id = old.tour_id and s.stop_id = old.stop_id)
  """

const both_nights_are_open: Literal = """
  not exists (select 1 from settlement s where s.tour_id = new.tour_id and s.stop_id = new.stop_id)
  and not exists (
    select 1 from settlement s where s.tour_id = old.tour_id and s.stop_id = old.stop_id)
  """

const overlaps_no_stop: Literal = """
  not exists (
    select 1 from stop other where other.tour_id = new.tour_id and other.id <> new.id
      and other.doors_at < new.leaves_at and new.doors_at < other.leaves_at)
  """

const night_has_left_the_van: Literal = """
  not exists (
    select 1 from (
      select l.sku_id, l.count_in - coalesce(l.count_out, 0) as units from line l
      where l.tour_id = settlement.tour_id and l.stop_id = settlement.stop_id
      union all
      select e.sku_id, e.units from entry e
      where e.tour_id = settlement.tour_id and e.stop_id = settlement.stop_id
        and e.type = 'addition'
      union all
      select v.sku_id, v.units from van_change v
      where v.tour_id = settlement.tour_id and v.stop_id = settlement.stop_id
    ) moved group by moved.sku_id having sum(moved.units) <> 0)
  """

const receipt_has_joined_the_van: Literal = """
  not exists (
    select 1 from (
      select l.sku_id, -l.units as units from reprint_line l
      where l.tour_id = reprint.tour_id and l.reprint_id = reprint.id
        and reprint.received_at is not null
      union all
      select v.sku_id, v.units from van_change v
      where v.tour_id = reprint.tour_id and v.reprint_id = reprint.id
    ) moved group by moved.sku_id having sum(moved.units) <> 0)
  """
