// What the database refuses. These send statements that no route does, as a new handler might if it
// forgot a check.
import ../main { with_server }
import ./helpers { Merch, breaks, invite, new_band, stop_json }

with main

test "the database keeps a settled night's sheet closed" {
  with_server(() => {
    band = new_band()
    (merch, settled, open) = (band.add_merch(), band.add_stop(0), band.add_stop(1))
    band.play_usual_night(merch, settled)
    _ = band.settle(settled)
    expect breaks("settlement_is_final", "update settlement set attendance = 1")

    expect breaks(
      "line_joins_an_open_night",
      """
        insert into line (tour_id, stop_id, sku_id, price)
        select tour_id, {settled.id}::uuid, id, price from sku where size = 'L'
        """,
    )
    expect breaks("line_changes_on_an_open_night", "update line set price = 1")

    expect breaks(
      "entry_joins_an_open_night",
      """
        insert into entry (tour_id, stop_id, sku_id, type, units, note)
        select tour_id, stop_id, sku_id, 'giveaway', 1, '' from line
        """,
    )
    expect breaks("entry_changes_on_an_open_night", "update entry set note = 'later'")
    expect breaks("entry_leaves_an_open_night", "delete from entry where type = 'giveaway'")

    expect breaks("takings_changes_on_an_open_night", "update takings set cash = 1")
    expect breaks("takings_leaves_an_open_night", "delete from takings")

    // Nor can a row be moved off a settled night, or on to one.
    expect breaks(
      "takings_changes_on_an_open_night",
      "update takings set stop_id = {open.id}::uuid",
    )
    _ = band.enter(open, "giveaway", merch.lp, 1)
    expect breaks(
      "entry_changes_on_an_open_night",
      "update entry set stop_id = {settled.id}::uuid where stop_id = {open.id}::uuid",
    )

    // An open night's sheet goes with its stop.
    _ = band.set_takings(open, 1, 1)
    expect band.manager.delete(open.path).status() == 204
  })
}

test "the database keeps a settled night's empty line" {
  with_server(() => {
    band = new_band()
    (Merch { lp, .. }, stop) = (band.add_merch(), band.add_stop(0))
    _ = [band.count_in(stop, [(lp, 0)]), band.set_takings(stop, 1, 0)]
    expect band.settle(stop).status() == 201
    expect breaks("line_leaves_an_open_night", "delete from line")
  })
}

test "the database makes a settled night take just what's gone from the van" {
  with_server(() => {
    band = new_band()
    (merch, settled, open) = (band.add_merch(), band.add_stop(0), band.add_stop(1))
    for stop in [settled, open] { band.play_usual_night(merch, stop) }
    _ = band.settle(settled)

    rule = "settled_night_leaves_the_van"
    expect breaks(rule, "delete from van_change where stop_id is not null")
    expect breaks(rule, "update van_change set units = units - 1 where stop_id is not null")
    expect breaks(rule, """
      insert into settlement (tour_id, stop_id, settled_at, attendance, statement)
      select tour_id, {open.id}::uuid, settled_at, attendance, statement from settlement
      """)

    expect breaks(rule, """
      insert into van_change (tour_id, stop_id, sku_id, units)
      select tour_id, stop_id, {merch.large}::uuid, 1 from settlement
      """)
  })
}

test "the database puts a reprint in the van when it's received, and not before" {
  with_server(() => {
    band = new_band()
    Merch { shirt, medium, large, .. } = band.add_merch()
    id = band.order(shirt, band.add_stop(5), [(medium, 50)]).text_at("id")

    rule = "received_reprint_joins_the_van"
    expect breaks(rule, "update reprint set received_at = now()")
    expect breaks(rule, """
      insert into van_change (tour_id, reprint_id, sku_id, units)
      select tour_id, reprint_id, sku_id, units from reprint_line
      """)

    expect band.receive(id).status() == 204
    expect breaks(rule, "update van_change set units = 51")
    expect breaks(rule, "update reprint set received_at = null")
    expect breaks(rule, """
      insert into van_change (tour_id, reprint_id, sku_id, units)
      select tour_id, id, {large}::uuid, 1 from reprint
      """)
  })
}

test "the database keeps a tour's stops from overlapping" {
  with_server(() => {
    band = new_band()
    (first, _) = (band.add_stop(0), band.add_stop(1))
    expect breaks(
      "new_stop_overlaps_none",
      """
        insert into stop (tour_id, venue, doors_at, leaves_at, expected_attendance, apparel_cut,
          music_cut, other_cut, accepts_parcels, transit_days)
        select tour_id, venue, doors_at + interval '1 hour', leaves_at - interval '1 hour',
          0, 0, 0, 0, true, 0
        from stop where id = {first.id}::uuid
        """,
    )
    expect breaks(
      "changed_stop_overlaps_none",
      "update stop set leaves_at = '2027-03-02T19:00:00.000001Z' where id = {first.id}::uuid",
    )

    // Another band may play on the same night.
    other = new_band("bo")
    expect other.manager.post("{other.path}/stops", stop_json(0)).status() == 201
  })
}

test "the database lets nobody leave a crew that has an unused invitation" {
  with_server(() => {
    band = new_band()
    _ = invite(band.manager, band.path, "seller")
    expect breaks("removal_ends_invitations", "delete from st_seat where role = 'seller'")
  })
}
