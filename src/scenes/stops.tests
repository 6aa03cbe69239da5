// The tour's dates.
import tasks
import ../main { with_server }
import ./helpers { new_band, stop_json }

with main

test "stops are listed by date, and the band is only at one at a time" {
  with_server(() => {
    band = new_band()
    (later, earlier) = (band.add_stop(8), band.add_stop(3))
    expect band.seller.get("{band.path}/stops").text_at("items.0.id") == earlier.id
    expect band.manager.post("{band.path}/stops", stop_json(3)).text_at("code") == "stops_overlap"

    // The later one's doors open at 19:00 UTC on March 9, and the earlier one's on March 4.
    change = band.manager.patch(earlier.path, `{"leaves_at":"2027-03-09T14:00:01-05:00"}`)
    expect change.text_at("code") == "stops_overlap"
    expect band.manager.patch(earlier.path, `{"leaves_at":"2027-03-09T19:00:00Z"}`).status() == 200
    expect band.manager.patch(earlier.path, `{"leaves_at":"2027-03-04T19:00:00Z"}`).status() == 400

    rates = band.manager.patch(later.path, `{"cut_percent":{"music":12.5}}`).json_at("cut_percent")
    expect rates == `{"apparel":20.00,"music":12.50,"other":0.00}`
    expect band.manager.patch(later.path, `{"cut_percent":{"music":101}}`).status() == 400
    expect band.manager.delete(later.path).status() == 204
    expect band.seller.get("{band.path}/stops").int_at("items.size") == 1
  })
}

test "when two stops are added for the same night at once, one of them is refused" {
  with_server(() => {
    band = new_band()
    statuses =
      tasks.map_index(2, _ => band.manager.post("{band.path}/stops", stop_json(0)).status())
    expect statuses.sorted() == [201, 409]
  })
}

test "a stop's times may be far off, but not beyond what RFC 3339 can say" {
  with_server(() => {
    band = new_band()
    stop = band.add_stop(3)
    expect band.manager.patch(stop.path, `{"doors_at":"0000-01-01T00:00:00+23:00"}`).status() == 400
    expect band.manager.patch(stop.path, `{"leaves_at":"9999-12-31T23:59:59-23:00"}`).status()
      == 400
    expect band.manager.patch(stop.path, `{"leaves_at":"9999-12-31T23:59:59Z"}`).status() == 200
    expect band.seller.get("{band.path}/stops").status() == 200
  })
}
