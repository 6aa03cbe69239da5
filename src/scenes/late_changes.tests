// A count of the van stands, whatever is entered afterwards about an earlier show.
import tasks
import server/scenarios { day, move_clock }
import ../main { with_server }
import ./helpers {
  Band, ByHand, Few, Merch, TestStop, Which, along_tour, day_at, findings, new_band,
}
import ./sample_tours { MidTour, mid_tour, short_tour }

with main

// ## Changes to a sheet

test "a count stands, even one that agreed, when an earlier night is corrected" {
  with_server(() => {
    tour = short_tour()
    (band, (_, medium, large), counted) = (tour.band, tour.s_m_l(), each(48, 50))
    expect findings(band.count_van([(medium, counted)])) == [(50, counted, counted - 50)]
    for _ in 0..2 {
      _ = [band.reopen(tour.a), band.count_out(tour.a, [(medium, 8), (large, 8)])]
      settled = band.settle(tour.a)
      expect settled.int_at("lines.1.sold") == 42 and settled.int_at("lines.2.sold") == 32
      expect band.van() == [30, counted, 51] and tour.added_up() == band.van()
      expect tour.order().1 == [0, 84 - counted, 13]
    }
  })
}

test "a count stands when a size is put on last night's sheet afterwards" {
  with_server(() => {
    tour = short_tour()
    (band, (small, medium, _)) = (tour.band, tour.s_m_l())
    (last_night, is_blank) = (band.add_morning_stop("Y", -1), each(false, true))
    if is_blank {
      _ = band.manager.patch(last_night.path, `{"expected_attendance":0}`)
    } else {
      band.count(last_night, small, went_in: 10, came_out: 5)
    }

    expect findings(band.count_van([(medium, 30)])) == [(50, 30, -20)]
    band.count(last_night, medium, went_in: 50, came_out: 30)
    expect along_tour(band.forecast(tour.shirt), 1, "left")[1] == 10
    if each(false, true) {
      expect findings(band.count_van([(medium, 30)])) == [(30, 30, 0)]
    }

    _ = band.set_takings(last_night, 500, 600)
    expect band.settle(last_night).int_at("lines.{if is_blank { 0 } else { 1 }}.sold") == 20
    expect band.van() == [if is_blank { 30 } else { 25 }, 30, 53] and tour.added_up() == band.van()
    expect tour.order().1 == [0, 50, 7]
  })
}

test "a show that the band hadn't left when the van was counted still takes its sales" {
  with_server(() => {
    tour = short_tour()
    (band, (_, medium, _)) = (tour.band, tour.s_m_l())
    tonight = band.add_morning_stop("T", 0)
    band.move(tonight, day_at(0, hours: -1), day_at(0, hours: 4))
    expect findings(band.count_van([(medium, 50)])) == [(50, 50, 0)]
    if each(false, true) { move_clock(day) }
    band.count(tonight, medium, went_in: 20, came_out: 5)
    _ = band.set_takings(tonight, 500, 375)
    expect band.settle(tonight).status() == 201 and band.van() == [30, 35, 53]
  })
}

test "a count stands when an earlier show is deleted" {
  with_server(() => {
    tour = short_tour()
    (band, (_, medium, _)) = (tour.band, tour.s_m_l())
    _ = band.count_van([(medium, 50)])
    expect band.reopen(tour.a).status() == 204 and band.manager.delete(tour.a.path).status() == 204
    expect band.van() == [40, 50, 83] and tour.added_up() == band.van()
  })
}

test "a show's corrections are one line for each size, which is gone once they cancel out" {
  with_server(() => {
    tour = short_tour()
    (band, (_, medium, _)) = (tour.band, tour.s_m_l())
    _ = [band.count_van([(medium, 50)]), band.reopen(tour.a)]
    for (came_out, corrected) in [(8, 2), (13, -3), (51, -40), (10, 0)] {
      _ = band.count_out(tour.a, [(medium, came_out)])
      corrections = band.changes().filter(change => change.corrects_stop_id == tour.a.id)
      expect corrections.map(change => (change.sku_id, change.units, change.stop_id))
        == if corrected == 0 { [] } else { [(medium, corrected, none)] }
    }
  })
}

test "a change to an earlier night is refused if its correction would take the van below zero" {
  with_server(() => {
    tour = short_tour()
    (band, (_, medium, _)) = (tour.band, tour.s_m_l())
    expect band.count_van([(medium, 50)]).status() == 200 and band.reopen(tour.a).status() == 204
    band.count(tour.b, medium, went_in: 80, came_out: 0)
    _ = band.set_takings(tour.b, 500, 2000)
    expect band.settle(tour.b).status() == 201 and band.van()[1] == 10

    expect band.count_out(tour.a, [(medium, 21)]).status() == 409 and band.van()[1] == 10
    expect band.sheet(tour.a).int_at("lines.1.count_out") == 10
    expect band.count_out(tour.a, [(medium, 20)]).status() == 204 and band.van()[1] == 0
  })
}

test "a count stands when an earlier night is corrected and settled at the same time" {
  set_time_limit(120s)
  with_server(() => {
    MidTour { band, shirt, last_night, .. } = mid_tour()
    band.count(last_night, shirt.medium, went_in: 60, came_out: 30)
    _ = band.set_takings(last_night, 300, 750)
    (counted, _, settled) = simulate(
      only: [],
      () => tasks.all(
        () => band.count_van([(shirt.medium, 65)]).status(),
        () => band.count_out(last_night, [(shirt.medium, 25)]).status(),
        () => band.settle(last_night).status(),
      ),
    )

    expect counted == 200 and settled == 201 and band.van() == [65]
  })
}

// ## Moving a show

test "a count stands when a show is postponed and cleared, and its new night takes its sales" {
  with_server(() => {
    tour = short_tour()
    (band, (_, medium, _)) = (tour.band, tour.s_m_l())
    _ = band.count_van([(medium, 48)])
    band.move(tour.a, day_at(20), day_at(20, hours: 5))
    expect band.van()[1] == 48
    _ = band.reopen(tour.a)
    band.clear(tour.a, medium)
    expect band.van()[1] == 48

    move_clock(day * 21)
    band.count(tour.a, medium, went_in: 48, came_out: 3)
    expect band.settle(tour.a).status() == 201 and band.van()[1] == 3
  })
}

test "a show that turns out to have ended after a count moves the stock by just what then changes" {
  with_server(() => {
    tour = short_tour()
    (band, (_, medium, _)) = (tour.band, tour.s_m_l())
    _ = band.count_van([(medium, 48)])
    band.move(tour.a, day_at(-3), day_at(1))
    _ = [band.reopen(tour.a), band.count_out(tour.a, [(medium, 13)])]
    expect band.settle(tour.a).status() == 201 and band.van()[1] == 51
  })
}

test "a show that was dated too early leaves its sales in the van until that's counted again" {
  with_server(() => {
    tour = short_tour()
    (band, (_, medium, _)) = (tour.band, tour.s_m_l())
    expect band.count_van([(medium, 50)]).status() == 200
    misdated = band.add_morning_stop("Y", -1)
    band.count(misdated, medium, went_in: 20, came_out: 5)
    _ = band.set_takings(misdated, 500, 375)
    band.move(misdated, day_at(0, hours: -1), day_at(0, hours: 4))
    expect band.settle(misdated).int_at("lines.0.sold") == 15 and band.van() == [30, 50, 53]
    expect findings(band.count_van([(medium, 35)])) == [(50, 35, -15)]
  })
}

test "a count stands when a show turns out to have been before it" {
  with_server(() => {
    tour = short_tour()
    (band, (_, medium, _)) = (tour.band, tour.s_m_l())
    if each(false, true) { _ = band.count_in(tour.b, [(medium, 20)]) }
    _ = band.count_van([(medium, 30)])
    band.count(tour.b, medium, went_in: 20, came_out: 5)
    _ = band.set_takings(tour.b, 500, 375)
    is_settled_first = each(false, true)
    if is_settled_first { _ = band.settle(tour.b) }
    band.move(tour.b, day_at(-1), day_at(-1, hours: 5))
    if not is_settled_first { _ = band.settle(tour.b) }
    expect band.van() == [30, 30, 53]
  })
}

// ## Any changes, against a model

type WhichShow = Int where 0 <= it <= 2

data Sold { size: Which, gone: Few, came_out: Few, is_out_first: Bool }

type SheetStep =
  | enter(Sold)
  | add(Which, Few)
  | remove_addition
  | clear(Which)
  | settle
  | delete_show

data ShowStep { show: WhichShow, step: SheetStep }

// A day ends with one more show played, and then maybe with a count of each size in the van.
data CountedDay { boxes: Few, astray: [ByHand?; 2], steps: [ShowStep; 4] }

// A show as the model has it. An addition has its id, its size and its units.
data ModelShow {
  stop: TestStop,
  counted: [Int?; 2] = [none, none],
  additions: List<(Text, Which, Int)> = [],
}

fn ModelShow.gone(self, size: Which) -> Int {
  (@counted[size] else 0) + @additions.sum(((_, of, units)) => if of == size { units } else { 0 })
}

fn Band.take_step(self, edit show: ModelShow, on_day: Int, sizes: [Text], step: SheetStep) {
  _ = @reopen(show.stop)
  match step {
    :enter(Sold { size, gone, came_out, is_out_first }) => {
      if is_out_first {
        expect @count_out(show.stop, [(sizes[size], came_out)]).status() == 204
      }

      @count(show.stop, sizes[size], went_in: gone + came_out, came_out)
      show.counted[size] = gone
    }
    :add(size, units) => if units > 0 and show.counted[size] is not none {
      show.additions.push(
        (@enter(show.stop, "addition", sizes[size], units).text_at("id"), size, units)
      )
    }
    :remove_addition => if show.additions.pop() is some((id, _, _)) {
      expect @remove_entry(show.stop, id).status() == 204
    }
    :clear(size) => if show.additions.all(((_, of, _)) => of != size) {
      @clear(show.stop, sizes[size])
      show.counted[size] = none
    }
    :settle => {
      _ = @set_takings(show.stop, 10, 0)
      expect @settle(show.stop).status() == 201
    }
    :delete_show => {
      expect @manager.delete(show.stop.path).status() == 204
      show = ModelShow { stop: @add_stop(on_day, attendance: 0) }
    }
  }
}

test "the van holds what was last counted, less just what later shows took" (
  days: [CountedDay; 3],
) {
  set_time_limit(5m)
  with_server(() => {
    band = new_band()
    (Merch { shirt, medium, large, .. }, first) = (band.add_merch(), band.add_stop(0))
    sizes = [medium, large]
    _ = band.load([(medium, 101), (large, 101)])
    for size in sizes { band.play(first, size, on_table: 5, crowd: 10) }
    _ = band.settle(first)
    var shows = List.filled_by(3, at => ModelShow { stop: band.add_stop(1 + at, attendance: 0) })
    next = band.add_stop(19, attendance: 0)

    // For each size, what the van holds, and how many shows were over when it was last counted.
    var held = [100, 100], played_by_count = [0, 0]
    move_clock(day)
    for today, CountedDay { boxes, astray, steps } in days {
      move_clock(day)
      if boxes > 0 { band.order_and_receive(shirt, next, [(medium, boxes)]) }

      held[0] += boxes
      for size in 0..2 {
        lost = astray[size] else continue
        counted = held[size] - lost
        expect findings(band.count_van([(sizes[size], counted)])) == [(held[size], counted, -lost)]
        held[size] = counted
        played_by_count[size] = today + 1
      }

      for ShowStep { show, step } in steps {
        before = [shows[show].gone(0), shows[show].gone(1)]
        band.take_step(edit shows[show], 1 + show, sizes, step)
        forecast = band.forecast(shirt)
        for size in 0..2 {
          if show >= played_by_count[size] { held[size] -= shows[show].gone(size) - before[size] }
          expect along_tour(forecast, size, "left").last() == held[size]
        }
      }
    }

    for at, edit show in shows { band.take_step(edit show, 1 + at, sizes, :settle) }
    expect band.van() == [held[0], held[1], 0]
  })
}
