fn night(sold: Size, attendance: Attendance, sold_out: Bool = false) -> Showing {
  Showing { sold, attendance, sold_out }
}

expect learn([]) is none
expect learn([night(3, 0)]) is none
expect learn([night(10, 100), night(50, 900), night(3, 0)]) == Rate { sold: 60, attendees: 1000 }

test "a sell-out counts only if it raises the rate" {
  expect learn([night(10, 100), night(1, 500, true)]) == Rate { sold: 10, attendees: 100 }
  expect learn([night(10, 100), night(30, 100, true)]) == Rate { sold: 40, attendees: 200 }
  expect learn([night(1, 200, true), night(40, 200, true)]) == Rate { sold: 40, attendees: 200 }
}

test "the rate is the best that any choice of sell-outs gives" (drawn: [(u8, u8, Bool); 6]) {
  nights = drawn.map(((sold, attendance, sold_out)) => night(sold, attendance, sold_out))
  rate = learn(nights) else return
  var is_reached = false
  for left_out in 0..64 {
    var sold = 0, attendees = 0
    for at, each_night in nights {
      if each_night.attendance > 0 and not (each_night.sold_out and ((left_out >> at) & 1) == 1) {
        sold += each_night.sold
        attendees += each_night.attendance
      }
    }

    expect sold * rate.attendees <= rate.sold * attendees
    if (sold, attendees) == (rate.sold, rate.attendees) { is_reached = true }
  }

  expect is_reached
}

test "demand follows each crowd, and a slow size isn't rounded up every night" {
  expect Rate { sold: 1, attendees: 10 }.demand([200, 0, 55, 45]) == [20, 0, 6, 4]
  expect Rate { sold: 1, attendees: 400 }.demand([100, 100, 100, 100, 100]) == [1, 0, 0, 0, 1]
}
