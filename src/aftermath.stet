// What settling a night leaves behind besides its statement: the units that leave the van, and the
// sales that the forecasts learn from.
import sql { Row }
import uuid { Uuid }
import ./demand { Showing }
import ./outflow { Flow, not_carried_back }
import ./sales { Line, Sale, is_sale_of, is_sound, units_sold }
import ./terms { Attendance }

// `units` is negative, as for anything that's taken off the van.
pub data Gone is Row { stop_id: Uuid, sku_id: Uuid, units: Int }
pub data Lesson is Row { stop_id: Uuid, sku_id: Uuid, showing: Showing }

// ## The van

pub fn gone(stop_id: Uuid, lines: [Line]) -> List<Gone> {
  proved require every line in lines { is_sound(line) }

  // The van loses just what went into the venue and didn't come back out, and gains nothing.
  claim every sku_id: Uuid {
    result.sum(change => if change.sku_id == sku_id { -change.units } else { 0 })
      == lines.sum(line => if line.sku_id == sku_id { not_carried_back(line) } else { 0 })
  }

  claim every change in result { change.stop_id == stop_id and change.units < 0 }

  var changes = List<Gone>()
  for line in lines {
    units = Flow.of(line).so_far()
    if units > 0 {
      changes.push(Gone { stop_id, sku_id: line.sku_id, units: -units })
    }
  }

  changes
}

// ## The forecasts

spec fn are_sales_of(sold: [Sale], lines: [Line]) -> Bool {
  sold.size == lines.size
    and every at, line in lines { is_sound(line) and is_sale_of(sold[at], line) }
}

// A fan could have bought one: some were sold, or some were still there at the end.
spec fn was_on_sale(line: Line) -> Bool { units_sold(line) > 0 or (line.count_out else 0) > 0 }

spec fn is_lesson_of(lesson: Lesson, line: Line) -> Bool {
  lesson.sku_id == line.sku_id
    and lesson.showing.sold == units_sold(line)
    and lesson.showing.sold_out == ((line.count_out else 0) == 0)
}

pub fn lessons(stop_id: Uuid, lines: [Line], sold: [Sale], attendance: Attendance) -> List<Lesson> {
  proved require are_sales_of(sold, lines)
  spec on_sale = lines.filter(line => was_on_sale(line))
  claim result.size == on_sale.size and every at, line in on_sale { is_lesson_of(result[at], line) }
  claim every lesson in result {
    lesson.stop_id == stop_id and lesson.showing.attendance == attendance
  }

  // No sale is forgotten, and no giveaway or damage is taken for demand.
  claim result.sum(lesson => lesson.showing.sold) == lines.sum(line => units_sold(line))

  var learned = List<Lesson>()
  for at, line in lines {
    // If none reached the table, or all were given away, that says nothing about how it sells.
    if (line.count_in else 0) + line.added > line.given_away + line.damaged {
      showing = Showing { sold: sold[at].sold, attendance, sold_out: line.count_out == 0 }
      learned.push(Lesson { stop_id, sku_id: line.sku_id, showing })
    }
  }

  learned
}
