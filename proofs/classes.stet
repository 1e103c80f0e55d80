// A lattice sorts cells into classes, and each class has just one standard cell.
import ../span { Whole, at, differ_by, is_echelon, is_standard, lead, plus, spans }

pub proof fn reflexive(rows: [List<Int>], a: [Int]) {
  claim differ_by(rows, a, a)

  span.spans_zero(rows, plus(a, -1, a))
}

pub proof fn symmetric(rows: [List<Int>], a: [Int], b: [Int]) {
  require differ_by(rows, a, b)
  claim differ_by(rows, b, a)

  gap = plus(a, -1, b)
  span.spans_sum(rows, gap, -2, gap)
}

pub proof fn transitive(rows: [List<Int>], a: [Int], b: [Int], c: [Int]) {
  require differ_by(rows, a, b), differ_by(rows, b, c)
  claim differ_by(rows, a, c)

  span.spans_sum(rows, plus(a, -1, b), 1, plus(b, -1, c))
}

pub proof fn shifted(rows: [List<Int>], a: [Int], b: [Int], c: [Int], d: [Int]) {
  require a.size == b.size, c.size == a.size, d.size == a.size
  require every axis in 0..a.size { a[axis] - b[axis] == c[axis] - d[axis] }
  claim differ_by(rows, a, b) == differ_by(rows, c, d)
}

pub proof fn standard_is_unique(rows: [List<Int>], a: [Int], b: [Int]) {
  require is_echelon(rows, a.size),
    differ_by(rows, a, b),
    is_standard(rows, a),
    is_standard(rows, b)
  claim a == b

  span.spanned_remainder_is_zero(rows, plus(a, -1, b), a.size)
}

// The standard cell of this one's class.
pub spec fn standard(rows: [List<Int>], cell: [Int]) -> [Int] {
  claim result.size == cell.size
  decreases rows.size

  if rows.size == 0 { return cell }
  axis = lead(rows[0])
  standard(rows[1..], plus(cell, -at(cell, axis).floor_div(max(at(rows[0], axis), 1)), rows[0]))
}

pub proof fn standard_exists(rows: [List<Int>], cell: [Int]) {
  require is_echelon(rows, cell.size), every row in rows { at(row, lead(row)) > 0 }
  claim differ_by(rows, standard(rows, cell), cell), is_standard(rows, standard(rows, cell))
  decreases rows.size

  if rows.size > 0 {
    axis = lead(rows[0])
    times = cell[axis].floor_div(rows[0][axis])
    (next, found) = (plus(cell, -times, rows[0]), standard(rows, cell))
    standard_exists(rows[1..], next)
    span.unused_axis(rows[1..], plus(found, -1, next), axis)
    span.spans_by(rows, plus(found, -1, cell), Whole { value: times })
  }
}
