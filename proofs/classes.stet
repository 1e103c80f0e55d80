// A lattice sorts cells into classes, and each class has just one standard cell.
import ../span { differ_by, is_echelon, is_standard, plus, spans }

pub proof fn reflexive(rows: [List<Int>], a: [Int]) {
  claim differ_by(rows, a, a)

  span.spans_zero(rows, plus(a, -1, a))
}

pub proof fn symmetric(rows: [List<Int>], a: [Int], b: [Int]) {
  require differ_by(rows, a, b)
  claim differ_by(rows, b, a)

  gap = plus(a, -1, b)
  span.spans_sum(rows, gap, -2, gap)
  prove plus(gap, -2, gap) == plus(b, -1, a)
}

pub proof fn transitive(rows: [List<Int>], a: [Int], b: [Int], c: [Int]) {
  require differ_by(rows, a, b), differ_by(rows, b, c)
  claim differ_by(rows, a, c)

  span.spans_sum(rows, plus(a, -1, b), 1, plus(b, -1, c))
  prove plus(plus(a, -1, b), 1, plus(b, -1, c)) == plus(a, -1, c)
}

pub proof fn shifted(rows: [List<Int>], a: [Int], b: [Int], c: [Int], d: [Int]) {
  require a.size == b.size, c.size == a.size, d.size == a.size
  require every axis in 0..a.size { a[axis] - b[axis] == c[axis] - d[axis] }
  claim differ_by(rows, a, b) == differ_by(rows, c, d)

  prove plus(a, -1, b) == plus(c, -1, d)
}

pub proof fn standard_is_unique(rows: [List<Int>], a: [Int], b: [Int]) {
  require is_echelon(rows, a.size),
    differ_by(rows, a, b),
    is_standard(rows, a),
    is_standard(rows, b)
  claim a == b

  prove every row in rows { span.is_remainder(plus(a, -1, b), row) }

  span.spanned_remainder_is_zero(rows, plus(a, -1, b), a.size)
}
