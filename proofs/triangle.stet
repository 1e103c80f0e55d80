// Solving and dividing by a matrix in echelon form, one row at a time from the last.
import ../span { at, dot, is_echelon, lead, scaled }
import ./products { nudged }

// Each row is `size` long, and starts with a positive number further right than the one above.
pub spec fn is_stepped(rows: [List<Int>], size: Int) -> Bool {
  size >= 0 and is_echelon(rows, size) and every row in rows { at(row, lead(row)) > 0 }
}

// The steps are one axis wide, and go down to the corner.
pub spec fn is_triangle(rows: [List<Int>], size: Int) -> Bool {
  is_stepped(rows, size) and every i, row in rows { lead(row) == size - rows.size + i }
}

spec fn pivot(row: [Int]) -> Int {
  opaque

  claim result >= 1, if at(row, lead(row)) > 0 { result == at(row, lead(row)) }

  max(at(row, lead(row)), 1)
}

pub spec fn volume(rows: [List<Int>]) -> Int {
  claim result >= 1

  if rows.size == 0 { 1 } else { pivot(rows[0]) * volume(rows[1..]) }
}

// A vector whose product with each row is the volume times that row's target. The volume is what
// keeps it whole.
pub spec fn solution(rows: [List<Int>], size: Int, targets: [Int]) -> [Int] {
  require size >= 0, targets.size == rows.size
  claim result.size == size

  if rows.size == 0 { return range_list(0, size).map(_ => 1) }
  rest = solution(rows[1..], size, targets[1..])
  missing = volume(rows[1..]) * targets[0] - dot(rest, rows[0])
  nudged(scaled(pivot(rows[0]), rest), lead(rows[0]), missing)
}

pub proof fn solution_solves(rows: [List<Int>], size: Int, targets: [Int]) {
  require is_stepped(rows, size), targets.size == rows.size
  claim every i, row in rows {
    dot(solution(rows, size, targets), row) == volume(rows) * targets[i]
  }

  decreases rows.size

  if rows.size > 0 {
    rest = solution(rows[1..], size, targets[1..])
    missing = volume(rows[1..]) * targets[0] - dot(rest, rows[0])
    solution_solves(rows[1..], size, targets[1..])
    prove every i, row in rows {
      dot(solution(rows, size, targets), row) == volume(rows) * targets[i]
    } by {
      products.dot_of_nudged(scaled(pivot(rows[0]), rest), lead(rows[0]), missing, row)
      products.dot_scales(pivot(rows[0]), rest, row)
    }
  }
}

// A solution is only 0 on an axis where some row leads.
pub proof fn free_axis_is_used(rows: [List<Int>], size: Int, targets: [Int], axis: Int) {
  require 0 <= axis < size, targets.size == rows.size, every row in rows { lead(row) != axis }
  claim solution(rows, size, targets)[axis] > 0
  decreases rows.size

  if rows.size > 0 { free_axis_is_used(rows[1..], size, targets[1..], axis) }
}

pub proof fn full_steps_are_triangle(rows: [List<Int>], size: Int, from: Int) {
  require is_stepped(rows, size), from <= size, every row in rows { lead(row) >= from }
  require every axis in from..size {
    any row in rows { lead(row) == axis }
  }

  claim rows.size == size - from and is_triangle(rows, size)
  decreases rows.size

  if from < size { full_steps_are_triangle(rows[1..], size, from + 1) }
}

// A number's digits, with each row's pivot as the base of one. These are all of the remainders.
pub spec fn digits(rows: [List<Int>], number: Int) -> [Int] {
  claim result.size == rows.size

  if rows.size == 0 { return [] }
  [number.floor_mod(pivot(rows[0]))] + digits(rows[1..], number.floor_div(pivot(rows[0])))
}

pub spec data Division { quotient: List<Int>, remainder: Int }

pub spec fn divided(rows: [List<Int>], size: Int, targets: [Int]) -> Division {
  require size >= 0, targets.size == rows.size
  claim result.quotient.size == size, 0 <= result.remainder < volume(rows)

  if rows.size == 0 { return Division { quotient: span.zero(size), remainder: 0 } }
  rest = divided(rows[1..], size, targets[1..])
  (left, base) = (targets[0] - dot(rest.quotient, rows[0]), pivot(rows[0]))
  Division {
    quotient: nudged(rest.quotient, lead(rows[0]), left.floor_div(base)),
    remainder: rest.remainder * base + left.floor_mod(base),
  }
}

proof fn digit_comes_back(high: Int, base: Int, low: Int) {
  require 0 <= low < base
  claim (high * base + low).floor_div(base) == high, (high * base + low).floor_mod(base) == low
}

pub proof fn division_adds_up(rows: [List<Int>], size: Int, targets: [Int]) {
  spec found = divided(rows, size, targets)

  require is_stepped(rows, size), targets.size == rows.size

  claim every i, row in rows {
    targets[i] == digits(rows, found.remainder)[i] + dot(found.quotient, row)
  }

  decreases rows.size

  if rows.size > 0 {
    rest = divided(rows[1..], size, targets[1..])
    (left, base) = (targets[0] - dot(rest.quotient, rows[0]), pivot(rows[0]))
    division_adds_up(rows[1..], size, targets[1..])
    digit_comes_back(rest.remainder, base, left.floor_mod(base))
    prove every i, row in rows {
      targets[i] == digits(rows, found.remainder)[i] + dot(found.quotient, row)
    } by {
      products.dot_of_nudged(rest.quotient, lead(rows[0]), left.floor_div(base), row)
    }
  }
}

// No quotient but 0 takes one remainder to another.
pub proof fn remainders_differ(rows: [List<Int>], quotient: [Int], a: Int, b: Int) {
  require is_triangle(rows, quotient.size), 0 <= a < volume(rows), 0 <= b < volume(rows)
  require every i, row in rows {
    digits(rows, a)[i] == digits(rows, b)[i] + dot(quotient, row)
  }

  claim a == b
  claim every axis, n in quotient { axis < quotient.size - rows.size or n == 0 }
  decreases rows.size

  if rows.size > 0 {
    base = pivot(rows[0])

    remainders_differ(rows[1..], quotient, a.floor_div(base), b.floor_div(base))
    products.dot_on_axis(quotient, rows[0], lead(rows[0]))
  }
}
