// Dot products, which tie sums of a matrix's rows to its columns.
import ../span { Numbers, Whole, at, column, dot, is_echelon, is_sum, lead, plus, scaled, spans }

pub proof fn dot_adds(a: [Int], times: Int, b: [Int], other: [Int]) {
  require a.size == b.size
  claim dot(plus(a, times, b), other) == dot(a, other) + times * dot(b, other)
  claim dot(other, plus(a, times, b)) == dot(other, a) + times * dot(other, b)
  decreases a.size

  if a.size > 0 and other.size > 0 {
    dot_adds(a[1..], times, b[1..], other[1..])
    prove plus(a, times, b)[1..] == plus(a[1..], times, b[1..])
  }
}

pub proof fn dot_scales(times: Int, a: [Int], other: [Int]) {
  claim dot(scaled(times, a), other) == times * dot(a, other)
}

// Only one axis adds anything to the product.
pub proof fn dot_on_axis(a: [Int], b: [Int], axis: Int) {
  require a.size == b.size, every i in 0..a.size { i == axis or a[i] == 0 or b[i] == 0 }
  claim dot(a, b) == at(a, axis) * at(b, axis)
  decreases a.size

  if a.size > 0 { dot_on_axis(a[1..], b[1..], axis - 1) }
}

// The vector with `amount` added on one axis.
pub spec fn nudged(vector: [Int], axis: Int, amount: Int) -> [Int] {
  opaque

  claim result.size == vector.size
  claim every i in 0..vector.size {
    result[i] == if i == axis { vector[i] + amount } else { vector[i] }
  }

  range_list(0, vector.size).map(i => if i == axis { vector[i] + amount } else { vector[i] })
}

pub proof fn dot_of_nudged(vector: [Int], axis: Int, amount: Int, other: [Int]) {
  require vector.size == other.size
  claim dot(nudged(vector, axis, amount), other) == dot(vector, other) + amount * at(other, axis)
  decreases vector.size

  if vector.size > 0 { dot_of_nudged(vector[1..], axis - 1, amount, other[1..]) }
}

pub spec fn is_multiple(n: Int, of: Int) -> Bool {
  opaque
  any times: Whole { n == times.value * of }
}

pub proof fn multiple_by(n: Int, times: Whole, of: Int) {
  require n == times.value * of
  claim is_multiple(n, of)
}

proof fn multiples_subtract(a: Int, times: Int, b: Int, of: Int) {
  require is_multiple(a + times * b, of), is_multiple(b, of)
  claim is_multiple(a, of)

  prove every j: Whole, k: Whole {
    if a + times * b == j.value * of and b == k.value * of { is_multiple(a, of) }
  } by {
    multiple_by(a, Whole { value: j.value - times * k.value }, of)
  }
}

pub proof fn divides_exactly(n: Int, of: Int) {
  require of > 0, is_multiple(n, of)
  claim n == of * (n / of)
}

// What divides the product with each generator divides the product with any sum of them.
pub proof fn multiple_carries(generators: [List<Int>], vector: [Int], other: [Int], of: Int) {
  require vector.size == other.size, spans(generators, vector)
  require every each in generators {
    each.size == other.size and is_multiple(dot(other, each), of)
  }

  claim is_multiple(dot(other, vector), of)
  decreases generators.size

  span.peel(generators, vector)
  if generators.size > 0 {
    prove every times: Whole {
      if spans(generators[1..], plus(vector, times.value, generators[0])) {
        is_multiple(dot(other, vector), of)
      }
    } by {
      multiple_carries(generators[1..], plus(vector, times.value, generators[0]), other, of)
      dot_adds(vector, times.value, generators[0], other)
      multiples_subtract(dot(other, vector), times.value, dot(other, generators[0]), of)
    }
  }
}

// If no generator tells two vectors apart, no sum of them does.
pub proof fn agreement_carries(generators: [List<Int>], vector: [Int], a: [Int], b: [Int]) {
  require vector.size == a.size, b.size == a.size, spans(generators, vector)
  require every each in generators { each.size == a.size and dot(a, each) == dot(b, each) }
  claim dot(a, vector) == dot(b, vector)

  prove every each in generators { is_multiple(dot(plus(a, -1, b), each), 0) } by {
    dot_adds(a, -1, b, each)
  }

  multiple_carries(generators, vector, plus(a, -1, b), 0)
  dot_adds(a, -1, b, vector)
}

pub spec fn columns(rows: [List<Int>], size: Int) -> [List<Int>] {
  opaque

  claim result.size == max(size, 0)
  claim every axis in 0..size { result[axis] == column(rows, axis) }

  range_list(0, size).map(axis => column(rows, axis))
}

// Rows in echelon form only add up to 0 if none is taken.
pub proof fn zero_sum_is_empty(rows: [List<Int>], counts: [Int], vector: [Int]) {
  require is_echelon(rows, vector.size), is_sum(rows, counts, vector), every n in vector { n == 0 }
  claim every count in counts { count == 0 }
  decreases rows.size

  if rows.size > 0 {
    dot_on_axis(counts, column(rows, lead(rows[0])), 0)
    prove counts[0] == 0
    zero_sum_is_empty(rows[1..], counts[1..], plus(vector, -counts[0], rows[0]))
  }
}

proof fn dot_grows(a: [Int], b: [Int], x: Int, y: Int) {
  require a.size == b.size
  claim dot(a + [x], b + [y]) == dot(a, b) + x * y
  decreases a.size

  if a.size > 0 { dot_grows(a[1..], b[1..], x, y) }
}

// Takes some of the next row into a sum of the earlier ones.
pub proof fn sum_grows(rows: [List<Int>], counts: [Int], vector: [Int], times: Int) {
  spec next = counts.size

  require next < rows.size, is_sum(rows[..next], counts, vector)

  claim is_sum(rows[..next + 1], counts + [times], plus(vector, times, rows[next]))

  prove every axis in 0..vector.size {
    dot(counts + [times], column(rows[..next + 1], axis))
      == vector[axis] + times * at(rows[next], axis)
  } by {
    dot_grows(counts, column(rows[..next], axis), times, at(rows[next], axis))
  }
}

// The product with a sum of the rows follows from the product with each of them.
pub proof fn dot_of_sum(
  rows: [List<Int>],
  counts: [Int],
  vector: [Int],
  other: [Int],
  times: Int,
  shares: [Int],
) {
  require is_sum(rows, counts, vector), other.size == vector.size, shares.size == rows.size
  require every i, row in rows {
    row.size == vector.size and dot(other, row) == times * shares[i]
  }

  claim dot(other, vector) == times * dot(shares, counts)
  decreases rows.size

  if rows.size > 0 {
    span.sum_splits(rows, counts, vector)
    dot_of_sum(rows[1..], counts[1..], plus(vector, -counts[0], rows[0]), other, times, shares[1..])
    dot_adds(vector, -counts[0], rows[0], other)
  }
}

// Rows in echelon form make each sum in just one way.
pub proof fn sum_is_unique(rows: [List<Int>], a: [Int], b: [Int], vector: [Int]) {
  require is_echelon(rows, vector.size), is_sum(rows, a, vector), is_sum(rows, b, vector)
  claim a == b

  prove every axis in 0..vector.size { dot(plus(a, -1, b), column(rows, axis)) == 0 } by {
    dot_adds(a, -1, b, column(rows, axis))
  }

  zero_sum_is_empty(rows, plus(a, -1, b), span.zero(vector.size))
}
