// Why `lattice.combination` works. Each of its vectors has some axes and then a count for each
// generator, and adding such vectors keeps the counts true.
import ../span { Whole, at, plus, spans }

// The total on one axis of the first `n` generators, each taken as often as its count says.
pub spec fn total(generators: [List<Int>], counts: [Int], axis: Int, n: Int) -> Int {
  if n <= 0 or n > generators.size { return 0 }
  total(generators, counts, axis, n - 1) + at(counts, n - 1) * at(generators[n - 1], axis)
}

pub spec fn is_true(generators: [List<Int>], size: Int, vector: [Int]) -> Bool {
  size >= 0 and vector.size == size + generators.size and every axis in 0..size {
    vector[axis] == total(generators, vector[size..], axis, generators.size)
  }
}

proof fn totals_add(generators: [List<Int>], a: [Int], times: Int, b: [Int], axis: Int, n: Int) {
  require a.size == b.size, n <= a.size
  claim total(generators, plus(a, times, b), axis, n)
    == total(generators, a, axis, n) + times * total(generators, b, axis, n)
  decreases max(n, 0)

  if n > 0 { totals_add(generators, a, times, b, axis, n - 1) }
}

pub proof fn generator_is_true(generators: [List<Int>], one: Int, counts: [Int]) {
  require 0 <= one < generators.size, counts.size == generators.size
  require every index, count in counts {
    count == if index == one { 1 } else { 0 }
  }

  claim is_true(generators, generators[one].size, generators[one] + counts)
}

pub proof fn sum_is_true(generators: [List<Int>], size: Int, rows: [List<Int>], vector: [Int]) {
  require size >= 0, vector.size == size + generators.size, spans(rows, vector)
  require every row in rows { is_true(generators, size, row) }
  claim is_true(generators, size, vector)
  decreases rows.size

  span.peel(rows, vector)
  if rows.size > 0 {
    prove every times: Whole {
      if spans(rows[1..], plus(vector, times.value, rows[0])) { is_true(generators, size, vector) }
    } by {
      rest = plus(vector, times.value, rows[0])
      sum_is_true(generators, size, rows[1..], rest)
      prove rest[size..] == plus(vector[size..], times.value, rows[0][size..])
      prove every axis in 0..size {
        vector[axis] == total(generators, vector[size..], axis, generators.size)
      } by {
        totals_add(generators, vector[size..], times.value, rows[0][size..], axis, generators.size)
      }
    }
  }
}

// If the generators can make the start of a vector, its remainder has nothing left on those axes.
// `counted` is the generators with their counts, and the rows span those.
pub proof fn target_cancels(
  generators: [List<Int>],
  size: Int,
  counted: [List<Int>],
  rows: [List<Int>],
  vector: [Int],
  rest: [Int],
) {
  require 0 <= size <= vector.size, rest.size == vector.size, counted.size == generators.size
  require every i, row in counted { row.size == vector.size and row[..size] == generators[i] }
  require span.is_echelon(rows, vector.size), span.spans_all(rows, counted)
  require spans(rows, plus(vector, -1, rest)), every row in rows { span.is_remainder(rest, row) }
  require spans(generators, vector[..size])
  claim every axis in 0..size { rest[axis] == 0 }
  decreases generators.size

  span.peel(generators, vector[..size])
  if generators.size == 0 {
    span.spanned_remainder_is_zero(rows, plus(vector, -1, rest), size)
  } else {
    prove every times: Whole {
      if spans(generators[1..], plus(vector[..size], times.value, generators[0])) {
        every axis in 0..size { rest[axis] == 0 }
      }
    } by {
      next = plus(vector, times.value, counted[0])
      span.spans_sum(rows, plus(vector, -1, rest), times.value, counted[0])
      target_cancels(generators[1..], size, counted[1..], rows, next, rest)
    }
  }
}
