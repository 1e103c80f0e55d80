// Why `lattice.combination` works. Each of its vectors has some axes and then a count for each
// generator, and adding such vectors keeps the counts true.
import ../span { Whole, column, dot, is_sum, plus, spans }
import ./products

// The vector's first `size` axes are the sum of the generators that its counts say.
pub spec fn is_true(generators: [List<Int>], size: Int, vector: [Int]) -> Bool {
  size >= 0
    and vector.size == size + generators.size
    and is_sum(generators, vector[size..], vector[..size])
}

pub proof fn generator_is_true(generators: [List<Int>], one: Int, counts: [Int]) {
  require 0 <= one < generators.size, counts.size == generators.size
  require every index, count in counts {
    count == if index == one { 1 } else { 0 }
  }

  claim is_true(generators, generators[one].size, generators[one] + counts)
}

pub proof fn sum_is_true(generators: [List<Int>], size: Int, rows: [List<Int>], vector: [Int]) {
  require size >= 0, vector.size == size + generators.size, spans(rows, vector)
  require every row in rows { is_true(generators, size, row) }
  claim is_true(generators, size, vector)
  decreases rows.size

  span.peel(rows, vector)
  if rows.size > 0 {
    prove every times: Whole {
      if spans(rows[1..], plus(vector, times.value, rows[0])) { is_true(generators, size, vector) }
    } by {
      rest = plus(vector, times.value, rows[0])
      sum_is_true(generators, size, rows[1..], rest)
      prove rest[size..] == plus(vector[size..], times.value, rows[0][size..])
      prove every axis in 0..size {
        vector[axis] == dot(vector[size..], column(generators, axis))
      } by {
        products.dot_adds(vector[size..], times.value, rows[0][size..], column(generators, axis))
      }
    }
  }
}

// If the generators can make the start of a vector, its remainder has nothing left on those axes.
// `counted` is the generators with their counts, and the rows span those.
pub proof fn target_cancels(
  generators: [List<Int>],
  size: Int,
  counted: [List<Int>],
  rows: [List<Int>],
  vector: [Int],
  rest: [Int],
) {
  require 0 <= size <= vector.size, rest.size == vector.size, counted.size == generators.size
  require every i, row in counted { row.size == vector.size and row[..size] == generators[i] }
  require span.is_echelon(rows, vector.size), span.spans_all(rows, counted)
  require spans(rows, plus(vector, -1, rest)), every row in rows { span.is_remainder(rest, row) }
  require spans(generators, vector[..size])
  claim every axis in 0..size { rest[axis] == 0 }
  decreases generators.size

  span.peel(generators, vector[..size])
  if generators.size == 0 {
    span.spanned_remainder_is_zero(rows, plus(vector, -1, rest), size)
  } else {
    prove every times: Whole {
      if spans(generators[1..], plus(vector[..size], times.value, generators[0])) {
        every axis in 0..size { rest[axis] == 0 }
      }
    } by {
      next = plus(vector, times.value, counted[0])
      span.spans_sum(rows, plus(vector, -1, rest), times.value, counted[0])
      target_cancels(generators[1..], size, counted[1..], rows, next, rest)
    }
  }
}
