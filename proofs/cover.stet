// Why `Lattice.index` works. A point of the lattice's line, plane or space is a sum of fractions of
// its rows, whose product with each column is whole. The columns reduce to a square, so the point
// can just as well be named by its products with the square's rows. Those can be any whole numbers,
// and two points are in the same translate just when they leave the same remainder by the square.
import ../span {
  Numbers, Vectors, Whole, column, dot, is_echelon, is_in_flat, is_sum, lead, plus, scaled, spans,
  spans_all,
}
import ./products { columns, is_multiple }
import ./triangle { digits, solution, volume }

// The square's rows span the same lattice as the columns of `rows`.
pub spec fn is_reduction(rows: [List<Int>], size: Int, square: [List<Int>]) -> Bool {
  size >= 0
    and is_echelon(rows, size)
    and triangle.is_stepped(square, rows.size)
    and spans_all(square, columns(rows, size))
    and spans_all(columns(rows, size), square)
}

proof fn square_decides(rows: [List<Int>], size: Int, square: [List<Int>], a: [Int], b: [Int]) {
  require is_reduction(rows, size, square), a.size == rows.size, b.size == rows.size
  require every row in square { dot(a, row) == dot(b, row) }
  claim every axis in 0..size { dot(a, column(rows, axis)) == dot(b, column(rows, axis)) } by {
    products.agreement_carries(square, columns(rows, size)[axis], a, b)
  }
}

// The rows are independent, so their columns reach along every axis.
proof fn square_is_full(rows: [List<Int>], size: Int, square: [List<Int>]) {
  require is_reduction(rows, size, square)
  claim square.size == rows.size and triangle.is_triangle(square, rows.size)

  (targets, nothing) = (span.zero(square.size), span.zero(rows.size))
  counts = solution(square, rows.size, targets)
  triangle.solution_solves(square, rows.size, targets)
  prove every row in square { dot(nothing, row) == 0 } by { products.dot_on_axis(nothing, row, -1) }
  square_decides(rows, size, square, counts, nothing)
  prove every axis in 0..size { dot(counts, column(rows, axis)) == 0 } by {
    products.dot_on_axis(nothing, column(rows, axis), -1)
  }

  products.zero_sum_is_empty(rows, counts, span.zero(size))
  prove every axis in 0..rows.size {
    any row in square { lead(row) == axis }
  } by {
    triangle.free_axis_is_used(square, rows.size, targets, axis)
  }

  triangle.full_steps_are_triangle(square, rows.size, 0)
}

// How much of each row is in the point that has this number, times the square's volume.
spec fn shares(rows: [List<Int>], square: [List<Int>], number: Int) -> [Int] {
  solution(square, rows.size, digits(square, number))
}

spec fn point(rows: [List<Int>], size: Int, square: [List<Int>], number: Int) -> [Int] {
  opaque

  claim result.size == max(size, 0)
  claim every axis in 0..size {
    result[axis] == dot(shares(rows, square, number), column(rows, axis)) / volume(square)
  }

  range_list(0, size)
    .map(axis => dot(shares(rows, square, number), column(rows, axis)) / volume(square))
}

proof fn point_is_whole(rows: [List<Int>], size: Int, square: [List<Int>], number: Int) {
  spec counts = shares(rows, square, number)
  spec found = point(rows, size, square, number)

  require is_reduction(rows, size, square)

  claim every i, row in square {
    dot(counts, row) == volume(square) * digits(square, number)[i]
  }

  claim every axis in 0..size {
    dot(counts, column(rows, axis)) == volume(square) * found[axis]
  }

  claim is_in_flat(rows, found)

  triangle.solution_solves(square, rows.size, digits(square, number))
  prove every i, row in square { is_multiple(dot(counts, row), volume(square)) } by {
    products.multiple_by(
      dot(counts, row),
      Whole { value: digits(square, number)[i] },
      volume(square),
    )
  }

  prove every axis in 0..size {
    dot(counts, column(rows, axis)) == volume(square) * found[axis]
  } by {
    products.multiple_carries(square, columns(rows, size)[axis], counts, volume(square))
    products.divides_exactly(dot(counts, column(rows, axis)), volume(square))
  }

  span.sum_is_spanned(rows, counts, scaled(volume(square), found))
}

proof fn cancel(factor: Int, a: Int, b: Int) {
  require factor > 0, factor * a == factor * b
  claim a == b
}

proof fn points_differ(
  rows: [List<Int>],
  size: Int,
  square: [List<Int>],
  a: Int,
  b: Int,
  counts: [Int],
) {
  spec difference = plus(point(rows, size, square, a), -1, point(rows, size, square, b))

  require is_reduction(rows, size, square), 0 <= a < volume(square), 0 <= b < volume(square)
  require is_sum(rows, counts, difference)

  claim a == b

  point_is_whole(rows, size, square, a)
  point_is_whole(rows, size, square, b)
  (first, second) = (shares(rows, square, a), shares(rows, square, b))
  moved = plus(second, volume(square), counts)
  prove every axis, each in columns(rows, size) { dot(first, each) == dot(moved, each) } by {
    products.dot_adds(second, volume(square), counts, each)
    prove difference[axis] == dot(counts, each)
  }

  prove every i, row in square {
    digits(square, a)[i] == digits(square, b)[i] + dot(counts, row)
  } by {
    products.agreement_carries(columns(rows, size), row, first, moved)
    products.dot_adds(second, volume(square), counts, row)
  }

  square_is_full(rows, size, square)
  triangle.remainders_differ(square, counts, a, b)
}

// The products with the square's rows of the vector that has `counts / times` of each row.
pub spec fn name_of(square: [List<Int>], counts: [Int], times: Int) -> [Int] {
  opaque

  require times > 0
  claim result.size == square.size
  claim every i, row in square { result[i] == dot(counts, row) / times }

  square.map(row => dot(counts, row) / times)
}

pub proof fn name_is_whole(
  rows: [List<Int>],
  square: [List<Int>],
  vector: [Int],
  counts: [Int],
  times: Int,
) {
  require is_reduction(rows, vector.size, square), times > 0
  require is_sum(rows, counts, scaled(times, vector))
  claim every i, row in square {
    dot(counts, row) == times * name_of(square, counts, times)[i]
  }

  prove every axis, each in columns(rows, vector.size) {
    is_multiple(dot(counts, each), times)
  } by {
    prove scaled(times, vector)[axis] == dot(counts, each)
    products.multiple_by(dot(counts, each), Whole { value: vector[axis] }, times)
  }

  prove every i, row in square {
    dot(counts, row) == times * name_of(square, counts, times)[i]
  } by {
    products.multiple_carries(columns(rows, vector.size), row, counts, times)
    products.divides_exactly(dot(counts, row), times)
  }
}

proof fn remainder_names_point(
  rows: [List<Int>],
  square: [List<Int>],
  vector: [Int],
  counts: [Int],
  times: Int,
) {
  spec found = triangle.divided(square, rows.size, name_of(square, counts, times))
  spec nearest = point(rows, vector.size, square, found.remainder)

  require is_reduction(rows, vector.size, square), times > 0
  require is_sum(rows, counts, scaled(times, vector))

  claim spans(rows, plus(vector, -1, nearest))

  name_is_whole(rows, square, vector, counts, times)
  triangle.division_adds_up(square, rows.size, name_of(square, counts, times))
  point_is_whole(rows, vector.size, square, found.remainder)

  // The point plus the quotient has the same products as the vector, so it is the vector.
  start = shares(rows, square, found.remainder)
  moved = plus(start, volume(square), found.quotient)
  prove every i, row in square {
    dot(scaled(times, moved), row) == dot(scaled(volume(square), counts), row)
  } by {
    products.dot_adds(start, volume(square), found.quotient, row)
    prove dot(moved, row) == volume(square) * name_of(square, counts, times)[i]
  }

  square_decides(rows, vector.size, square, scaled(times, moved), scaled(volume(square), counts))
  prove every axis, n in vector {
    n == nearest[axis] + dot(found.quotient, column(rows, axis))
  } by {
    each = column(rows, axis)
    products.dot_scales(times, moved, each)
    products.dot_scales(volume(square), counts, each)
    products.dot_adds(start, volume(square), found.quotient, each)
    cancel(times, dot(moved, each), volume(square) * n)
  }

  span.sum_is_spanned(rows, found.quotient, plus(vector, -1, nearest))
}

spec fn points(rows: [List<Int>], size: Int, square: [List<Int>]) -> [List<Int>] {
  opaque

  claim result.size == volume(square)
  claim every number in 0..result.size { result[number] == point(rows, size, square, number) }

  range_list(0, volume(square)).map(number => point(rows, size, square, number))
}

proof fn some_point_is_near(rows: [List<Int>], square: [List<Int>], vector: [Int]) {
  spec all = points(rows, vector.size, square)

  require is_reduction(rows, vector.size, square), is_in_flat(rows, vector)

  claim any each in all { spans(rows, plus(vector, -1, each)) }

  prove every times: Whole, counts: Numbers {
    if times.value > 0 and is_sum(rows, counts.all, scaled(times.value, vector)) {
      any each in all { spans(rows, plus(vector, -1, each)) }
    }
  } by {
    remainder_names_point(rows, square, vector, counts.all, times.value)
  }
}

proof fn points_cover(rows: [List<Int>], size: Int, square: [List<Int>]) {
  require is_reduction(rows, size, square)
  claim span.is_cover(rows, size, points(rows, size, square))

  all = points(rows, size, square)
  prove every number, each in all { is_in_flat(rows, each) } by {
    point_is_whole(rows, size, square, number)
  }

  prove every j in 0..all.size {
    every i in 0..j { not spans(rows, plus(all[i], -1, all[j])) }
  } by {
    prove every counts: Numbers { not is_sum(rows, counts.all, plus(all[i], -1, all[j])) } by {
      points_differ(rows, size, square, i, j, counts.all)
    }
  }

  prove every other: Numbers {
    if other.all.size == size and is_in_flat(rows, other.all) {
      any each in all { spans(rows, plus(other.all, -1, each)) }
    }
  } by {
    some_point_is_near(rows, square, other.all)
  }
}

pub proof fn volume_is_index(rows: [List<Int>], size: Int, square: [List<Int>]) {
  require size >= 0, is_echelon(rows, size), triangle.is_stepped(square, rows.size)
  require span.same_span(square, columns(rows, size))
  claim square.size == rows.size and every axis, row in square { lead(row) == axis }
  claim span.has_index(rows, size, volume(square))

  (own, theirs) = (Vectors { all: square }, Vectors { all: columns(rows, size) })
  span.spans_itself(own.all)
  square_is_full(rows, size, square)
  points_cover(rows, size, square)
}
