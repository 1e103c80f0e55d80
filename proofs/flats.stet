// Why `Lattice.flat` works. As cover.stet shows, a point of the line, plane or space is named by
// its products with the square's rows, which can be any whole numbers. Those turn out to be its
// coordinates in the rows that are left when the square is divided out.
import ../span { Numbers, Vectors, Whole, column, dot, is_in_flat, is_sum, scaled, spans }
import ./cover { is_reduction }
import ./products { columns }
import ./triangle { volume }

// For each axis, `divided` says how many of the square's rows add up to that column.
spec fn is_division(rows: [List<Int>], square: [List<Int>], divided: [List<Int>]) -> Bool {
  is_reduction(rows, divided.size, square)
    and every axis, counts in divided { is_sum(square, counts, column(rows, axis)) }
}

// Taking `counts / times` of each row makes the same point as the quotient's rows do by `name`.
proof fn name_is_coordinates(
  rows: [List<Int>],
  square: [List<Int>],
  divided: [List<Int>],
  counts: [Int],
  times: Int,
  name: [Int],
) {
  require is_division(rows, square, divided), counts.size == rows.size, name.size == square.size
  require every i, row in square { dot(counts, row) == times * name[i] }
  claim every axis in 0..divided.size {
    dot(counts, column(rows, axis))
      == times * dot(name, column(columns(divided, square.size), axis))
  } by {
    products.dot_of_sum(square, divided[axis], column(rows, axis), counts, times, name)
    prove column(columns(divided, square.size), axis) == divided[axis]
  }
}

proof fn spanned_is_in_flat(
  rows: [List<Int>],
  square: [List<Int>],
  divided: [List<Int>],
  point: [Int],
) {
  spec quotient = columns(divided, square.size)

  require is_division(rows, square, divided), point.size == divided.size, spans(quotient, point)

  claim is_in_flat(rows, point)

  unfold spans(quotient, point)
  prove every name: Numbers {
    if is_sum(quotient, name.all, point) { is_in_flat(rows, point) }
  } by {
    counts = triangle.solution(square, rows.size, name.all)
    triangle.solution_solves(square, rows.size, name.all)
    name_is_coordinates(rows, square, divided, counts, volume(square), name.all)
    span.sum_is_spanned(rows, counts, scaled(volume(square), point))
  }
}

proof fn flat_is_spanned(
  rows: [List<Int>],
  square: [List<Int>],
  divided: [List<Int>],
  point: [Int],
) {
  spec quotient = columns(divided, square.size)

  require is_division(rows, square, divided), point.size == divided.size, is_in_flat(rows, point)

  claim spans(quotient, point)

  prove every times: Whole, counts: Numbers {
    if times.value > 0 and is_sum(rows, counts.all, scaled(times.value, point)) {
      spans(quotient, point)
    }
  } by {
    name = cover.name_of(square, counts.all, times.value)
    cover.name_is_whole(rows, square, point, counts.all, times.value)
    name_is_coordinates(rows, square, divided, counts.all, times.value, name)

    span.sum_is_spanned(quotient, name, point)
  }
}

pub proof fn quotient_is_flat(
  rows: [List<Int>],
  square: [List<Int>],
  divided: [List<Int>],
  flat: [List<Int>],
) {
  spec size = divided.size
  spec quotient = columns(divided, square.size)

  require span.is_echelon(rows, size), triangle.is_stepped(square, rows.size)
  require span.same_span(square, columns(rows, size))
  require every axis, counts in divided { is_sum(square, counts, column(rows, axis)) }
  require span.is_echelon(flat, size), span.same_span(flat, quotient)

  claim span.is_flat_of(flat, rows, size)

  span.same_span_is_mutual(flat, quotient)
  prove every point: Numbers {
    if point.all.size == size { spans(flat, point.all) == is_in_flat(rows, point.all) }
  } by {
    if spans(flat, point.all) {
      span.spans_through(quotient, flat, point.all)
      spanned_is_in_flat(rows, square, divided, point.all)
    }

    if is_in_flat(rows, point.all) { flat_is_spanned(rows, square, divided, point.all) }
  }
}
