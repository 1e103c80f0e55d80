// Why a list of standard cells is as long as the lattice's index. It's a cover, and all covers are
// the same size.
import ../span { Numbers, Vectors, Whole, differ_by, is_cover, is_in_flat, plus, scaled, spans }
import ./classes

// Where a cover has a point of this one's class.
spec fn place_in(rows: [List<Int>], points: [List<Int>], point: [Int]) -> Int {
  opaque

  claim if 0 <= result < points.size { spans(rows, plus(point, -1, points[result])) }
  claim if any each in points { spans(rows, plus(point, -1, each)) } { 0 <= result < points.size }

  points.find_where(each => spans(rows, plus(point, -1, each))) else -1
}

proof fn cover_is_no_larger(rows: [List<Int>], size: Int, a: [List<Int>], b: [List<Int>]) {
  require is_cover(rows, size, a), is_cover(rows, size, b)
  claim a.size <= b.size

  prove every j in 0..a.size {
    every i in 0..j { place_in(rows, b, a[i]) != place_in(rows, b, a[j]) }
  } by {
    if place_in(rows, b, a[i]) == place_in(rows, b, a[j]) {
      common = b[place_in(rows, b, a[i])]
      classes.symmetric(rows, a[j], common)
      classes.transitive(rows, a[i], common, a[j])
    }
  }

  pigeonhole_in_range(a, point => place_in(rows, b, point), 0, b.size)
}

proof fn cover_has_index(rows: [List<Int>], size: Int, points: [List<Int>], index: Int) {
  require is_cover(rows, size, points), span.has_index(rows, size, index)
  claim points.size == index

  prove every other: Vectors {
    if is_cover(rows, size, other.all) { other.all.size == points.size }
  } by {
    cover_is_no_larger(rows, size, points, other.all)
    cover_is_no_larger(rows, size, other.all, points)
  }
}

pub proof fn index_is_unique(rows: [List<Int>], size: Int, a: Int, b: Int) {
  require span.has_index(rows, size, a), span.has_index(rows, size, b)
  claim a == b

  prove every points: Vectors {
    if is_cover(rows, size, points.all) { points.all.size == b }
  } by {
    cover_has_index(rows, size, points.all, b)
  }
}

// A class is wholly inside the flat, or wholly outside it.
proof fn flat_has_class(rows: [List<Int>], a: [Int], b: [Int]) {
  require differ_by(rows, a, b), is_in_flat(rows, b)
  claim is_in_flat(rows, a)

  prove every times: Whole {
    if times.value > 0 and spans(rows, scaled(times.value, b)) { is_in_flat(rows, a) }
  } by {
    span.spans_sum(rows, scaled(times.value, b), times.value, plus(a, -1, b))
    prove plus(scaled(times.value, b), times.value, plus(a, -1, b)) == scaled(times.value, a)
  }
}

spec fn offsets_from(start: [Int], cells: [List<Int>]) -> [List<Int>] {
  opaque

  claim result.size == cells.size
  claim every i in 0..cells.size { result[i] == plus(cells[i], -1, start) }

  cells.map(cell => plus(cell, -1, start))
}

proof fn some_cell_is_near(rows: [List<Int>], start: [Int], cells: [List<Int>], offset: [Int]) {
  require span.is_echelon(rows, start.size), span.is_hermite(rows)
  require span.are_standard_near(rows, start, cells)
  require offset.size == start.size, is_in_flat(rows, offset)
  claim any each in offsets_from(start, cells) { spans(rows, plus(offset, -1, each)) }

  goal = plus(start, 1, offset)
  found = Numbers { all: classes.standard(rows, goal) }
  classes.standard_exists(rows, goal)
  classes.shifted(rows, found.all, goal, plus(found.all, -1, start), offset)
  flat_has_class(rows, plus(found.all, -1, start), offset)
  classes.symmetric(rows, plus(found.all, -1, start), offset)
}

pub proof fn cells_are_counted(rows: [List<Int>], start: [Int], cells: [List<Int>], index: Int) {
  require span.is_echelon(rows, start.size), span.is_hermite(rows)
  require span.are_standard_near(rows, start, cells), span.has_index(rows, start.size, index)
  claim cells.size == index

  offsets = offsets_from(start, cells)
  prove every j in 0..cells.size {
    every i in 0..j { not spans(rows, plus(offsets[i], -1, offsets[j])) }
  } by {
    classes.shifted(rows, cells[i], cells[j], offsets[i], offsets[j])
    if differ_by(rows, cells[i], cells[j]) { classes.standard_is_unique(rows, cells[i], cells[j]) }
  }

  prove every other: Numbers {
    if other.all.size == start.size and is_in_flat(rows, other.all) {
      any each in offsets { spans(rows, plus(other.all, -1, each)) }
    }
  } by {
    some_cell_is_near(rows, start, cells, other.all)
  }

  cover_has_index(rows, start.size, offsets, index)
}
