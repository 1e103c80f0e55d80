// What it means for a vector to be a sum of whole multiples of others. Claims use these words, and
// the code never does.

// These let a claim range over a number, a list of numbers or a list of vectors, of any size.
pub spec data Whole { value: Int }
pub spec data Numbers { all: List<Int> }
pub spec data Vectors { all: List<List<Int>> }

pub spec fn at(vector: [Int], axis: Int) -> Int { vector.get(axis) else 0 }

pub spec fn plus(a: [Int], times: Int, b: [Int]) -> [Int] {
  opaque

  claim result.size == a.size
  claim every axis in 0..a.size { result[axis] == a[axis] + times * at(b, axis) }

  range_list(0, a.size).map(axis => a[axis] + times * at(b, axis))
}

pub spec fn scaled(times: Int, vector: [Int]) -> [Int] {
  opaque

  claim result.size == vector.size
  claim every axis in 0..vector.size { result[axis] == times * vector[axis] }

  vector.map(n => times * n)
}

pub spec fn dot(a: [Int], b: [Int]) -> Int {
  if a.size == 0 or b.size == 0 { 0 } else { a[0] * b[0] + dot(a[1..], b[1..]) }
}

pub spec fn column(rows: [List<Int>], axis: Int) -> [Int] {
  opaque

  claim result.size == rows.size
  claim every i in 0..rows.size { result[i] == at(rows[i], axis) }

  rows.map(row => at(row, axis))
}

// The vector is the sum of the rows, each taken as often as its count says.
pub spec fn is_sum(rows: [List<Int>], counts: [Int], vector: [Int]) -> Bool {
  counts.size == rows.size and every axis, n in vector { n == dot(counts, column(rows, axis)) }
}

// The cell, moved along each row as often as its count says.
pub spec fn moved(cell: [Int], rows: [List<Int>], counts: [Int]) -> [Int] {
  opaque

  claim result.size == cell.size
  claim every axis, n in cell { result[axis] == n + dot(counts, column(rows, axis)) }

  range_list(0, cell.size).map(axis => cell[axis] + dot(counts, column(rows, axis)))
}

// The vector is a sum of whole multiples of the generators.
pub spec fn spans(generators: [List<Int>], vector: [Int]) -> Bool {
  opaque
  any counts: Numbers { is_sum(generators, counts.all, vector) }
}

pub spec fn spans_all(generators: [List<Int>], vectors: [List<Int>]) -> Bool {
  every vector in vectors { spans(generators, vector) }
}

pub spec fn zero(size: Int) -> [Int] {
  opaque

  claim result.size == max(size, 0), every n in result { n == 0 }

  range_list(0, size).map(_ => 0)
}

// The only way to make 0 from the generators is to take none of them.
pub spec fn is_independent(generators: [List<Int>], size: Int) -> Bool {
  every counts: Numbers {
    if is_sum(generators, counts.all, zero(size)) {
      every count in counts.all { count == 0 }
    }
  }
}

// The vector is in the generators' line, plane or space, since they span some multiple of it.
pub spec fn is_in_flat(generators: [List<Int>], vector: [Int]) -> Bool {
  opaque
  any times: Whole {
    times.value > 0 and spans(generators, scaled(times.value, vector))
  }
}

// Shifting the lattice to each of these points covers its line, plane or space, with no overlap.
pub spec fn is_cover(generators: [List<Int>], size: Int, points: [List<Int>]) -> Bool {
  (every point in points { point.size == size and is_in_flat(generators, point) })
    and (every j in 0..points.size {
      every i in 0..j { not spans(generators, plus(points[i], -1, points[j])) }
    })
    and every other: Numbers {
      if other.all.size == size and is_in_flat(generators, other.all) {
        any point in points { spans(generators, plus(other.all, -1, point)) }
      }
    }
}

pub spec fn has_index(generators: [List<Int>], size: Int, index: Int) -> Bool {
  opaque
  any points: Vectors {
    // The size comes last, or a trial run wrongly calls this false for an index that's larger than
    // a real list can be. A spec type's lists have no limit.
    is_cover(generators, size, points.all) and points.all.size == index
  }
}

// Any lattice that has one of these lists has the other. Saying it this way lets a proof change one
// vector at a time.
pub spec fn same_span(a: [List<Int>], b: [List<Int>]) -> Bool {
  every others: Vectors { spans_all(others.all, a) == spans_all(others.all, b) }
}

// No lattice that has the rows has just one of the two vectors.
pub spec fn is_congruent(a: [Int], b: [Int], rows: [List<Int>]) -> Bool {
  every others: Vectors {
    if spans_all(others.all, rows) { spans(others.all, a) == spans(others.all, b) }
  }
}

pub proof fn sum_is_spanned(rows: [List<Int>], counts: [Int], vector: [Int]) {
  require is_sum(rows, counts, vector)
  claim spans(rows, vector)
}

// A sum is some of the first row, and a sum of the others.
pub proof fn sum_splits(rows: [List<Int>], counts: [Int], vector: [Int]) {
  require rows.size > 0, counts.size == rows.size
  claim is_sum(rows, counts, vector)
    == is_sum(rows[1..], counts[1..], plus(vector, -counts[0], rows[0]))

  prove every axis in 0..vector.size {
    dot(counts, column(rows, axis))
      == counts[0] * at(rows[0], axis) + dot(counts[1..], column(rows[1..], axis))
  }
}

pub proof fn spans_by(generators: [List<Int>], vector: [Int], times: Whole) {
  require generators.size > 0, spans(generators[1..], plus(vector, times.value, generators[0]))
  claim spans(generators, vector)

  prove every counts: Numbers {
    if is_sum(generators[1..], counts.all, plus(vector, times.value, generators[0])) {
      spans(generators, vector)
    }
  } by {
    sum_splits(generators, [-times.value] + counts.all, vector)
  }
}

// Takes a spanned vector apart, one generator at a time.
pub proof fn peel(generators: [List<Int>], vector: [Int]) {
  require spans(generators, vector)
  claim if generators.size == 0 {
    every n in vector { n == 0 }
  } else {
    any times: Whole {
      spans(generators[1..], plus(vector, times.value, generators[0]))
    }
  }

  prove every counts: Numbers {
    if generators.size > 0 and is_sum(generators, counts.all, vector) {
      any times: Whole {
        spans(generators[1..], plus(vector, times.value, generators[0]))
      }
    }
  } by {
    sum_splits(generators, counts.all, vector)
  }
}

pub proof fn spans_zero(generators: [List<Int>], vector: [Int]) {
  require every n in vector { n == 0 }
  claim spans(generators, vector)

  if generators.size > 0 {
    spans_zero(generators[1..], plus(vector, 0, generators[0]))
    spans_by(generators, vector, Whole { value: 0 })
  }
}

pub proof fn spans_sum(generators: [List<Int>], a: [Int], times: Int, b: [Int]) {
  require a.size == b.size, spans(generators, a), spans(generators, b)
  claim spans(generators, plus(a, times, b))
  decreases generators.size

  if generators.size > 0 {
    first = generators[0]
    rest = generators[1..]
    peel(generators, a)
    peel(generators, b)
    prove every j: Whole, k: Whole {
      if spans(rest, plus(a, j.value, first)) and spans(rest, plus(b, k.value, first)) {
        spans(generators, plus(a, times, b))
      }
    } by {
      spans_sum(rest, plus(a, j.value, first), times, plus(b, k.value, first))
      spans_by(generators, plus(a, times, b), Whole { value: j.value + times * k.value })
    }
  }
}

pub proof fn spans_itself(generators: [List<Int>]) {
  claim spans_all(generators, generators)

  if generators.size > 0 {
    first = generators[0]
    spans_itself(generators[1..])
    spans_zero(generators[1..], plus(first, -1, first))
    spans_by(generators, first, Whole { value: -1 })
    prove every vector in generators[1..] { spans(generators, vector) } by {
      spans_by(generators, vector, Whole { value: 0 })
    }
  }
}

pub proof fn same_span_is_mutual(a: [List<Int>], b: [List<Int>]) {
  require same_span(a, b)
  claim spans_all(a, b) and spans_all(b, a)

  (first, second) = (Vectors { all: a }, Vectors { all: b })
  spans_itself(first.all)
}

pub proof fn flat_by(generators: [List<Int>], vector: [Int], times: Whole) {
  require times.value > 0, spans(generators, scaled(times.value, vector))
  claim is_in_flat(generators, vector)
}

// Adding a multiple of a spanned vector can't move another into the span, or out of it.
pub proof fn multiple_is_ignored(before: [Int], times: Int, row: [Int], after: [Int]) {
  require before.size == row.size, after == plus(before, times, row)
  claim every others: Vectors {
    if spans(others.all, row) { spans(others.all, after) == spans(others.all, before) }
  } by {
    prove plus(after, -times, row) == before
    if spans(others.all, before) { spans_sum(others.all, before, times, row) }
  }
}

pub proof fn spans_through(outer: [List<Int>], inner: [List<Int>], vector: [Int]) {
  require every each in inner { each.size == vector.size }
  require spans_all(outer, inner), spans(inner, vector)
  claim spans(outer, vector)
  decreases inner.size

  peel(inner, vector)
  if inner.size == 0 {
    spans_zero(outer, vector)
  } else {
    prove every times: Whole {
      if spans(inner[1..], plus(vector, times.value, inner[0])) { spans(outer, vector) }
    } by {
      rest = plus(vector, times.value, inner[0])
      spans_through(outer, inner[1..], rest)
      spans_sum(outer, rest, -times.value, inner[0])
      prove plus(rest, -times.value, inner[0]) == vector
    }
  }
}

// A sum can't use an axis that none of its generators does.
pub proof fn unused_axis(generators: [List<Int>], vector: [Int], axis: Int) {
  require 0 <= axis < vector.size, every each in generators { at(each, axis) == 0 }
  require spans(generators, vector)
  claim vector[axis] == 0
  decreases generators.size

  if generators.size > 0 {
    prove every times: Whole {
      if spans(generators[1..], plus(vector, times.value, generators[0])) { vector[axis] == 0 }
    } by {
      unused_axis(generators[1..], plus(vector, times.value, generators[0]), axis)
    }
  }
}

// The first axis where the vector isn't 0, or its size if there's none.
pub spec fn lead(vector: [Int]) -> Int {
  opaque

  claim 0 <= result <= vector.size
  claim every axis in 0..result { vector[axis] == 0 }
  claim result == vector.size or vector[result] != 0

  vector.find_where(n => n != 0) else vector.size
}

pub proof fn zero_is_everywhere(vector: [Int]) {
  claim every others: Vectors {
    if lead(vector) == vector.size { spans(others.all, vector) }
  } by {
    spans_zero(others.all, vector)
  }
}

// No row is all zeros, and each has more leading zeros than the ones above it.
pub spec fn is_echelon(rows: [List<Int>], size: Int) -> Bool {
  (every row in rows { row.size == size and lead(row) < size }) and every j in 0..rows.size {
    every i in 0..j { lead(rows[i]) < lead(rows[j]) }
  }
}

// On the row's leading axis, the vector is closer to 0 than the row is.
pub spec fn is_remainder(vector: [Int], row: [Int]) -> Bool {
  at(vector, lead(row)).abs() < at(row, lead(row)).abs()
}

// This is why division decides membership: the only remainder in a lattice is 0. That also holds of
// just the first `size` axes.
pub proof fn spanned_remainder_is_zero(rows: [List<Int>], vector: [Int], size: Int) {
  require 0 <= size <= vector.size, is_echelon(rows, vector.size), spans(rows, vector)
  require every row in rows { lead(row) >= size or is_remainder(vector, row) }
  claim every axis in 0..size { vector[axis] == 0 }
  decreases rows.size

  peel(rows, vector)
  if rows.size > 0 and lead(rows[0]) < size {
    prove every times: Whole {
      if spans(rows[1..], plus(vector, times.value, rows[0])) { spans(rows[1..], vector) }
    } by {
      unused_axis(rows[1..], plus(vector, times.value, rows[0]), lead(rows[0]))
      prove times.value == 0
    }

    spanned_remainder_is_zero(rows[1..], vector, size)
  }
}

// On the row's leading axis, the vector is at least 0 and less than the row.
pub spec fn is_reduced(vector: [Int], row: [Int]) -> Bool {
  0 <= at(vector, lead(row)) < at(row, lead(row))
}

// Rows in echelon form are in Hermite normal form if each starts with a positive number, and the
// numbers above that are remainders of it.
pub spec fn is_hermite(rows: [List<Int>]) -> Bool {
  every j, row in rows {
    at(row, lead(row)) > 0 and every i in 0..j { is_reduced(rows[i], row) }
  }
}

// The two vectors differ by a sum of whole multiples of the rows.
pub spec fn differ_by(rows: [List<Int>], a: [Int], b: [Int]) -> Bool {
  opaque

  claim if result { a.size == b.size }

  a.size == b.size and spans(rows, plus(a, -1, b))
}

// The cell is a standard one for these directions.
pub spec fn is_standard(rows: [List<Int>], cell: [Int]) -> Bool {
  every row in rows { is_reduced(cell, row) }
}

// The rows of `flat` span just the whole points of the other rows' line, plane or space.
pub spec fn is_flat_of(flat: [List<Int>], rows: [List<Int>], size: Int) -> Bool {
  every point: Numbers {
    if point.all.size == size { spans(flat, point.all) == is_in_flat(rows, point.all) }
  }
}

// The two vectors first differ on an axis below `limit`, and there `a` is less.
pub spec fn is_before(a: [Int], b: [Int], limit: Int) -> Bool {
  opaque
  any axis in 0..limit {
    at(a, axis) < at(b, axis) and every earlier in 0..axis { at(a, earlier) == at(b, earlier) }
  }
}

// The cell is a standard one, in the line, plane or space through `start`.
pub spec fn is_standard_near(rows: [List<Int>], start: [Int], cell: [Int]) -> Bool {
  cell.size == start.size and is_standard(rows, cell) and is_in_flat(rows, plus(cell, -1, start))
}

// These are all such cells and no others, in strictly rising order.
pub spec fn are_standard_near(rows: [List<Int>], start: [Int], cells: [List<Int>]) -> Bool {
  (every cell in cells { is_standard_near(rows, start, cell) })
    and (every cell: Numbers {
      if is_standard_near(rows, start, cell.all) { cells.has(cell.all) }
    })
    and every j in 0..cells.size {
      every i in 0..j { is_before(cells[i], cells[j], start.size) }
    }
}
