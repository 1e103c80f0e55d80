// A lattice is all the sums of whole multiples of some vectors. Reducing those can give far larger
// numbers than went in, so the arithmetic uses integers of any size.
import big { Integer }
import ./proofs/basis
import ./proofs/cover
import ./proofs/flats
import ./proofs/products
import ./proofs/tally
import ./proofs/triangle
import ./span { plus, Vectors, is_congruent, is_echelon, lead, same_span, spans }
import ./vector { Vector, leading_axis, values }

pub type Lattice {
  pub readonly dimension: Size,
  // A basis in Hermite normal form, so equal lattices have equal rows. Each row's first number that
  // isn't 0 is its pivot. Pivots are positive and move right from row to row, and the numbers above
  // a pivot are remainders of it.
  pub readonly rows: List<Vector>,
}
  claim is_echelon(matrix(@rows), @dimension), span.is_hermite(matrix(@rows))

pub spec fn matrix(rows: [Vector]) -> [List<Int>] {
  opaque

  claim result.size == rows.size
  claim every at in 0..rows.size { result[at] == values(rows[at]) }

  rows.map(row => values(row))
}

// Nothing calls this. It's README.md's promise that pieces which repeat alike have equal
// directions.
pub proof fn equal_lattices_have_equal_rows(a: Lattice, b: Lattice) {
  require a.dimension == b.dimension
  require span.spans_all(matrix(a.rows), matrix(b.rows))
  require span.spans_all(matrix(b.rows), matrix(a.rows))
  claim matrix(a.rows) == matrix(b.rows)

  basis.hermite_is_unique(matrix(a.rows), matrix(b.rows), a.dimension)
}

// The lattice that has only the zero vector.
pub fn Lattice.new(dimension: Size) -> Lattice {
  claim result.dimension == dimension and result.rows.is_empty()

  Lattice { dimension, rows: [] }
}

// Subtracts rows until no more fit. Two vectors have the same remainder exactly when their
// difference is in the lattice.
pub fn Lattice.remainder(self, take rest: Vector) -> Vector {
  proved require rest.size == @dimension
  claim result.size == @dimension
  claim span.is_standard(matrix(@rows), values(result))
  claim (lead(values(result)) == @dimension) == spans(matrix(@rows), values(old rest))
  claim is_congruent(values(result), values(old rest), matrix(@rows))
  claim spans(matrix(@rows), plus(values(old rest), -1, values(result)))

  left = reduced(rest, @rows)
  proof {
    own = Vectors { all: matrix(@rows) }
    span.spans_itself(own.all)
    if spans(own.all, values(left)) {
      span.spanned_remainder_is_zero(own.all, values(left), @dimension)
    }
  }

  left
}

pub fn Lattice.has(self, take candidate: Vector) -> Bool {
  proved require candidate.size == @dimension
  claim result == spans(matrix(@rows), values(old candidate))

  vector.is_zero(@remainder(candidate))
}

// Returns how many of each row add up to this vector, or none if it isn't in the lattice.
pub fn Lattice.coordinates(self, take rest: Vector) -> Vector? {
  proved require rest.size == @dimension
  claim (result is not none) == spans(matrix(@rows), values(old rest))
  claim if result is some(counts) { span.is_sum(matrix(@rows), values(counts), values(old rest)) }

  spec (rows, start) = (matrix(@rows), values(rest))
  var counts = List<Integer>(), pivot: Size = 0
  for done, row in @rows {
    invariant rest.size == @dimension and counts.size == done
    invariant pivot == if done == 0 { 0 } else { lead(rows[done - 1]) }
    invariant every at in 0..done { span.is_remainder(values(rest), rows[at]) }
    invariant span.is_sum(rows[..done], values(counts), plus(start, -1, values(rest)))

    prove rows[done] == values(row)
    spec (earlier, taken) = (values(counts), plus(start, -1, values(rest)))
    pivot = leading_axis(row, start: pivot)
    counts.push(vector.divide(edit rest, row, pivot))
    proof {
      times = counts[done].value()
      products.sum_grows(rows, earlier, taken, times)
      prove values(counts) == earlier + [times]
      prove plus(taken, times, rows[done]) == plus(start, -1, values(rest))
    }
  }

  proof {
    taken = plus(start, -1, values(rest))
    if spans(rows, start) {
      span.spans_sum(rows, start, -1, taken)
      span.spanned_remainder_is_zero(rows, values(rest), @dimension)
    }
  }

  if vector.is_zero(rest) { counts } else { none }
}

// Grows the lattice to hold this vector. Returns false if it already did.
pub fn Lattice.add(edit self, take added: Vector) -> ignorable Bool {
  require added.size == @dimension
  claim @dimension == old @dimension
  claim if not result { @rows == old @rows }

  claim same_span(matrix(@rows), matrix(old @rows) + [values(old added)])

  rest = @remainder(added)
  proof span.zero_is_everywhere(values(rest))
  if vector.is_zero(rest) { return false }
  insert(edit @rows, rest)

  // Doing this after every vector stops the numbers from growing with each one.
  normalize(edit @rows)
  true
}

// How many translates of the lattice it takes to cover every whole point of the line, plane or
// space that it spans.
pub fn Lattice.index(self) -> Integer {
  claim span.has_index(matrix(@rows), @dimension, result.value())

  // That's the greatest common divisor of the basis's largest minors, which is also the volume of
  // the lattice that its columns generate.
  columns = of_columns(@rows, @dimension)
  spec square = matrix(columns.rows)
  proof cover.volume_is_index(matrix(@rows), @dimension, square)

  var volume = Integer.from_int(1)
  for axis, row in columns.rows {
    invariant volume.value() * triangle.volume(square[axis..]) == triangle.volume(square)

    volume = volume.mul(row[axis])
  }

  volume
}

// The lattice of every whole point in the line, plane or space that this one spans.
pub fn Lattice.flat(self) -> Lattice {
  claim result.dimension == @dimension
  claim span.is_flat_of(matrix(result.rows), matrix(@rows), @dimension)

  // Writing each column in the basis of the columns' own lattice divides out all that they have in
  // common. The rows that this makes span the same space, and their index is 1.
  columns = of_columns(@rows, @dimension)
  spec square = matrix(columns.rows)
  var divided = List<Vector>()
  for axis in 0..@dimension {
    // Each column so far is the sum of the square's rows that its counts say.
    invariant divided.size == axis and every at, counts in divided {
      span.is_sum(square, values(counts), span.column(matrix(@rows), at))
    }

    proof span.same_span_is_mutual(square, products.columns(matrix(@rows), @dimension))
    counts = columns.coordinates(column(@rows, axis)) else panic("a column is in their lattice")
    divided.push(counts)
  }

  found = of_columns(divided, columns.rows.size)
  proof flats.quotient_is_flat(matrix(@rows), square, matrix(divided), matrix(found.rows))
  found
}

// The lattice that the columns of these rows generate.
fn of_columns(rows: [Vector], width: Size) -> Lattice {
  spec all_columns = products.columns(matrix(rows), width)

  proved require every row in rows { row.size == width }
  claim result.dimension == rows.size, same_span(matrix(result.rows), all_columns)

  var found = Lattice(rows.size)
  for axis in 0..width {
    invariant same_span(matrix(found.rows), all_columns[..axis])

    found.add(column(rows, axis))
  }

  found
}

fn column(rows: [Vector], axis: Int) -> Vector {
  proved require every row in rows { 0 <= axis < row.size }
  claim values(result) == span.column(matrix(rows), axis)

  rows.map(row => row[axis])
}

// Returns how many times to take each generator so that they add up to `target`, or none if that
// can't be done.
pub fn combination(generators: [Vector], target: [Integer]) -> List<Integer>? {
  proved require every generator in generators { generator.size == target.size }
  claim if spans(matrix(generators), values(target)) { result is not none }
  claim if result is some(counts) {
    span.is_sum(matrix(generators), values(counts), values(target))
  }

  spec var added = Vectors { all: [] }

  // Each generator gets an axis of its own, which counts how many of it have gone into a vector.
  // Subtracting generators from the target then leaves their counts there, negated.
  no_counts = List.filled(generators.size, Integer.from_int(0))
  var counted = Lattice(target.size + generators.size)
  for at, generator in generators {
    invariant same_span(matrix(counted.rows), added.all)
    invariant added.all.size == at and every i, row in added.all {
      row.size == counted.dimension and row[..target.size] == matrix(generators)[i]
    }

    var counts = no_counts
    counts[at] = Integer.from_int(1)
    prove values(generator + counts) == matrix(generators)[at] + values(counts)
    proof tally.generator_is_true(matrix(generators), at, values(counts))
    spec added = Vectors { all: added.all + [values(generator + counts)] }
    counted.add(generator + counts)
  }

  spec start = values(target + no_counts)
  rest = counted.remainder(target + no_counts)
  proof if spans(matrix(generators), values(target)) {
    span.spans_itself(matrix(counted.rows))
    tally.target_cancels(
      matrix(generators),
      target.size,
      added.all,
      matrix(counted.rows),
      start,
      values(rest),
    )
  }

  if not vector.is_zero(rest[..target.size]) { return none }
  found = rest[target.size..].map(count => count.neg())
  proof {
    taken = plus(start, -1, values(rest))
    span.spans_through(added.all, matrix(counted.rows), taken)
    tally.sum_is_true(matrix(generators), target.size, added.all, taken)
    prove taken[target.size..] == values(found)
  }

  found
}

fn reduced(take rest: Vector, rows: [Vector]) -> Vector {
  proved require is_echelon(matrix(rows), rest.size)
  claim result.size == old rest.size
  claim every row in matrix(rows) { span.is_remainder(values(result), row) }
  claim every row in matrix(rows) {
    if span.at(row, lead(row)) > 0 { span.is_reduced(values(result), row) }
  }

  claim every axis in 0..result.size {
    if rows.is_empty() or axis < lead(values(rows[0])) {
      values(result)[axis] == values(old rest)[axis]
    }
  }

  claim is_congruent(values(result), values(old rest), matrix(rows))
  claim spans(matrix(rows), plus(values(old rest), -1, values(result)))

  proof span.spans_itself(matrix(rows))
  proof span.spans_zero(matrix(rows), plus(values(rest), -1, values(rest)))

  // Pivots move right, so one pass along the axes finds them all.
  var pivot: Size = 0
  for done, row in rows {
    invariant every at in 0..done { span.is_remainder(values(rest), matrix(rows)[at]) }
    invariant every each in matrix(rows)[..done] {
      if span.at(each, lead(each)) > 0 { span.is_reduced(values(rest), each) }
    }

    invariant every axis in 0..rest.size {
      if rows.is_empty() or axis < lead(values(rows[0])) {
        values(rest)[axis] == values(old rest)[axis]
      }
    }

    prove matrix(rows)[done] == values(row)
    spec taken = plus(values(old rest), -1, values(rest))
    pivot = leading_axis(row, start: pivot)
    _times = vector.divide(edit rest, row, pivot)
    proof span.spans_sum(matrix(rows), taken, _times.value(), values(row))
    prove plus(taken, _times.value(), values(row)) == plus(values(old rest), -1, values(rest))
  }

  rest
}

// Works a vector into the rows, and keeps their pivots in order.
fn insert(edit rows: List<Vector>, take rest: Vector) {
  proved require is_echelon(matrix(rows), rest.size)
  claim is_echelon(matrix(rows), old rest.size)
  claim same_span(matrix(rows), matrix(old rows) + [values(old rest)])

  for at in 0..rows.size {
    invariant rows.size == old rows.size and rest.size == old rest.size
    invariant is_echelon(matrix(rows), rest.size)
    invariant every i in 0..at { lead(matrix(rows)[i]) < lead(values(rest)) }
    invariant same_span(matrix(rows) + [values(rest)], matrix(old rows) + [values(old rest)])

    spec before = matrix(rows)
    eliminate(edit rows[at], edit rest)
    prove matrix(rows) == before.with_item_at(at, values(rows[at]))
  }

  proof span.zero_is_everywhere(values(rest))
  if not vector.is_zero(rest) { rows.push(rest) }
}

// Runs Euclid's algorithm on the first axis that either vector uses, until only `row` uses it.
fn eliminate(edit row: Vector, edit rest: Vector) {
  proved require row.size == rest.size, lead(values(row)) < row.size
  claim row.size == old row.size and rest.size == old row.size
  claim lead(values(row)) == min(lead(values(old row)), lead(values(old rest)))
  claim lead(values(row)) < lead(values(rest))
  claim same_span([values(row), values(rest)], [values(old row), values(old rest)])

  axis = min(leading_axis(row), leading_axis(rest))
  while not rest[axis].is_zero() {
    invariant every i in 0..axis { values(row)[i] == 0 and values(rest)[i] == 0 }
    invariant values(row)[axis] != 0 or values(rest)[axis] != 0

    // Each step can be undone, so the pair always makes the same lattice.
    invariant same_span([values(row), values(rest)], [values(old row), values(old rest)])

    decreases values(rest)[axis].abs()

    _ = vector.divide(edit row, rest, axis)
    swap(edit row, edit rest)
  }
}

// Makes each pivot positive, and each number above one a remainder of it.
fn normalize(edit rows: List<Vector>) {
  spec size = if old rows.is_empty() { 0 } else { old rows[0].size }

  proved require is_echelon(matrix(rows), size)
  claim rows.size == old rows.size, is_echelon(matrix(rows), size), span.is_hermite(matrix(rows))
  claim same_span(matrix(rows), matrix(old rows))

  for at in reverse 0..rows.size {
    invariant rows.size == old rows.size, is_echelon(matrix(rows), size)
    invariant same_span(matrix(rows), matrix(old rows))
    invariant span.is_hermite(matrix(rows)[at..])

    spec before = matrix(rows)
    prove before[at] == values(rows[at]) and matrix(rows[at + 1..]) == before[at + 1..]
    var row = replace(edit rows[at], [])
    if row[leading_axis(row)].negative { vector.negate(edit row) }
    prove values(row)[lead(before[at])] > 0
    rows[at] = reduced(row, rows[at + 1..])
    prove values(rows[at])[lead(before[at])] > 0
    prove matrix(rows) == before.with_item_at(at, values(rows[at]))
    prove matrix(rows)[at..] == [values(rows[at])] + before[at + 1..]
  }
}
