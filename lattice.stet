// A lattice is all the sums of whole multiples of some vectors. Reducing those can give far larger
// numbers than went in, so the arithmetic uses integers of any size.
import big { Integer }
import ./vector { Vector, leading_axis }

pub type Lattice {
  pub readonly dimension: Size,
  // A basis in Hermite normal form, so equal lattices have equal rows. Each row's first number that
  // isn't 0 is its pivot. Pivots are positive and move right from row to row, and the numbers above
  // a pivot are remainders of it.
  pub readonly rows: List<Vector>,
}

// The lattice that has only the zero vector.
pub fn Lattice.new(dimension: Size) -> Lattice { Lattice { dimension, rows: [] } }

// Subtracts rows until no more fit. Two vectors have the same remainder exactly when their
// difference is in the lattice.
pub fn Lattice.remainder(self, take rest: Vector) -> Vector { reduced(rest, @rows) }

pub fn Lattice.has(self, take candidate: Vector) -> Bool { vector.is_zero(@remainder(candidate)) }

// Grows the lattice to hold this vector. Returns false if it already did.
pub fn Lattice.add(edit self, take added: Vector) -> ignorable Bool {
  require added.size == @dimension

  rest = @remainder(added)
  if vector.is_zero(rest) { return false }
  insert(edit @rows, rest)

  // Doing this after every vector stops the numbers from growing with each one.
  normalize(edit @rows)
  true
}

// How many translates of the lattice it takes to cover every whole point of the line, plane or
// space that it spans.
pub fn Lattice.index(self) -> Integer {
  // That's the greatest common divisor of the basis's largest minors, which is also the volume of
  // the lattice that its columns generate.
  var columns = Lattice(@rows.size)
  for axis in 0..@dimension { columns.add(@rows.map(row => row[axis])) }

  var volume = Integer.from_int(1)
  for axis, row in columns.rows { volume = volume.mul(row[axis]) }
  volume
}

// Returns how many times to take each generator so that they add up to `target`, or none if that
// can't be done.
pub fn combination(generators: [Vector], target: [Integer]) -> List<Integer>? {
  // Each generator gets an axis of its own, which counts how many of it have gone into a vector.
  // Subtracting generators from the target then leaves their counts there, negated.
  no_counts = List.filled(generators.size, Integer.from_int(0))
  var counted = Lattice(target.size + generators.size)
  for at, generator in generators {
    var counts = no_counts
    counts[at] = Integer.from_int(1)
    counted.add(generator + counts)
  }

  rest = counted.remainder(target + no_counts)
  if not vector.is_zero(rest[..target.size]) { return none }
  rest[target.size..].map(count => count.neg())
}

fn reduced(take rest: Vector, rows: [Vector]) -> Vector {
  for row in rows { _ = vector.divide(edit rest, row, leading_axis(row)) }
  rest
}

// Works a vector into the rows, and keeps their pivots in order.
fn insert(edit rows: List<Vector>, take rest: Vector) {
  for edit row in rows { eliminate(edit row, edit rest) }
  if not vector.is_zero(rest) { rows.push(rest) }
}

// Runs Euclid's algorithm on the first axis that either vector uses, until only `row` uses it.
fn eliminate(edit row: Vector, edit rest: Vector) {
  axis = min(leading_axis(row), leading_axis(rest))
  while not rest[axis].is_zero() {
    _ = vector.divide(edit row, rest, axis)
    swap(edit row, edit rest)
  }
}

// Makes each pivot positive, and each number above one a remainder of it.
fn normalize(edit rows: List<Vector>) {
  for at in reverse 0..rows.size {
    var row = rows[at]
    if row[leading_axis(row)].negative { vector.negate(edit row) }
    rows[at] = reduced(row, rows[at + 1..])
  }
}
