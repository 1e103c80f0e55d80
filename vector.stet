// Vectors of whole numbers of any size.
import big { Integer }

pub type Vector = List<Integer>

pub fn of(numbers: [i128]) -> Vector { numbers.map(n => Integer.from_i128(n)) }

// The first axis where the vector isn't 0, or its size if there's none.
pub fn leading_axis(vector: [Integer]) -> Size {
  vector.find_where(n => not n.is_zero()) else vector.size
}

pub fn is_zero(vector: [Integer]) -> Bool { vector.all(n => n.is_zero()) }

pub fn negate(edit vector: Vector) {
  for edit n in vector { n = n.neg() }
}

// Subtracts the multiple of `row` that leaves only a remainder on this axis, and returns how many
// times that was. The remainder has the sign of `row[axis]`, which mustn't be 0.
pub fn divide(edit vector: Vector, row: [Integer], axis: Size) -> Integer {
  division = vector[axis].div_rem_floor(row[axis]) else panic("a row isn't 0 on its own axis")
  times = division.quotient
  if times.is_zero() { return times }
  for at in 0..vector.size { vector[at] = vector[at].sub(times.mul(row[at])) }
  times
}
