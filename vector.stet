// Vectors of whole numbers of any size.
import big { Integer }
import ./span { is_congruent, lead, plus, same_span }

pub type Vector = List<Integer>

pub spec fn values(vector: [Integer]) -> [Int] {
  opaque

  claim result.size == vector.size
  claim every axis in 0..vector.size { result[axis] == vector[axis].value() }

  vector.map(n => n.value())
}

pub proof fn equals_by_values(a: [Integer], b: [Integer]) {
  claim (a == b) == (values(a) == values(b))

  if values(a) == values(b) {
    prove every axis in 0..a.size { a[axis] == b[axis] } by { a[axis].equals_by_value(b[axis]) }
  }
}

pub fn of(numbers: [i128]) -> Vector {
  claim result.size == numbers.size
  claim values(result) == numbers

  numbers.map(n => Integer.from_i128(n))
}

pub fn of_ints(numbers: [Int]) -> Vector {
  claim values(result) == numbers

  numbers.map(n => Integer.from_int(n))
}

// The first axis where the vector isn't 0, or its size if there's none. It needn't look at the axes
// before `start`, if those are known to be 0.
pub fn leading_axis(vector: [Integer], start: Size = 0) -> Size {
  proved require start <= lead(values(vector))
  claim result == lead(values(vector))

  skipped = vector[start..].find_where(n => not n.is_zero()) else return vector.size
  start + skipped
}

pub fn is_zero(vector: [Integer]) -> Bool {
  claim result == (lead(values(vector)) == vector.size)

  vector.all(n => n.is_zero())
}

pub fn negate(edit vector: Vector) {
  claim vector.size == old vector.size, lead(values(vector)) == lead(values(old vector))
  claim every axis, n in values(old vector) { values(vector)[axis] == -n }
  claim same_span([values(vector)], [values(old vector)])

  spec before = values(vector)
  for edit n in vector { n = n.neg() }
  prove values(vector) == plus(before, -2, before)
    and before == plus(values(vector), -2, values(vector))
  proof span.multiple_is_ignored(before, -2, before, values(vector))
}

pub fn add(edit vector: Vector, times: Int, other: [Integer]) {
  proved require vector.size == other.size
  claim vector.size == old vector.size
  claim values(vector) == plus(values(old vector), times, values(other))

  if times == 0 { return }
  spec before = values(vector)
  for at in 0..vector.size {
    invariant every i in 0..at { vector[i].value() == before[i] + times * other[i].value() }

    vector[at] = vector[at].add(other[at].mul_int(times))
  }
}

// Subtracts the multiple of `row` that leaves only a remainder on this axis, and returns how many
// times that was. The remainder has the sign of `row[axis]`, which mustn't be 0.
pub fn divide(edit vector: Vector, row: [Integer], axis: Size) -> Integer {
  proved require vector.size == row.size, axis < row.size
  claim vector.size == old vector.size
  claim values(vector)[axis].abs() < values(row)[axis].abs()
  claim if values(row)[axis] > 0 { values(vector)[axis] >= 0 }
  claim values(vector) == plus(values(old vector), -result.value(), values(row))

  claim is_congruent(values(vector), values(old vector), [values(row)])

  spec before = values(vector)
  division = vector[axis].div_rem_floor(row[axis]) else panic("a row isn't 0 on its own axis")
  times = division.quotient
  if times.is_zero() { return times }
  for at in 0..vector.size {
    invariant vector.size == before.size
    invariant every i in 0..at {
      vector[i].value() == before[i] - times.value() * row[i].value()
    }

    vector[at] = vector[at].sub(times.mul(row[at]))
  }

  proof span.multiple_is_ignored(before, -times.value(), values(row), values(vector))
  times
}
