type Small = Int where -6 <= it <= 6

fn big_vector(numbers: [Int]) -> Vector { numbers.map(n => Integer.from_int(n)) }

fn lattice_of(dimension: Size, vectors: [List<Int>]) -> Lattice {
  var lattice = Lattice(dimension)
  for each in vectors { lattice.add(big_vector(each)) }
  lattice
}

test "rows are reduced to Hermite normal form" {
  expect "{lattice_of(1, [[-6], [10], [0]]).rows}" == "[[2]]"
  expect "{lattice_of(2, [[1, 1], [1, -1]]).rows}" == "[[1, 1], [0, 2]]"
  expect "{lattice_of(3, [[0, 0, -3], [-2, 4, 1]]).rows}" == "[[2, -4, 2], [0, 0, 3]]"
}

test "the index only counts points in the lattice's own span" {
  expect lattice_of(2, []).index().to_int() == 1
  expect lattice_of(2, [[2, 3]]).index().to_int() == 1
  expect lattice_of(2, [[4, 6]]).index().to_int() == 2
  expect lattice_of(3, [[1, 1, 0], [0, 1, 1], [1, 0, 1]]).index().to_int() == 2
}

test "a lattice has the multiples of a vector, and nothing between or beside them" {
  line = lattice_of(3, [[0, 2, 4]])
  expect line.has(big_vector([0, -6, -12]))
  expect not line.has(big_vector(each([0, 1, 2], [1, 2, 4], [0, 2, 5])))
}

test "the rows don't depend on the order of the vectors" (vectors: List<[Int; 3]>) {
  lists = vectors.map(each => copy each[..])
  lattice = lattice_of(3, lists)
  expect lattice.rows == lattice_of(3, lists.reversed()).rows
  expect lists.all(each => lattice.has(big_vector(each)))
}

test "two vectors' index is the gcd of their cross product" (a: [Small; 3], b: [Small; 3]) {
  minor = [0, 1, 2].map(i => a[i] * b[(i + 1) % 3] - a[(i + 1) % 3] * b[i])
  divisor = minor[0].gcd(minor[1]).gcd(minor[2])
  lattice = lattice_of(3, [a.map(n => Int(n)), b.map(n => Int(n))])
  expect (lattice.rows.size == 2) == (divisor != 0)
  if divisor != 0 { expect lattice.index().to_int() == divisor }
}

test "a combination says how many of each generator to take" {
  generators = [big_vector([1, 1]), big_vector([1, -1])]
  expect combination(generators, big_vector([4, 10])) == big_vector([7, -3])
  expect combination(generators, big_vector([4, 9])) is none
}

test "coordinates say how many of each row to take" {
  lattice = lattice_of(3, [[1, 1, 0], [0, 2, 0]])
  expect lattice.coordinates(big_vector([4, 0, 0])) == big_vector([4, -2])
  expect lattice.coordinates(big_vector(each([4, 1, 0], [4, 0, 1]))) is none
}

test "the flat has every whole point of the lattice's own span" {
  expect "{lattice_of(2, []).flat().rows}" == "[]"
  expect "{lattice_of(2, [[4, 6]]).flat().rows}" == "[[2, 3]]"
  expect "{lattice_of(2, [[1, 1], [1, -1]]).flat().rows}" == "[[1, 0], [0, 1]]"

  // Neither row can be divided, but their sum can.
  expect "{lattice_of(3, [[2, 0, 1], [0, 2, 1]]).flat().rows}" == "[[1, 1, 1], [0, 2, 1]]"
}

test "a lattice's flat holds it, is no wider and has no gaps" (vectors: [[Int; 4]; 3]) {
  lattice = lattice_of(4, vectors.map(each => copy each[..]))
  flat = lattice.flat()
  expect lattice.rows.all(row => flat.has(row))
  expect flat.rows.size == lattice.rows.size and flat.index().to_int() == 1
}
