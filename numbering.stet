// How a block's cells and sites are numbered. Claims use these words, and the code never does.
import ./walks { Point }

pub spec fn are_sizes(sizes: [Int]) -> Bool {
  every size in sizes { size >= 1 }
}

pub spec fn cell_count(sizes: [Int]) -> Int {
  claim if are_sizes(sizes) { result >= 1 }

  last = sizes.last() else return 1
  cell_count(sizes[..sizes.size - 1]) * last
}

pub spec fn has_cell(sizes: [Int], cell: [Int]) -> Bool {
  cell.size == sizes.size and every axis, at in cell { 0 <= at < sizes[axis] }
}

pub spec fn has_point(sizes: [Int], node_count: Int, point: Point) -> Bool {
  0 <= point.node < node_count and has_cell(sizes, point.cell)
}

// The last axis changes fastest.
pub spec fn cell_number(sizes: [Int], cell: [Int]) -> Int {
  require cell.size == sizes.size

  size = sizes.last() else return 0
  last = sizes.size - 1
  cell_number(sizes[..last], cell[..last]) * size + cell[last]
}

pub spec fn site_number(sizes: [Int], node_count: Int, site: Point) -> Int {
  require site.cell.size == sizes.size

  cell_number(sizes, site.cell) * node_count + site.node
}

pub spec fn cell_at(sizes: [Int], number: Int) -> [Int] {
  require are_sizes(sizes), number >= 0
  claim has_cell(sizes, result)

  size = sizes.last() else return []
  cell_at(sizes[..sizes.size - 1], number / size) + [number % size]
}

pub spec fn site_at(sizes: [Int], node_count: Int, number: Int) -> Point {
  require are_sizes(sizes), node_count > 0, number >= 0

  Point { node: number % node_count, cell: cell_at(sizes, number / node_count) }
}

pub proof fn count_grows(sizes: [Int], axes: Int) {
  require are_sizes(sizes), 0 <= axes <= sizes.size
  claim cell_count(sizes[..axes]) <= cell_count(sizes)
  decreases sizes.size

  if axes < sizes.size { count_grows(sizes[..sizes.size - 1], axes) }
}

pub proof fn digit_splits(high: Int, high_limit: Int, low: Int, base: Int) {
  require 0 <= high < high_limit, 0 <= low < base
  claim 0 <= high * base + low < high_limit * base
  claim (high * base + low) / base == high, (high * base + low) % base == low
}

pub proof fn cell_comes_back(sizes: [Int], cell: [Int]) {
  require are_sizes(sizes), has_cell(sizes, cell)
  claim 0 <= cell_number(sizes, cell) < cell_count(sizes)
  claim cell_at(sizes, cell_number(sizes, cell)) == cell
  decreases sizes.size

  if sizes.size > 0 {
    last = sizes.size - 1
    cell_comes_back(sizes[..last], cell[..last])
  }
}

// Working out a cell's number, an axis at a time, never goes past the number of cells.
pub proof fn next_axis_fits(sizes: [Int], start: [Int], at: Int) {
  spec axis = start.size

  require are_sizes(sizes), axis < sizes.size, has_cell(sizes[..axis], start), 0 <= at < sizes[axis]

  claim 0 <= cell_number(sizes[..axis], start) * sizes[axis] < cell_count(sizes) - at

  cell_comes_back(sizes[..axis], start)
}

pub proof fn number_comes_back(sizes: [Int], number: Int) {
  require are_sizes(sizes), 0 <= number < cell_count(sizes)
  claim cell_number(sizes, cell_at(sizes, number)) == number
  decreases sizes.size

  if sizes.size > 0 {
    last = sizes.size - 1
    number_comes_back(sizes[..last], number / sizes[last])
  }
}

pub proof fn site_comes_back(sizes: [Int], node_count: Int, site: Point) {
  require are_sizes(sizes), has_point(sizes, node_count, site)
  claim 0 <= site_number(sizes, node_count, site) < cell_count(sizes) * node_count
  claim site_at(sizes, node_count, site_number(sizes, node_count, site)) == site

  cell_comes_back(sizes, site.cell)
}

pub proof fn site_number_comes_back(sizes: [Int], node_count: Int, number: Int) {
  require are_sizes(sizes), 0 <= number < cell_count(sizes) * node_count
  claim node_count > 0 and has_point(sizes, node_count, site_at(sizes, node_count, number))
  claim site_number(sizes, node_count, site_at(sizes, node_count, number)) == number

  number_comes_back(sizes, number / node_count)
}
