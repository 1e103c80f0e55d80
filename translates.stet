// Lists the translates of a lattice that share one line, plane or space.
import big { Integer }
import ./lattice { Lattice }
import ./vector { Vector, leading_axis }

// Returns the remainder of each translate in the line, plane or space through `start`, sorted.
pub fn through(repeats: Lattice, take start: Vector) -> List<Vector> {
  // The flat's rows lead on the same axes as the lattice's. Each one settles its own axis and
  // leaves the earlier ones alone, so no point is tried in vain, and they come out in order.
  flat = repeats.flat()
  var points: List<Vector> = [start], axis: Size = 0
  for at, step in flat.rows {
    axis = leading_axis(step, start: axis)
    var next = List<Vector>()
    for point in take points {
      add_run(edit next, point, step, axis, repeats.rows[at][axis])
    }

    points = next
  }

  points
}

// Adds the points that are whole steps from this one, and from 0 to below `limit` on the axis.
fn add_run(
  edit points: List<Vector>,
  take point: Vector,
  step: [Integer],
  axis: Size,
  limit: Integer,
) {
  _ = vector.divide(edit point, step, axis)
  while point[axis].add(step[axis]).compare(limit) < 0 {
    points.push(copy point)
    vector.add(edit point, 1, step)
  }

  points.push(point)
}
