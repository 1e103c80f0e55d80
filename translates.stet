// Lists the translates of a lattice that share one line, plane or space.
import big { Integer }
import ./lattice { Lattice, matrix }
import ./proofs/runs
import ./span { lead, plus }
import ./vector { Vector, leading_axis, values }

// Returns the remainder of each translate in the line, plane or space through `start`, sorted.
pub fn through(repeats: Lattice, take start: Vector) -> List<Vector> {
  proved require start.size == repeats.dimension
  claim span.are_standard_near(matrix(repeats.rows), values(old start), matrix(result))

  // The flat's rows lead on the same axes as the lattice's. Each one settles its own axis and
  // leaves the earlier ones alone, so no point is tried in vain, and they come out in order.
  flat = repeats.flat()
  spec task = runs.Task {
    rows: matrix(repeats.rows),
    flat: matrix(flat.rows),
    start: values(start),
  }

  proof runs.task_is_sound(task)
  proof runs.begin(task)

  var points: List<Vector> = [start], axis: Size = 0
  for level, step in flat.rows {
    invariant task.is_stage(level, [], matrix(points))
    invariant axis == if level == 0 { 0 } else { lead(task.flat[level - 1]) }

    prove task.flat[level] == values(step) and task.rows[level] == values(repeats.rows[level])
    axis = leading_axis(step, start: axis)
    limit = repeats.rows[level][axis]
    spec waiting = matrix(points)
    var next = List<Vector>()
    for _at, point in take points {
      invariant task.is_stage(level, matrix(next), waiting[_at..])

      spec done = matrix(next)
      prove waiting[_at..][0] == values(point)
      run = run_through(point, step, axis, limit)
      spec added = matrix(run)
      proof runs.advance(task, level, done, waiting[_at..], added)
      next.append(run)
      prove matrix(next) == done + added and waiting[_at..][1..] == waiting[_at + 1..]
    }

    proof runs.next_level(task, level, matrix(next))
    points = next
  }

  proof runs.finish(task, matrix(points))
  points
}

// Returns the points that are whole steps from this one, and from 0 to below `limit` on the axis.
fn run_through(take point: Vector, step: [Integer], axis: Size, limit: Integer) -> List<Vector> {
  spec start = values(old point)

  proved require point.size == step.size, axis == lead(values(step)), axis < step.size
  proved require 0 < step[axis].value() <= limit.value()
  claim runs.is_run(matrix(result), start, values(step), limit.value())

  _times = vector.divide(edit point, step, axis)
  proof runs.first_count_is(start, values(step), -_times.value())

  var run = List<Vector>()
  while point[axis].add(step[axis]).compare(limit) < 0 {
    invariant point.size == step.size and point[axis].value() < limit.value()
    invariant values(point) == plus(start, run.size - _times.value(), values(step))
    invariant every j, each in run {
      values(each) == plus(start, j - _times.value(), values(step))
    }

    decreases limit.value() - point[axis].value()

    run.push(copy point)
    vector.add(edit point, 1, step)
  }

  run.push(point)
  run
}
