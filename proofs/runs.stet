// Why `translates.through` works. Each row of the flat turns each point into a run of points, which
// differ on that row's leading axis and on no earlier one.
import ../span { Numbers, Whole, at, differ_by, is_before, is_echelon, is_standard, lead, plus }
import ./basis
import ./classes

// What stays the same while the points are listed.
pub spec data Task { rows: List<List<Int>>, flat: List<List<Int>>, start: List<Int> }

pub spec fn Task.is_sound(self) -> Bool {
  is_echelon(@rows, @start.size) and is_echelon(@flat, @start.size) and basis.is_finer(@flat, @rows)
}

// This many of the flat's rows settle the axes before this one.
spec fn Task.settled(self, level: Int) -> Int {
  if 0 <= level < @flat.size { lead(@flat[level]) } else { @start.size }
}

// The point is in the flat, and is standard for the first few rows.
pub spec fn Task.allows(self, level: Int, point: [Int]) -> Bool {
  opaque

  claim if result { point.size == @start.size }

  0 <= level <= @rows.size
    and differ_by(@flat, point, @start)
    and is_standard(@rows[..level], point)
}

// The rest of the flat's rows can take one of these points to the goal.
spec fn Task.can_reach(self, level: Int, points: [List<Int>], goal: [Int]) -> Bool {
  0 <= level <= @flat.size and any point in points { differ_by(@flat[level..], goal, point) }
}

spec fn are_sorted(points: [List<Int>], limit: Int) -> Bool {
  every j in 0..points.size {
    every i in 0..j { is_before(points[i], points[j], limit) }
  }
}

// The row at this level has made `done`, and has yet to be used on `waiting`.
pub spec fn Task.is_stage(self, level: Int, done: [List<Int>], waiting: [List<Int>]) -> Bool {
  opaque

  claim if result {
    every point in waiting { point.size == @start.size }
  }

  (every point in done { @allows(level + 1, point) })
    and (every point in waiting { @allows(level, point) })
    and are_sorted(done, @settled(level + 1))
    and are_sorted(waiting, @settled(level))
    and (every a in done {
      every b in waiting { is_before(a, b, @settled(level)) }
    })
    and every goal: Numbers {
      if @allows(@rows.size, goal.all) {
        @can_reach(level + 1, done, goal.all) or @can_reach(level, waiting, goal.all)
      }
    }
}

// The run has each point that's whole steps from `point`, and from 0 to below `limit` on the step's
// leading axis, in order.
pub spec fn is_run(run: [List<Int>], point: [Int], step: [Int], limit: Int) -> Bool {
  (axis, stride) = (lead(step), at(step, lead(step)))
  run.size > 0
    and (every j, each in run { each == plus(point, first_count(point, step) + j, step) })
    and 0 <= at(run[0], axis) < stride
    and at(run[run.size - 1], axis) < limit <= at(run[run.size - 1], axis) + stride
}

pub spec fn first_count(point: [Int], step: [Int]) -> Int {
  opaque
  -at(point, lead(step)).floor_div(max(at(step, lead(step)), 1))
}

pub proof fn first_count_is(point: [Int], step: [Int], times: Int) {
  require 0 <= at(point, lead(step)) + times * at(step, lead(step)) < at(step, lead(step))
  claim first_count(point, step) == times
}

proof fn run_is_range(run: [List<Int>], point: [Int], step: [Int], limit: Int, times: Int) {
  spec (axis, j) = (lead(step), times - first_count(point, step))

  require is_run(run, point, step, limit), point.size == step.size, axis < step.size

  claim (0 <= j < run.size) == (0 <= point[axis] + times * step[axis] < limit)
}

// Changing later axes doesn't change the order.
proof fn order_stays(a: [Int], b: [Int], c: [Int], d: [Int], limit: Int, wider: Int) {
  require is_before(a, b, limit), limit <= wider
  require every axis in 0..limit { at(a, axis) == at(c, axis) and at(b, axis) == at(d, axis) }
  claim is_before(c, d, wider)
}

proof fn steps_rise(point: [Int], step: [Int], i: Int, j: Int, limit: Int) {
  require point.size == step.size, lead(step) < limit, at(step, lead(step)) > 0, i < j
  claim is_before(plus(point, i, step), plus(point, j, step), limit)
}

proof fn step_is_allowed(task: Task, level: Int, point: [Int], times: Int) {
  require task.is_sound(), level < task.flat.size, task.allows(level, point), level >= 0
  require span.is_reduced(plus(point, times, task.flat[level]), task.rows[level])
  claim task.allows(level + 1, plus(point, times, task.flat[level]))

  step = task.flat[level]
  next = plus(point, times, step)
  span.spans_itself(task.flat)
  span.spans_sum(task.flat, plus(point, -1, task.start), times, step)
  prove plus(plus(point, -1, task.start), times, step) == plus(next, -1, task.start)
}

spec fn Task.is_run_at(self, level: Int, run: [List<Int>], point: [Int]) -> Bool {
  @is_sound()
    and 0 <= level < @flat.size
    and point.size == @start.size
    and is_run(run, point, @flat[level], at(@rows[level], lead(@flat[level])))
}

proof fn run_misses_nothing(task: Task, level: Int, run: [List<Int>], point: [Int], goal: [Int]) {
  require task.is_run_at(level, run, point), task.allows(task.rows.size, goal)
  require differ_by(task.flat[level..], goal, point)
  claim task.can_reach(level + 1, run, goal)

  (step, later, gap) = (task.flat[level], task.flat[level + 1..], plus(goal, -1, point))
  span.peel(task.flat[level..], gap)
  prove every times: Whole {
    if span.spans(later, plus(gap, times.value, step)) { task.can_reach(level + 1, run, goal) }
  } by {
    span.unused_axis(later, plus(gap, times.value, step), lead(step))
    run_is_range(run, point, step, at(task.rows[level], lead(step)), -times.value)
    found = run[-times.value - first_count(point, step)]
    prove plus(gap, times.value, step) == plus(goal, -1, found)
  }
}

proof fn run_is_in_order(task: Task, level: Int, run: [List<Int>], point: [Int]) {
  require task.is_run_at(level, run, point), task.allows(level, point)
  claim every each in run { task.allows(level + 1, each) }
  claim are_sorted(run, task.settled(level + 1))
  claim every each in run {
    every axis in 0..task.settled(level) { at(each, axis) == at(point, axis) }
  }

  step = task.flat[level]
  first = first_count(point, step)
  prove every j, each in run { task.allows(level + 1, each) } by {
    run_is_range(run, point, step, at(task.rows[level], lead(step)), first + j)
    step_is_allowed(task, level, point, first + j)
  }

  prove every j in 0..run.size {
    every i in 0..j { is_before(run[i], run[j], task.settled(level + 1)) }
  } by {
    steps_rise(point, step, first + i, first + j, task.settled(level + 1))
  }
}

pub proof fn begin(task: Task) {
  require task.is_sound()
  claim task.is_stage(0, [], [task.start])

  classes.reflexive(task.flat, task.start)
}

pub proof fn advance(
  task: Task,
  level: Int,
  done: [List<Int>],
  waiting: [List<Int>],
  run: [List<Int>],
) {
  require task.is_stage(level, done, waiting), waiting.size > 0
  require task.is_run_at(level, run, waiting[0])
  claim task.is_stage(level, done + run, waiting[1..])

  (point, limit, wider) = (waiting[0], task.settled(level), task.settled(level + 1))
  run_is_in_order(task, level, run, point)
  prove every a in done {
    every b in run { is_before(a, b, wider) }
  } by {
    order_stays(a, point, a, b, limit, wider)
  }

  prove every a in run {
    every b in waiting[1..] { is_before(a, b, limit) }
  } by {
    order_stays(point, b, a, b, limit, limit)
  }

  prove every goal: Numbers {
    if task.allows(task.rows.size, goal.all) {
      task.can_reach(level + 1, done + run, goal.all)
        or task.can_reach(level, waiting[1..], goal.all)
    }
  } by {
    if differ_by(task.flat[level..], goal.all, point) {
      run_misses_nothing(task, level, run, point, goal.all)
    }
  }
}

pub proof fn next_level(task: Task, level: Int, done: [List<Int>]) {
  require task.is_stage(level, done, [])
  claim task.is_stage(level + 1, [], done)
}

pub proof fn finish(task: Task, points: [List<Int>]) {
  require task.is_sound(), span.is_flat_of(task.flat, task.rows, task.start.size)
  require task.is_stage(task.flat.size, [], points)
  claim span.are_standard_near(task.rows, task.start, points)

  // No rows are left, so the only goal that a point can reach is itself.
  prove every cell: Numbers {
    if task.allows(task.rows.size, cell.all) { points.has(cell.all) }
  }
}

pub proof fn task_is_sound(task: Task) {
  spec size = task.start.size

  require is_echelon(task.rows, size), span.is_hermite(task.rows)
  require is_echelon(task.flat, size), span.is_hermite(task.flat)
  require span.is_flat_of(task.flat, task.rows, size)

  claim task.is_sound()

  span.spans_itself(task.rows)
  span.spans_itself(task.flat)
  prove every row in task.rows { span.spans(task.flat, row) } by {
    prove span.scaled(1, row) == row
    span.flat_by(task.rows, Numbers { all: row }.all, Whole { value: 1 })
  }

  prove every row in task.flat { span.is_in_flat(task.rows, row) } by {
    prove span.spans(task.flat, Numbers { all: row }.all)
  }

  basis.flat_is_finer(task.flat, task.rows, size)
}
