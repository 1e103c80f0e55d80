// The offsets at which one node can reach another. Those of a node's loops form a lattice.
import ../cell { Edge, Step }
import ../span { Whole, plus, spans }
import ../walks { Walk, adds_up_to, is_walk, reaches, undone }

pub proof fn by_walk(edges: [Edge], from: Int, walk: Walk, to: Int, offset: [Int]) {
  require is_walk(edges, from, walk.steps, to), adds_up_to(edges, walk.steps, offset)
  claim reaches(edges, from, to, offset)
}

pub proof fn by_joining(edges: [Edge], from: Int, middle: Int, to: Int, a: [Int], b: [Int]) {
  require a.size == b.size, reaches(edges, from, middle, a), reaches(edges, middle, to, b)
  claim reaches(edges, from, to, plus(a, 1, b))

  prove every first: Walk, second: Walk {
    if is_walk(edges, from, first.steps, middle)
        and adds_up_to(edges, first.steps, a)
        and is_walk(edges, middle, second.steps, to)
        and adds_up_to(edges, second.steps, b) {
      reaches(edges, from, to, plus(a, 1, b))
    }
  } by {
    walks.walks_join(edges, from, first.steps, middle, second.steps, to)
    by_walk(edges, from, Walk { steps: first.steps + second.steps }, to, plus(a, 1, b))
  }
}

pub spec fn negated(offset: [Int]) -> [Int] { plus(offset, -2, offset) }

pub proof fn by_reversing(edges: [Edge], from: Int, to: Int, offset: [Int]) {
  require reaches(edges, from, to, offset)
  claim reaches(edges, to, from, negated(offset))

  prove every walk: Walk {
    if is_walk(edges, from, walk.steps, to) and adds_up_to(edges, walk.steps, offset) {
      reaches(edges, to, from, negated(offset))
    }
  } by {
    walks.walk_reverses(edges, from, walk.steps, to)
    by_walk(edges, to, Walk { steps: undone(walk.steps) }, from, negated(offset))
  }
}

proof fn by_repeating(edges: [Edge], node: Int, start: [Int], times: Int, lap: [Int]) {
  require start.size == lap.size, reaches(edges, node, node, start), reaches(edges, node, node, lap)
  claim reaches(edges, node, node, plus(start, times, lap))
  decreases times.abs()

  if times > 0 {
    by_repeating(edges, node, start, times - 1, lap)
    by_joining(edges, node, node, node, plus(start, times - 1, lap), lap)
  } else if times < 0 {
    by_repeating(edges, node, start, times + 1, lap)
    by_reversing(edges, node, node, lap)
    by_joining(edges, node, node, node, plus(start, times + 1, lap), negated(lap))
  }
}

// Any sum of multiples of loops' offsets is the offset of a loop.
pub proof fn by_combining(edges: [Edge], node: Int, laps: [List<Int>], offset: [Int]) {
  require every lap in laps { lap.size == offset.size and reaches(edges, node, node, lap) }

  require spans(laps, offset)
  claim reaches(edges, node, node, offset)
  decreases laps.size

  span.peel(laps, offset)
  if laps.size > 0 {
    prove every times: Whole {
      if spans(laps[1..], plus(offset, times.value, laps[0])) { reaches(edges, node, node, offset) }
    } by {
      rest = plus(offset, times.value, laps[0])
      by_combining(edges, node, laps[1..], rest)
      by_repeating(edges, node, rest, -times.value, laps[0])
      prove plus(rest, -times.value, laps[0]) == offset
    }
  }
}
