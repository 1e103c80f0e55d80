// Counting the sites at each distance, by a breadth-first search.
part of periodic

// Returns how many sites are exactly 0, 1, … and `max_distance` steps from this node, which is the
// same in every cell. Crystallographers call it the node's coordination sequence.
pub fn Graph.counts_by_distance(self, node: Int, max_distance: Int) -> List<Int> fails Problem {
  spec start = Point { node, cell: span.zero(@dimension) }

  claim succeeds == (0 <= node < @node_count and 0 <= max_distance <= Size.max_items())
  claim if succeeds {
    result.size == max_distance + 1
      and every distance, count in result { walks.has_count(@edges, start, distance, count) }
  }

  claim terminates
  claim never panics

  check_node(node, @node_count)
  check_count(max_distance)

  // Edges go both ways, so a step changes the distance by at most 1 and older shells can be
  // dropped.
  var counts: List<Int> = [1], inner = Set<Place>(), shell = Set<Place>()
  shell.add(Place { node, cell: List.filled(@dimension, i128(0)) })
  proof first_shells(@edges, start, inner, shell)
  proof shell_is_counted(@edges, start, shell, 0)
  for distance in 0..max_distance {
    // Each shell has all of the sites at its distance, and no others.
    invariant is_shell(@edges, start, inner, distance - 1), is_shell(@edges, start, shell, distance)
    invariant counts.size == distance + 1
      and every at, count in counts { walks.has_count(@edges, start, at, count) }

    proof shell_has_room(self, start, shell, distance)
    outer = @next_shell(inner, shell)
    proof shell_follows(@edges, start, inner, shell, outer, distance)
    counts.push(outer.size)
    inner = replace(edit shell, outer)
  }

  counts
}

fn Graph.next_shell(self, inner: Set<Place>, shell: Set<Place>) -> Set<Place> {
  proved require every place in shell { @can_leave(place.point()) }
  claim are_new_neighbors(@edges, inner, shell, result)
  claim every place in shell { has_neighbors(@edges, place, inner, shell, result) }

  var outer = Set<Place>()
  for place in shell {
    invariant are_new_neighbors(@edges, inner, shell, outer)
    invariant every each in shell {
      _rest.has(each) or has_neighbors(@edges, each, inner, shell, outer)
    }

    spec before = outer
    spec var done = 0
    @each_neighbor(place, (next, _step) => {
      invariant are_new_neighbors(@edges, inner, shell, outer)
      invariant every each in before { outer.has(each) }
      invariant 0 <= done <= @exits[place.node].size and every exit in @exits[place.node][..done] {
        is_held(walks.after(@edges, place.point(), exit.step), inner, shell, outer)
      }

      prove _step == @exits[place.node][done].step
      prove next.point() == walks.after(@edges, place.point(), _step)
      spec done += 1
      if not (inner.has(next) or outer.has(next) or shell.has(next)) { outer.add(next) }
    })

    prove done == @exits[place.node].size
    proof exits_are_steps(self, place.node)
    prove has_neighbors(@edges, place, inner, shell, outer)
    proof neighbors_stay(@edges, inner, shell, before, outer)
  }

  outer
}
