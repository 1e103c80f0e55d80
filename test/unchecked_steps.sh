#!/bin/sh
# Step's helpers trust their arguments, so a program that imports the package mustn't reach them.
# It has `Graph.follow`, which refuses a step that isn't in the graph.
set -eu
. test/helpers/programs.sh

# Writes a program that prints this expression.
printing() {
  cat <<END
import periodic { Graph, Step }

fn main() {
  (graph, step) = (Graph(1, 1, []), Step { edge: 0 })
  Console.print("{$1}")
}
END
}

printing 'graph.follow(periodic.Site { node: 0, cell: [0] }, step)' | expect_accepted

for call in 'start(graph.edges)' 'end(graph.edges)' 'shift(graph.edges, 0)'; do
  printing "step.$call" | expect_refused not-public \
    "A user can call step.$call, which panics for a step that isn't in the graph."
done
