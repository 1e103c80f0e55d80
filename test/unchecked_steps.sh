#!/bin/sh
# Step's helpers trust their arguments, so a program that imports the package mustn't reach them.
# It has `Graph.follow`, which refuses a step that isn't in the graph.
set -eu

folder=tmp/unchecked_steps
mkdir -p "$folder"
trap 'rm -rf "$folder"' EXIT

# Checks a program that prints this expression.
check() {
  cat > "$folder/main.stet" <<END
import periodic { Graph, Step }

fn main() {
  (graph, step) = (Graph(1, 1, []), Step { edge: 0 })
  Console.print("{$1}")
}
END
  stet check "$folder/main.stet" > "$folder/report" 2>&1
}

check 'graph.follow(periodic.Site { node: 0, cell: [0] }, step)' || { cat "$folder/report"; exit 1; }

for call in 'start(graph.edges)' 'end(graph.edges)' 'shift(graph.edges, 0)'; do
  if check "step.$call"; then
    echo "A user can call step.$call, which panics for a step that isn't in the graph."
    exit 1
  fi

  grep -q not-public "$folder/report" || { cat "$folder/report"; exit 1; }
done
