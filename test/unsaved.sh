#!/bin/sh
# A graph, a patch and a copy that's taken out can't be saved. Their private parts have to agree with
# each other, so a program mustn't be able to load one from a file.
set -eu

folder=tmp/unsaved
mkdir -p "$folder"
trap 'rm -rf "$folder"' EXIT

# Checks a program that has a record for this format, with a part of this type.
check() {
  cat > "$folder/main.stet" <<END
import ${1%.*}
import periodic

data Kept is $1 { part: periodic.$2 }

fn main() {}
END
  stet check "$folder/main.stet" > "$folder/report" 2>&1
}

for format in json.Json bytes.Bytes; do
  check $format Link || { cat "$folder/report"; exit 1; }

  for type in Graph Patch TakenCopy; do
    if check $format $type; then
      echo "A user's record can hold a $type and have a line for $format."
      exit 1
    fi

    grep -q "unmet-trait.*$type" "$folder/report" || { cat "$folder/report"; exit 1; }
  done
done
