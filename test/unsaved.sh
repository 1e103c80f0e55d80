#!/bin/sh
# A graph, a patch and a copy that's taken out can't be saved. Their private parts have to agree with
# each other, so a program mustn't be able to load one from a file.
set -eu
. test/helpers/programs.sh

# Writes a program that has a record for this format, with a part of this type.
keeping() {
  cat <<END
import ${1%.*}
import periodic

data Kept is $1 { part: periodic.$2 }

fn main() {}
END
}

for format in json.Json bytes.Bytes; do
  keeping $format Link | expect_accepted

  for type in Graph Patch TakenCopy; do
    keeping $format $type | expect_refused "unmet-trait.*$type" \
      "A user's record can hold a $type and have a line for $format."
  done
done
