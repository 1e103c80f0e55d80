#!/bin/sh
# Follows README.md as a new user does: adds a clean copy of the package to a new program, and runs
# the examples, the tour and the tests there. The project's own checks can pass while this doesn't.
set -eu

# It's outside the project, so that the program isn't taken for a part of it.
folder=$(mktemp -d)
trap 'rm -rf "$folder"' EXIT

# A user has none of the proofs that this machine has cached.
export STET_CACHE="$folder/cache"

mkdir "$folder/periodic"
for entry in *; do
  case $entry in
    tmp | out | dist) ;;
    *) cp -R "$entry" "$folder/periodic/" ;;
  esac
done

cd "$folder"
stet new program tool empty > /dev/null
cd program

readme=../periodic/README.md
name=$(sed -n 's/.*`stet add DIR \([^`]*\)`.*/\1/p' "$readme")

status=0
stet add ../periodic "$name" > ../report 2>&1 || status=$?
if [ "$status" -ne 0 ] || grep -Eq 'error|NOT PROVED|NOT READY' ../report \
  || ! grep -q '^add: passed' ../report; then
  cat ../report
  echo "Adding the package didn't pass cleanly. Its exit code was $status."
  exit 1
fi

# Builds and runs the example that has this number, and expects it to print the standard input.
check_example() {
  awk -v wanted="$1" '/^```/ { is_example = ($0 == "```stet" && ++count == wanted); next } is_example' \
    "$readme" > src/main.stet
  stet build src/main.stet -o tmp/example < /dev/null
  tmp/example > ../printed < /dev/null
  diff - ../printed
}

awk '/^```/ { is_output = ($0 == "```text"); next } is_output' "$readme" | check_example 1

check_example 2 <<END
[1, 4, 8, 12]
false
4 steps
END

echo 2 | check_example 3
echo 'Label { piece: 0, anchor: [0, 1] }' | check_example 4

# Stet lets a package do more with its own types than its users can, even where it imports itself by
# name. So a test only shows what a user can do once it has passed here.
mkdir tests demo
for file in ../periodic/tests/*.tests ../periodic/demo/*; do
  sed "s|^import periodic|import $name|" "$file" > "${file#../periodic/}"
done

stet test tests demo
