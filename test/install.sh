#!/bin/sh
# Adds a clean copy of the package to a new program, as a user does first.
set -eu

# It's outside the project, so that the program isn't taken for a part of it.
folder=$(mktemp -d)
trap 'rm -rf "$folder"' EXIT

mkdir "$folder/periodic"
for entry in *; do
  case $entry in
    tmp | out | dist) ;;
    *) cp -R "$entry" "$folder/periodic/" ;;
  esac
done

cd "$folder"
stet new program tool empty > /dev/null
cd program

status=0
stet add ../periodic you/periodic > ../report 2>&1 || status=$?
if [ "$status" -ne 0 ] || grep -Eq 'error|NOT PROVED|NOT READY' ../report \
  || ! grep -q '^add: passed' ../report; then
  cat ../report
  echo "Adding the package didn't pass cleanly. Its exit code was $status."
  exit 1
fi
