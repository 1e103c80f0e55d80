# For scripts that show what a user's program may and may not do. Each of these functions checks the
# program on its standard input, and ends the script if Stet doesn't answer as expected.
folder=tmp/$(basename "$0" .sh)
mkdir -p "$folder"
trap 'rm -rf "$folder"' EXIT

check() {
  cat > "$folder/main.stet"
  stet check "$folder/main.stet" > "$folder/report" 2>&1
}

expect_accepted() {
  check || { cat "$folder/report"; exit 1; }
}

# Takes a pattern that the report has to match, and what to say if the program is accepted.
expect_refused() {
  if check; then
    echo "$2"
    exit 1
  fi

  grep -q "$1" "$folder/report" || { cat "$folder/report"; exit 1; }
}
