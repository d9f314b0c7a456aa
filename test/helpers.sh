# What the scripts beside this file share. It has no #! line, so it isn't run by itself.
set -eu

# write_records [-v NAME=VALUE]...
# Runs the awk statements on standard input, which describe the records by records.awk's functions.
write_records() {
  awk "$@" "$(cat "$(dirname "$0")/records.awk")
    BEGIN {
      $(cat)
      write_files()
    }"
}

# run_round WHAT_IS_TRIED [OPTION]...
# Runs the program on the records, for at most $limit seconds, and keeps what it prints.
run_round() {
  tried=$1
  shift
  timeout "$limit" "$PROGRAM" collection.json round.json "$@" > out \
    || { echo "$tried: failed, or took over $limit s"; exit 1; }
}

# expect_lines COUNT PATTERN
# Counts the lines that match, in what the last round printed.
expect_lines() {
  found=$(grep -c -- "$2" out) || true
  test "$found" = "$1" || { echo "$tried: expected $1 lines with '$2', but found $found"; exit 1; }
}

# expect_pieces COUNT WHAT_IS_TRIED
# Runs the round, and counts the pieces that its studies receive.
expect_pieces() {
  run_round "$2"
  expect_lines "$1" ' receives '
}
