#!/bin/sh
# 200 series of 10 specimens, half of them withdrawn, take seconds. Those that are withdrawn rank
# last, so that each fresh plan has the most to do again.
set -eu

# write_inputs STRIDE SPARE_MG LEFTOVER_MG
# Each series begins STRIDE specimens after the one before it, so with 0 they all share theirs. Each
# specimen has a leftover. The last 100 series want an exhausted specimen in place of their tenth.
write_inputs() {
  awk -v stride="$1" -v spare="$2" -v leftover="$3" 'BEGIN {
    specimens = 199 * stride + 10
    printf "{\"treatments\":[],\"specimens\":["
    for (i = 0; i <= specimens; i++) {
      printf "%s{\"id\":\"%s\",", (i ? "," : ""), (i < specimens ? "s" i : "exhausted")
      printf "\"remaining_mg\":%d,", (i < specimens ? 100 + spare : 100)
      print "\"reserve_mg\":100,\"cut_waste_mg\":5,\"treatments\":[]}"
    }
    printf "],\"leftovers\":["
    for (i = 0; i < specimens; i++) {
      printf "%s{\"id\":\"old%d\",\"specimen\":\"s%d\",", (i ? "," : ""), i, i
      printf "\"mass_mg\":%d,\"treatments\":[]}\n", leftover
    }
    print "]}"
  }' > collection.json

  awk -v stride="$1" 'BEGIN {
    printf "{\"name\":\"spring\",\"requests\":["
    for (i = 0; i < 200; i++) {
      printf "%s{\"id\":\"r%d\",\"researcher\":\"Ada\",\"rank\":%d,", (i ? "," : ""), i, i + 1
      printf "\"count\":10,\"accepts\":["
      for (k = 0; k < 9; k++) printf "\"s%d\",", i * stride + k
      printf "\"%s\"],", (i < 100 ? "s" (i * stride + 9) : "exhausted")
      print "\"needs_mg\":10,\"consumes_mg\":10,\"applies\":[],\"spoiled_by\":[]}"
    }
    print "]}"
  }' > round.json
}

expect_lines() {
  found=$(grep -cF -- "$2" out) || true
  test "$found" = "$1" || { echo "expected $1 lines with '$2', but found $found"; exit 1; }
}

# expect_samples COUNT ORIGIN
expect_samples() {
  timeout 30 "$PROGRAM" collection.json round.json > out \
    || { echo "$1 samples $2: failed, or took over 30 s"; exit 1; }
  expect_lines 100 'gets 10 of 10 specimens'
  expect_lines 100 'at least 10 specimens are needed'
  expect_lines 1000 ' receives '
  expect_lines "$1" "$2"
}

write_inputs 10 15 1
expect_samples 1000 'newly cut'

write_inputs 10 0 10
expect_samples 1000 'left over'

write_inputs 0 9000 1
expect_samples 10 'newly cut'

write_inputs 0 0 9000
expect_samples 10 'left over'
