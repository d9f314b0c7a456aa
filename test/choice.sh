#!/bin/sh
# Requests that each accept thousands of specimens take seconds.
set -eu

# collection SPECIMENS [LEFTOVER_MG]
# The first five specimens can spare almost a kilogram, and the others 300 mg. Each may have a
# leftover.
collection() {
  awk -v specimens="$1" -v leftover="${2:-0}" 'BEGIN {
    printf "{\"treatments\":[],\"specimens\":["
    for (i = 0; i < specimens; i++) {
      printf "%s{\"id\":\"s%d\",", (i ? "," : ""), i
      printf "\"remaining_mg\":%d,", (i < 5 ? 1000000 : 1000)
      print "\"reserve_mg\":700,\"cut_waste_mg\":5,\"treatments\":[]}"
    }
    printf "],\"leftovers\":["
    for (i = 0; leftover && i < specimens; i++) {
      printf "%s{\"id\":\"old%d\",\"specimen\":\"s%d\",", (i ? "," : ""), i, i
      printf "\"mass_mg\":%d,\"treatments\":[]}\n", leftover
    }
    print "]}"
  }' > collection.json
}

# round REQUESTS SPECIMENS COUNT EVEN_MG
# Every request accepts every specimen. The even ones use up EVEN_MG of each, and the others 30 mg.
round() {
  awk -v requests="$1" -v specimens="$2" -v count="$3" -v even="$4" 'BEGIN {
    printf "{\"name\":\"n\",\"requests\":["
    for (i = 0; i < requests; i++) {
      printf "%s{\"id\":\"q%d\",\"researcher\":\"Ada\",\"rank\":%d,", (i ? "," : ""), i, i + 1
      printf "\"count\":%d,\"accepts\":[", count
      for (k = 0; k < specimens; k++) printf "%s\"s%d\"", (k ? "," : ""), k
      mass = i % 2 ? 30 : even
      printf "],\"needs_mg\":%d,\"consumes_mg\":%d,", mass, mass
      print "\"applies\":[],\"spoiled_by\":[]}"
    }
    print "]}"
  }' > round.json
}

# expect_pieces COUNT WHAT_IS_TRIED
expect_pieces() {
  timeout 30 "$PROGRAM" collection.json round.json > out \
    || { echo "$2: failed, or took over 30 s"; exit 1; }
  found=$(grep -c ' receives ' out) || true
  test "$found" = "$1" || { echo "$2: expected $1 pieces, but found $found"; exit 1; }
}

collection 10000
round 1 10000 1 30
expect_pieces 1 "one request for any of 10,000"

collection 5000
round 100 5000 1 30
expect_pieces 100 "100 requests for any of 5,000"

collection 1000
round 200 1000 10 400
expect_pieces 1000 "200 series of any 10 of 1,000"
test "$(grep -c 'at least 10 specimens are needed' out)" = 100

# Each of these takes a second or two, and minutes if any work grows with the square of the list.
# The even requests can be served by any specimen, by five, or by none.
for leftover in 0 1 30; do
  collection 50000 "$leftover"
  for count in 1 2000; do
    for even in 30 400 2000000; do
      case "$count $even" in
        *" 30" | "1 400") granted=10 ;;
        *) granted=5 ;;
      esac
      round 10 50000 "$count" "$even"
      expect_pieces $((granted * count)) "$count of 50,000, $even mg, leftovers of $leftover mg"
    done
  done
done
