#!/bin/sh
# Requests that each accept thousands of specimens take seconds.
set -eu

# collection SPECIMENS SPARE_MG
# The first five specimens can spare almost a kilogram, whatever SPARE_MG is.
collection() {
  awk -v specimens="$1" -v spare="$2" 'BEGIN {
    printf "{\"treatments\":[],\"specimens\":["
    for (i = 0; i < specimens; i++) {
      printf "%s{\"id\":\"s%d\",", (i ? "," : ""), i
      printf "\"remaining_mg\":%d,", (i < 5 ? 1000000 : 700 + spare)
      print "\"reserve_mg\":700,\"cut_waste_mg\":5,\"treatments\":[]}"
    }
    print "],\"leftovers\":[]}"
  }' > collection.json
}

# round REQUESTS SPECIMENS COUNT EVEN_MG
# Every request accepts every specimen. The even ones use up EVEN_MG of each, and the others 30 mg.
round() {
  awk -v requests="$1" -v specimens="$2" -v count="$3" -v even="$4" 'BEGIN {
    printf "{\"name\":\"n\",\"requests\":["
    for (i = 0; i < requests; i++) {
      printf "%s{\"id\":\"q%d\",\"researcher\":\"Ada\",\"rank\":%d,", (i ? "," : ""), i, i + 1
      printf "\"count\":%d,\"accepts\":[", count
      for (k = 0; k < specimens; k++) printf "%s\"s%d\"", (k ? "," : ""), k
      mass = i % 2 ? 30 : even
      printf "],\"needs_mg\":%d,\"consumes_mg\":%d,", mass, mass
      print "\"applies\":[],\"spoiled_by\":[]}"
    }
    print "]}"
  }' > round.json
}

# expect_pieces COUNT WHAT_IS_TRIED
expect_pieces() {
  timeout 30 "$PROGRAM" collection.json round.json > out \
    || { echo "$2: failed, or took over 30 s"; exit 1; }
  found=$(grep -c ' receives ' out) || true
  test "$found" = "$1" || { echo "$2: expected $1 pieces, but found $found"; exit 1; }
}

collection 10000 300
round 1 10000 1 30
expect_pieces 1 "one request for any of 10,000"

collection 5000 300
round 100 5000 1 30
expect_pieces 100 "100 requests for any of 5,000"

collection 1000 300
round 200 1000 10 400
expect_pieces 1000 "200 series of any 10 of 1,000"
test "$(grep -c 'at least 10 specimens are needed' out)" = 100
