#!/bin/sh
# Runs rounds that are far larger than a museum's, and whose answers can be worked out by hand.
set -eu

# write_inputs SPECIMENS LEFTOVERS REQUESTS SPARE_MG
# Each leftover weighs 10 mg, and each request uses up 10 mg of the next specimen that has one.
write_inputs() {
  awk -v specimens="$1" -v leftovers="$2" -v spare="$4" 'BEGIN {
    printf "{\"treatments\":[],\"specimens\":["
    for (i = 0; i < specimens; i++) {
      printf "%s{\"id\":\"s%d\",\"remaining_mg\":%d,", (i ? "," : ""), i, 100 + spare
      print "\"reserve_mg\":100,\"cut_waste_mg\":5,\"treatments\":[]}"
    }
    printf "],\"leftovers\":["
    for (i = 0; i < leftovers; i++) {
      printf "%s{\"id\":\"old%d\",\"specimen\":\"s%d\",", (i ? "," : ""), i, i
      print "\"mass_mg\":10,\"treatments\":[]}"
    }
    print "]}"
  }' > collection.json

  awk -v leftovers="$2" -v requests="$3" 'BEGIN {
    printf "{\"name\":\"spring\",\"requests\":["
    for (i = 0; i < requests; i++) {
      printf "%s{\"id\":\"r%d\",\"researcher\":\"Ada\",\"rank\":%d,", (i ? "," : ""), i, i + 1
      printf "\"accepts\":[\"s%d\"],", i % leftovers
      print "\"needs_mg\":10,\"consumes_mg\":10,\"applies\":[],\"spoiled_by\":[]}"
    }
    print "]}"
  }' > round.json
}

expect_lines() {
  found=$(grep -cF -- "$2" out) || true
  test "$found" = "$1" || { echo "expected $1 lines with '$2', but found $found"; exit 1; }
}

# Of the four requests for a specimen, one gets its leftover, two share a cut and one is refused.
write_inputs 100000 2500 10000 25
"$PROGRAM" collection.json round.json > out
expect_lines 2500 'left over from'
expect_lines 2500 'cut 20 mg as'
expect_lines 2500 'a new cut would take'
"$PROGRAM" collection.json round.json --print after > out
expect_lines 2500 '"remaining_mg": 100,'
expect_lines 97500 '"remaining_mg": 125,'

# Each of 10,000 cuts wants a margin of 10 mg, and its specimen can spare 3 mg of that.
write_inputs 100000 10000 10000 106
sed 's/"needs_mg":10,/"needs_mg":98,/; s/"spring",/"spring","margin_percent":10,/' round.json \
  > margin.json
"$PROGRAM" collection.json margin.json > out
expect_lines 10000 'cut 101 mg as'
expect_lines 10000 'margin trimmed from 10 mg to 3 mg'
"$PROGRAM" collection.json margin.json --print after > out
expect_lines 10000 '"remaining_mg": 100,'
expect_lines 10000 '"mass_mg": 91,'

# A thousand studies share one cut.
write_inputs 1 1 1001 10005
"$PROGRAM" collection.json round.json > out
expect_lines 1 'cut 10000 mg as'
expect_lines 1 '1000. r1000 (Ada) receives 10 mg and uses it up'

# A thousand harmless tests share one cut, but one in the middle holds the two halves apart.
cat > collection.json <<'END'
{"treatments": ["stain", "glue"], "leftovers": [], "specimens": [
  {"id": "s0", "remaining_mg": 155, "reserve_mg": 100, "cut_waste_mg": 5, "treatments": []}]}
END
awk 'BEGIN {
  printf "{\"name\":\"spring\",\"requests\":["
  for (i = 0; i < 1000; i++) {
    printf "%s{\"id\":\"r%d\",\"researcher\":\"Ada\",\"rank\":1,", (i ? "," : ""), i
    printf "\"accepts\":[\"s0\"],\"consumes_mg\":0,"
    if (i == 0) print "\"needs_mg\":50,\"applies\":[\"stain\"],\"spoiled_by\":[\"glue\"]}"
    else if (i % 2) print "\"needs_mg\":10,\"applies\":[],\"spoiled_by\":[\"stain\"]}"
    else print "\"needs_mg\":50,\"applies\":[\"glue\"],\"spoiled_by\":[]}"
  }
  print "]}"
}' > round.json
timeout 30 "$PROGRAM" collection.json round.json > out
expect_lines 1 'cut 50 mg as'
expect_lines 1 '501. r0 (Ada) receives 50 mg, applies stain,'
