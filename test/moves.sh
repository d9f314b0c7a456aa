#!/bin/sh
# Rounds of 1,000 requests that compete for leftovers take seconds, whether or not a move helps.
set -eu

# leftovers "COUNT SPECIMEN MASS_MG"...
# No specimen can be cut.
leftovers() {
  printf '%s\n' "$@" | awk '
    BEGIN {
      printf "{\"treatments\":[\"x-ray\"],\"specimens\":["
      for (i = split("bone tooth skull a b c d e f g h i j k l m n o p q r", ids); i > 0; i--) {
        printf "{\"id\":\"%s\",\"remaining_mg\":100,\"reserve_mg\":100,", ids[i]
        printf "\"cut_waste_mg\":5,\"treatments\":[]}%s\n", (i > 1 ? "," : "],\"leftovers\":[")
      }
    }
    {
      for (i = 0; i < $1; i++) {
        printf "%s{\"id\":\"old%d\",\"specimen\":\"%s\",", (n ? "," : ""), n, $2
        printf "\"mass_mg\":%d,\"treatments\":[]}\n", $3
        n++
      }
    }
    END { print "]}" }' > collection.json
}

# requests "COUNT SECOND_CHOICE NEEDS_MG CONSUMES_MG [applies | spoiled_by]"...
# Each accepts bone too, and any $others, and ranks below the one before it. The last word is about
# X-rays.
others=
requests() {
  printf '%s\n' "$@" | awk -v others="$others" '
    function treatments(field) { return "\"" field "\":[" ($5 == field ? "\"x-ray\"" : "") "]" }
    BEGIN { printf "{\"name\":\"spring\",\"requests\":[" }
    {
      for (i = 0; i < $1; i++) {
        printf "%s{\"id\":\"r%d\",\"researcher\":\"Ada\",\"rank\":%d,", (n ? "," : ""), n, n + 1
        printf "\"accepts\":[\"bone\",\"%s\"%s],", $2, others
        printf "\"needs_mg\":%d,\"consumes_mg\":%d,", $3, $4
        print treatments("applies") "," treatments("spoiled_by") "}"
        n++
      }
    }
    END { print "]}" }' > round.json
}

# expect_grants COUNT WHAT_IS_TRIED
expect_grants() {
  timeout 20 "$PROGRAM" collection.json round.json > out \
    || { echo "$2: failed, or took over 20 s"; exit 1; }
  found=$(grep -c ' receives ' out)
  test "$found" = "$1" || { echo "$2: expected $1 grants, but found $found"; exit 1; }
}

leftovers "500 bone 10"
requests "1000 skull 10 10"
expect_grants 500 "500 leftovers, and nowhere to move"

leftovers "250 bone 10" "250 tooth 20"
requests "250 tooth 10 10" "750 skull 10 10"
expect_grants 500 "500 leftovers, and 250 moves"

leftovers "250 bone 20" "250 tooth 30"
requests "500 tooth 10 10" "500 skull 20 20"
expect_grants 500 "500 leftovers, each of which needs two moves"

# From here on, 500 studies share the bone.
leftovers "1 bone 5000" "1 tooth 9000"
requests "1000 skull 10 10"
expect_grants 500 "none of them can move"

requests "500 tooth 10 10" "500 skull 10 10"
expect_grants 1000 "all of them move"

requests "500 tooth 10 0 applies" "500 skull 10 10 spoiled_by"
expect_grants 500 "each could move, but the rest would still spoil the bone"

requests "1 skull 5000 1" "500 tooth 1 1" "499 skull 5000 1"
expect_grants 501 "all could move but the one that's in the way"

requests "500 tooth 10 10" "500 skull 20 20"
expect_grants 500 "each could move, but would free too little"

requests "500 tooth 10 10" "1 skull 20 20" "499 skull 10 10"
expect_grants 501 "one moves, and then an earlier request blocks the rest"

others=$(printf ',"%s"' a b c d e f g h i j k l m n o p q r)

leftovers "1 bone 5095" "1 tooth 10190"
requests "1 skull 1 1" "500 tooth 100 10" "499 skull 120 30"
expect_grants 501 "each could move, but would free too little for all but a tiny study"

leftovers "1 bone 1000" "1 tooth 2000"
requests "500 tooth 1 1" "500 skull 990 10"
expect_grants 502 "each could move, but two that need nearly all of the bone are in the way"
