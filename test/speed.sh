#!/bin/sh
# Whatever order their treatments force on the studies that share a piece, planning them takes about
# as long as for the same number with no treatments.
set -eu

cat > collection.json <<'END'
{"treatments": ["t0", "t1", "t2", "t3", "t4", "t5", "t6", "t7"], "leftovers": [], "specimens": [
  {"id": "bone", "remaining_mg": 999999, "reserve_mg": 100, "cut_waste_mg": 5, "treatments": []}]}
END

# write_round SEED STAGES
# Draws 1,000 studies. Each stage's treatment spoils the stage before it. A stage has either a few
# studies or many, and the seed decides whether they're harmless.
write_round() {
  awk -v seed="$1" -v stages="$2" '
    function below(n) { state = (state * 16807) % 2147483647; return state % n }
    BEGIN {
      state = seed
      for (s = 0; s < stages; s++) {
        weight[s] = below(2) ? 1 : 100
        needs[s] = 1 + below(100)
        total += weight[s]
      }

      printf "{\"name\":\"spring\",\"requests\":["
      for (i = 0; i < 1000; i++) {
        drawn = below(total)
        for (s = 0; drawn >= weight[s]; s++) drawn -= weight[s]
        printf "%s{\"id\":\"r%d\",\"researcher\":\"Ada\",\"rank\":1,", (i ? "," : ""), i
        printf "\"accepts\":[\"bone\"],\"needs_mg\":%d,\"consumes_mg\":%d,", needs[s], seed % 2
        if (stages == 1) print "\"applies\":[],\"spoiled_by\":[]}"
        else printf "\"applies\":[\"t%d\"],\"spoiled_by\":[\"t%d\"]}\n", s, s + 1
      }
      print "]}"
    }' > round.json
}

write_round 1 1
start=$(date +%s)
"$PROGRAM" collection.json round.json > out
limit=$((10 * ($(date +%s) - start + 1)))

for seed in 1 2 3 4 5 6; do
  write_round "$seed" $((2 + seed % 6))
  timeout "$limit" "$PROGRAM" collection.json round.json > out \
    || { echo "the round from seed $seed failed, or took over $limit s"; exit 1; }
  test "$(grep -c ' receives ' out)" = 1000
  test "$(grep -c '^Sample ' out)" = 1
done
