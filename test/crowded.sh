#!/bin/sh
# Whatever keeps requests off a crowded leftover, a round of 1,000 takes seconds.
set -eu

# write_inputs SEED
# Draws six kinds of study. Two single studies and then 500 that could move to the tooth nearly fill
# the bone. The last 498 want the bone alone, and their two kinds come in turns or in runs.
write_inputs() {
  awk -v seed="$1" '
    function below(n) { state = (state * 16807) % 2147483647; return state % n }
    function one_of(choices, items) { return items[1 + below(split(choices, items))] }
    function treatment(n) { return below(3) ? "\"t" (n % 3) "\"" : "" }
    BEGIN {
      state = 7919 * seed
      chip = slack = one_of("5 40 100 500")
      for (k = 0; k < 6; k++) {
        consumes[k] = one_of(k < 4 ? "0 1 1 10" : "0 1 10 30")
        if (k < 4) chip += consumes[k] * (k < 2 ? 1 : 250)
      }
      most = chip > 30 ? chip - 30 : 1
      is_treated = below(3)
      for (k = 0; k < 6; k++) {
        needs[k] = consumes[k] + one_of("1 1 " slack " " (k == 2 || k == 3 ? slack : most))
        n = below(3)
        applies[k] = is_treated ? treatment(n) : ""
        spoiled_by[k] = is_treated ? treatment(n + 1) : ""
      }
      run = one_of("1 249")

      c = "collection.json"
      printf "{\"treatments\":[\"t0\",\"t1\",\"t2\"],\"specimens\":[" > c
      for (i = split("bone tooth skull", ids); i > 0; i--) {
        printf "{\"id\":\"%s\",\"remaining_mg\":100,\"reserve_mg\":100,", ids[i] > c
        printf "\"cut_waste_mg\":5,\"treatments\":[]}%s", (i > 1 ? "," : "],\"leftovers\":[") > c
      }
      printf "{\"id\":\"chip\",\"specimen\":\"bone\",\"mass_mg\":%d,\"treatments\":[]},", chip > c
      printf "{\"id\":\"root\",\"specimen\":\"tooth\",\"mass_mg\":99999,\"treatments\":[]}]}" > c

      printf "{\"name\":\"spring\",\"requests\":["
      for (i = 0; i < 1000; i++) {
        k = i < 2 ? i : i < 502 ? 2 + i % 2 : 4 + int((i - 502) / run) % 2
        printf "%s{\"id\":\"r%d\",\"researcher\":\"Ada\",\"rank\":%d,", (i ? "," : ""), i, i + 1
        printf "\"accepts\":[\"bone\",\"%s\"],", (k == 2 || k == 3 ? "tooth" : "skull")
        printf "\"needs_mg\":%d,\"consumes_mg\":%d,", needs[k], consumes[k]
        printf "\"applies\":[%s],\"spoiled_by\":[%s]}\n", applies[k], spoiled_by[k]
      }
      print "]}"
    }' > round.json
}

# In the round from 128, every move has to be checked against hundreds of earlier requests.
for seed in $(seq 30) 128; do
  write_inputs "$seed"
  timeout 20 "$PROGRAM" collection.json round.json > out \
    || { echo "the round from seed $seed failed, or took over 20 s"; exit 1; }
  test "$(grep -cF ' (Ada)' out)" = 1000
done
