#!/bin/sh
# Whatever stages their treatments force on the studies that share a cut, planning them takes about
# as long as for the same number with no treatments.
. "$(dirname "$0")/helpers.sh"

# draw_round SEED STAGES
# Draws 1,000 studies. Each stage's treatment spoils the stage before it. A stage has either a few
# studies or many, and the seed decides whether they're harmless.
draw_round() {
  write_records -v seed="$1" -v stages="$2" -v consumes_mg=$(($1 % 2)) -v all_tied=1 <<'END'
    for (s = 0; s < stages; s++) {
      weight[s] = below(2) ? 1 : 100
      needed[s] = 1 + below(100)
      total += weight[s]
    }

    specimens("bone", 999899)
    for (i = 0; i < 1000; i++) {
      drawn = below(total)
      for (s = 0; drawn >= weight[s]; s++) drawn -= weight[s]
      if (stages == 1) requests(1, "bone", needed[s], consumes_mg)
      else requests(1, "bone", needed[s], consumes_mg, "t" s, "t" (s + 1))
    }
END
}

draw_round 1 1
start=$(date +%s)
"$PROGRAM" collection.json round.json > out
limit=$((10 * ($(date +%s) - start + 1)))

for seed in 1 2 3 4 5 6; do
  draw_round "$seed" $((2 + seed % 6))
  expect_pieces 1000 "the round from seed $seed"
  expect_lines 1 '^Sample '
done
