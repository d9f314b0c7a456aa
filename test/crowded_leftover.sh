#!/bin/sh
# Whatever keeps requests off a leftover that 500 studies share, a round of 1,000 takes seconds.
. "$(dirname "$0")/helpers.sh"
limit=20

# write_round BONE_MG TOOTH_MG, with the requests on standard input
# The bone and the tooth each have a leftover, and nothing can be cut. So a study that accepts the
# tooth can move off the bone, and one that accepts the skull or the 18 `others` can't.
write_round() {
  write_records <<END
    others = numbered(0, 18)
    specimens("bone tooth skull " others, 0)
    leftovers(1, "bone", $1)
    leftovers(1, "tooth", $2)
    $(cat)
END
}

write_round 5000 9000 <<'END'
  requests(1000, "bone skull", 10, 10)
END
expect_pieces 500 "none of them can move"

write_round 5000 9000 <<'END'
  requests(500, "bone tooth", 10, 10)
  requests(500, "bone skull", 10, 10)
END
expect_pieces 1000 "all of them move"

write_round 5000 9000 <<'END'
  requests(500, "bone tooth", 10, 0, "x-ray", "")
  requests(500, "bone skull", 10, 10, "", "x-ray")
END
expect_pieces 500 "each could move, but the rest would still spoil the bone"

write_round 5000 9000 <<'END'
  requests(1, "bone skull", 5000, 1)
  requests(500, "bone tooth", 1, 1)
  requests(499, "bone skull", 5000, 1)
END
expect_pieces 501 "all could move but the one that's in the way"

write_round 5000 9000 <<'END'
  requests(500, "bone tooth", 10, 10)
  requests(500, "bone skull", 20, 20)
END
expect_pieces 500 "each could move, but would free too little"

write_round 5000 9000 <<'END'
  requests(500, "bone tooth", 10, 10)
  requests(1, "bone skull", 20, 20)
  requests(499, "bone skull", 10, 10)
END
expect_pieces 501 "one moves, and then an earlier request blocks the rest"

write_round 5095 10190 <<'END'
  requests(1, "bone skull " others, 1, 1)
  requests(500, "bone tooth " others, 100, 10)
  requests(499, "bone skull " others, 120, 30)
END
expect_pieces 501 "each could move, but would free too little for all but a tiny study"

write_round 1000 2000 <<'END'
  requests(500, "bone tooth " others, 1, 1)
  requests(500, "bone skull " others, 990, 10)
END
expect_pieces 502 "each could move, but two that need nearly all of the bone are in the way"

# draw_round SEED
# Draws six kinds of study. Two single studies and then 500 that could move to the tooth nearly fill
# the bone. The last 498 want the bone alone, and their two kinds come in turns or in runs.
draw_round() {
  write_records -v seed=$((7919 * $1)) <<'END'
    bone_mg = slack = one_of("5 40 100 500")
    for (k = 0; k < 6; k++) {
      consumed[k] = one_of(k < 4 ? "0 1 1 10" : "0 1 10 30")
      if (k < 4) bone_mg += consumed[k] * (k < 2 ? 1 : 250)
    }

    most = bone_mg > 30 ? bone_mg - 30 : 1
    is_treated = below(3)
    for (k = 0; k < 6; k++) {
      needed[k] = consumed[k] + one_of("1 1 " slack " " (k == 2 || k == 3 ? slack : most))
      t = below(3)
      applied[k] = is_treated && below(3) ? "t" t : ""
      spoiler[k] = is_treated && below(3) ? "t" (t + 1) % 3 : ""
    }

    specimens("bone tooth skull", 0)
    leftovers(1, "bone", bone_mg)
    leftovers(1, "tooth", 99999)
    run = one_of("1 249")
    for (i = 0; i < 1000; i++) {
      k = i < 2 ? i : i < 502 ? 2 + i % 2 : 4 + int((i - 502) / run) % 2
      accepted = k == 2 || k == 3 ? "bone tooth" : "bone skull"
      requests(1, accepted, needed[k], consumed[k], applied[k], spoiler[k])
    }
END
}

# In the round from 128, every move has to be checked against hundreds of earlier requests.
for seed in $(seq 30) 128; do
  draw_round "$seed"
  run_round "the round from seed $seed"
  expect_lines 1000 ' (Ada)'
done
