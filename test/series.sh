#!/bin/sh
# 200 series of 10 specimens, half of them withdrawn, take seconds. Those that are withdrawn rank
# last, so that each fresh plan has the most to do again.
. "$(dirname "$0")/helpers.sh"
limit=30

# write_round STRIDE SPARE_MG LEFTOVER_MG
# Each series begins STRIDE specimens after the one before it, so with 0 they all share theirs. Each
# specimen has a leftover. The last 100 series want an exhausted specimen in place of their tenth.
write_round() {
  write_records -v stride="$1" -v spare_mg="$2" -v old_mg="$3" <<'END'
    all = numbered(0, 199 * stride + 10)
    specimens(all, spare_mg)
    specimens("exhausted", 0)
    leftovers(1, all, old_mg)
    for (i = 0; i < 200; i++) {
      first = i * stride
      tenth = i < 100 ? "s" (first + 9) : "exhausted"
      requests(1, numbered(first, first + 9) " " tenth, 10, 10, "", "", 10)
    }
END
}

# expect_half_withdrawn WHAT_IS_TRIED
expect_half_withdrawn() {
  expect_pieces 1000 "$1"
  expect_lines 100 'gets 10 of 10 specimens'
  expect_lines 100 'at least 10 specimens are needed'
}

write_round 10 15 1
expect_half_withdrawn "each series has cuts of its own"
expect_lines 1000 'newly cut'

write_round 10 0 10
expect_half_withdrawn "each series has leftovers of its own"
expect_lines 1000 'left over'

write_round 0 9000 1
expect_half_withdrawn "all the series share ten cuts"
expect_lines 10 'newly cut'

write_round 0 0 9000
expect_half_withdrawn "all the series share ten leftovers"
expect_lines 10 'left over'
