#!/bin/sh
# Runs rounds that are far larger than a museum's, and whose answers can be worked out by hand.
. "$(dirname "$0")/helpers.sh"
limit=30

write_records <<'END'
  specimens(numbered(0, 100000), 25)
  leftovers(1, numbered(0, 2500), 10)
  for (i = 0; i < 10000; i++) requests(1, "s" i % 2500, 10, 10)
END
run_round "of four requests for a specimen, one is lent, two share a cut and one is refused"
expect_lines 2500 'left over from'
expect_lines 2500 'cut 20 mg as'
expect_lines 2500 'a new cut would take'
run_round "the records after those 10,000 requests" --print after
expect_lines 2500 '"remaining_mg": 100,'
expect_lines 97500 '"remaining_mg": 125,'

write_records -v margin_percent=10 <<'END'
  specimens(numbered(0, 100000), 106)
  leftovers(1, numbered(0, 10000), 10)
  for (i = 0; i < 10000; i++) requests(1, "s" i, 98, 10)
END
run_round "each of 10,000 cuts wants a margin of 10 mg, and its specimen can spare 3 mg"
expect_lines 10000 'cut 101 mg as'
expect_lines 10000 'margin trimmed from 10 mg to 3 mg'
run_round "the records after those 10,000 cuts" --print after
expect_lines 10000 '"remaining_mg": 100,'
expect_lines 10000 '"mass_mg": 91,'

write_records <<'END'
  specimens("s0", 10005)
  leftovers(1, "s0", 10)
  requests(1001, "s0", 10, 10)
END
run_round "a thousand studies share one cut"
expect_lines 1 'cut 10000 mg as'
expect_lines 1 '1000\. r1000 (Ada) receives 10 mg and uses it up'

write_records -v all_tied=1 <<'END'
  specimens("s0", 55)
  requests(1, "s0", 50, 0, "stain", "glue")
  for (i = 1; i < 1000; i++) {
    if (i % 2) requests(1, "s0", 10, 0, "", "stain")
    else requests(1, "s0", 50, 0, "glue", "")
  }
END
run_round "a thousand harmless tests share one cut, and one in the middle holds the halves apart"
expect_lines 1 'cut 50 mg as'
expect_lines 1 '501\. r0 (Ada) receives 50 mg, applies stain,'
