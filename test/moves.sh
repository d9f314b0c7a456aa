#!/bin/sh
# 1,000 requests that compete for 500 leftovers take seconds, whether or not a move helps.
. "$(dirname "$0")/helpers.sh"
limit=20

write_records <<'END'
  specimens("bone tooth skull", 0)
  leftovers(500, "bone", 10)
  requests(1000, "bone skull", 10, 10)
END
expect_pieces 500 "nowhere to move"

write_records <<'END'
  specimens("bone tooth skull", 0)
  leftovers(250, "bone", 10)
  leftovers(250, "tooth", 20)
  requests(250, "bone tooth", 10, 10)
  requests(750, "bone skull", 10, 10)
END
expect_pieces 500 "250 moves"

write_records <<'END'
  specimens("bone tooth skull", 0)
  leftovers(250, "bone", 20)
  leftovers(250, "tooth", 30)
  requests(500, "bone tooth", 10, 10)
  requests(500, "bone skull", 20, 20)
END
expect_pieces 500 "each leftover needs two moves"
