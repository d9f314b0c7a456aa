#!/bin/sh
# Requests that each accept thousands of specimens take seconds.
. "$(dirname "$0")/helpers.sh"
limit=30

# write_round REQUESTS SPECIMENS COUNT EVEN_MG [LEFTOVER_MG]
# The first five specimens can spare almost a kilogram, and the others 300 mg. Each may have a
# leftover. Every request accepts every specimen. The even ones use up EVEN_MG of each, and the
# others 30 mg.
write_round() {
  write_records -v many="$1" -v size="$2" -v count="$3" -v even_mg="$4" -v old_mg="${5:-0}" <<'END'
    all = numbered(0, size)
    specimens(numbered(0, 5), 999300)
    specimens(numbered(5, size), 300)
    if (old_mg) leftovers(1, all, old_mg)
    for (i = 0; i < many; i++) {
      mass_mg = i % 2 ? 30 : even_mg
      requests(1, all, mass_mg, mass_mg, "", "", count)
    }
END
}

write_round 1 10000 1 30
expect_pieces 1 "one request for any of 10,000"

write_round 100 5000 1 30
expect_pieces 100 "100 requests for any of 5,000"

write_round 200 1000 10 400
expect_pieces 1000 "200 series of any 10 of 1,000"
expect_lines 100 'at least 10 specimens are needed'

# Each of these takes a second or two, and minutes if any work grows with the square of the list.
# The even requests can be served by any specimen, by five, or by none.
for leftover in 0 1 30; do
  for count in 1 2000; do
    for even in 30 400 2000000; do
      case "$count $even" in
        *" 30" | "1 400") granted=10 ;;
        *) granted=5 ;;
      esac
      write_round 10 50000 "$count" "$even" "$leftover"
      expect_pieces $((granted * count)) "$count of 50,000, $even mg, leftovers of $leftover mg"
    done
  done
done
