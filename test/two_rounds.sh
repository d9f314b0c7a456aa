#!/bin/sh
# Runs two rounds through the built program, with the second starting from what the first leaves.
set -eu

cat > collection.json <<'END'
{"treatments": [], "leftovers": [], "specimens": [
  {"id": "bone", "remaining_mg": 120, "reserve_mg": 100, "cut_waste_mg": 5, "treatments": []}]}
END
cat > spring.json <<'END'
{"name": "spring", "requests": [{"id": "photo", "researcher": "Ada", "rank": 1, "accepts": ["bone"],
  "needs_mg": 15, "consumes_mg": 0, "applies": [], "spoiled_by": []}]}
END
sed s/spring/autumn/ spring.json > autumn.json

"$PROGRAM" collection.json spring.json --print after > later.json
grep -qF '"remaining_mg": 100' later.json

"$PROGRAM" later.json autumn.json --print json > plan.json
grep -qF '"origin": "leftover"' plan.json

code=0
"$PROGRAM" later.json spring.json 2> error.txt || code=$?
test "$code" = 1
grep -qF 'a round named spring has already been carried out' error.txt

# Records that don't list the round still have its leftover.
sed 's/"spring"/"winter"/' later.json > unlisted.json
code=0
"$PROGRAM" unlisted.json spring.json 2> error.txt || code=$?
test "$code" = 1
grep -qF 'so rename the round' error.txt

# Output that can't be written has an exit code of its own.
code=0
"$PROGRAM" later.json autumn.json >&- 2> error.txt || code=$?
test "$code" = 3
grep -qF 'the output is incomplete' error.txt
