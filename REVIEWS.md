# Reviews

## 2027-01-08, of b56475d

Two bugs, both of time or memory. No wrong plan, lost milligram or panic was found.

### What was tried
- 85,000 random rounds against a separate model, written from NOTES.md and the code, that tries every
  order of the studies on a piece. They had ties, moves, series, withdrawals, margins and masses near
  2^63, and most came in runs of three, each from the last one's `--print after`. Every grant, label,
  mass, reason and record agreed, and every handover order was safe.
- Odd values of `margin_percent`, `count` and `at_least`, repeated and misspelled keys, odd names, and
  files that were empty, cut short, doubled, swapped, linked or not UTF-8. Also the program piped into
  itself, and a full disk for its output. All were answered as README.md says.
- Large rounds of several shapes, and the gaps that README.md and NOTES.md name.

### Bugs
This script writes the input for both. Run `tmp/main collection.json round.json` after it.

```python
import json, sys
requests, specimens, count = map(int, sys.argv[1:])
ids = [f"s{i}" for i in range(specimens)]
json.dump({"treatments": [], "leftovers": [], "specimens": [
    {"id": id, "remaining_mg": 10**6 if at < 5 else 1000, "reserve_mg": 700, "cut_waste_mg": 5,
     "treatments": []} for at, id in enumerate(ids)]}, open("collection.json", "w"))
mass = lambda at: 400 if count > 1 and at % 2 == 0 else 30
json.dump({"name": "n", "requests": [
    {"id": f"q{at}", "researcher": "R", "rank": at + 1, "accepts": ids, "count": count,
     "needs_mg": mass(at), "consumes_mg": mass(at), "applies": [], "spoiled_by": []}
    for at in range(requests)]}, open("round.json", "w"))
```

**1. An ordinary request that accepts thousands of specimens takes gigabytes, and a round of them
takes minutes.** A study that can use any sheet of a large plant family has to list them all.
- Input: the arguments `1 10000 1`, which give one request for one 30 mg piece of any of 10,000
  specimens, in 1 MB of JSON. Also `1 20000 1` and `100 5000 1`.
- Right answer: the plan in a second or a few, in memory near the size of the input. README.md says
  that there are no size limits, and that the time grows in step with the specimens that each request
  accepts. It warns of gigabytes only for a series, by its `count`, which is 1 here.
- What it did: each doubling of the list made the memory, and about the time, four times as large.

  | Requests | Each accepts | Time | Memory |
  |-|-|-|-|
  | 1 | 10,000 | 3 s | 4 GB |
  | 1 | 20,000 | stopped by hand | over 14 GB |
  | 100 | 2,500 | 23 s | 0.3 GB |
  | 100 | 5,000 | 85 s | 1.1 GB |

**2. 200 series of 10 specimens, half of them withdrawn, take minutes if each has a wide choice.**
- Input: the arguments `200 1000 10`. Each series accepts the same 1,000 specimens. Half want 400 mg
  of each, which only five specimens can spare, so those 100 are withdrawn.
- Right answer: the plan in seconds. The series ticket (8d92e87) asks that of "200 series of 10
  specimens, half of them withdrawn". README.md does say that the time grows with the specimens that
  each accepts, so this is the lesser bug.
- What it did: about 140 s, and 45 s with 500 specimens. It granted 100 and withdrew 100, as it should.

### For the owner to decide
Each of these is documented, and each was seen. In all of them a request uses up what it needs.

1. **A cut can lose its whole margin with no warning, even to a worse rank.** A specimen has 170 mg, a
   reserve of 100 mg and 5 mg of waste, and the margin is 10 percent. Rank 1 needs 30 mg, and alone is
   cut 33 mg. Add a rank 9 that needs 35 mg, and they share a cut of 65 mg, with no margin at all. The
   plan prints it like any other, so a curator who has stopped adding margins by hand gets the short
   piece that the ticket was meant to prevent. This is the open question in NOTES.md.
2. **A withdrawn series can be refused though the final plan has room for all of it.** With no waste,
   specimens a, b, c and d can spare 0, 20, 20 and 10 mg, and every piece is 10 mg. By rank, r1 wants
   b, r2 two of c, a, d and b, r3 two of c, d and a, and r4 both a and b. r3 is refused, and told that
   "specimen d can spare 0 mg" and that it can't share sample n/3. The printed plan has no n/3, leaves
   d uncut, and leaves c with 10 mg to spare. Nothing in it says that those reasons are about another
   plan, so the researcher would be told something untrue.
3. **A worse rank's request can cost a better one its grant.** Specimens a and b can spare 10 mg each,
   and c nothing. Rank 1 wants 10 mg of a or b, and rank 2 of b or c, and both are granted. Add a
   rank 3 that wants a, and it's granted while rank 2 is refused. The owner has kept steering before.
4. **A specimen is cut where two moves would have saved it.** Specimens a, b and c have leftovers of
   10, 11 and 12 mg. Ranks 1, 2 and 3 want 10 mg of a or b, b or c, and a or d. Specimen a is cut for
   rank 3, and c's leftover lies unused. The owner set the limit of one move.
5. **Two treatments that print alike still count as two.** The collection declares "gold coat" both
   with a plain space and with a no-break space, as text pasted from a document may have. A specimen
   that's had one is cut for a study that the other spoils. A soft hyphen inside "glue" does the same.
