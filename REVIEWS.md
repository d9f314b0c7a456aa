# Reviews

These are records of earlier versions. Their three bugs and gaps 1 and 6 have since been fixed, and
README.md gives the other gaps as limits.

## 2027-01-08, of b56475d

Two bugs, both of time or memory. No wrong plan, lost milligram or panic was found.

### What was tried
- 85,000 random rounds against a separate model, written from NOTES.md and the code, that tries every
  order of the studies on a piece. They had ties, moves, series, withdrawals, margins and masses near
  2^63, and most came in runs of three, each from the last one's `--print after`. Every grant, label,
  mass, reason and record agreed, and every handover order was safe.
- Odd values of `margin_percent`, `count` and `at_least`, repeated and misspelled keys, odd names, and
  files that were empty, cut short, doubled, swapped, linked or not UTF-8. Also the program piped into
  itself, and a full disk for its output. All were answered as README.md says.
- Large rounds of several shapes, and the gaps that README.md and NOTES.md name.

### Bugs
This script writes the input for both. Run `tmp/main collection.json round.json` after it.

```python
import json, sys
requests, specimens, count = map(int, sys.argv[1:])
ids = [f"s{i}" for i in range(specimens)]
json.dump({"treatments": [], "leftovers": [], "specimens": [
    {"id": id, "remaining_mg": 10**6 if at < 5 else 1000, "reserve_mg": 700, "cut_waste_mg": 5,
     "treatments": []} for at, id in enumerate(ids)]}, open("collection.json", "w"))
mass = lambda at: 400 if count > 1 and at % 2 == 0 else 30
json.dump({"name": "n", "requests": [
    {"id": f"q{at}", "researcher": "R", "rank": at + 1, "accepts": ids, "count": count,
     "needs_mg": mass(at), "consumes_mg": mass(at), "applies": [], "spoiled_by": []}
    for at in range(requests)]}, open("round.json", "w"))
```

**1. An ordinary request that accepts thousands of specimens takes gigabytes, and a round of them
takes minutes.** A study that can use any sheet of a large plant family has to list them all.
- Input: the arguments `1 10000 1`, which give one request for one 30 mg piece of any of 10,000
  specimens, in 1 MB of JSON. Also `1 20000 1` and `100 5000 1`.
- Right answer: the plan in a second or a few, in memory near the size of the input. README.md says
  that there are no size limits, and that the time grows in step with the specimens that each request
  accepts. It warns of gigabytes only for a series, by its `count`, which is 1 here.
- What it did: each doubling of the list made the memory, and about the time, four times as large.

  | Requests | Each accepts | Time | Memory |
  |-|-|-|-|
  | 1 | 10,000 | 3 s | 4 GB |
  | 1 | 20,000 | stopped by hand | over 14 GB |
  | 100 | 2,500 | 23 s | 0.3 GB |
  | 100 | 5,000 | 85 s | 1.1 GB |

**2. 200 series of 10 specimens, half of them withdrawn, take minutes if each has a wide choice.**
- Input: the arguments `200 1000 10`. Each series accepts the same 1,000 specimens. Half want 400 mg
  of each, which only five specimens can spare, so those 100 are withdrawn.
- Right answer: the plan in seconds. The series ticket (8d92e87) asks that of "200 series of 10
  specimens, half of them withdrawn". README.md does say that the time grows with the specimens that
  each accepts, so this is the lesser bug.
- What it did: about 140 s, and 45 s with 500 specimens. It granted 100 and withdrew 100, as it should.

### For the owner to decide
Each of these is documented, and each was seen. In all of them a request uses up what it needs.

1. **A cut can lose its whole margin with no warning, even to a worse rank.** A specimen has 170 mg, a
   reserve of 100 mg and 5 mg of waste, and the margin is 10 percent. Rank 1 needs 30 mg, and alone is
   cut 33 mg. Add a rank 9 that needs 35 mg, and they share a cut of 65 mg, with no margin at all. The
   plan prints it like any other, so a curator who has stopped adding margins by hand gets the short
   piece that the ticket was meant to prevent. This is the open question in NOTES.md.
2. **A withdrawn series can be refused though the final plan has room for all of it.** With no waste,
   specimens a, b, c and d can spare 0, 20, 20 and 10 mg, and every piece is 10 mg. By rank, r1 wants
   b, r2 two of c, a, d and b, r3 two of c, d and a, and r4 both a and b. r3 is refused, and told that
   "specimen d can spare 0 mg" and that it can't share sample n/3. The printed plan has no n/3, leaves
   d uncut, and leaves c with 10 mg to spare. Nothing in it says that those reasons are about another
   plan, so the researcher would be told something untrue.
3. **A worse rank's request can cost a better one its grant.** Specimens a and b can spare 10 mg each,
   and c nothing. Rank 1 wants 10 mg of a or b, and rank 2 of b or c, and both are granted. Add a
   rank 3 that wants a, and it's granted while rank 2 is refused. The owner has kept steering before.
4. **A specimen is cut where two moves would have saved it.** Specimens a, b and c have leftovers of
   10, 11 and 12 mg. Ranks 1, 2 and 3 want 10 mg of a or b, b or c, and a or d. Specimen a is cut for
   rank 3, and c's leftover lies unused. The owner set the limit of one move.
5. **Two treatments that print alike still count as two.** The collection declares "gold coat" both
   with a plain space and with a no-break space, as text pasted from a document may have. A specimen
   that's had one is cut for a study that the other spoils. A soft hyphen inside "glue" does the same.

## 2027-01-08, a second review, of 0158c0d

One new bug, of time. No wrong plan, lost milligram or panic was found. The code is as it was for the
review above, so that one's bugs and gaps stand too.

### What was tried
- 20,000 random rounds of up to 60 requests, judged by the tickets and not by a model. Those with no
  series got the plan that 5f7ef49 gives, from before series, and the others the plan of 5616bf6, from
  before margins. Six large rounds were about as fast as in those builds, or faster.
- In the 10,000 of those that could have series, deleting the withdrawn ones (13,530 in all) changed
  nothing else in the plan. Nor did shuffling the specimens, adding an unused one, huge ranks, or
  doubled `accepts` and `spoiled_by`. With a margin, the text and the JSON gave the same masses.
- The library, copied into a new project and called by README.md's example.
- 5,579 pairs of spellings of one treatment, all rejected, and 142,038 different treatments, all
  accepted. Also names in several scripts, odd arguments, a closed output, a byte-order mark, CRLF,
  UTF-16, deep nesting, nulls, and masses with a point or an exponent.
- The time of 240 random rounds of 1,000 requests or 200 series, with treatments and harmless tests.
  The slowest, of series, took 22 s. Then rounds built to make the search for a move fail slowly.

### Bug
**1,000 requests that compete for a crowded leftover can take minutes, when no move helps.** This
script writes the input. Run `tmp/main collection.json round.json` after it.

```python
import json, sys
shape, half, extra = sys.argv[1], int(sys.argv[2]) // 2, int(sys.argv[3])
others = [f"s{i}" for i in range(extra)]
if shape == "large":
    chip, groups = 1000, [(half, "tooth", 1, 1), (half, "skull", 990, 10)]
else:
    chip, groups = 10 * half + 95, [(half, "tooth", 100, 10), (half - 1, "skull", 120, 30)]
    if shape == "tiny": groups.insert(0, (1, "skull", 1, 1))
json.dump({"treatments": [], "specimens": [
    {"id": id, "remaining_mg": 100, "reserve_mg": 100, "cut_waste_mg": 5, "treatments": []}
    for id in ["bone", "tooth", "skull"] + others], "leftovers": [
    {"id": "chip", "specimen": "bone", "mass_mg": chip, "treatments": []},
    {"id": "root", "specimen": "tooth", "mass_mg": 2 * chip, "treatments": []}]},
    open("collection.json", "w"))
json.dump({"name": "n", "requests": [
    {"id": f"q{rank}-{at}", "researcher": "R", "rank": rank, "accepts": ["bone", second] + others,
     "needs_mg": needs, "consumes_mg": consumes, "applies": [], "spoiled_by": []}
    for rank, (size, second, needs, consumes) in enumerate(groups, 1) for at in range(size)]},
    open("round.json", "w"))
```

- Input: the arguments `tiny 1000 18`. There are two leftovers, nothing can be cut, and each request
  accepts 20 specimens. One study uses up 1 mg of the bone chip. Then 500 need 100 mg and consume
  10 mg, which fills the chip, though they could use the tooth root. The last 499 need 120 mg and
  consume 30 mg, and can't use the root. No single move makes room for one of those.
- Right answer: the plan in seconds. README.md gives about 1 s both for 1,000 studies on a single piece
  and for 1,000 requests that compete for leftovers with moves. The ticket on moves (fb1340b) asks for
  seconds, though of 500 leftovers, and test/moves.sh says so of crowded pieces too.
- What it did: the right plan, after 142 s. Without the 1 mg study it takes 0.2 s. The shape `large`
  is slow too, where 500 studies of 1 mg are followed by 500 that need nearly the whole chip.

  | Arguments | Time |
  |-|-|
  | `plain 1000 18`, without the 1 mg study | 0.2 s |
  | `tiny 1000 0` | 26 s |
  | `tiny 500 18` | 15 s |
  | `tiny 1000 18` | 142 s |
  | `large 500 0` | 6 s |
  | `large 1000 0` | 69 s |

  It takes hundreds of studies on one piece, and no random round was this slow, so few museums would
  meet it.

### For the owner to decide
Each was seen, and the rules as they're written allow it. The numbers go on from the list above.

6. **A request that can never be granted can cost a better rank its grant.** Take gap 3, but let rank 3
   need 5,000 mg of a, and consume 1 mg. Rank 1 still steers away from a, which can spare 10 mg, and
   uses up b. Ranks 2 and 3 are both refused, and a is left uncut, so nobody gains. A mistyped
   `needs_mg` would do it.
7. **A harmless test is refused where the other choice would have served everyone.** Specimens a and b
   can spare 60 and 50 mg, with 5 mg of waste. Rank 1 uses up 30 mg of either, and X-rays spoil it.
   Rank 2 is a CT scan of 30 mg of a alone. Rank 1 is cut from a, the scan is refused, and b is left
   uncut. NOTES.md says that steering overlooks harmless tests. It overlooks waste as well, so a
   destructive study that needs a cut of its own can be refused in the same way.
8. **A tiny study can spoil a large leftover for good.** Rank 1 needs 2 mg to coat with gold, and is
   sent the whole of a clean 900 mg leftover. Rank 2 needs 100 mg without gold, and is refused, as the
   specimen can spare only 50 mg. A 2 mg cut would have served both, but leftovers come first and are
   never split.
9. **A new sample can be given a specimen's id.** Specimens n/1 and n/2 are numbered as accessions
   often are, by a year and a slash, and the round is named n. The plan says "Sample n/1, newly cut
   from n/2", and the records after it have both a specimen n/1 and a leftover n/1 of another specimen.
   The program keeps them apart, but a person reading a label might not. Only leftovers' ids are checked
   against the round's name.
