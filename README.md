# Specimen sampling requests

Some research uses up part of a museum specimen, such as a sliver of bone or a piece of leaf. This
program helps a curator to share that material among researchers, and to keep some for the future.
You give it the museum's records and a round of ranked requests. It tells you what to cut, who gets
each piece and in what order, and why any request is refused.

It never cuts into a specimen's protected reserve, never sends a study a piece that's spoiled for
it, and uses a suitable leftover before it makes a new cut. It's a library, with a small command
that drives it.

## Planning a round

The command reads two JSON files. The first is the collection, which lists the specimens and the
pieces that are left over from earlier sampling. This is demo/collection.json:

```json
{
  "treatments": ["x-ray", "glue", "mercury", "gold coat"],
  "specimens": [
    {"id": "auk-femur", "remaining_mg": 5200, "reserve_mg": 5000, "cut_waste_mg": 15, "treatments": []},
    {"id": "auk-skull", "remaining_mg": 9400, "reserve_mg": 9000, "cut_waste_mg": 25, "treatments": ["glue"]},
    {"id": "olive-leaf", "remaining_mg": 310, "reserve_mg": 300, "cut_waste_mg": 1, "treatments": ["mercury"]}
  ],
  "leftovers": [
    {"id": "2019/4", "specimen": "auk-femur", "mass_mg": 30, "treatments": ["x-ray"]}
  ],
  "past_rounds": ["2019"]
}
```

The second is the round. demo/round.json is named 2027 and has six requests, of which this is the
first:

```json
{"id": "genome", "researcher": "Okafor", "rank": 1, "accepts": ["auk-femur", "auk-skull"],
 "needs_mg": 50, "consumes_mg": 50, "applies": [], "spoiled_by": ["x-ray", "glue"]}
```

From the project's top folder, build the command and run it on those two files:

    stet build
    tmp/main demo/collection.json demo/round.json

It prints this plan. To get the same plan as JSON, add `--print json`.

    CUTTING INSTRUCTIONS
    auk-femur: 5200 mg before, 5035 mg after, 5000 mg reserved
      - cut 150 mg as sample 2027/1, with 15 mg of waste
    olive-leaf: 310 mg before, 303 mg after, 300 mg reserved
      - cut 6 mg as sample 2027/2, with 1 mg of waste

    HANDOVER ORDERS
    Sample 2019/4, left over from auk-femur
      1. isotopes (Moreau) receives 30 mg and returns 18 mg
    Sample 2027/1, newly cut from auk-femur
      1. microscopy (Tanaka) receives 150 mg and passes on 150 mg
      2. genome (Okafor) receives 150 mg and passes on 100 mg
      3. radiocarbon (Lindqvist) receives 100 mg and uses it up
    Sample 2027/2, newly cut from olive-leaf
      1. stomata (Silva) receives 6 mg, applies gold coat, and returns 6 mg

    REFUSALS
    proteins (Haddad)
      - leftover 2019/4 weighs 30 mg, but 60 mg is needed
      - sharing sample 2027/1 would take 60 mg more, but its specimen can spare 35 mg
      - a new cut would take 60 mg and 15 mg of waste, but specimen auk-femur can spare 35 mg
      - specimen auk-skull is spoiled for this study by glue

## Saving the records for the next round

The command changes no file. With `--print after`, it prints the collection as it will be once the
plan is carried out. Save that under a new name, since the shell would empty the old file before the
command could read it:

    tmp/main demo/collection.json demo/round.json --print after > tmp/after-2027.json

In the new file, the femur weighs 5035 mg and the leaf 303 mg. Leftover 2019/4 is down to 18 mg, and
the gold-coated piece of leaf is a new leftover. The round is added to `past_rounds`, as it would be
even if nothing was granted, so that it can't be carried out twice.

The next round starts from that file. demo/next_round.json asks for 15 mg of the femur:

    tmp/main tmp/after-2027.json demo/next_round.json

The leftover is enough for that, so nothing is cut:

    CUTTING INSTRUCTIONS
    None.

    HANDOVER ORDERS
    Sample 2019/4, left over from auk-femur
      1. collagen (Haddad) receives 18 mg and returns 3 mg

    REFUSALS
    None.

## The records

The files in demo/ show every field but `count`, `at_least` and `margin_percent`. Those three and
`past_rounds` may be left out. The others are required, and masses are whole milligrams.

| Field | Meaning |
|-|-|
| the collection's `treatments` | Every treatment that any record may name, so that a misspelling is caught |
| a specimen's or leftover's `treatments` | Those that it has already had |
| `reserve_mg` | No cut may take `remaining_mg` below this |
| `cut_waste_mg` | What each cut loses, on top of the piece itself |
| `past_rounds` | The names of the rounds that have been carried out. None, if it's left out |
| the round's `name` | The start of each new sample's label. One that's in `past_rounds` is rejected |
| the round's `margin_percent` | How much heavier each new cut is made. A whole number from 0, the default, to 100 |
| `rank` | 1 is served first |
| `accepts` | The specimens that will do |
| `count` | How many different specimens it wants, one piece of each. From 1, the default, to all that it accepts |
| `at_least` | The fewest that are worth having. From 1 to `count`, which is the default |
| `needs_mg` | The least that the piece may weigh when it arrives |
| `consumes_mg` | How much doesn't come back. A test that consumes nothing is called harmless |
| `applies` | The treatments that the study leaves on the whole piece |
| `spoiled_by` | The treatments that make a piece useless to the study |

Names are compared exactly. So that a slip can't hide a treatment, two declared treatments that
differ only in letter case, in how an accent is encoded, or in both, are a mistake. The very same
spelling twice is accepted.

The command exits with 1 for a mistake in the records, 2 for a wrong argument or an unreadable file,
and 3 if output was lost. A closed pipe, as after `| head`, ends it quietly with 141. A refusal
isn't an error.

## How a round is decided

Requests take their turns by rank. First they're all offered the leftovers, and then those that
still need material are offered new cuts. Compatible studies share one piece, each passing it on to
the next. Harmless tests go first, and no study follows a treatment that would spoil the piece for
it.

A request that has a choice steers away from material that later ones depend on. If no leftover can
serve a request at its turn, it still gets one where moving a single study from there to another
leftover makes room. NOTES.md says which piece is preferred and which study moves.

### Series

A request with a `count` above 1 is a series, and its masses and treatments apply to each piece. If
any is granted, the plan has one more section, with reasons under a series that's short:

    SERIES
    diet (Moreau) gets 2 of 3 specimens: b, a
      - a new cut would take 30 mg and 5 mg of waste, but specimen d can spare 20 mg
      - specimen c is spoiled for this study by glue

The JSON plan always has the list `series`. A series that gets some pieces, but fewer than
`at_least`, is withdrawn and refused, and the round is planned afresh without it. Its first reason
names the specimens that it could have had.

### Margins

A round is decided without its margin. Each new cut is then made heavier by `margin_percent` of its
mass, rounded up, so at 10 percent 30 mg becomes 33 mg, and 6 mg becomes 7 mg. A shared cut gets one
margin, and waste and leftovers get none. No study consumes any more, so the margin comes back as a
leftover. The figures in reasons leave margins out.

**A margin never comes out of a reserve.** If a specimen can't spare all its margins, its cuts take
what it can spare in the order of their labels, which go by rank, and some get less or none. They're
still made, and the plan points them out:

      - cut 65 mg as sample y/1, with 5 mg of waste, margin trimmed from 7 mg to 0 mg

In the JSON plan every cut has `margin_mg`, which it got, and `full_margin_mg`, which the percentage
called for. Both are 0 in a round without a margin.

## Limits

A plan isn't always the one that grants the most requests or makes the fewest cuts.

- Only one study is moved for each piece that a request gets, though a study may move again for a
  later one. Nobody is moved to or from a new cut.
- Steering for a worse rank can cost a better one its grant, because it overlooks requests that have
  a choice themselves. Rank 1 may leave a specimen for rank 3, and so use up the one that rank 2
  would have had.
- Steering also overlooks harmless tests, and the waste of a waiting request's own cut. Such a
  request can be refused where an earlier one's other choice would have served both.
- A series that alone would get some pieces, but too few, is still steered for on each specimen that
  could serve it. So it can sway the others, though it could never be granted.
- A leftover is used before any cut, and is never split. So a 2 mg study can spoil a 900 mg leftover
  for everyone after it, where a 2 mg cut would have served.
- A withdrawn series isn't tried again. The final plan may give its pieces to worse ranks, and after
  further withdrawals may even have room for all of it.
- A cut can lose its whole margin, even to a worse rank's need for the material.

Some things in a plan or in the records could mislead a reader.

- A withdrawn series' reasons are about the plan that it was withdrawn from. A new sample that they
  name may be another piece in the final plan, or none.
- If sharing a cut would take over 9223372036854775807 mg more, its reason gives just that number.
- A new sample's label is only checked against leftovers' ids, so it can be a specimen's id too. The
  program keeps them apart, but a reader might not.
- Treatments that only look alike count as different ones. A Cyrillic letter for a Latin one, or a
  no-break space for a plain one, isn't caught.

### Size and speed

There are no size limits, but the time grows faster than the round does.

| Round | Takes about | Grows with |
|-|-|-|
| 10,000 requests on 100,000 specimens, each accepting up to 20 | under 1 s | the square of the specimens that are cut |
| The same, with 100,000 leftovers | 6 s | the requests times the leftovers |
| 100 requests, each accepting the same 5,000 | under 1 s | the requests times the specimens that each accepts |
| One series of 10,000 specimens | under 1 s | the square of its `count` |
| 200 series of any 10 of 1,000 specimens, half of them withdrawn | 2 to 6 s | the round's own time, for each withdrawal |
| The same, of 100 specimens, and competing for 500 leftovers | 3 s | the same |
| 1,000 requests that could each use any of 1,000 leftovers | under 1 s | up to the cube of that number |
| 1,000 requests competing for 500 leftovers, with moves | under 1 s | the cube of the requests |
| The same, each accepting 5,000 specimens | 8 s | that, times the specimens that each accepts |
| 1,000 studies on a single piece | under 1 s | the cube of that number |
| 1,000 requests competing for one leftover that 500 share | 1 to 5 s | the cube of the requests |

**One shape is still slow.** Hundreds of studies share a leftover, and their treatments force them
into many stages, against the order that their masses would favor. Hundreds more requests then fail
to get it, each only after a move has almost made room. With 1,000 requests that takes about 15 s
for 5 stages and 40 s for 20. It grows with the stages, and with the cube of the requests.

Memory grows with the input and the plan. A refusal has a reason for each specimen that the request
accepts, so a million reasons take about 400 MB.

## Using the library

The library is the folder src/sampling/, which does no input or output. It isn't a package that
`stet add` takes, so another project copies the folder. A file beside it can then do this:

```stet
import ./sampling/collection { Collection }
import ./sampling/plan { Plan, collection_after }
import ./sampling/round { Round }

// Both calls fail with a `Mistake` for records that disagree, such as an unknown specimen.
pub fn run_round(collection: Collection, round: Round) -> Collection {
  for order in Plan(collection, round).handovers {
    Console.print("Send {order.sample} to {order.steps[0].researcher}")
  }

  collection_after(collection, round)
}
```

Code that builds a `Request` itself writes `accepts: Frozen.of(ids)`, so that a long list is never
copied.

## What's proved, and what's only tested

Stet's compiler proves a claim for every input, where a test tries only some. `stet prove` checks
the claims, and `stet test --scripts` runs the tests.

### What's proved

It's proved that `Plan.new` and `collection_after` accept records exactly when all of these hold:

- No two specimens have the same id, and nor do two leftovers or two requests.
- Every specimen and treatment that's named is in the collection, and no treatment is declared in
  two spellings.
- The round isn't a past one, and no leftover's id begins with the round's name and a slash.

Of the plan that `Plan.new` returns, judged by the curator's own records, it's proved that:

- All the cutting instructions together take nothing from a specimen's reserve, waste and margins
  included. A specimen gets one instruction at most, and its figures agree with the records.
- Each piece that's handed over is a recorded leftover or a new cut, with that one's specimen and
  mass, and has just one handover order. Each cut is listed once, has a label that no leftover has,
  and is handed over.
- No study gets a piece after a treatment that spoils it for that study, whether the treatment was
  on the specimen, on the leftover or from an earlier study.
- On each piece, the round's harmless tests come before its destructive ones.
- Each study gets a specimen that it accepts, and at least the mass that it needs. Its step has the
  right researcher, masses and treatments.
- Each request gets from `at_least` to `count` pieces, never two of one specimen, or else is refused
  once and is in no handover order. So nothing is cut, lent or treated for a refused request.
- Leftovers come first. No request is cut for, refused or left short if a leftover could serve it
  beside the equal and better ranks that have that leftover. A series isn't owed a second leftover
  of one specimen.
- No request is refused or left short while a suitable specimen could spare it a new cut, or a share
  of an enlarged one. What's cut for worse ranks, or for margins, counts as spare. A series isn't
  owed a second piece of one specimen.
- Without a margin, no cut is heavier than its studies need, whatever order they might go in.
- A margin changes no grant, refusal or reason. The same pieces go to the same studies in the same
  order, under the same labels.
- A margin adds just its percentage to each new cut, rounded up, and nothing to a leftover. A cut
  gets less, or none, only if its specimen ends exactly at its reserve. That specimen's later cuts
  then get none.
- Each cut's `margin_mg` is just what the margin added to it, and its `full_margin_mg` is the whole
  percentage. That the printed text marks just the cuts where they differ is only tested.

**A withdrawn series is left out of the two rules on when a request may be refused.** The final plan
may have room for all of it. Those rules are proved for it only in the earlier plan that it was
withdrawn from, which is never printed. That it really had too few specimens there is only tested.

Of the collection that `collection_after` returns, it's proved that:

- Each specimen is lighter by exactly what the plan cuts and wastes, margins included, and is
  otherwise unchanged.
- Its leftovers are just the old and new pieces that aren't used up. Each is lighter by what its
  studies consume, and has just the treatments that it began with and those that they apply.
- It has no mistakes, so the next round can start from it.
- Its past rounds are the old ones and then this one, which can't be planned on it again.

All of these hold however studies were moved. It's also proved that a move costs no study its
leftover.

### Where the proofs stop

- They cover calls that return. Overflow is checked at run time, as are the limits on a single name,
  mass or request. That valid records never cause a panic is only tested, and nothing is proved of
  time or memory.
- The plan isn't proved to be the best one. The rules on leftovers and refusals take the pieces that
  equal and better ranks got as given, though other choices might have saved a cut or a refusal. A
  worse rank's request can sway those choices, and so cost a better rank its grant.

### What's only tested

These are only tested, by examples or against a slow model of a whole round:

- That a move is found whenever one will do, and which study moves where.
- Which series is withdrawn first, and that the rest are then planned as if it had never asked.
- Which piece or specimen is preferred, who wins between equal ranks, and that studies share a cut
  even when there's material for one each.
- That a request that could get no piece, even alone in its round, changes nothing for the others.
- That labels go by rank, and so that better ranks get scarce margins first.
- That the reasons for refusals and short series are true, the order of the refusals, and the list
  of granted series.
- Which mistake is reported, what counts as a name, and which names spell one treatment.
- How JSON is read, how the plan is printed as text and as JSON, and the exit codes.

## Finding your way in the code

src/main.stet is the command, and src/report.stet words the plan. The rest is in src/sampling/.

| Files | What they do |
|-|-|
| collection, round | They define the records, and find their mistakes. |
| plan | It's the entry point, and has the main claims. |
| allocation, draft | They decide a round, and draft it afresh after each withdrawal. A draft's claims cover the series that's withdrawn from it. |
| leftovers, moves, findings | They lend the leftovers, and move studies between them. |
| cuts | It keeps the account that guards the reserves. |
| offers, margins | They choose the new cuts, and then add their margins. |
| preferences, waiting, need | They say which piece a request prefers, who is waiting for it, and what each request has so far. |
| sample, chain, jam | They put the studies on one piece in order, or say whether there is an order. |
| reasons | It explains a refusal. |
| `_rules` and `_proofs` files | They define the claims' terms, and hold the lemmas. |

model.tests and curator.tests hold the slow model, and `carry_out` in plan.tests follows a plan as a
technician would. Like the claims' terms, they're written apart from the code that they check, so
that one slip can't change both. The scripts in test/ run the built command, mostly to time large
rounds.
