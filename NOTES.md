# Notes

## Rules that must always hold
1. No cut takes a specimen below its protected reserve, in whole milligrams with waste and margins
   included.
2. A sample never goes to a study after a treatment that spoils it for that study.
3. Nothing is cut for a study that a suitable leftover could serve. For a series, that's a leftover
   of any specimen that it has no leftover of.
4. On any one piece, a round's harmless tests come before its destructive ones.
5. A study gets a specimen that it accepts, and at least the mass that it needs.
6. Every request is either granted or refused. It isn't refused, or left short of its `count`, while
   there's material for it, with the better ranks left on the pieces that they end up with.
7. No request is refused, is left short or misses a leftover for lack of material that goes to a
   worse rank. This rule and rule 6 judge a withdrawn series by the plan that it was withdrawn from.
8. No round can be planned on the collection that it produced.
9. Moving a study never costs it its leftover, and rules 2 and 5 hold after every move.
10. A request gets nothing, or from `at_least` to `count` pieces, and never two of one specimen.
11. Nothing is cut, lent or treated for a refused request.
12. A margin never changes who is granted or refused, or which piece a study gets.
13. The records after a round account for every milligram of its margins.
14. A cut is marked as trimmed exactly when it has less than its whole margin.
15. A request that could get no piece at all, even alone in its round, changes nothing for the
    others.

## Other rules

### Choosing a piece
- Requests of equal rank take their turns in the order that they're listed in. A series chooses its
  pieces one at a time, each from the specimens that it has no piece of yet, and with the same
  later requests waiting.
- A request steers by the waiting requests that depend on a specimen. One does if its `count` is all
  the different specimens that it accepts, whatever its `at_least`, and it has no piece of that one.
  If every choice would harm such a request, each is judged by the first that it harms, and the one
  whose victim is furthest down the ranks is taken.
- Among suitable leftovers, a request avoids one that would suit a dependent. Then it takes the most
  treated, then the lightest, then the first listed.
- Among cuts, a request avoids one that would leave too little for what the dependents consume, so a
  cut that it can join without enlarging is never avoided. Then it takes the one that costs the
  least material, then an enlarged cut over a new one, then the specimen with the most to spare,
  then its first listed. A dependent isn't counted on a specimen that's spoiled for it, that
  couldn't spare its `needs_mg` and one cut's waste before the round, or on which those ahead of it
  leave less than it consumes anyway.

### Moves
- A request chooses among the leftovers that a move could free, and the study that moves chooses its
  new one, by the preferences above and with the same requests waiting. That study is the
  worst-ranked that will do, and in a tie the one listed later. Where the order makes no difference,
  it's handed its new piece after those that were there, whatever its rank.
- A series' piece may move, even to another leftover of the same specimen, but never to a specimen
  of which it has another piece.
- A move won't do if an earlier request, left short of leftovers and with none of that specimen,
  could use the freed piece beside just those of its remaining studies that rank as well or better,
  not counting the newcomer.

### Series and reasons
- Of the series that end with some pieces but too few, only the first by rank and listing is
  withdrawn before the round is planned afresh. One that gets no piece stays in the round, so others
  still steer for it, and it may be granted or withdrawn in the next plan.
- The reasons for a refusal or a short series are about the request's own turn. The studies that had
  a leftover then may have moved since.
- A series' specimens and reasons are in the order of `accepts`. Granted series, like refusals, are
  listed by rank and listing.

### Pieces and treatments
- Studies that share a cut pay its waste once. Passing a piece on wastes nothing, so a study's own
  losses belong in its `consumes_mg`.
- A piece travels whole, and leftovers aren't pooled.
- A study isn't spoiled by a treatment that it applies itself.
- A harmless test may still apply a treatment, as a CT scan applies X-rays. If that would spoil a
  destructive study, the two get separate samples. What a destructive study returns can go to a
  harmless test in a later round.
- A leftover has had its specimen's treatments, even if it was cut before they were applied.
- A specimen that's below its reserve is accepted, and never cut. Its leftovers can still be used,
  as they count toward neither its remaining mass nor its reserve.

### Mistakes in the records
- Any mistake stops the whole round, as skipping one request could give its material to a worse
  rank.
- `count` and `at_least` can't be null.
- Names can't be blank, padded or hold control characters. An invisible character counts as padding,
  unless it's part of the last letter, as a joiner is.
- Letter case follows Unicode's default rules, so "ß" and "SS" spell one treatment, and Turkish "ı"
  and "I" spell two.
- A round that's in `past_rounds` is told that, even if a leftover's id also begins as its labels
  would.
