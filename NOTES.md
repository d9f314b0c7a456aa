# Notes

## Open questions
- Does rule 15 cover a series that, alone in its round, would get some pieces but fewer than
  `at_least`? It's taken not to, since the ticket judges a series "specimen by specimen" and keeps
  other steering. So room is still left for it on each specimen that could serve it, and it can sway
  the others if it's then crowded out of them all, or if another series is withdrawn before it.

## Rules that must always hold
1. No cut takes a specimen below its protected reserve, in whole milligrams with waste and margins
   included.
2. A sample never goes to a study after a treatment that spoils it for that study.
3. Nothing is cut for a study that a suitable leftover could serve. For a series, that's a leftover
   of any specimen that it has no leftover of.
4. On any one piece, harmless tests come before destructive ones.
5. A study gets a specimen that it accepts, and at least the mass that it needs.
6. Every request is either granted or refused. It isn't refused, or left short of its `count`, while
   there's material for it, with the better ranks left on the pieces that they end up with.
7. No request is refused, is left short or misses a leftover for lack of material that goes to a
   worse rank. This rule and rule 6 judge a withdrawn series by the plan that it was withdrawn from.
8. No round can be planned on the collection that it produced.
9. Moving a study never costs it its leftover, or sends any study a piece that's spoiled for it or
   too light.
10. A request gets nothing, or from `at_least` to `count` pieces, and never two of one specimen.
11. Nothing is cut, lent or treated for a refused request.
12. A margin never changes who is granted or refused, or which piece a study gets.
13. The records after a round account for every milligram of its margins.
14. A cut is marked as trimmed exactly when it has less than its whole margin.
15. A request that could get no piece, even alone in its round, changes nothing for the others.

## Other rules
- Requests of equal rank are served in the order that they're listed in.
- A series takes leftovers one at a time at its turn among the leftovers, and the rest at its turn
  among the cuts. Each piece is chosen by the rules below, from the specimens that it has no piece
  of yet, with the same later requests waiting.
- A waiting request depends on a specimen if its `count` is all the different specimens that it
  accepts, that's one of them, and it has no piece of it. A lower `at_least` makes no difference.
- Among suitable leftovers, a request avoids one that would suit a waiting request that depends on
  its specimen. Then it takes the most treated, then the lightest, then the first listed.
- Of the leftovers that a move could free, a request chooses by those preferences. The study that
  moves is the worst-ranked that will do, and in a tie the one listed later. It chooses its new
  leftover by the same preferences, with the same requests waiting.
- A series' piece may move, even to another leftover of the same specimen, but never to a specimen
  of which it has another piece.
- A move won't do if an earlier request, left short of leftovers and with none of that specimen,
  could use the freed piece beside just those of its remaining studies that rank as well or better,
  not counting the newcomer.
- A study that moves is a newcomer on its new piece. Where the order makes no difference, it's
  handed the piece after those that were there, whatever its rank.
- Of the series that end with some pieces but too few, only the first by rank and listing is
  withdrawn before the round is planned afresh. One that gets no piece stays in the round, so others
  still steer for it, and it may be granted or withdrawn in the next plan.
- The reasons for a refusal or a short series are about the request's own turn. The studies that had
  a leftover then may have moved since.
- A series' specimens and reasons are in the order of `accepts`. Granted series, like refusals, are
  listed by rank and listing.
- `count` and `at_least` may be left out, but can't be null.
- Among cuts, a request avoids one that would leave too little for what's consumed by waiting
  requests that depend on the specimen. Then it takes the one that costs the least material, then
  an enlarged cut over a new one, then the specimen with the most to spare, then its first listed.
  A cut that can be joined without growing is never avoided.
- No room is left for a request that the specimen is spoiled for, whose `needs_mg` and one cut's waste
  are more than the specimen could spare before the round, or that consumes more than those ahead of
  it would leave anyway. Nor is it counted against those behind it. A series is judged specimen by
  specimen.
- If a request would avoid every leftover, or every cut, each is judged by the first waiting request
  that it harms, and the one whose victim is furthest down the ranks is taken.
- Steering only guesses what others need. It overlooks harmless tests, and requests that have a
  choice themselves. So rank 1 may steer away from what rank 3 depends on, and use up what such a
  rank 2 would have had. The material goes to rank 1, so rule 7 holds.
- Margins come out of what a specimen can spare once all its cuts and their waste are counted. Its
  cuts take theirs in the order of their labels, and so of their best ranks. Each gets its whole
  margin, or else all that's left above the reserve.
- Studies that share a cut pay its waste once. Passing a piece on wastes nothing, so a study's own
  losses belong in its `consumes_mg`.
- A piece travels whole. Leftovers are neither split nor pooled.
- A study isn't spoiled by a treatment that it applies itself.
- A test is harmless if it consumes nothing. It may still apply a treatment, as a CT scan applies
  X-rays. If that would spoil a destructive study, the two get separate samples.
- "Harmless first" holds within a round. What a destructive study returns can go to a harmless test
  in a later one.
- A leftover has had its specimen's treatments, even if it was cut before they were applied.
- A specimen that's below its reserve is accepted, and never cut. Its leftovers can still be used,
  as they count toward neither its remaining mass nor its reserve.
- Names are compared exactly, and can't be blank, padded or hold control characters. An invisible
  character counts as padding, unless it's part of the last letter, as a joiner is.
- Letter case follows Unicode's default rules, so "ß" and "SS" spell one treatment, and Turkish "ı"
  and "I" spell two.
- Ids are unique among specimens, among leftovers and among requests.
- Any mistake in the records stops the whole round, as skipping one request could give its material
  to a worse rank.
- A round is rejected if a leftover's id begins with the round's name and a slash, since a new label
  could repeat it. That's so even if the rest of the id isn't a number. A round that's in
  `past_rounds` is told that instead.
