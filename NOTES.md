# Notes

## Open questions
- **What makes a test harmless?** Here, that it consumes no mass. It may still apply a treatment, as
  a CT scan applies X-rays. If that would spoil a destructive study, the two get separate samples,
  since a harmless test never goes second.
- **Has a leftover had its specimen's treatments?** The records have no dates, so it's assumed that
  it has. That can refuse a leftover that was cut before the specimen was treated, but never hands
  out a spoiled one.
- **What about a specimen that's already below its reserve?** It's accepted and never cut. Its
  leftovers can still be used, as they count toward neither its remaining mass nor its reserve.

## Rules that must always hold
1. No cut takes a specimen below its protected reserve, in whole milligrams with waste included.
2. A sample never goes to a study after a treatment that spoils it for that study.
3. Nothing is cut for a study that a leftover could have served.
4. On any one piece, harmless tests come before destructive ones.
5. A study gets a specimen that it accepts, and at least the mass that it needs.
6. Every request is either granted once or refused, and it isn't refused while there's material
   for it.
