// Makes the cuts heavier by the round's margin, once everything else has been decided.
import ./collection { Milligrams }
import ./cuts { Cuts }
import ./margin_rules { are_grown_from, has_margin, has_no_more_room, serves_alike }
import ./round { Percent }

// Earlier cuts were made for better ranks, so they get their margins first.
pub fn add_margins(edit cuts: Cuts, percent: Percent) {
  proved require cuts.are_bare()
  claim cuts.adds_margins_to(old cuts, percent)
  claim if percent == 0 { identical(cuts, old cuts) }
  claim serves_alike(cuts.samples, old cuts.samples)
    and has_no_more_room(cuts.samples, old cuts.samples)

  if percent == 0 { return }
  for at in 0..cuts.samples.size {
    invariant are_grown_from(cuts.samples, old cuts.samples)
    invariant every later in at..cuts.samples.size {
      cuts.samples[later] == (old cuts.samples)[later]
    }

    invariant every done, cut in cuts.samples[..at] {
      cuts.catalog.specimens.get(cut.piece.specimen) is some(specimen)
        and has_margin(cuts.samples, old cuts.samples, done, specimen, percent)
        and cuts.records_margin(cut, (old cuts.samples)[done], percent)
    }

    invariant serves_alike(cuts.samples, old cuts.samples)
      and has_no_more_room(cuts.samples, old cuts.samples)

    spec before = cuts.samples
    cuts.add_margin(at, margin_for(cuts.samples[at].piece.mass_mg, percent))
    proof margin_rules.margin_makes_no_room(before, at, cuts.samples[at])
  }
}

// The whole margin for a cut whose studies need this mass.
fn margin_for(needed_mg: Milligrams, percent: Percent) -> Milligrams {
  needed_mg.mul_div(percent, 100, :ceiling) else never
}
