// What a margin may change about a cut, and what it can't. Only claims use these terms.
import ./collection { Name, Piece, Specimen }
import ./cut_rules { could_cut_for, spare_after }
import ./rank_rules { has_room, portions }
import ./round { Percent, Rank, Request }
import ./sample { Sample, times_given, times_served }

// That percentage of the mass, rounded up.
pub spec fn full_margin_mg(mass_mg: Int, percent: Percent) -> Int { (mass_mg * percent + 99) / 100 }

// The same piece for the same studies in the same order, and no lighter.
pub spec fn is_grown_from(cut: Sample, bare: Sample) -> Bool {
  cut.piece == Piece { ..bare.piece, mass_mg: cut.piece.mass_mg }
    and cut.piece.mass_mg >= bare.piece.mass_mg
    and identical(cut.studies, bare.studies)
}

pub spec fn are_grown_from(cuts: [Sample], bare: [Sample]) -> Bool {
  cuts.size == bare.size and every at, cut in cuts { is_grown_from(cut, bare[at]) }
}

// The cut at `at` has its full margin. Or else it has less, its specimen is down to its reserve,
// and no later cut of that has any.
pub spec fn has_margin(
  cuts: [Sample],
  bare: [Sample],
  at: Int,
  specimen: Specimen,
  percent: Percent,
) -> Bool {
  if not (0 <= at < cuts.size and cuts.size == bare.size) { return false }
  margin_mg = cuts[at].piece.mass_mg - bare[at].piece.mass_mg
  full_mg = full_margin_mg(bare[at].piece.mass_mg, percent)
  margin_mg == full_mg
    or (margin_mg < full_mg
      and spare_after(cuts, specimen) == 0
      and every later in at + 1..cuts.size {
        cuts[later].piece.specimen != specimen.id
          or cuts[later].piece.mass_mg == bare[later].piece.mass_mg
      })
}

pub spec fn serves_alike(cuts: [Sample], bare: [Sample]) -> Bool {
  every study: Request {
    times_served(cuts, study) == times_served(bare, study)
      and every id: Name { times_given(cuts, study, id) == times_given(bare, study, id) }
  }
}

// Whoever didn't fit beside the bare cuts still doesn't, however many ranks are struck out.
pub spec fn has_no_more_room(cuts: [Sample], bare: [Sample]) -> Bool {
  every specimen: Specimen {
    every study: Request {
      (if could_cut_for(cuts, specimen, study) { could_cut_for(bare, specimen, study) })
        and every rank: Rank {
          if has_room(portions(cuts), rank, specimen, study) {
            has_room(portions(bare), rank, specimen, study)
          }
        }
    }
  }
}

// A margin only moves spare material into a cut, which could have grown by as much anyway.
pub proof fn margin_makes_no_room(cuts: [Sample], at: Int, heavier: Sample) {
  require 0 <= at < cuts.size, is_grown_from(heavier, cuts[at])

  spec later = cuts.with_item_at(at, heavier)
  claim has_no_more_room(later, cuts)

  prove every rank: Rank {
    every specimen: Specimen {
      every study: Request {
        if has_room(portions(later), rank, specimen, study) {
          has_room(portions(cuts), rank, specimen, study)
        }
      }
    }
  } by {
    rank_rules.growth_is_shaved_off(cuts, at, heavier, rank, specimen, study)
  }
}
