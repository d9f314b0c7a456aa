// What cuts take from a specimen, and what they leave room for. Only claims use these terms.
import ./chain_rules { can_share, spoils }
import ./collection { Specimen }
import ./round { Request }
import ./sample { Sample }

// What these cuts take from the specimen, waste included.
pub spec fn taken_from(cuts: [Sample], specimen: Specimen) -> Int {
  cuts.sum(cut => if cut.piece.specimen == specimen.id {
    cut.piece.mass_mg + specimen.cut_waste_mg
  } else {
    0
  })
}

pub spec fn keeps_reserve(cuts: [Sample], specimen: Specimen) -> Bool {
  taken_mg = taken_from(cuts, specimen)
  taken_mg == 0 or specimen.remaining_mg - taken_mg >= specimen.reserve_mg
}

// This is negative for a specimen that came in below its reserve.
pub spec fn spare_after(cuts: [Sample], specimen: Specimen) -> Int {
  specimen.remaining_mg - taken_from(cuts, specimen) - specimen.reserve_mg
}

// After these cuts, the specimen could still give the study a piece of its own, or else one of
// them could grow enough to be shared with it.
pub spec fn could_cut_for(cuts: [Sample], specimen: Specimen, study: Request) -> Bool {
  spare_mg = spare_after(cuts, specimen)
  study.accepts.has(specimen.id)
    and not spoils(specimen.treatments, study)
    and (study.needs_mg + specimen.cut_waste_mg <= spare_mg or any cut in cuts {
      cut.piece.specimen == specimen.id and could_join(cut, study, spare_mg)
    })
}

pub spec fn could_join(cut: Sample, study: Request, extra_mg: Int) -> Bool {
  can_share(cut.studies + [study], cut.piece.mass_mg + extra_mg)
}

// A study that didn't fit still doesn't, after a cut has grown for a newcomer.
pub proof fn enlarging_makes_no_room(cuts: [Sample], at: Int, larger: Sample, newcomer: Request) {
  require 0 <= at < cuts.size, larger.enlarges(cuts[at], newcomer)
  claim every specimen: Specimen {
    every study: Request {
      if could_cut_for(cuts.with_item_at(at, larger), specimen, study) {
        could_cut_for(cuts, specimen, study)
      }
    }
  } by {
    before_mg = spare_after(cuts, specimen)
    chain_rules.joining_makes_no_room(
      cuts[at].studies,
      newcomer,
      larger.studies,
      study,
      cuts[at].piece.mass_mg + before_mg,
    )
  }
}

// Nor does it after a new cut, since sharing that would take as much as a cut of its own.
pub proof fn cutting_makes_no_room(cuts: [Sample], added: Sample) {
  claim every specimen: Specimen {
    every study: Request {
      if could_cut_for(cuts + [added], specimen, study) { could_cut_for(cuts, specimen, study) }
    }
  }
}
