// What a study could have had if the worse-ranked ones were struck out of the plan. Only claims use
// these terms.
import ./chain_rules { can_share, spoils }
import ./collection { Name, Specimen }
import ./cut_rules { could_cut_for }
import ./round { Rank, Request }
import ./sample { Sample, suits }

pub spec fn is_ranked(requests: [Request]) -> Bool {
  every later in 0..requests.size {
    every earlier in 0..later { requests[earlier].rank <= requests[later].rank }
  }
}

// The studies of this rank or a better one.
pub spec fn down_to(rank: Rank, studies: [Request]) -> [Request] {
  studies.filter(study => study.rank <= rank)
}

pub spec fn serves_none_worse(samples: [Sample], rank: Rank) -> Bool {
  every served in samples {
    every study in served.studies { study.rank <= rank }
  }
}

// The leftover could serve this study, if it gave up those of a worse rank.
pub spec fn could_make_way(leftover: Sample, study: Request) -> Bool {
  suits(leftover.piece, study)
    and can_share(down_to(study.rank, leftover.studies) + [study], leftover.piece.mass_mg)
}

// A new cut, as either a Sample or a handover order describes it.
pub spec data Portion { specimen: Name, mass_mg: Int, studies: List<Request> }

pub spec fn portion_of(cut: Sample) -> Portion {
  Portion { specimen: cut.piece.specimen, mass_mg: cut.piece.mass_mg, studies: cut.studies }
}

pub spec fn portions(cuts: [Sample]) -> [Portion] { cuts.map(cut => portion_of(cut)) }

// Shaves a piece down for as long as the studies can still share it.
spec fn shaved_mg(studies: [Request], mass_mg: Int) -> Int {
  if mass_mg > 0 and can_share(studies, mass_mg - 1) {
    shaved_mg(studies, mass_mg - 1)
  } else {
    mass_mg
  }
}

spec fn Portion.is_needed(self, specimen: Specimen, rank: Rank) -> Bool {
  @specimen == specimen.id and down_to(rank, @studies).size > 0
}

// What this cut would take from the specimen, if it only served the studies down to this rank.
spec fn Portion.cost_mg(self, specimen: Specimen, rank: Rank) -> Int {
  if not @is_needed(specimen, rank) { return 0 }
  shaved_mg(down_to(rank, @studies), @mass_mg) + specimen.cut_waste_mg
}

// If the cuts only served the studies down to this rank, and were no heavier than those need, the
// specimen could give this study a new cut or a share of a larger one.
pub spec fn has_room(cuts: [Portion], rank: Rank, specimen: Specimen, study: Request) -> Bool {
  opaque
  taken_mg = cuts.sum(cut => cut.cost_mg(specimen, rank))
  spare_mg = specimen.remaining_mg - taken_mg - specimen.reserve_mg
  study.accepts.has(specimen.id)
    and not spoils(specimen.treatments, study)
    and (study.needs_mg + specimen.cut_waste_mg <= spare_mg or any cut in cuts {
      cut.is_needed(specimen, rank) and cut.could_take(study, rank, spare_mg)
    })
}

spec fn Portion.could_take(self, study: Request, rank: Rank, extra_mg: Int) -> Bool {
  kept = down_to(rank, @studies)
  can_share(kept + [study], shaved_mg(kept, @mass_mg) + extra_mg)
}

// The specimen has no room for the study, however many of the worse ranks are struck out.
pub spec fn is_out_of_reach(specimen: Specimen, study: Request, cuts: [Portion]) -> Bool {
  every rank: Rank {
    if rank >= study.rank { not has_room(cuts, rank, specimen, study) }
  }
}

// With this rank and worse ones struck out, the later cuts have no room that the earlier ones
// lacked.
pub spec fn makes_no_room_above(struck: Rank, earlier: [Sample], later: [Sample]) -> Bool {
  every rank: Rank {
    every specimen: Specimen {
      every study: Request {
        if rank < struck and has_room(portions(later), rank, specimen, study) {
          has_room(portions(earlier), rank, specimen, study)
        }
      }
    }
  }
}

// The proofs have two halves. At a study's own turn there's no worse rank to strike out, and
// whatever is added for one afterward is struck out again.
pub proof fn nobody_to_make_way(leftovers: [Sample], study: Request) {
  require serves_none_worse(leftovers, study.rank)
  claim every leftover in leftovers {
    could_make_way(leftover, study) == leftover.could_serve(study)
  }
}

pub proof fn borrower_makes_no_way(leftover: Sample, fuller: Sample, newcomer: Request) {
  require fuller.extends(leftover, newcomer)
  claim every study: Request {
    if could_make_way(fuller, study) { could_make_way(leftover, study) }
  } by {
    before = down_to(study.rank, leftover.studies)
    after = down_to(study.rank, fuller.studies)
    if study.rank < newcomer.rank {
      chain_rules.listing_is_ignored(after + [study], before + [study], leftover.piece.mass_mg)
    } else {
      chain_rules.joining_makes_no_room(before, newcomer, after, study, leftover.piece.mass_mg)
    }
  }
}

pub proof fn serving_is_making_way(leftover: Sample) {
  claim every study: Request {
    if leftover.could_serve(study) { could_make_way(leftover, study) }
  } by {
    if leftover.could_serve(study) {
      striking_out_never_hurts(leftover.studies + [study], study.rank, leftover.piece.mass_mg)
    }
  }
}

pub proof fn nobody_to_strike_out(cuts: [Sample], rank: Rank, specimen: Specimen, study: Request) {
  require serves_none_worse(cuts, rank), every cut in cuts { cut.is_lightest() }
  claim if has_room(portions(cuts), rank, specimen, study) { could_cut_for(cuts, specimen, study) }

  prove every cut in cuts { cut.studies.size > 0 }
}

pub proof fn worse_cut_is_ignored(cuts: [Sample], added: Sample, newcomer: Request) {
  require is_permutation(added.studies, [newcomer])
  claim makes_no_room_above(newcomer.rank, cuts, cuts + [added])

  prove every rank: Rank {
    if rank < newcomer.rank { down_to(rank, added.studies).size == 0 }
  }
}

pub proof fn worse_sharer_is_ignored(cuts: [Sample], at: Int, larger: Sample, newcomer: Request) {
  require 0 <= at < cuts.size, larger.enlarges(cuts[at], newcomer)
  claim makes_no_room_above(newcomer.rank, cuts, cuts.with_item_at(at, larger))

  later = portions(cuts.with_item_at(at, larger))
  prove every rank: Rank {
    every specimen: Specimen {
      every study: Request {
        if rank < newcomer.rank and has_room(later, rank, specimen, study) {
          has_room(portions(cuts), rank, specimen, study)
        }
      }
    }
  } by {
    if rank < newcomer.rank {
      growth_is_shaved_off(cuts, at, larger, rank, specimen, study)
    }
  }
}

// A cut that grew for a worse rank, or by a margin, shaves down to the same mass as it did before.
pub proof fn growth_is_shaved_off(
  cuts: [Sample],
  at: Int,
  larger: Sample,
  rank: Rank,
  specimen: Specimen,
  study: Request,
) {
  require 0 <= at < cuts.size, larger.piece.specimen == cuts[at].piece.specimen
  require larger.piece.mass_mg >= cuts[at].piece.mass_mg
  require is_permutation(down_to(rank, larger.studies), down_to(rank, cuts[at].studies))
  claim if has_room(portions(cuts.with_item_at(at, larger)), rank, specimen, study) {
    has_room(portions(cuts), rank, specimen, study)
  }

  before = down_to(rank, cuts[at].studies)
  after = down_to(rank, larger.studies)
  mass_mg = cuts[at].piece.mass_mg
  striking_out_never_hurts(cuts[at].studies, rank, mass_mg)
  shaving_ends_alike(before, after, mass_mg, larger.piece.mass_mg)
  prove portion_of(larger).cost_mg(specimen, rank) == portion_of(cuts[at]).cost_mg(specimen, rank)
  taken_mg = portions(cuts).sum(cut => cut.cost_mg(specimen, rank))
  spare_mg = specimen.remaining_mg - taken_mg - specimen.reserve_mg
  chain_rules.listing_is_ignored(
    after + [study],
    before + [study],
    shaved_mg(before, mass_mg) + spare_mg,
  )
}

proof fn striking_out_never_hurts(studies: [Request], rank: Rank, mass_mg: Int) {
  require can_share(studies, mass_mg)
  claim can_share(down_to(rank, studies), mass_mg)
  decreases studies.size

  if studies.find_where(study => study.rank > rank) is some(at) {
    chain_rules.fewer_can_share(studies, at, mass_mg)
    striking_out_never_hurts(studies.without(at), rank, mass_mg)
  }
}

proof fn shaving_ends_alike(a: [Request], b: [Request], lighter_mg: Int, heavier_mg: Int) {
  require is_permutation(b, a), can_share(a, lighter_mg), 0 <= lighter_mg <= heavier_mg
  claim shaved_mg(a, lighter_mg) == shaved_mg(b, heavier_mg)
  decreases heavier_mg

  if heavier_mg > 0 and can_share(b, heavier_mg - 1) {
    shaving_ends_alike(a, b, min(lighter_mg, heavier_mg - 1), heavier_mg - 1)
  }
}
