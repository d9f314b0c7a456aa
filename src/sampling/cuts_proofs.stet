// The terms in which other modules' claims speak of the cuts, and the lemmas about them.
part of cuts

// No margin has been added, and no cut is heavier than its studies need.
pub spec fn Cuts.are_bare(self) -> Bool {
  @margins.is_empty() and every cut in @samples { cut.is_lightest() }
}

pub spec fn Cuts.cannot_cut_for(self, need: Need) -> Bool {
  every id, specimen in @catalog.specimens {
    need.held.has(id) or not could_cut_for(@samples, specimen, need.request)
  }
}

// The same, even with worse ranks struck out of the cuts.
pub spec fn Cuts.is_full_for(self, need: Need) -> Bool {
  @cannot_cut_for(need) and every id, specimen in @catalog.specimens {
    need.held.has(id) or is_out_of_reach(specimen, need.request, portions(@samples))
  }
}

// The later cuts make no room for anyone, and none for a better rank if the request is struck out.
pub spec fn Cuts.grew_for(self, request: Request, earlier: Cuts) -> Bool {
  identical(@catalog, earlier.catalog)
    and @label_prefix == earlier.label_prefix
    and (every specimen: Specimen {
      every study: Request {
        if could_cut_for(@samples, specimen, study) {
          could_cut_for(earlier.samples, specimen, study)
        }
      }
    })
    and (if serves_none_worse(earlier.samples, request.rank) {
      serves_none_worse(@samples, request.rank)
    })
    and makes_no_room_above(request.rank, earlier.samples, @samples)
}

// The margin that's on record for the cut is what it weighs beyond the `bare` one.
pub spec fn Cuts.records_margin(self, cut: Sample, bare: Sample, percent: Percent) -> Bool {
  margin = @margin_of(cut.piece.id)
  margin.given_mg == cut.piece.mass_mg - bare.piece.mass_mg
    and margin.full_mg == full_margin_mg(bare.piece.mass_mg, percent)
}

// These are the `bare` cuts, each with its margin.
pub spec fn Cuts.adds_margins_to(self, bare: Cuts, percent: Percent) -> Bool {
  identical(@catalog, bare.catalog)
    and are_grown_from(@samples, bare.samples)
    and every at, cut in @samples {
      @catalog.specimens.get(cut.piece.specimen) is some(specimen)
        and has_margin(@samples, bare.samples, at, specimen, percent)
        and @records_margin(cut, bare.samples[at], percent)
    }
}

pub proof fn Cuts.is_full_at_own_turn(self, need: Need) {
  require serves_none_worse(@samples, need.request.rank), @are_bare()
  claim if @cannot_cut_for(need) { @is_full_for(need) }

  prove every _, specimen in @catalog.specimens {
    every rank: Rank {
      if rank >= need.request.rank and has_room(portions(@samples), rank, specimen, need.request) {
        could_cut_for(@samples, specimen, need.request)
      }
    }
  } by {
    rank_rules.nobody_to_strike_out(@samples, rank, specimen, need.request)
  }
}

// Ranks above the request's have it struck out, and the others have nobody to strike out.
pub proof fn Cuts.stays_full(self, earlier: Cuts, request: Request, need: Need) {
  require @grew_for(request, earlier), serves_none_worse(@samples, request.rank)
  require earlier.is_full_for(need), @are_bare()
  claim @is_full_for(need)

  prove every _, specimen in @catalog.specimens {
    every rank: Rank {
      if rank >= request.rank and has_room(portions(@samples), rank, specimen, need.request) {
        could_cut_for(@samples, specimen, need.request)
      }
    }
  } by {
    rank_rules.nobody_to_strike_out(@samples, rank, specimen, need.request)
  }
}

pub proof fn Cuts.labels_differ(self) {
  claim @samples.all_distinct(cut => cut.piece.id)
  claim every cut in @samples { cut.piece.id.starts_with(@label_prefix) }
}
