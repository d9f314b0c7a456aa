// A piece, and the studies that it goes to.
//
// To add a study, call `shared_with`, or `enlarged_for` on a piece that hasn't been cut yet. Those
// work out the new order, so if you only need to know whether it would fit, ask `can_take`.
import ./chain
import ./chain_rules { can_share, is_chain, spoils }
import ./collection { Milligrams, Name, Piece }
import ./rank_rules { could_make_way }
import ./round { Request }

// The studies are in handover order.
pub type Sample { pub readonly piece: Piece, pub readonly studies: List<Request> }
  claim every study in @studies { suits(@piece, study) }
  claim is_chain(@studies, @piece.mass_mg)

pub spec fn suits(piece: Piece, study: Request) -> Bool {
  study.accepts.has(piece.specimen) and not spoils(piece.treatments, study)
}

// There's an order in which the piece could serve this study, along with those that it has.
pub spec fn Sample.could_serve(self, study: Request) -> Bool {
  suits(@piece, study) and can_share(@studies + [study], @piece.mass_mg)
}

// This is the `earlier` sample with one more study, and with no room for any that didn't fit there.
pub spec fn Sample.extends(self, earlier: Sample, study: Request) -> Bool {
  @piece == earlier.piece
    and is_permutation(@studies, earlier.studies + [study])
    and every other: Request {
      if @could_serve(other) { earlier.could_serve(other) }
    }
}

// This is the `earlier` cut with one more study, and perhaps more mass.
pub spec fn Sample.enlarges(self, earlier: Sample, study: Request) -> Bool {
  @piece == Piece { ..earlier.piece, mass_mg: @piece.mass_mg }
    and @piece.mass_mg >= earlier.piece.mass_mg
    and is_permutation(@studies, earlier.studies + [study])
}

// No order of its studies would do with a milligram less.
pub spec fn Sample.is_lightest(self) -> Bool { not can_share(@studies, @piece.mass_mg - 1) }

pub spec fn times_served(samples: [Sample], study: Request) -> Int {
  samples.sum(sample => sample.studies.count_of(study))
}

// The same, counting only the pieces of one specimen.
pub spec fn times_given(samples: [Sample], study: Request, specimen: Name) -> Int {
  samples.sum(sample => if sample.piece.specimen == specimen {
    sample.studies.count_of(study)
  } else {
    0
  })
}

// The study has one more piece, of this specimen, and the others have what they had.
pub spec fn adds_piece(before: [Sample], after: [Sample], study: Request, specimen: Name) -> Bool {
  every other: Request {
    times_served(after, other) == times_served(before, other) + (if other == study { 1 } else { 0 })
      and every id: Name {
        times_given(after, other, id)
          == times_given(before, other, id)
            + (if other == study and id == specimen { 1 } else { 0 })
      }
  }
}

// The specimen of each of these pieces that goes to the study.
pub fn specimens_given(samples: [Sample], study: Request) -> List<Name> {
  claim every id: Name { result.has(id) == (times_given(samples, study, id) > 0) }

  samples.filter_map(given => if given.studies.has(study) { given.piece.specimen } else { none })
}

pub fn Sample.new(piece: Piece) -> Sample { Sample { piece, studies: [] } }

// Returns none if the piece can't serve this study as well as those that it has, in any order.
pub fn Sample.shared_with(self, study: Request) -> Sample? {
  claim if result is some(fuller) { fuller.extends(self, study) } else { not @could_serve(study) }

  if not study.accepts.has(@piece.specimen) { return none }
  studies = try @order_with(study, @piece.mass_mg)
  prove every other: Request {
    if can_share(studies + [other], @piece.mass_mg) {
      can_share(@studies + [other], @piece.mass_mg)
    }
  } by {
    chain_rules.joining_makes_no_room(@studies, study, studies, other, @piece.mass_mg)
  }

  Sample { piece: @piece, studies }
}

// The same for a piece that hasn't been cut yet, and so can grow, by `extra_mg` at most.
pub fn Sample.enlarged_for(self, study: Request, extra_mg: Milligrams) -> Sample? {
  // Searching a long list for each would be slow.
  proved require study.accepts.has(@piece.specimen)
  claim if result is some(larger) {
    larger.enlarges(self, study) and larger.piece.mass_mg <= @piece.mass_mg + extra_mg
  } else {
    not (suits(@piece, study) and can_share(@studies + [study], @piece.mass_mg + extra_mg))
  }

  claim if result is some(larger) and (@piece.mass_mg == 0 or @is_lightest()) {
    larger.is_lightest()
  }

  studies = try @order_with(study, @piece.mass_mg + extra_mg)
  mass_mg = max(@piece.mass_mg, Int(chain.mass_needed(studies)))
  prove if can_share(studies, mass_mg - 1) {
    mass_mg == @piece.mass_mg and mass_mg > 0 and not @is_lightest()
  } by {
    chain_rules.fewer_can_share(@studies + [study], @studies.size, mass_mg - 1)
  }

  Sample { piece: Piece { ..@piece, mass_mg }, studies }
}

// `shared_with` would succeed.
pub fn Sample.can_take(self, study: Request) -> Bool {
  claim result == @could_serve(study)

  not @is_used_up_for(study, @piece.mass_mg)
    and study.can_use(@piece)
    and chain.has_order(@studies + [study], @piece.mass_mg)
}

// It could take the study if it gave up those of a worse rank.
pub fn Sample.can_make_way_for(self, study: Request) -> Bool {
  claim result == could_make_way(self, study)

  study.can_use(@piece)
    and chain.has_order(@studies.filter(kept => kept.rank <= study.rank) + [study], @piece.mass_mg)
}

// Its studies keep their positions, and the newcomer is after them.
pub fn Sample.jam_with(self, newcomer: Request) -> chain.Jam {
  chain.Jam(@studies + [newcomer], @piece.mass_mg)
}

pub fn Sample.labeled(take self, id: Name) -> Sample {
  Sample { piece: Piece { ..@piece, id }, studies: take @studies }
}

// For a piece that hasn't been cut yet. Its studies keep their order.
pub fn Sample.add_margin(edit self, margin_mg: Milligrams) { @piece.mass_mg += margin_mg }

// The other studies keep their order.
pub fn Sample.without(self, at: Size) -> Sample {
  require at < @studies.size
  claim result.piece == @piece and result.studies == @studies.without(at)

  proof chain_rules.drop_from_chain(@studies, at, @piece.mass_mg)
  Sample { piece: @piece, studies: @studies[..at] + @studies[at + 1..] }
}

fn Sample.order_with(self, study: Request, mass_mg: Milligrams) -> List<Request>? {
  if not study.tolerates(@piece.treatments) or @is_used_up_for(study, mass_mg) { return none }
  chain.arrange(@studies + [study], mass_mg)
}

// At this mass, its studies would leave less than this one consumes. That's why most pieces turn a
// study down, and it shows without copying their studies.
fn Sample.is_used_up_for(self, study: Request, mass_mg: Milligrams) -> Bool {
  claim if result { not can_share(@studies + [study], mass_mg) }

  proof chain_rules.someone_can_go_last(@studies + [study], mass_mg)
  left_mg = chain.mass_left(@studies, mass_mg) else return true
  left_mg < study.consumes_mg
}
