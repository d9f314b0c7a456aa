// The account of the new cuts, which guards the reserves. Only `accept` and `add_margin` take
// anything from a specimen. offers.stet and margins.stet decide what to ask of them.
part cuts_proofs

import ./collection { Catalog, Milligrams, Name, Specimen }
import ./cut_rules { could_cut_for, keeps_reserve, taken_from }
import ./margin_rules { are_grown_from, full_margin_mg, has_margin, is_grown_from }
import ./need { Need }
import ./rank_rules { has_room, is_out_of_reach, makes_no_room_above, portions, serves_none_worse }
import ./round { Percent, Rank, Request }
import ./sample { Sample, adds_piece }

pub type Cuts {
  pub readonly catalog: Catalog,
  pub readonly label_prefix: Text,
  pub readonly samples: List<Sample>,  // One for each cut.
  margins: Map<Name, Margin>,          // By label, for the cuts that have been given theirs.

  // With these, a question about one specimen doesn't take a look at every cut.
  positions: Map<Name, List<Size>>,  // Of each specimen's cuts in `samples`, in that order.
  taken_mg: Map<Name, Milligrams>,   // From each specimen, waste included.
}
  claim every _, specimen in @catalog.specimens { keeps_reserve(@samples, specimen) }
  claim every cut in @samples { cut.studies.size > 0 }
  claim every at, cut in @samples { cut.piece.id == @label_prefix + signed_decimal(at + 1) }
  claim every cut in @samples {
    @catalog.specimens.get(cut.piece.specimen)?.treatments == cut.piece.treatments
  }

  claim every id: Name {
    every at: Size {
      (@positions.get(id) is some(own) and own.has(at))
        == (at < @samples.size and @samples[at].piece.specimen == id)
    }
  }

  claim every id, specimen in @catalog.specimens {
    (@taken_mg.get(id) else 0) == taken_from(@samples, specimen)
  }

pub data Margin {
  given_mg: Milligrams,  // How much of the cut's mass is margin.
  full_mg: Milligrams,   // What the percentage called for, before any trimming.
}

// One way to serve a request.
pub data Offer {
  sample: Sample,
  replaces: Size?,  // The planned cut that it enlarges, if it isn't a new one.
  cost_mg: Int,     // How much more the specimen loses.
  spare_mg: Int,    // What the specimen could spare beforehand.
}

// Taking the offer adds just this request, and costs no more than its specimen can spare.
pub spec fn Cuts.is_sound(self, offer: Offer, request: Request) -> Bool {
  piece = offer.sample.piece
  specimen = @catalog.specimens.get(piece.specimen) else return false
  spare_mg = max(0, specimen.remaining_mg - taken_from(@samples, specimen) - specimen.reserve_mg)
  piece.treatments == specimen.treatments
    and offer.sample.is_lightest()
    and offer.cost_mg <= spare_mg
    and if offer.replaces is some(at) {
      at < @samples.size
        and offer.sample.enlarges(@samples[at], request)
        and offer.cost_mg == piece.mass_mg - @samples[at].piece.mass_mg
    } else {
      offer.cost_mg == piece.mass_mg + specimen.cut_waste_mg
        and is_permutation(offer.sample.studies, [request])
    }
}

pub fn Cuts.new(take catalog: Catalog, label_prefix: Str) -> Cuts {
  Cuts { catalog, label_prefix, samples: [], margins: Map(), positions: Map(), taken_mg: Map() }
}

pub fn Cuts.specimen_ids(self) -> Set<Name> { Set.of(@samples.map(cut => cut.piece.specimen)) }

// The positions in `samples` of the specimen's cuts.
pub fn Cuts.positions_of(self, id: Name) -> [Size] { @positions.get(id) else [] }

// What the specimen will weigh after the cuts that are planned so far.
pub fn Cuts.remaining_mg(self, id: Name) -> Milligrams {
  claim result == @catalog.specimen(id).remaining_mg - taken_from(@samples, @catalog.specimen(id))

  @catalog.specimen(id).remaining_mg - (@taken_mg.get(id) else 0)
}

// A specimen that came in below its reserve has nothing to spare.
pub fn Cuts.spare_mg(self, id: Name) -> Milligrams {
  max(0, @remaining_mg(id) - @catalog.specimen(id).reserve_mg)
}

pub fn Cuts.margin_of(self, label: Name) -> Margin {
  @margins.get(label) else Margin { given_mg: 0, full_mg: 0 }
}

// Adds or enlarges a cut. The caller has to prove that the specimen can spare it.
pub fn Cuts.accept(edit self, offer: Offer, request: Request) {
  proved require @is_sound(offer, request), @are_bare()

  spec specimen = offer.sample.piece.specimen
  claim @are_bare()
  claim @grew_for(request, old self) and adds_piece(old @samples, @samples, request, specimen)
  claim every other: Offer {
    if other.sample.piece.specimen != specimen and (old self).is_sound(other, request) {
      @is_sound(other, request)
    }
  }

  if offer.replaces is some(at) {
    proof cut_rules.enlarging_makes_no_room(@samples, at, offer.sample, request)
    proof rank_rules.worse_sharer_is_ignored(@samples, at, offer.sample, request)
    @samples[at] = offer.sample
  } else {
    // allow(slow-guard): a label is short, and is checked once for each cut.
    cut = offer.sample.labeled("{@label_prefix}{@samples.size + 1}")
    proof cut_rules.cutting_makes_no_room(@samples, cut)
    proof rank_rules.worse_cut_is_ignored(@samples, cut, request)
    @positions.get_or_insert(cut.piece.specimen, []).push(@samples.size)
    @samples.push(cut)
  }

  @taken_mg.get_or_insert(offer.sample.piece.specimen, 0) += offer.cost_mg
}

// Makes the cut at `at` heavier by `full_mg`, or by as much of that as its specimen can spare.
pub fn Cuts.add_margin(edit self, at: Size, full_mg: Milligrams) {
  proved require at < @samples.size

  spec bare = (old @samples)[at]
  spec given_mg = min(full_mg, (old self).spare_mg(bare.piece.specimen))
  claim identical(@catalog, old @catalog) and @label_prefix == old @label_prefix
  claim identical(@samples, (old @samples).with_item_at(at, @samples[at]))
  claim is_grown_from(@samples[at], bare)
    and @samples[at].piece.mass_mg == bare.piece.mass_mg + given_mg
  claim every label: Name {
    @margin_of(label)
      == if label == bare.piece.id {
        Margin { given_mg, full_mg }
      } else {
        (old self).margin_of(label)
      }
  }

  piece = @samples[at].piece
  margin = Margin { given_mg: min(full_mg, @spare_mg(piece.specimen)), full_mg }
  @margins[piece.id] = margin
  @taken_mg.get_or_insert(piece.specimen, 0) += margin.given_mg
  @samples[at].add_margin(margin.given_mg)
}
