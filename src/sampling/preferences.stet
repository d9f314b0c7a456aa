// Which leftover or cut a request prefers, and how it steers away from what waiting requests need.
//
// Drawbacks are compared field by field, from the first, and the least is preferred.
import ./collection { Catalog, Piece, Specimen }
import ./cut_rules { could_cut_for }
import ./cuts { Offer }
import ./round { Request }
import ./waiting { Waiting }

// Clean and large leftovers are kept for the future.
pub data LeftoverDrawbacks {
  harm: Int,       // To the first waiting request that may depend on the piece.
  cleanness: Int,  // The more treatments it has had, the lower.
  mass_mg: Int,
}

pub data OfferDrawbacks {
  harm: Int,  // To the first waiting request that it would crowd out.
  cost_mg: Int,
  is_new_cut: Bool,
  scarcity: Int,  // The more its specimen can spare, the lower.
}

LeftoverDrawbacks is Ordered
OfferDrawbacks is Ordered

pub fn drawbacks_of_leftover(piece: Piece, waiting: Waiting) -> LeftoverDrawbacks {
  first_dependent = waiting.dependents_of(piece.specimen).first_where(other => {
    other.request.tolerates(piece.treatments) and other.request.needs_mg <= piece.mass_mg
  })

  LeftoverDrawbacks {
    harm: harm_to(first_dependent?.turn),
    cleanness: -piece.treatments.size,
    mass_mg: piece.mass_mg,
  }
}

pub fn drawbacks_of_offer(offer: Offer, catalog: Catalog, waiting: Waiting) -> OfferDrawbacks {
  specimen = catalog.specimen(offer.sample.piece.specimen)
  OfferDrawbacks {
    harm: harm_to(first_crowded_out(offer, specimen, waiting)),
    cost_mg: offer.cost_mg,
    is_new_cut: offer.replaces is none,
    scarcity: -offer.spare_mg,
  }
}

// How bad it is to harm the request with this turn, if any. The later its turn, the less.
fn harm_to(turn: Size?) -> Int { -(turn else Int.max_value()) }

// The waiting requests that have no other choice take what they consume, in turn. Returns the
// turn of the first that would get enough without this offer, but not with it.
fn first_crowded_out(offer: Offer, specimen: Specimen, waiting: Waiting) -> Size? {
  var left_mg = offer.spare_mg
  for other in waiting.dependents_of(specimen.id) {
    if could_serve_alone(specimen, other.request.value) and other.request.consumes_mg <= left_mg {
      left_mg -= other.request.consumes_mg
      if left_mg < offer.cost_mg { return other.turn }
    }
  }

  none
}

// Before the round's first cut, the specimen could give a piece to a request that accepts it.
fn could_serve_alone(specimen: Specimen, request: Request) -> Bool {
  claim if request.accepts.has(specimen.id) { result == could_cut_for([], specimen, request) }

  spare_mg = specimen.remaining_mg - specimen.reserve_mg
  request.tolerates(specimen.treatments)
    and request.needs_mg <= spare_mg
    and specimen.cut_waste_mg <= spare_mg - request.needs_mg
}
