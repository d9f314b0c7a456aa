// Plans new cuts. This is the only module that takes anything from a specimen.
import ./collection { Catalog, Milligrams, Name, Piece, Specimen }
import ./round { Request }
import ./sample { Sample }

pub type Cuts {
  pub readonly catalog: Catalog,
  label_prefix: Text,
  pub readonly samples: List<Sample>,  // One for each cut.
}

// One way to serve a request.
data Offer {
  sample: Sample,
  replaces: Size?,  // The planned cut that it enlarges, if it isn't a new one.
  cost_mg: Int,     // How much more the specimen loses.
  spare_mg: Int,    // What the specimen could spare beforehand.
}

pub fn Cuts.new(take catalog: Catalog, label_prefix: Str) -> Cuts {
  Cuts { catalog, label_prefix, samples: [] }
}

pub fn Cuts.specimen_ids(self) -> Set<Name> { Set.of(@samples.map(cut => cut.piece.specimen)) }

// What the specimen will weigh after the cuts that are planned so far.
pub fn Cuts.remaining_mg(self, id: Name) -> Milligrams {
  specimen = @catalog.specimen(id)
  var remaining_mg = specimen.remaining_mg
  for cut in @samples {
    if cut.piece.specimen == id { remaining_mg -= cut.piece.mass_mg + specimen.cut_waste_mg }
  }

  remaining_mg
}

// A specimen that came in below its reserve has nothing to spare.
pub fn Cuts.spare_mg(self, id: Name) -> Milligrams {
  max(0, @remaining_mg(id) - @catalog.specimen(id).reserve_mg)
}

// Returns false, and changes nothing, if no specimen can provide for the request.
pub fn Cuts.serve(edit self, request: Request, waiting: [Request]) -> Bool {
  offers = request.accepts.flat_map(id => @offers(request, id))
  chosen = offers.min_by(offer => drawbacks(offer, waiting)) else return false
  if chosen.replaces is some(at) {
    @samples[at] = chosen.sample
  } else {
    @samples.push(chosen.sample)
  }

  true
}

// An offer that crowds nobody out wins. Then it's the least material, the fewest cuts, and last,
// the specimen with the most to spare.
fn drawbacks(offer: Offer, waiting: [Request]) -> (Bool, Int, Bool, Int) {
  (crowds_out(offer, waiting), offer.cost_mg, offer.replaces is none, -offer.spare_mg)
}

// Whether the offer leaves less than will be consumed by waiting requests that have no other
// choice.
fn crowds_out(offer: Offer, waiting: [Request]) -> Bool {
  piece = offer.sample.piece
  var wanted_mg: i128 = 0
  for other in waiting {
    if other.accepts_only(piece.specimen)
        and other.tolerates(piece.treatments)
        and other.consumes_mg <= offer.spare_mg {
      wanted_mg += other.consumes_mg
    }
  }

  offer.cost_mg > 0 and offer.spare_mg - offer.cost_mg < wanted_mg
}

fn Cuts.offers(self, request: Request, id: Name) -> List<Offer> {
  spare_mg = @spare_mg(id)
  var offers = List<Offer>()
  for at, cut in @samples {
    if cut.piece.specimen != id { continue }
    enlarged = cut.enlarged_for(request, spare_mg) else continue
    cost_mg = enlarged.piece.mass_mg - cut.piece.mass_mg
    offers.push(Offer { sample: enlarged, replaces: at, cost_mg, spare_mg })
  }

  if @new_cut(request, @catalog.specimen(id), spare_mg) is some(offer) { offers.push(offer) }
  offers
}

fn Cuts.new_cut(self, request: Request, specimen: Specimen, spare_mg: Milligrams) -> Offer? {
  empty = Piece {
    id: "{@label_prefix}{@samples.size + 1}",
    specimen: specimen.id,
    mass_mg: 0,
    treatments: specimen.treatments,
  }

  cut = try Sample(empty).enlarged_for(request, try Milligrams.of(spare_mg - specimen.cut_waste_mg))
  Offer {
    sample: cut,
    replaces: none,
    cost_mg: cut.piece.mass_mg + specimen.cut_waste_mg,
    spare_mg,
  }
}
