// Serves a request from new cuts, by gathering every way to cut for it and accepting the best.
import ./collection { Catalog, Milligrams, Name, Piece, Specimen }
import ./cut_rules { could_cut_for, could_join }
import ./cuts { Cuts, Offer }
import ./need { Need }
import ./preferences { drawbacks_of_offer }
import ./round { Request }
import ./sample { Sample, suits }
import ./waiting { Waiting }

// Provides pieces until the need is met, or no specimen that it lacks can provide for it.
pub fn serve(edit cuts: Cuts, edit need: Need, waiting: Waiting) {
  proved require cuts.are_bare()
  claim cuts.are_bare()
  claim cuts.grew_for(need.request, old cuts)
    and need.gained(old need, old cuts.samples, cuts.samples)
  claim need.is_met() or cuts.cannot_cut_for(need)

  // A cut changes nothing on other specimens, so the offers are gathered and compared just once.
  offers = offers_for(cuts, need)
  order = best_first(offers, cuts.catalog, waiting)
  for tried, at in order {
    invariant cuts.are_bare()
    invariant cuts.grew_for(need.request, old cuts)
      and need.gained(old need, old cuts.samples, cuts.samples)
    invariant every other in offers {
      need.held.has(other.sample.piece.specimen) or cuts.is_sound(other, need.request)
    }

    invariant every index, other in offers {
      order[tried..].has(index) or need.held.has(other.sample.piece.specimen)
    }

    if need.is_met() { break }
    specimen = offers[at].sample.piece.specimen
    if not need.lacks(specimen) { continue }
    need.held.push(specimen)
    cuts.accept(offers[at], need.request)
  }
}

// Each offer is judged once, where a sort would judge it at each comparison.
fn best_first(offers: [Offer], catalog: Catalog, waiting: Waiting) -> List<Size> {
  claim every at in 0..offers.size { result.has(at) }

  List
    .filled_by(offers.size, at => (drawbacks_of_offer(offers[at], catalog, waiting), Size(at)))
    .sorted()
    .map(((_, at)) => at)
}

spec fn has_offer_from(offers: [Offer], id: Name) -> Bool {
  any offer in offers { offer.sample.piece.specimen == id }
}

fn offers_for(cuts: Cuts, need: Need) -> List<Offer> {
  proved require cuts.are_bare()
  claim every offer in result { cuts.is_sound(offer, need.request) }
  claim every id, specimen in cuts.catalog.specimens {
    need.held.has(id)
      or has_offer_from(result, id)
      or not could_cut_for(cuts.samples, specimen, need.request)
  }

  request = need.request
  var offers = List<Offer>()
  for at, id in request.accepts {
    invariant every tried in request.accepts[..at] {
      need.held.has(tried)
        or has_offer_from(offers, tried)
        or (cuts.catalog.specimens.get(tried) is some(specimen)
          and not could_cut_for(cuts.samples, specimen, request))
    }

    if need.lacks(id) { offers.append(offers_from(cuts, id, request)) }
  }

  offers
}

fn offers_from(cuts: Cuts, id: Name, request: Request) -> List<Offer> {
  proved require cuts.are_bare(), request.accepts.has(id)
  claim every offer in result {
    cuts.is_sound(offer, request) and offer.sample.piece.specimen == id
  }

  claim result.size > 0 or not could_cut_for(cuts.samples, cuts.catalog.specimen(id), request)

  spare_mg = cuts.spare_mg(id)
  var offers = List<Offer>()
  own = cuts.positions_of(id)
  for done, at in own {
    invariant offers.size > 0 or every tried in own[..done] {
      not (suits(cuts.samples[tried].piece, request)
        and could_join(cuts.samples[tried], request, spare_mg))
    }

    cut = cuts.samples[at]
    enlarged = cut.enlarged_for(request, spare_mg) else continue
    cost_mg = enlarged.piece.mass_mg - cut.piece.mass_mg
    offers.push(Offer { sample: enlarged, replaces: at, cost_mg, spare_mg })
  }

  if new_cut(request, cuts.catalog.specimen(id), spare_mg) is some(offer) { offers.push(offer) }
  offers
}

fn new_cut(request: Request, specimen: Specimen, spare_mg: Milligrams) -> Offer? {
  proved require request.accepts.has(specimen.id)

  empty = Piece {
    id: "unlabeled",  // Its number depends on which offers are accepted before it.
    specimen: specimen.id,
    mass_mg: 0,
    treatments: specimen.treatments,
  }

  cut = try Sample(empty).enlarged_for(request, try Milligrams.of(spare_mg - specimen.cut_waste_mg))
  Offer {
    sample: cut,
    replaces: none,
    cost_mg: cut.piece.mass_mg + specimen.cut_waste_mg,
    spare_mg,
  }
}
