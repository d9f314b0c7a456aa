// Plans new cuts. This is the only module that takes anything from a specimen.
import ./chain_rules
import ./collection { Catalog, Milligrams, Name, Piece, Specimen }
import ./cut_rules { could_cut_for, could_join, keeps_reserve, taken_from }
import ./need { Need }
import ./rank_rules { has_room, makes_no_room_above, portions, serves_none_worse }
import ./round { Rank, Request }
import ./sample { Sample, suits, times_served }
import ./waiting { Waiting, harm_to }

pub type Cuts {
  pub readonly catalog: Catalog,
  pub readonly label_prefix: Text,
  pub readonly samples: List<Sample>,  // One for each cut.
}
  claim every _, specimen in @catalog.specimens { keeps_reserve(@samples, specimen) }
  claim every cut in @samples { cut.is_lightest() }
  claim every at, cut in @samples { cut.piece.id == @label_prefix + signed_decimal(at + 1) }
  claim every cut in @samples {
    @catalog.specimens.get(cut.piece.specimen)?.treatments == cut.piece.treatments
  }

pub spec fn Cuts.cannot_cut_for(self, need: Need) -> Bool {
  every id, specimen in @catalog.specimens {
    need.held.has(id) or not could_cut_for(@samples, specimen, need.request)
  }
}

// The same, even if the cuts only served the studies down to this rank.
pub spec fn Cuts.is_full_at(self, rank: Rank, need: Need) -> Bool {
  every id, specimen in @catalog.specimens {
    need.held.has(id) or not has_room(portions(@samples), rank, specimen, need.request)
  }
}

pub proof fn Cuts.is_full_for_later_ranks(self) {
  claim every need: Need {
    every rank: Rank {
      if serves_none_worse(@samples, rank) and @cannot_cut_for(need) { @is_full_at(rank, need) }
    }
  } by {
    prove every id, specimen in @catalog.specimens {
      need.held.has(id) or not has_room(portions(@samples), rank, specimen, need.request)
    } by {
      rank_rules.nobody_to_strike_out(@samples, rank, specimen, need.request)
    }
  }
}

pub proof fn Cuts.labels_differ(self) {
  claim @samples.all_distinct(cut => cut.piece.id)
  claim every cut in @samples { cut.piece.id.starts_with(@label_prefix) }
}

// One way to serve a request.
data Offer {
  sample: Sample,
  replaces: Size?,  // The planned cut that it enlarges, if it isn't a new one.
  cost_mg: Int,     // How much more the specimen loses.
  spare_mg: Int,    // What the specimen could spare beforehand.
}

// Taking the offer adds just this request, and costs no more than its specimen can spare.
spec fn Cuts.is_sound(self, offer: Offer, request: Request) -> Bool {
  piece = offer.sample.piece
  specimen = @catalog.specimens.get(piece.specimen) else return false
  spare_mg = max(0, specimen.remaining_mg - taken_from(@samples, specimen) - specimen.reserve_mg)
  piece.treatments == specimen.treatments
    and offer.sample.is_lightest()
    and if offer.replaces is some(at) {
      at < @samples.size
        and offer.sample.enlarges(@samples[at], request)
        and piece.mass_mg - @samples[at].piece.mass_mg <= spare_mg
    } else {
      piece.mass_mg + specimen.cut_waste_mg <= spare_mg
        and is_permutation(offer.sample.studies, [request])
    }
}

pub fn Cuts.new(take catalog: Catalog, label_prefix: Str) -> Cuts {
  Cuts { catalog, label_prefix, samples: [] }
}

pub fn Cuts.specimen_ids(self) -> Set<Name> { Set.of(@samples.map(cut => cut.piece.specimen)) }

// What the specimen will weigh after the cuts that are planned so far.
pub fn Cuts.remaining_mg(self, id: Name) -> Milligrams {
  claim result == @catalog.specimen(id).remaining_mg - taken_from(@samples, @catalog.specimen(id))

  specimen = @catalog.specimen(id)
  var remaining_mg = specimen.remaining_mg
  for cut in @samples {
    if cut.piece.specimen == id { remaining_mg -= cut.piece.mass_mg + specimen.cut_waste_mg }
  }

  remaining_mg
}

// A specimen that came in below its reserve has nothing to spare.
pub fn Cuts.spare_mg(self, id: Name) -> Milligrams {
  max(0, @remaining_mg(id) - @catalog.specimen(id).reserve_mg)
}

// Provides pieces until the need is met, or no specimen that it lacks can provide for it.
pub fn Cuts.serve(edit self, edit need: Need, waiting: Waiting) {
  claim identical(@catalog, old @catalog) and @label_prefix == old @label_prefix
  claim need.is_met() or @cannot_cut_for(need)
  claim every other: Need {
    if (old self).cannot_cut_for(other) { @cannot_cut_for(other) }
  }

  claim every study: Request {
    times_served(@samples, study) - times_served(old @samples, study)
      == if study == need.request { need.held.size - (old need).held.size } else { 0 }
  }

  claim if serves_none_worse(old @samples, need.request.rank) {
    serves_none_worse(@samples, need.request.rank)
  }

  claim makes_no_room_above(need.request.rank, old @samples, @samples)

  // A cut changes nothing on other specimens, so the offers are gathered and compared just once.
  for offer in take best_first(@offers(need), waiting) {
    if need.is_met() { break }
    if not need.lacks(offer.sample.piece.specimen) { continue }
    need.held.push(offer.sample.piece.specimen)
    @accept(offer)
  }
}

fn Cuts.accept(edit self, take offer: Offer) {
  if offer.replaces is some(at) {
    @samples[at] = take offer.sample
  } else {
    @samples.push((take offer.sample).labeled("{@label_prefix}{@samples.size + 1}"))
  }
}

fn best_first(take offers: List<Offer>, waiting: Waiting) -> List<Offer> {
  var judged = List<((Int, Int, Bool, Int), Offer)>()
  for offer in take offers { judged.push((drawbacks(offer, waiting), offer)) }
  judged.sort_by(((key, _)) => key)
  var sorted = List<Offer>()
  for (_, offer) in take judged { sorted.push(offer) }
  sorted
}

// The offer that crowds out nobody wins, or else the one that reaches furthest down the ranks
// before it does. Then it's the least material, the fewest cuts, and last, the specimen with the
// most to spare.
fn drawbacks(offer: Offer, waiting: Waiting) -> (Int, Int, Bool, Int) {
  harm = harm_to(first_crowded_out(offer, waiting))
  (harm, offer.cost_mg, offer.replaces is none, -offer.spare_mg)
}

// The waiting requests that have no other choice take what they consume, in turn. Returns the
// turn of the first that would get enough without this offer, but not with it.
fn first_crowded_out(offer: Offer, waiting: Waiting) -> Size? {
  piece = offer.sample.piece
  var left_mg = offer.spare_mg
  for other in waiting.dependents_of(piece.specimen) {
    if other.request.tolerates(piece.treatments) and other.request.consumes_mg <= left_mg {
      left_mg -= other.request.consumes_mg
      if left_mg < offer.cost_mg { return other.turn }
    }
  }

  none
}

fn Cuts.offers(self, need: Need) -> List<Offer> {
  claim every offer in result { @is_sound(offer, need.request) }
  claim result.size > 0 or @cannot_cut_for(need)

  request = need.request
  var offers = List<Offer>()
  for at, id in request.accepts {
    invariant offers.size > 0 or every tried in request.accepts[..at] {
      need.held.has(tried)
        or (@catalog.specimens.get(tried) is some(specimen)
          and not could_cut_for(@samples, specimen, request))
    }

    if need.lacks(id) { offers.append(@offers_from(id, request)) }
  }

  offers
}

fn Cuts.offers_from(self, id: Name, request: Request) -> List<Offer> {
  claim every offer in result { @is_sound(offer, request) }
  claim result.size > 0 or not could_cut_for(@samples, @catalog.specimen(id), request)

  spare_mg = @spare_mg(id)
  var offers = List<Offer>()
  for at, cut in @samples {
    invariant offers.size > 0 or every tried in @samples[..at] {
      not (tried.piece.specimen == id
        and suits(tried.piece, request)
        and could_join(tried, request, spare_mg))
    }

    if cut.piece.specimen != id { continue }
    enlarged = cut.enlarged_for(request, spare_mg) else continue
    cost_mg = enlarged.piece.mass_mg - cut.piece.mass_mg
    offers.push(Offer { sample: enlarged, replaces: at, cost_mg, spare_mg })
  }

  if new_cut(request, @catalog.specimen(id), spare_mg) is some(offer) { offers.push(offer) }
  offers
}

fn new_cut(request: Request, specimen: Specimen, spare_mg: Milligrams) -> Offer? {
  empty = Piece {
    id: "unlabeled",  // Its number depends on which offers are accepted before it.
    specimen: specimen.id,
    mass_mg: 0,
    treatments: specimen.treatments,
  }

  cut = try Sample(empty).enlarged_for(request, try Milligrams.of(spare_mg - specimen.cut_waste_mg))
  Offer {
    sample: cut,
    replaces: none,
    cost_mg: cut.piece.mass_mg + specimen.cut_waste_mg,
    spare_mg,
  }
}
