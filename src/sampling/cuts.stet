// Plans new cuts. This is the only module that takes anything from a specimen.
import ./chain_rules
import ./collection { Catalog, Milligrams, Name, Piece, Specimen }
import ./cut_rules { could_cut_for, could_join, keeps_reserve, taken_from }
import ./margin_rules { are_grown_from, full_margin_mg, has_margin, has_no_more_room, serves_alike }
import ./need { Need }
import ./rank_rules { has_room, is_out_of_reach, makes_no_room_above, portions, serves_none_worse }
import ./round { Percent, Rank, Request }
import ./sample { Sample, adds_piece, suits }
import ./waiting { Waiting, harm_to }

pub type Cuts {
  pub readonly catalog: Catalog,
  pub readonly label_prefix: Text,
  pub readonly samples: List<Sample>,  // One for each cut.
  margins: Map<Name, Margin>,          // By label, for the cuts that have been given theirs.

  // With these, a question about one specimen doesn't take a look at every cut.
  positions: Map<Name, List<Size>>,  // Of each specimen's cuts in `samples`, in that order.
  taken_mg: Map<Name, Milligrams>,   // From each specimen, waste included.
}
  claim every _, specimen in @catalog.specimens { keeps_reserve(@samples, specimen) }
  claim every cut in @samples { cut.studies.size > 0 }
  claim every at, cut in @samples { cut.piece.id == @label_prefix + signed_decimal(at + 1) }
  claim every cut in @samples {
    @catalog.specimens.get(cut.piece.specimen)?.treatments == cut.piece.treatments
  }

  claim every id: Name {
    every at: Size {
      (@positions.get(id) is some(own) and own.has(at))
        == (at < @samples.size and @samples[at].piece.specimen == id)
    }
  }

  claim every id, specimen in @catalog.specimens {
    (@taken_mg.get(id) else 0) == taken_from(@samples, specimen)
  }

pub data Margin {
  given_mg: Milligrams,  // How much of the cut's mass is margin.
  full_mg: Milligrams,   // What the percentage called for, before any trimming.
}

// No margin has been added, and no cut is heavier than its studies need.
pub spec fn Cuts.are_bare(self) -> Bool {
  @margins.is_empty() and every cut in @samples { cut.is_lightest() }
}

pub spec fn Cuts.cannot_cut_for(self, need: Need) -> Bool {
  every id, specimen in @catalog.specimens {
    need.held.has(id) or not could_cut_for(@samples, specimen, need.request)
  }
}

// The same, even with worse ranks struck out of the cuts.
pub spec fn Cuts.is_full_for(self, need: Need) -> Bool {
  @cannot_cut_for(need) and every id, specimen in @catalog.specimens {
    need.held.has(id) or is_out_of_reach(specimen, need.request, portions(@samples))
  }
}

pub proof fn Cuts.is_full_at_own_turn(self, need: Need) {
  require serves_none_worse(@samples, need.request.rank), @are_bare()
  claim if @cannot_cut_for(need) { @is_full_for(need) }

  prove every _, specimen in @catalog.specimens {
    every rank: Rank {
      if rank >= need.request.rank and has_room(portions(@samples), rank, specimen, need.request) {
        could_cut_for(@samples, specimen, need.request)
      }
    }
  } by {
    rank_rules.nobody_to_strike_out(@samples, rank, specimen, need.request)
  }
}

// Ranks above the request's have it struck out, and the others have nobody to strike out.
pub proof fn Cuts.stays_full(self, earlier: Cuts, request: Request, need: Need) {
  require @grew_for(request, earlier), serves_none_worse(@samples, request.rank)
  require earlier.is_full_for(need), @are_bare()
  claim @is_full_for(need)

  prove every _, specimen in @catalog.specimens {
    every rank: Rank {
      if rank >= request.rank and has_room(portions(@samples), rank, specimen, need.request) {
        could_cut_for(@samples, specimen, need.request)
      }
    }
  } by {
    rank_rules.nobody_to_strike_out(@samples, rank, specimen, need.request)
  }
}

pub proof fn Cuts.labels_differ(self) {
  claim @samples.all_distinct(cut => cut.piece.id)
  claim every cut in @samples { cut.piece.id.starts_with(@label_prefix) }
}

// One way to serve a request.
data Offer {
  sample: Sample,
  replaces: Size?,  // The planned cut that it enlarges, if it isn't a new one.
  cost_mg: Int,     // How much more the specimen loses.
  spare_mg: Int,    // What the specimen could spare beforehand.
}

// Taking the offer adds just this request, and costs no more than its specimen can spare.
spec fn Cuts.is_sound(self, offer: Offer, request: Request) -> Bool {
  piece = offer.sample.piece
  specimen = @catalog.specimens.get(piece.specimen) else return false
  spare_mg = max(0, specimen.remaining_mg - taken_from(@samples, specimen) - specimen.reserve_mg)
  piece.treatments == specimen.treatments
    and offer.sample.is_lightest()
    and offer.cost_mg <= spare_mg
    and if offer.replaces is some(at) {
      at < @samples.size
        and offer.sample.enlarges(@samples[at], request)
        and offer.cost_mg == piece.mass_mg - @samples[at].piece.mass_mg
    } else {
      offer.cost_mg == piece.mass_mg + specimen.cut_waste_mg
        and is_permutation(offer.sample.studies, [request])
    }
}

pub fn Cuts.new(take catalog: Catalog, label_prefix: Str) -> Cuts {
  Cuts { catalog, label_prefix, samples: [], margins: Map(), positions: Map(), taken_mg: Map() }
}

pub fn Cuts.specimen_ids(self) -> Set<Name> { Set.of(@samples.map(cut => cut.piece.specimen)) }

// The positions in `samples` of the specimen's cuts.
pub fn Cuts.positions_of(self, id: Name) -> [Size] { @positions.get(id) else [] }

// What the specimen will weigh after the cuts that are planned so far.
pub fn Cuts.remaining_mg(self, id: Name) -> Milligrams {
  claim result == @catalog.specimen(id).remaining_mg - taken_from(@samples, @catalog.specimen(id))

  @catalog.specimen(id).remaining_mg - (@taken_mg.get(id) else 0)
}

// A specimen that came in below its reserve has nothing to spare.
pub fn Cuts.spare_mg(self, id: Name) -> Milligrams {
  max(0, @remaining_mg(id) - @catalog.specimen(id).reserve_mg)
}

pub fn Cuts.margin_of(self, label: Name) -> Margin {
  @margins.get(label) else Margin { given_mg: 0, full_mg: 0 }
}

// The margin that's on record for the cut is what it weighs beyond the `bare` one.
spec fn Cuts.records_margin(self, cut: Sample, bare: Sample, percent: Percent) -> Bool {
  margin = @margin_of(cut.piece.id)
  margin.given_mg == cut.piece.mass_mg - bare.piece.mass_mg
    and margin.full_mg == full_margin_mg(bare.piece.mass_mg, percent)
}

// These are the `bare` cuts, each with its margin.
pub spec fn Cuts.adds_margins_to(self, bare: Cuts, percent: Percent) -> Bool {
  identical(@catalog, bare.catalog)
    and are_grown_from(@samples, bare.samples)
    and every at, cut in @samples {
      @catalog.specimens.get(cut.piece.specimen) is some(specimen)
        and has_margin(@samples, bare.samples, at, specimen, percent)
        and @records_margin(cut, bare.samples[at], percent)
    }
}

// The whole margin for a cut whose studies need this mass.
fn margin_for(needed_mg: Milligrams, percent: Percent) -> Milligrams {
  needed_mg.mul_div(percent, 100, :ceiling) else never
}

// Makes each cut heavier by its margin, as far as its specimen's reserve allows. Earlier cuts were
// made for better ranks, so they get their margins first.
pub fn Cuts.add_margins(edit self, percent: Percent) {
  proved require @are_bare()
  claim @adds_margins_to(old self, percent)
  claim if percent == 0 { identical(self, old self) }
  claim serves_alike(@samples, old @samples) and has_no_more_room(@samples, old @samples)

  if percent == 0 { return }
  for at in 0..@samples.size {
    invariant are_grown_from(@samples, old @samples)
    invariant every later in at..@samples.size { @samples[later] == (old @samples)[later] }
    invariant every done, cut in @samples[..at] {
      @catalog.specimens.get(cut.piece.specimen) is some(specimen)
        and has_margin(@samples, old @samples, done, specimen, percent)
        and @records_margin(cut, (old @samples)[done], percent)
    }

    invariant serves_alike(@samples, old @samples) and has_no_more_room(@samples, old @samples)

    spec before = @samples
    piece = @samples[at].piece
    full_mg = margin_for(piece.mass_mg, percent)
    given_mg = min(full_mg, @spare_mg(piece.specimen))
    @margins[piece.id] = Margin { given_mg, full_mg }
    @taken_mg.get_or_insert(piece.specimen, 0) += given_mg
    @samples[at].add_margin(given_mg)
    proof margin_rules.margin_makes_no_room(before, at, @samples[at])
  }
}

// The later cuts make no room for anyone, and none for a better rank if the request is struck out.
pub spec fn Cuts.grew_for(self, request: Request, earlier: Cuts) -> Bool {
  identical(@catalog, earlier.catalog)
    and @label_prefix == earlier.label_prefix
    and (every specimen: Specimen {
      every study: Request {
        if could_cut_for(@samples, specimen, study) {
          could_cut_for(earlier.samples, specimen, study)
        }
      }
    })
    and (if serves_none_worse(earlier.samples, request.rank) {
      serves_none_worse(@samples, request.rank)
    })
    and makes_no_room_above(request.rank, earlier.samples, @samples)
}

// Provides pieces until the need is met, or no specimen that it lacks can provide for it.
pub fn Cuts.serve(edit self, edit need: Need, waiting: Waiting) {
  proved require @are_bare()
  claim @are_bare()
  claim @grew_for(need.request, old self) and need.gained(old need, old @samples, @samples)
  claim need.is_met() or @cannot_cut_for(need)

  // A cut changes nothing on other specimens, so the offers are gathered and compared just once.
  offers = @offers(need)
  order = best_first(offers, @catalog, waiting)
  for tried, at in order {
    invariant @are_bare()
    invariant @grew_for(need.request, old self) and need.gained(old need, old @samples, @samples)
    invariant every other in offers {
      need.held.has(other.sample.piece.specimen) or @is_sound(other, need.request)
    }

    invariant every index, other in offers {
      order[tried..].has(index) or need.held.has(other.sample.piece.specimen)
    }

    if need.is_met() { break }
    specimen = offers[at].sample.piece.specimen
    if not need.lacks(specimen) { continue }
    need.held.push(specimen)
    @accept(offers[at], need.request)
  }
}

fn Cuts.accept(edit self, offer: Offer, request: Request) {
  proved require @is_sound(offer, request), @are_bare()

  spec specimen = offer.sample.piece.specimen
  claim @are_bare()
  claim @grew_for(request, old self) and adds_piece(old @samples, @samples, request, specimen)
  claim every other: Offer {
    if other.sample.piece.specimen != specimen and (old self).is_sound(other, request) {
      @is_sound(other, request)
    }
  }

  if offer.replaces is some(at) {
    proof cut_rules.enlarging_makes_no_room(@samples, at, offer.sample, request)
    proof rank_rules.worse_sharer_is_ignored(@samples, at, offer.sample, request)
    @samples[at] = offer.sample
  } else {
    // allow(slow-guard): a label is short, and is checked once for each cut.
    cut = offer.sample.labeled("{@label_prefix}{@samples.size + 1}")
    proof cut_rules.cutting_makes_no_room(@samples, cut)
    proof rank_rules.worse_cut_is_ignored(@samples, cut, request)
    @positions.get_or_insert(cut.piece.specimen, []).push(@samples.size)
    @samples.push(cut)
  }

  @taken_mg.get_or_insert(offer.sample.piece.specimen, 0) += offer.cost_mg
}

// Each offer is judged once, where a sort would judge it at each comparison.
fn best_first(offers: [Offer], catalog: Catalog, waiting: Waiting) -> List<Size> {
  claim every at in 0..offers.size { result.has(at) }

  List
    .filled_by(offers.size, at => (drawbacks(offers[at], catalog, waiting), Size(at)))
    .sorted()
    .map(((_, at)) => at)
}

// The offer that crowds out nobody wins, or else the one that reaches furthest down the ranks
// before it does. Then it's the least material, the fewest cuts, and last, the specimen with the
// most to spare.
fn drawbacks(offer: Offer, catalog: Catalog, waiting: Waiting) -> (Int, Int, Bool, Int) {
  harm = harm_to(first_crowded_out(offer, catalog.specimen(offer.sample.piece.specimen), waiting))
  (harm, offer.cost_mg, offer.replaces is none, -offer.spare_mg)
}

// The waiting requests that have no other choice take what they consume, in turn. Returns the
// turn of the first that would get enough without this offer, but not with it.
fn first_crowded_out(offer: Offer, specimen: Specimen, waiting: Waiting) -> Size? {
  var left_mg = offer.spare_mg
  for other in waiting.dependents_of(specimen.id) {
    if could_serve_alone(specimen, other.request.value) and other.request.consumes_mg <= left_mg {
      left_mg -= other.request.consumes_mg
      if left_mg < offer.cost_mg { return other.turn }
    }
  }

  none
}

// Before the round's first cut, the specimen could give a piece to a request that accepts it.
fn could_serve_alone(specimen: Specimen, request: Request) -> Bool {
  claim if request.accepts.has(specimen.id) { result == could_cut_for([], specimen, request) }

  spare_mg = specimen.remaining_mg - specimen.reserve_mg
  request.tolerates(specimen.treatments)
    and request.needs_mg <= spare_mg
    and specimen.cut_waste_mg <= spare_mg - request.needs_mg
}

spec fn has_offer_from(offers: [Offer], id: Name) -> Bool {
  any offer in offers { offer.sample.piece.specimen == id }
}

fn Cuts.offers(self, need: Need) -> List<Offer> {
  proved require @are_bare()
  claim every offer in result { @is_sound(offer, need.request) }
  claim every id, specimen in @catalog.specimens {
    need.held.has(id)
      or has_offer_from(result, id)
      or not could_cut_for(@samples, specimen, need.request)
  }

  request = need.request
  var offers = List<Offer>()
  for at, id in request.accepts {
    invariant every tried in request.accepts[..at] {
      need.held.has(tried)
        or has_offer_from(offers, tried)
        or (@catalog.specimens.get(tried) is some(specimen)
          and not could_cut_for(@samples, specimen, request))
    }

    if need.lacks(id) { offers.append(@offers_from(id, request)) }
  }

  offers
}

fn Cuts.offers_from(self, id: Name, request: Request) -> List<Offer> {
  proved require @are_bare(), request.accepts.has(id)
  claim every offer in result {
    @is_sound(offer, request) and offer.sample.piece.specimen == id
  }

  claim result.size > 0 or not could_cut_for(@samples, @catalog.specimen(id), request)

  spare_mg = @spare_mg(id)
  var offers = List<Offer>()
  own = @positions_of(id)
  for done, at in own {
    invariant offers.size > 0 or every tried in own[..done] {
      not (suits(@samples[tried].piece, request) and could_join(@samples[tried], request, spare_mg))
    }

    cut = @samples[at]
    enlarged = cut.enlarged_for(request, spare_mg) else continue
    cost_mg = enlarged.piece.mass_mg - cut.piece.mass_mg
    offers.push(Offer { sample: enlarged, replaces: at, cost_mg, spare_mg })
  }

  if new_cut(request, @catalog.specimen(id), spare_mg) is some(offer) { offers.push(offer) }
  offers
}

fn new_cut(request: Request, specimen: Specimen, spare_mg: Milligrams) -> Offer? {
  proved require request.accepts.has(specimen.id)

  empty = Piece {
    id: "unlabeled",  // Its number depends on which offers are accepted before it.
    specimen: specimen.id,
    mass_mg: 0,
    treatments: specimen.treatments,
  }

  cut = try Sample(empty).enlarged_for(request, try Milligrams.of(spare_mg - specimen.cut_waste_mg))
  Offer {
    sample: cut,
    replaces: none,
    cost_mg: cut.piece.mass_mg + specimen.cut_waste_mg,
    spare_mg,
  }
}
