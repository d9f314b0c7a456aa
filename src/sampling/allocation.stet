// Decides a round: which pieces each request gets, if any.
import ./collection { Catalog, Collection, Name, Piece, Specimen }
import ./cut_rules { keeps_reserve }
import ./cuts { Cuts }
import ./draft { Draft, Shortfall, misses_no_cut, misses_no_leftover }
import ./margins { add_margins }
import ./need { Need, are_within_counts }
import ./rank_rules { is_ranked }
import ./reasons { Reason, TooFew }
import ./round { Percent, Request, Round, turns_of }
import ./sample { Sample, specimens_given, times_served }

pub data Refused { request: Request, reasons: List<Reason> }

// `reasons` are for the specimens that it didn't get, if it's short of its count.
pub data ServedSeries { request: Request, specimens: List<Name>, reasons: List<Reason> }

pub type Allocation {
  pub readonly leftovers: List<Sample>,  // One for each of the collection's, in its order.
  pub readonly cuts: Cuts,
  pub readonly series: List<ServedSeries>,
  pub readonly refused: List<Refused>,
}

pub spec fn times_refused(refused: [Refused], study: Request) -> Int {
  refused.count(refusal => refusal.request == study)
}

// The piece is this leftover, with its own treatments and its specimen's.
spec fn matches_record(piece: Piece, leftover: Piece, specimens: [Specimen]) -> Bool {
  piece == Piece { ..leftover, treatments: piece.treatments } and every specimen in specimens {
    if specimen.id == leftover.specimen {
      every name: Name {
        piece.treatments.has(name)
          == (leftover.treatments.has(name) or specimen.treatments.has(name))
      }
    }
  }
}

pub spec fn Allocation.has_leftovers_of(self, collection: Collection) -> Bool {
  @leftovers.size == collection.leftovers.size and every at, leftover in collection.leftovers {
    matches_record(@leftovers[at].piece, leftover, collection.specimens)
  }
}

// Each cut is from one of the collection's specimens, has its treatments, and has a new label.
pub spec fn Allocation.has_cuts_from(self, collection: Collection) -> Bool {
  @cuts.samples.all_distinct(cut => cut.piece.id) and every cut in @cuts.samples {
    collection.has_specimen(cut.piece.specimen)
      and (every leftover in collection.leftovers { leftover.id != cut.piece.id })
      and every specimen in collection.specimens {
        if specimen.id == cut.piece.specimen { cut.piece.treatments == specimen.treatments }
      }
  }
}

// Each request gets enough pieces, or else none and one refusal. Nobody else gets either.
pub spec fn Allocation.answers(self, round: Round) -> Bool {
  every study: Request {
    pieces = times_served(@leftovers, study) + times_served(@cuts.samples, study)
    refusals = times_refused(@refused, study)
    if round.requests.has(study) {
      (pieces == 0 and refusals == 1) or (pieces >= study.fewest() and refusals == 0)
    } else {
      pieces == 0 and refusals == 0
    }
  }
}

pub spec fn is_withdrawal(study: Request, reasons: [Reason]) -> Bool {
  study.count > 1 and reasons.first() is some(:too_few_specimens(_))
}

pub spec fn withdraws(refused: [Refused], study: Request) -> Bool {
  any refusal in refused {
    refusal.request == study and is_withdrawal(study, refusal.reasons)
  }
}

// A withdrawn series is judged by the draft that it was withdrawn from, in `Draft.new`.
pub spec fn Allocation.is_fair_to(self, study: Request) -> Bool {
  withdraws(@refused, study)
    or (misses_no_leftover(study, @leftovers) and misses_no_cut(study, @leftovers, @cuts))
}

pub spec fn Allocation.adds_margins_to(self, bare: Allocation, percent: Percent) -> Bool {
  identical(self, Allocation { ..bare, cuts: @cuts }) and @cuts.adds_margins_to(bare.cuts, percent)
}

// The round is decided without its margin, which is then added to the cuts.
pub fn allocate(collection: Collection, round: Round) -> Allocation {
  claim succeeds == (collection.is_sound() and round.is_sound_for(collection))

  // No cut takes a specimen below its reserve.
  claim if succeeds {
    every specimen in collection.specimens { keeps_reserve(result.cuts.samples, specimen) }
  }

  // Every request gets exactly one answer, no more than its count, and no specimen twice.
  claim if succeeds { result.answers(round) }
  claim if succeeds { are_within_counts(result.leftovers, result.cuts.samples) }

  // Nothing is cut for a study that a leftover could have served. Nobody is refused or left short
  // who could have had a leftover, a cut of their own or a share of a larger one, or for lack of
  // what goes to a worse rank.
  claim if succeeds {
    every study in round.requests { result.is_fair_to(study) }
  }

  // A Sample's own claims rest on what its piece is said to be, so the pieces match the records.
  claim if succeeds { result.has_leftovers_of(collection) }
  claim if succeeds { result.has_cuts_from(collection) }
  claim if succeeds {
    result.cuts.catalog.is_for(collection)
      and every specimen in collection.specimens { result.cuts.catalog.lists(specimen) }
  }

  // Nothing but the cuts' masses depends on the margin.
  claim if decide(collection, round.without_margin()) returns bare {
    succeeds and result.adds_margins_to(bare, round.margin_percent)
  }

  // With no margin, that's the whole answer.
  claim if round.margin_percent == 0 and decide(collection, round) returns bare {
    succeeds and identical(result, bare) and result.cuts.are_bare()
  }

  var allocation = decide(collection, round.without_margin())
  add_margins(edit allocation.cuts, round.margin_percent)
  allocation
}

// A series that ends with too few pieces is withdrawn, and the round is drafted afresh without it.
fn decide(collection: Collection, round: Round) -> Allocation {
  claim succeeds == (collection.is_sound() and round.is_sound_for(collection))
  claim if succeeds { result.answers(round) and result.cuts.are_bare() }
  claim if succeeds { are_within_counts(result.leftovers, result.cuts.samples) }
  claim if succeeds {
    every study in round.requests { result.is_fair_to(study) }
  }

  claim if succeeds {
    result.has_leftovers_of(collection) and result.has_cuts_from(collection)
  }

  claim if succeeds {
    result.cuts.catalog.is_for(collection)
      and every specimen in collection.specimens { result.cuts.catalog.lists(specimen) }
  }

  catalog = Catalog(collection)
  round.check(collection, catalog)
  pieces = collection.leftovers.map(leftover => catalog.with_all_treatments(leftover))
  var ranked = round.ranked(), withdrawn = List<Refused>()
  loop {
    invariant is_ranked(ranked) and ranked.all_distinct(request => request.id)
    invariant are_parted(round.requests, ranked, withdrawn)

    draft = Draft(catalog, round.label_prefix(), pieces, ranked)
    proof draft.cuts.labels_differ()
    short = draft.shortfalls.first_where(each => each.need.has_too_few())
      else return settle(draft, round, ranked, withdrawn)

    withdrawn.push(withdrawal(short))
    ranked.retain(request => request != short.need.request)
  }
}

// Each request is either still ranked, or has been withdrawn once.
spec fn are_parted(requests: [Request], ranked: [Request], withdrawn: [Refused]) -> Bool {
  (every refusal in withdrawn { is_withdrawal(refusal.request, refusal.reasons) })
    and every study: Request {
      times_refused(withdrawn, study) + (if ranked.has(study) { 1 } else { 0 })
        == (if requests.has(study) { 1 } else { 0 })
    }
}

spec fn got_nothing(shortfalls: [Shortfall], study: Request) -> Int {
  shortfalls.count(short => short.need.request == study and short.need.held.size == 0)
}

// Makes the answers from a draft of the `ranked` requests, in which no series has too few.
fn settle(take draft: Draft, round: Round, ranked: [Request], withdrawn: [Refused]) -> Allocation {
  proved require are_parted(round.requests, ranked, withdrawn)
  proved require draft.is_true_to(ranked), draft.covers(ranked)
  proved require every study in ranked { misses_no_leftover(study, draft.leftovers) }
  proved require every short in draft.shortfalls {
    not short.need.has_too_few() and misses_no_cut(short.need.request, draft.leftovers, draft.cuts)
  }

  claim identical(result.leftovers, (old draft).leftovers)
    and identical(result.cuts, (old draft).cuts)
  claim result.answers(round) and every study in round.requests { result.is_fair_to(study) }

  series = ranked.filter_map(request => served_series(request, draft))
  turns = turns_of(round.ranked())
  var refused = withdrawn + refusals_in(draft)
  refused.sort_by(each => turns.get(each.request.id) else panic("it had a turn"))
  prove every study: Request {
    times_refused(refused, study)
      == times_refused(withdrawn, study) + got_nothing(draft.shortfalls, study)
  }

  prove every study: Request {
    got_nothing(draft.shortfalls, study)
      == (if ranked.has(study) and draft.times_served(study) == 0 { 1 } else { 0 })
  }

  prove every study: Request {
    if times_refused(withdrawn, study) > 0 { withdraws(withdrawn, study) }
  }

  prove every study in round.requests { ranked.has(study) or withdraws(refused, study) }
  prove every study in ranked { misses_no_cut(study, draft.leftovers, draft.cuts) }
  Allocation { leftovers: draft.leftovers, cuts: draft.cuts, series, refused }
}

fn withdrawal(short: Shortfall) -> Refused {
  claim result.request == short.need.request
  claim if short.need.has_too_few() { is_withdrawal(result.request, result.reasons) }

  Need { request, held } = short.need
  too_few = TooFew { at_least: request.fewest(), specimens: request.in_own_order(held) }
  Refused { request, reasons: [Reason.too_few_specimens(too_few)] + short.reasons }
}

fn refusals_in(draft: Draft) -> List<Refused> {
  claim every study: Request {
    times_refused(result, study) == got_nothing(draft.shortfalls, study)
  }

  draft.shortfalls
    .filter(short => short.need.held.is_empty())
    .map(short => Refused { request: short.need.request, reasons: short.reasons })
}

// Returns none if the request isn't a series, or got nothing.
fn served_series(request: Request, draft: Draft) -> ServedSeries? {
  if not request.is_series() { return none }
  held = specimens_given(draft.leftovers, request) + specimens_given(draft.cuts.samples, request)
  if held.is_empty() { return none }

  shortfall = draft.shortfalls.first_where(short => short.need.request == request)
  ServedSeries {
    request,
    specimens: request.in_own_order(held),
    reasons: shortfall?.reasons else [],
  }
}
