// Decides a round: which piece each request gets, if any.
import ./collection { Catalog, Collection, Mistake, Name, Piece, Specimen }
import ./cut_rules { could_cut_for, keeps_reserve }
import ./cuts { Cuts }
import ./draft { Draft, Shortfall }
import ./leftovers { none_could_make_way, none_could_serve }
import ./need { Need }
import ./rank_rules { is_out_of_reach, portions }
import ./reasons { Reason, TooFew }
import ./round { Request, Round, turns_of }
import ./sample { Sample, specimens_given, times_served }

pub data Refused { request: Request, reasons: List<Reason> }

// `reasons` are for the specimens that it didn't get, if it's short of its count.
pub data Granted { request: Request, specimens: List<Name>, reasons: List<Reason> }

pub type Allocation {
  pub readonly leftovers: List<Sample>,  // One for each of the collection's, in its order.
  pub readonly cuts: Cuts,
  pub readonly series: List<Granted>,
  pub readonly refused: List<Refused>,
}

pub spec fn times_refused(refused: [Refused], study: Request) -> Int {
  refused.count(refusal => refusal.request == study)
}

// The piece is this leftover, with its own treatments and its specimen's.
spec fn matches_record(piece: Piece, leftover: Piece, specimens: [Specimen]) -> Bool {
  piece == Piece { ..leftover, treatments: piece.treatments } and every specimen in specimens {
    if specimen.id == leftover.specimen {
      every name: Name {
        piece.treatments.has(name)
          == (leftover.treatments.has(name) or specimen.treatments.has(name))
      }
    }
  }
}

pub spec fn Allocation.has_leftovers_of(self, collection: Collection) -> Bool {
  @leftovers.size == collection.leftovers.size and every at, leftover in collection.leftovers {
    matches_record(@leftovers[at].piece, leftover, collection.specimens)
  }
}

// Each cut is from one of the collection's specimens, has its treatments, and has a new label.
pub spec fn Allocation.has_cuts_from(self, collection: Collection) -> Bool {
  @cuts.samples.all_distinct(cut => cut.piece.id) and every cut in @cuts.samples {
    collection.has_specimen(cut.piece.specimen)
      and (every leftover in collection.leftovers { leftover.id != cut.piece.id })
      and every specimen in collection.specimens {
        if specimen.id == cut.piece.specimen { cut.piece.treatments == specimen.treatments }
      }
  }
}

pub spec fn Allocation.answers(self, round: Round) -> Bool {
  every study: Request {
    times_served(@leftovers, study)
        + times_served(@cuts.samples, study)
        + times_refused(@refused, study)
      == round.requests.count_of(study)
  }
}

pub spec fn Allocation.lends_by_rank(self) -> Bool {
  every study: Request {
    if times_served(@cuts.samples, study) + times_refused(@refused, study) > 0 {
      none_could_make_way(@leftovers, Need { request: study })
    }
  }
}

pub spec fn Allocation.cuts_by_rank(self, collection: Collection) -> Bool {
  every refusal in @refused {
    is_out_of_reach(refusal.request, portions(@cuts.samples), collection.specimens)
  }
}

// A series that ends with too few pieces is withdrawn, and the round is drafted afresh without it.
pub fn allocate(collection: Collection, round: Round) -> Allocation {
  claim succeeds == (collection.is_sound() and round.is_sound_for(collection))

  // No cut takes a specimen below its reserve.
  claim if succeeds {
    every specimen in collection.specimens { keeps_reserve(result.cuts.samples, specimen) }
  }

  // Nothing is cut for a study that a leftover could have served.
  claim if succeeds {
    every study: Request {
      if times_served(result.cuts.samples, study) > 0 {
        none_could_serve(result.leftovers, Need { request: study })
      }
    }
  }

  // Every request gets exactly one answer.
  claim if succeeds { result.answers(round) }

  // Nobody is refused who could have had a leftover, a cut of their own or a share of a larger one.
  claim if succeeds {
    every refusal in result.refused {
      none_could_serve(result.leftovers, Need { request: refusal.request })
        and every specimen in collection.specimens {
          not could_cut_for(result.cuts.samples, specimen, refusal.request)
        }
    }
  }

  // Nobody misses a leftover, or is refused, for lack of what goes to a worse rank.
  claim if succeeds { result.lends_by_rank() }
  claim if succeeds { result.cuts_by_rank(collection) }

  // A Sample's own claims rest on what its piece is said to be, so the pieces match the records.
  claim if succeeds { result.has_leftovers_of(collection) }
  claim if succeeds { result.has_cuts_from(collection) }
  claim if succeeds {
    result.cuts.catalog.is_for(collection)
      and every specimen in collection.specimens { result.cuts.catalog.lists(specimen) }
  }

  catalog = checked_catalog(collection, round)
  pieces = collection.leftovers.map(leftover => catalog.with_all_treatments(leftover))
  var ranked = round.ranked(), withdrawn = List<Refused>()
  turns = turns_of(ranked)
  var draft = Draft(catalog, round.label_prefix(), pieces, ranked)
  while draft.shortfalls.first_where(short => short.need.has_too_few()) is some(short) {
    withdrawn.push(withdrawal(short))
    ranked.retain(request => request != short.need.request)
    draft = Draft(catalog, round.label_prefix(), pieces, ranked)
  }

  series = ranked.filter_map(request => granted_series(request, draft))
  var refused = withdrawn + draft.shortfalls.filter_map(short => refusal(short))
  refused.sort_by(each => turns.get(each.request.id) else panic("it had a turn"))

  proof draft.cuts.labels_differ()
  Allocation { leftovers: draft.leftovers, cuts: draft.cuts, series, refused }
}

fn withdrawal(short: Shortfall) -> Refused {
  Need { request, held } = short.need
  too_few = TooFew { at_least: request.fewest(), specimens: request.in_own_order(held) }
  Refused { request, reasons: [Reason.too_few_specimens(too_few)] + short.reasons }
}

// Returns none if the request got something.
fn refusal(short: Shortfall) -> Refused? {
  if not short.need.held.is_empty() { return none }
  Refused { request: short.need.request, reasons: short.reasons }
}

// Returns none if the request isn't a series, or got nothing.
fn granted_series(request: Request, draft: Draft) -> Granted? {
  if not request.is_series() { return none }
  held = specimens_given(draft.leftovers, request) + specimens_given(draft.cuts.samples, request)
  if held.is_empty() { return none }

  shortfall = draft.shortfalls.first_where(short => short.need.request == request)
  Granted { request, specimens: request.in_own_order(held), reasons: shortfall?.reasons else [] }
}

fn checked_catalog(collection: Collection, round: Round) -> Catalog {
  claim succeeds == (collection.is_sound() and round.is_sound_for(collection))
  claim if succeeds {
    result.is_for(collection) and every specimen in collection.specimens { result.lists(specimen) }
  }

  catalog = Catalog(collection)
  if collection.past_rounds.has(round.name) { fail Mistake.round_repeated(round.name) }
  round.check(catalog)

  // Otherwise a new cut could get the same label as a leftover.
  for leftover in collection.leftovers {
    if leftover.id.starts_with(round.label_prefix()) { fail Mistake.round_name_reused(leftover.id) }
  }

  catalog
}
