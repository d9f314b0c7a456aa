// One attempt at a round, in which every request takes what it can, even if that's too little.
import ./collection { Catalog, Name, Piece }
import ./cut_rules { could_cut_for }
import ./cuts { Cuts }
import ./leftovers { Lending, accounts_for, are_in_turn, is_stuck }
import ./need { Need, are_within_counts }
import ./offers
import ./rank_rules { could_make_way, is_out_of_reach, is_ranked, portions, serves_none_worse }
import ./reasons { Reason }
import ./round { Request }
import ./sample { Sample, times_given, times_served }
import ./waiting { Waiting }

// A request that got fewer pieces than its count, or none, and why it got no more.
pub data Shortfall { need: Need, reasons: List<Reason> }

pub data Draft {
  leftovers: List<Sample>,  // One for each of the pieces, in their order.
  cuts: Cuts,
  shortfalls: List<Shortfall>,  // In order of rank.
}

// The study has its count of leftovers, or else none of another specimen could serve it, even if
// worse ranks made way.
pub spec fn misses_no_leftover(study: Request, lent: [Sample]) -> Bool {
  times_served(lent, study) == study.count or every leftover in lent {
    times_given(lent, study, leftover.piece.specimen) > 0
      or not (leftover.could_serve(study) or could_make_way(leftover, study))
  }
}

// The study has its count of pieces, or else no other specimen could give it a cut of its own or a
// share of a larger one, even with worse ranks struck out.
pub spec fn misses_no_cut(study: Request, lent: [Sample], cuts: Cuts) -> Bool {
  times_served(lent, study) + times_served(cuts.samples, study) == study.count
    or every id, specimen in cuts.catalog.specimens {
      times_given(lent, study, id) + times_given(cuts.samples, study, id) > 0
        or (not could_cut_for(cuts.samples, specimen, study)
          and is_out_of_reach(specimen, study, portions(cuts.samples)))
    }
}

pub spec fn Draft.times_served(self, study: Request) -> Int {
  times_served(@leftovers, study) + times_served(@cuts.samples, study)
}

// Each shortfall is of a different one of these requests, and says what that got. Nobody else got
// anything.
pub spec fn Draft.is_true_to(self, ranked: [Request]) -> Bool {
  @shortfalls.all_distinct(short => short.need.request)
    and (every short in @shortfalls {
      ranked.has(short.need.request) and short.need.is_true_of(@leftovers, @cuts.samples)
    })
    and every study: Request { ranked.has(study) or @times_served(study) == 0 }
}

// Each of these requests got its count, or has a shortfall.
pub spec fn Draft.covers(self, ranked: [Request]) -> Bool {
  every study in ranked {
    @times_served(study) == study.count or any short in @shortfalls { short.need.request == study }
  }
}

// Every request is offered the leftovers before anything is cut. Both passes go by rank.
//
// The draft stops at the first series that ends with too few pieces. Later turns couldn't change
// what that has, and would be thrown away with it.
pub fn Draft.new(catalog: Catalog, label_prefix: Str, pieces: [Piece], ranked: [Request]) -> Draft {
  proved require is_ranked(ranked), ranked.all_distinct(request => request.id)
  claim result.leftovers.map(leftover => leftover.piece) == pieces
  claim identical(result.cuts.catalog, catalog) and result.cuts.label_prefix == label_prefix
  claim result.cuts.are_bare()
  claim are_within_counts(result.leftovers, result.cuts.samples) and result.is_true_to(ranked)
  claim result.covers(ranked) or any short in result.shortfalls { short.need.has_too_few() }

  // Nobody falls short while there's material for them, and that includes a series that's
  // withdrawn.
  claim every study in ranked { misses_no_leftover(study, result.leftovers) }
  claim every short in result.shortfalls {
    misses_no_cut(short.need.request, result.leftovers, result.cuts)
  }

  lending = leftovers.lend(pieces, ranked)
  var cuts = Cuts(catalog, label_prefix), shortfalls = List<Shortfall>()
  var waiting = Waiting(lending.unserved)
  for at, unserved in lending.unserved {
    // Nobody has too many pieces, and no cut is heavier than it has to be.
    invariant are_within_counts(lending.samples, cuts.samples) and cuts.are_bare()
    invariant have_had_their_turns(lending.unserved[..at], lending.samples, cuts, shortfalls)

    // At a request's turn, nothing has been cut for a worse rank.
    invariant if at < lending.unserved.size {
      serves_none_worse(cuts.samples, lending.unserved[at].request.rank)
    }

    spec before = cuts
    spec earlier = shortfalls
    var need = unserved
    offers.serve(edit cuts, edit need, waiting)
    waiting.end_turn()
    if not need.is_met() {
      shortfalls.push(Shortfall { need, reasons: reasons.explain(need, pieces, cuts) })
    }

    proof turn_is_recorded(lending, at, before, cuts, need, earlier, shortfalls)
    if need.has_too_few() { break }
  }

  proof no_leftover_is_missed(ranked, lending)
  proof no_cut_is_missed(shortfalls, lending.samples, cuts)
  Draft { leftovers: lending.samples, cuts, shortfalls }
}

proof fn no_leftover_is_missed(ranked: [Request], lending: Lending) {
  spec lent = lending.samples

  require accounts_for(ranked, lent, lending.unserved)
  require every need in lending.unserved { is_stuck(need, lent) }

  claim every study in ranked { misses_no_leftover(study, lent) }

  prove every need in lending.unserved { misses_no_leftover(need.request, lent) }
}

proof fn no_cut_is_missed(shortfalls: [Shortfall], lent: [Sample], cuts: Cuts) {
  require every short in shortfalls {
    short.need.is_true_of(lent, cuts.samples) and cuts.is_full_for(short.need)
  }

  claim every short in shortfalls { misses_no_cut(short.need.request, lent, cuts) }
}

// These requests have had their turn among the cuts, and no others.
spec fn have_had_their_turns(
  done: [Need],
  lent: [Sample],
  cuts: Cuts,
  shortfalls: [Shortfall],
) -> Bool {
  shortfalls.all_distinct(short => short.need.request)
    and (every short in shortfalls {
      is_among(done, short.need.request)
        and short.need.is_true_of(lent, cuts.samples)
        and cuts.is_full_for(short.need)
    })
    and (every need in done {
      times_served(lent, need.request) + times_served(cuts.samples, need.request)
          == need.request.count
        or any short in shortfalls { short.need.request == need.request }
    })
    and every study: Request {
      is_among(done, study) or times_served(cuts.samples, study) == 0
    }
}

spec fn is_among(needs: [Need], study: Request) -> Bool {
  any need in needs { need.request == study }
}

// The turn at `at` changes the cuts from `before` to `after`, and ends with this need.
proof fn turn_is_recorded(
  lending: Lending,
  at: Size,
  before: Cuts,
  after: Cuts,
  need: Need,
  earlier: [Shortfall],
  shortfalls: [Shortfall],
) {
  spec lent = lending.samples
  spec needs = lending.unserved

  require at < needs.size, are_in_turn(needs), is_stuck(needs[at], lent)
  require are_within_counts(lent, before.samples),
    have_had_their_turns(needs[..at], lent, before, earlier)
  require after.grew_for(need.request, before), serves_none_worse(after.samples, need.request.rank)
  require need.gained(needs[at], before.samples, after.samples), after.are_bare()
  require if need.is_met() {
    identical(shortfalls, earlier)
  } else {
    after.cannot_cut_for(need)
      and shortfalls.size == earlier.size + 1
      and identical(shortfalls[..earlier.size], earlier)
      and shortfalls[earlier.size].need == need
  }

  claim are_within_counts(lent, after.samples)
  claim have_had_their_turns(needs[..at + 1], lent, after, shortfalls)

  prove not is_among(needs[..at], need.request)
  prove every id: Name { times_given(before.samples, need.request, id) == 0 }
  prove need.is_true_of(lent, after.samples)
  after.is_full_at_own_turn(need)
  prove every short in earlier { after.is_full_for(short.need) } by {
    after.stays_full(before, need.request, short.need)
  }

  prove every short in earlier {
    short.need.request != need.request and short.need.is_true_of(lent, after.samples)
  }
}
