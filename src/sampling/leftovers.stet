// Serves requests from the pieces that are left from earlier sampling.
part moves

import ./chain
import ./collection { Name, Piece }
import ./need { Need, times_missed }
import ./rank_rules { could_make_way, is_ranked, serves_none_worse }
import ./round { Request, turns_of }
import ./sample { Sample, specimens_given, times_served }
import ./waiting { Waiting, harm_to }

pub data Lending {
  samples: List<Sample>,  // One for each leftover, even if no study gets it.
  unserved: List<Need>,   // Those that are short of their count, still in order of rank.
}

pub spec fn none_could_serve(samples: [Sample], need: Need) -> Bool {
  every leftover in samples {
    need.held.has(leftover.piece.specimen) or not leftover.could_serve(need.request)
  }
}

pub spec fn none_could_make_way(samples: [Sample], need: Need) -> Bool {
  every leftover in samples {
    need.held.has(leftover.piece.specimen) or not could_make_way(leftover, need.request)
  }
}

pub fn lend(pieces: [Piece], ranked: [Request]) -> Lending {
  claim result.samples.map(leftover => leftover.piece) == pieces
  claim every need in result.unserved { none_could_serve(result.samples, need) }
  claim every study: Request {
    times_served(result.samples, study) + times_missed(result.unserved, study)
      == ranked.sum(request => if request == study { request.count } else { 0 })
  }

  claim if is_ranked(ranked) {
    is_ranked(result.unserved.map(need => need.request))
      and every need in result.unserved { none_could_make_way(result.samples, need) }
  }

  var samples = pieces.map(piece => Sample(piece)), unserved = List<Need>()
  var search = Search(pieces.size, ranked)
  var waiting = Waiting(ranked.map(request => Need { request }))
  for at, request in ranked {
    // One pass is enough, since no move makes room for a request that found none.
    invariant every earlier in unserved { none_could_serve(samples, earlier) }

    // At a request's turn, no worse rank has been given anything.
    invariant if is_ranked(ranked) and at < ranked.size {
      serves_none_worse(samples, ranked[at].rank)
        and every earlier in unserved { earlier.request.rank <= ranked[at].rank }
    }

    var need = Need { request }
    choices = by_preference(samples, request, waiting)
    place(edit samples, edit need, choices)

    // A move frees only a specimen that the request then has, so `place` would find nothing more.
    while not need.is_met() {
      freed =
        place_by_moving(edit samples, need, choices, waiting, unserved, edit search) else break
      need.held.push(freed)
    }

    if not need.is_met() { unserved.push(need) }
    waiting.end_turn()
    prove every earlier in unserved {
      if serves_none_worse(samples, earlier.request.rank) { none_could_make_way(samples, earlier) }
    } by {
      rank_rules.nobody_to_make_way(samples, earlier.request)
    }
  }

  Lending { samples, unserved }
}

// Lends pieces until the need is met, or none of the leftovers at these positions suits it.
fn place(edit samples: List<Sample>, edit need: Need, choices: [Size]) {
  claim samples.map(leftover => leftover.piece) == (old samples).map(leftover => leftover.piece)
  claim need.is_met() or none_could_serve(samples, need)
  claim every other: Need {
    if none_could_serve(old samples, other) { none_could_serve(samples, other) }
  }

  claim every study: Request {
    times_served(samples, study) - times_served(old samples, study)
      == if study == need.request { need.held.size - (old need).held.size } else { 0 }
  }

  claim if serves_none_worse(old samples, need.request.rank) {
    serves_none_worse(samples, need.request.rank)
  }

  claim every other: Need {
    if none_could_make_way(old samples, other) { none_could_make_way(samples, other) }
  }

  for at in choices {
    if need.is_met() { break }
    fuller = offer_to(need, samples[at]) else continue
    proof rank_rules.borrower_makes_no_way(samples[at], fuller, need.request)
    samples[at] = fuller
    need.held.push(samples[at].piece.specimen)
  }
}

// The positions of the leftovers that only their studies could keep from the request, best first.
fn by_preference(samples: [Sample], request: Request, waiting: Waiting) -> List<Size> {
  var found = List<((Int, Int, Int), Size)>()
  for at, leftover in samples {
    if request.needs_mg <= leftover.piece.mass_mg and request.can_use(leftover.piece) {
      found.push((worth(leftover.piece, waiting), at))
    }
  }

  found.sorted().map(((_, at)) => at)
}

// What the leftover would become with the request. Nobody gets two pieces of one specimen.
fn offer_to(need: Need, leftover: Sample) -> Sample? {
  if need.lacks(leftover.piece.specimen) { leftover.shared_with(need.request) } else { none }
}

// A piece that a waiting request may depend on goes last, and the better that request's rank, the
// later. Otherwise the most treated one goes first, and then the lightest, to keep clean and large
// ones for the future.
fn worth(piece: Piece, waiting: Waiting) -> (Int, Int, Int) {
  first_dependent = waiting.dependents_of(piece.specimen).first_where(other => {
    other.request.tolerates(piece.treatments) and other.request.needs_mg <= piece.mass_mg
  })

  (harm_to(first_dependent?.turn), -piece.treatments.size, piece.mass_mg)
}
