// Serves requests from the pieces that are left from earlier sampling.
part moves

import ./chain
import ./collection { Name, Piece }
import ./rank_rules { could_make_way, is_ranked, serves_none_worse }
import ./round { Request }
import ./sample { Sample, times_served }

pub data Lending {
  samples: List<Sample>,    // One for each leftover, even if no study gets it.
  unserved: List<Request>,  // Still in order of rank.
}

pub spec fn none_could_serve(samples: [Sample], study: Request) -> Bool {
  every leftover in samples { not leftover.could_serve(study) }
}

pub spec fn none_could_make_way(samples: [Sample], study: Request) -> Bool {
  every leftover in samples { not could_make_way(leftover, study) }
}

pub fn lend(pieces: [Piece], ranked: [Request]) -> Lending {
  claim result.samples.map(leftover => leftover.piece) == pieces
  claim every study in result.unserved { none_could_serve(result.samples, study) }
  claim every study: Request {
    times_served(result.samples, study) + result.unserved.count_of(study) == ranked.count_of(study)
  }

  claim if is_ranked(ranked) {
    is_ranked(result.unserved)
      and every study in result.unserved { none_could_make_way(result.samples, study) }
  }

  var samples = pieces.map(piece => Sample(piece)), unserved = List<Request>()
  var search = Search(pieces.size, ranked)
  for at, request in ranked {
    // One pass is enough, since no move makes room for a request that found none.
    invariant every study in unserved { none_could_serve(samples, study) }

    // At a request's turn, no worse rank has been given anything.
    invariant if is_ranked(ranked) and at < ranked.size {
      serves_none_worse(samples, ranked[at].rank)
        and every study in unserved { study.rank <= ranked[at].rank }
    }

    waiting = ranked[at + 1..]
    is_placed = place(edit samples, request, waiting)
      or place_by_moving(edit samples, request, waiting, unserved, edit search)
    if not is_placed { unserved.push(request) }
    prove every study in unserved {
      if serves_none_worse(samples, study.rank) { none_could_make_way(samples, study) }
    } by {
      rank_rules.nobody_to_make_way(samples, study)
    }
  }

  Lending { samples, unserved }
}

// Returns false if no leftover suits the request.
fn place(edit samples: List<Sample>, request: Request, waiting: [Request]) -> Bool {
  claim samples.map(leftover => leftover.piece) == (old samples).map(leftover => leftover.piece)
  claim result or none_could_serve(samples, request)
  claim every study: Request {
    if none_could_serve(old samples, study) { none_could_serve(samples, study) }
  }

  claim every study: Request {
    times_served(samples, study)
      == times_served(old samples, study) + (if result and study == request { 1 } else { 0 })
  }

  claim if serves_none_worse(old samples, request.rank) { serves_none_worse(samples, request.rank) }
  claim every study: Request {
    if none_could_make_way(old samples, study) { none_could_make_way(samples, study) }
  }

  (at, chosen) = best_offer(samples, request, waiting) else return false
  proof rank_rules.borrower_makes_no_way(samples[at], chosen, request)
  samples[at] = chosen
  true
}

// The position of the leftover that the request prefers, and what that becomes with it.
fn best_offer(
  samples: [Sample],
  request: Request,
  waiting: [Request],
  except: Size? = none,
) -> (Size, Sample)? {
  claim if result is some((at, offer)) {
    at < samples.size and except != at and offer.extends(samples[at], request)
  } else {
    except is not none or none_could_serve(samples, request)
  }

  var offers = List<(Size, Sample)>()
  for at, leftover in samples {
    invariant every (index, offer) in offers {
      index < samples.size and except != index and offer.extends(samples[index], request)
    }

    invariant offers.size > 0 or except is not none or none_could_serve(samples[..at], request)

    if except == at { continue }
    if leftover.shared_with(request) is some(offer) { offers.push((at, offer)) }
  }

  offers.min_by(((_, offer)) => worth(offer.piece, waiting))
}

// A piece that a waiting request may depend on goes last, and the better that request's rank, the
// later. Otherwise the most treated one goes first, and then the lightest, to keep clean and large
// ones for the future.
fn worth(piece: Piece, waiting: [Request]) -> (Int, Int, Int) {
  first_dependent = waiting.find_where(other => {
    other.accepts_only(piece.specimen)
      and other.tolerates(piece.treatments)
      and other.needs_mg <= piece.mass_mg
  })

  (-(first_dependent else waiting.size), -piece.treatments.size, piece.mass_mg)
}
