// Serves requests from the pieces that are left from earlier sampling.
part moves

import ./chain
import ./collection { Name, Piece }
import ./need { Need, times_missed }
import ./rank_rules { could_make_way, is_ranked, serves_none_worse }
import ./round { Request, turns_of }
import ./sample { Sample, specimens_given, times_served }

pub data Lending {
  samples: List<Sample>,  // One for each leftover, even if no study gets it.
  unserved: List<Need>,   // Those that are short of their count, still in order of rank.
}

pub spec fn none_could_serve(samples: [Sample], need: Need) -> Bool {
  every leftover in samples {
    need.held.has(leftover.piece.specimen) or not leftover.could_serve(need.request)
  }
}

pub spec fn none_could_make_way(samples: [Sample], need: Need) -> Bool {
  every leftover in samples {
    need.held.has(leftover.piece.specimen) or not could_make_way(leftover, need.request)
  }
}

pub fn lend(pieces: [Piece], ranked: [Request]) -> Lending {
  claim result.samples.map(leftover => leftover.piece) == pieces
  claim every need in result.unserved { none_could_serve(result.samples, need) }
  claim every study: Request {
    times_served(result.samples, study) + times_missed(result.unserved, study)
      == ranked.sum(request => if request == study { request.count } else { 0 })
  }

  claim if is_ranked(ranked) {
    is_ranked(result.unserved.map(need => need.request))
      and every need in result.unserved { none_could_make_way(result.samples, need) }
  }

  var samples = pieces.map(piece => Sample(piece)), unserved = List<Need>()
  var search = Search(pieces.size, ranked)
  for at, request in ranked {
    // One pass is enough, since no move makes room for a request that found none.
    invariant every earlier in unserved { none_could_serve(samples, earlier) }

    // At a request's turn, no worse rank has been given anything.
    invariant if is_ranked(ranked) and at < ranked.size {
      serves_none_worse(samples, ranked[at].rank)
        and every earlier in unserved { earlier.request.rank <= ranked[at].rank }
    }

    waiting = ranked[at + 1..]
    var need = Need { request }
    while not need.is_met() {
      specimen = place(edit samples, need, waiting)
        else place_by_moving(edit samples, need, waiting, unserved, edit search)
        else break
      need.held.push(specimen)
    }

    if not need.is_met() { unserved.push(need) }
    prove every earlier in unserved {
      if serves_none_worse(samples, earlier.request.rank) { none_could_make_way(samples, earlier) }
    } by {
      rank_rules.nobody_to_make_way(samples, earlier.request)
    }
  }

  Lending { samples, unserved }
}

// Lends one more piece, and returns its specimen, or none if no leftover suits the request.
fn place(edit samples: List<Sample>, need: Need, waiting: [Request]) -> Name? {
  claim samples.map(leftover => leftover.piece) == (old samples).map(leftover => leftover.piece)
  claim result is not none or none_could_serve(samples, need)
  claim every other: Need {
    if none_could_serve(old samples, other) { none_could_serve(samples, other) }
  }

  claim every study: Request {
    times_served(samples, study)
      == times_served(old samples, study)
        + (if result is not none and study == need.request { 1 } else { 0 })
  }

  claim if serves_none_worse(old samples, need.request.rank) {
    serves_none_worse(samples, need.request.rank)
  }

  claim every other: Need {
    if none_could_make_way(old samples, other) { none_could_make_way(samples, other) }
  }

  (at, chosen) = try best_offer(samples, need, waiting)
  proof rank_rules.borrower_makes_no_way(samples[at], chosen, need.request)
  samples[at] = chosen
  samples[at].piece.specimen
}

// The position of the leftover that the request prefers, and what that becomes with it.
fn best_offer(
  samples: [Sample],
  need: Need,
  waiting: [Request],
  except: Size? = none,
) -> (Size, Sample)? {
  claim if result is some((at, offer)) {
    at < samples.size and except != at and offer.extends(samples[at], need.request)
  } else {
    except is not none or none_could_serve(samples, need)
  }

  var offers = List<(Size, Sample)>()
  for at, leftover in samples {
    invariant every (index, offer) in offers {
      index < samples.size and except != index and offer.extends(samples[index], need.request)
    }

    invariant offers.size > 0 or except is not none or none_could_serve(samples[..at], need)

    if except == at { continue }
    if offer_to(need, leftover) is some(offer) { offers.push((at, offer)) }
  }

  offers.min_by(((_, offer)) => worth(offer.piece, waiting))
}

// What the leftover would become with the request. Nobody gets two pieces of one specimen.
fn offer_to(need: Need, leftover: Sample) -> Sample? {
  if need.lacks(leftover.piece.specimen) { leftover.shared_with(need.request) } else { none }
}

// A piece that a waiting request may depend on goes last, and the better that request's rank, the
// later. Otherwise the most treated one goes first, and then the lightest, to keep clean and large
// ones for the future.
fn worth(piece: Piece, waiting: [Request]) -> (Int, Int, Int) {
  first_dependent = waiting.find_where(other => {
    other.depends_on(piece.specimen)
      and other.tolerates(piece.treatments)
      and other.needs_mg <= piece.mass_mg
  })

  (-(first_dependent else waiting.size), -piece.treatments.size, piece.mass_mg)
}
