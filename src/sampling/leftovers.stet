// Serves requests from the pieces that are left from earlier sampling.
part moves, move_proofs

import ./chain
import ./collection { Name, Piece }
import ./findings { Findings }
import ./need { Need, are_within_counts, need_after_leaving }
import ./preferences { LeftoverDrawbacks, drawbacks_of_leftover }
import ./rank_rules { could_make_way, is_ranked, serves_none_worse }
import ./round { Request, turns_of }
import ./sample { Sample, adds_piece, times_given, times_served }
import ./waiting { Waiting }

pub data Lending {
  samples: List<Sample>,  // One for each leftover, even if no study gets it.
  unserved: List<Need>,   // Those that are short of their count, still in order of rank.
}

// Where the other requests stand, at one request's turn.
data Queue {
  turns: Map<Name, Size>,  // Every request's, by its id.
  waiting: Waiting,
  unserved: List<Need>,  // The earlier ones that were left short.
}

fn Queue.new(ranked: [Request]) -> Queue {
  waiting = Waiting(ranked.map(request => Need { request }))
  Queue { turns: turns_of(ranked), waiting, unserved: [] }
}

fn Queue.turn_of(self, study: Request) -> Size { @turns.get(study.id) else panic("it had a turn") }

pub spec fn none_could_serve(samples: [Sample], need: Need) -> Bool {
  every leftover in samples {
    need.held.has(leftover.piece.specimen) or not leftover.could_serve(need.request)
  }
}

pub spec fn none_could_make_way(samples: [Sample], need: Need) -> Bool {
  every leftover in samples {
    need.held.has(leftover.piece.specimen) or not could_make_way(leftover, need.request)
  }
}

// The request is short, and no leftover of another specimen could serve it, even if worse ranks
// made way.
pub spec fn is_stuck(need: Need, samples: [Sample]) -> Bool {
  not need.is_met()
    and need.is_true_of(samples, [])
    and none_could_serve(samples, need)
    and none_could_make_way(samples, need)
}

// What holds all through a request's turn.
spec fn is_turn_of(need: Need, samples: [Sample]) -> Bool {
  are_within_counts(samples, [])
    and need.is_true_of(samples, [])
    and serves_none_worse(samples, need.request.rank)
}

spec fn stays_stuck(earlier: Need, request: Request, before: [Sample], after: [Sample]) -> Bool {
  if earlier.request != request and is_stuck(earlier, before) { is_stuck(earlier, after) }
}

// The pieces are the same, and every other study has as many of them as it had.
spec fn lends_only_to(request: Request, before: [Sample], after: [Sample]) -> Bool {
  after.map(leftover => leftover.piece) == before.map(leftover => leftover.piece)
    and every study: Request {
      study == request or times_served(after, study) == times_served(before, study)
    }
}

// Each request has its count or is among the unserved, and nobody else has anything.
pub spec fn accounts_for(ranked: [Request], samples: [Sample], unserved: [Need]) -> Bool {
  (every need in unserved { ranked.has(need.request) })
    and (every study in ranked {
      times_served(samples, study) == study.count or any need in unserved { need.request == study }
    })
    and every study: Request { ranked.has(study) or times_served(samples, study) == 0 }
}

// No request is listed twice, or after a worse rank.
pub spec fn are_in_turn(needs: [Need]) -> Bool {
  every later in 0..needs.size {
    every earlier in 0..later {
      needs[earlier].request != needs[later].request
        and needs[earlier].request.rank <= needs[later].request.rank
    }
  }
}

pub fn lend(pieces: [Piece], ranked: [Request]) -> Lending {
  proved require is_ranked(ranked), ranked.all_distinct(request => request.id)
  claim result.samples.map(leftover => leftover.piece) == pieces
  claim are_within_counts(result.samples, [])
  claim accounts_for(ranked, result.samples, result.unserved) and are_in_turn(result.unserved)
  claim every need in result.unserved { is_stuck(need, result.samples) }

  var samples = pieces.map(piece => Sample(piece))
  var queue = Queue(ranked), findings = Findings(pieces.size)
  for at, request in ranked {
    // The pieces stay the same, and the requests so far have just what they were lent.
    invariant samples.map(leftover => leftover.piece) == pieces and are_within_counts(samples, [])
    invariant accounts_for(ranked[..at], samples, queue.unserved) and are_in_turn(queue.unserved)

    // One pass is enough, since no move makes room for a request that found none.
    invariant every earlier in queue.unserved { is_stuck(earlier, samples) }

    // At a request's turn, no worse rank has been given anything.
    invariant if at < ranked.size { serves_none_worse(samples, ranked[at].rank) }

    prove not ranked[..at].has(request)
    need = take_turn(edit samples, request, queue, edit findings)
    if not need.is_met() { queue.unserved.push(need) }
    queue.waiting.end_turn()
  }

  Lending { samples, unserved: queue.unserved }
}

// Lends the request all the pieces that it can get, and returns what it then has.
fn take_turn(
  edit samples: List<Sample>,
  request: Request,
  queue: Queue,
  edit findings: Findings,
) -> Need {
  proved require is_turn_of(Need { request }, samples)
  claim result.request == request and is_turn_of(result, samples)
  claim lends_only_to(request, old samples, samples)
  claim every earlier in queue.unserved { stays_stuck(earlier, request, old samples, samples) }
  claim result.is_met() or is_stuck(result, samples)

  var need = Need { request }
  choices = by_preference(samples, request, queue.waiting)
  place(edit samples, edit need, choices)

  // A move frees only a specimen that the request then has, so `place` would find nothing more.
  while not need.is_met() {
    if not place_by_moving(edit samples, edit need, choices, queue, edit findings) { break }
  }

  proof rank_rules.nobody_to_make_way(samples, request)
  need
}

// Lends pieces until the need is met, or none of the leftovers at these positions suits it.
fn place(edit samples: List<Sample>, edit need: Need, choices: [Size]) {
  proved require is_turn_of(need, samples)
  proved require every at, leftover in samples {
    choices.has(at) or not leftover.could_serve(need.request)
  }

  claim need.request == (old need).request and is_turn_of(need, samples)
  claim lends_only_to(need.request, old samples, samples)
  claim every earlier: Need { stays_stuck(earlier, need.request, old samples, samples) }
  claim need.is_met() or none_could_serve(samples, need)

  for tried, at in choices {
    invariant need.request == (old need).request and is_turn_of(need, samples)
    invariant every other, leftover in samples {
      choices[tried..].has(other)
        or need.held.has(leftover.piece.specimen)
        or not leftover.could_serve(need.request)
    }

    if need.is_met() { break }
    if not need.lacks(samples[at].piece.specimen) { continue }
    fuller = samples[at].shared_with(need.request) else continue
    proof lending_keeps_the_turn(samples, at, fuller, need)
    samples[at] = fuller
    need.held.push(samples[at].piece.specimen)
  }
}

proof fn lending_keeps_the_turn(samples: [Sample], at: Size, fuller: Sample, need: Need) {
  require is_turn_of(need, samples), not need.is_met()
  require at < samples.size,
    fuller.extends(samples[at], need.request),
    need.lacks(fuller.piece.specimen)

  spec after = samples.with_item_at(at, fuller)
  claim lends_only_to(need.request, samples, after)
  claim every earlier: Need { stays_stuck(earlier, need.request, samples, after) }
  claim every next: Need {
    if next.follows(need, fuller.piece.specimen) { is_turn_of(next, after) }
  }

  rank_rules.borrower_makes_no_way(samples[at], fuller, need.request)
  prove adds_piece(samples, after, need.request, fuller.piece.specimen)
}

// The positions of the leftovers that only their studies could keep from the request, best first.
fn by_preference(samples: [Sample], request: Request, waiting: Waiting) -> List<Size> {
  claim every at, leftover in samples { result.has(at) or not leftover.could_serve(request) }

  accepted = Set.of(request.accepts)
  var found = List<(LeftoverDrawbacks, Size)>()
  for at, leftover in samples {
    invariant every tried in 0..at {
      not samples[tried].could_serve(request) or any (_, position) in found { position == tried }
    }

    if request.needs_mg <= leftover.piece.mass_mg
        and accepted.has(leftover.piece.specimen)
        and request.tolerates(leftover.piece.treatments) {
      found.push((drawbacks_of_leftover(leftover.piece, waiting), at))
    }
  }

  found.sorted().map(((_, at)) => at)
}
