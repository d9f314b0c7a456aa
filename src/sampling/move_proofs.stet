// What makes a move sound, and why a sound one keeps all that leftovers.stet promises.
part of leftovers

// One study goes to another leftover, the request takes its place, and the rest stay.
// It doesn't go to a specimen of which it has another piece.
spec fn Move.is_sound(self, samples: [Sample], request: Request) -> Bool {
  @from < samples.size
    and @to < samples.size
    and @from != @to
    and @mover < samples[@from].studies.size
    and @host.extends(samples[@to], samples[@from].studies[@mover])
    and @freed.piece == samples[@from].piece
    and is_permutation(@freed.studies, samples[@from].studies.without(@mover) + [request])
    and (@host.piece.specimen == @freed.piece.specimen
      or times_given(samples, samples[@from].studies[@mover], @host.piece.specimen) == 0)
}

spec fn is_owed_to(need: Need, leftover: Sample) -> Bool {
  not need.held.has(leftover.piece.specimen) and could_make_way(leftover, need.request)
}

spec fn Move.applied_to(self, samples: [Sample]) -> [Sample] {
  require @from < samples.size, @to < samples.size

  samples.with_item_at(@from, @freed).with_item_at(@to, @host)
}

proof fn everyone_keeps_a_leftover(samples: [Sample], move: Move, request: Request) {
  require move.is_sound(samples, request)

  spec after = move.applied_to(samples)
  spec moved = samples[move.from].studies[move.mover]
  claim every study: Request {
    times_served(after, study)
      == times_served(samples, study) + (if study == request { 1 } else { 0 })
  }

  claim every study: Request {
    every id: Name {
      times_given(after, study, id)
        == times_given(samples, study, id)
          + (if study == request and id == move.freed.piece.specimen { 1 } else { 0 })
          - (if study == moved and id == move.freed.piece.specimen { 1 } else { 0 })
          + (if study == moved and id == move.host.piece.specimen { 1 } else { 0 })
    }
  }
}

proof fn moving_keeps_the_turn(samples: [Sample], move: Move, need: Need, unserved: [Need]) {
  require is_turn_of(need, samples), not need.is_met(), none_could_serve(samples, need)
  require move.is_sound(samples, need.request), need.lacks(move.freed.piece.specimen)
  require every earlier in unserved { not is_owed_to(earlier, move.freed) }

  spec after = move.applied_to(samples)
  claim lends_only_to(need.request, samples, after)
  claim every earlier in unserved { stays_stuck(earlier, need.request, samples, after) }
  claim every next: Need {
    if next.follows(need, move.freed.piece.specimen) {
      is_turn_of(next, after) and none_could_serve(after, next)
    }
  }

  moved = samples[move.from].studies[move.mover]
  everyone_keeps_a_leftover(samples, move, need.request)
  prove times_given(samples, moved, move.freed.piece.specimen) > 0
  prove moved != need.request
  prove are_within_counts(after, [])
  prove serves_none_worse(after, need.request.rank)
  prove every earlier in unserved {
    if earlier.request != need.request and is_stuck(earlier, samples) { is_stuck(earlier, after) }
  } by {
    stuck_stays_stuck(samples, move, need.request, earlier)
  }
}

// If it's the one that moves, it stays on its specimen, as no other had room for it.
proof fn stuck_stays_stuck(samples: [Sample], move: Move, request: Request, earlier: Need) {
  require move.is_sound(samples, request), earlier.request != request
  require is_stuck(earlier, samples), not is_owed_to(earlier, move.freed)
  claim is_stuck(earlier, move.applied_to(samples))

  moved = samples[move.from].studies[move.mover]
  everyone_keeps_a_leftover(samples, move, request)
  rank_rules.borrower_makes_no_way(samples[move.to], move.host, moved)
  rank_rules.serving_is_making_way(move.freed)
  prove samples[move.to].could_serve(moved)
  prove if earlier.request == moved { earlier.held.has(move.host.piece.specimen) }
  prove if earlier.request == moved { earlier.held.count_of(move.host.piece.specimen) > 0 }
  prove earlier.request != moved or move.host.piece.specimen == move.freed.piece.specimen
}
