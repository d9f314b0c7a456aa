// Makes room on a leftover for a request that none can serve, by moving one study to another.
part of leftovers

// What two leftovers become when a study moves from one to the other, and a request takes its
// place.
data Move { from: Size, freed: Sample, to: Size, host: Sample }

// The study at `mover` goes to another leftover, the request takes its place, and the rest stay.
// It doesn't go to a specimen of which it has another piece.
spec fn Move.is_sound(self, samples: [Sample], mover: Size, request: Request) -> Bool {
  @from < samples.size
    and @to < samples.size
    and @from != @to
    and mover < samples[@from].studies.size
    and @host.extends(samples[@to], samples[@from].studies[mover])
    and @freed.piece == samples[@from].piece
    and is_permutation(@freed.studies, samples[@from].studies.without(mover) + [request])
    and (@host.piece.specimen == @freed.piece.specimen
      or times_given(samples, samples[@from].studies[mover], @host.piece.specimen) == 0)
}

// What the search for moves keeps from one request to the next. Studies are known by their ids.
type Search {
  turns: Map<Name, Size>,
  openings: List<Size>,  // The position of each leftover, and again each time that it's freed.
  findings: Map<Name, Map<Size, Finding>>,  // For each study, by the leftover that it's on.
}

// What's been found out about moving one study off one leftover.
data Finding {
  ruled_out: Size = 0,      // How many of the openings, from the first, can't take the study.
  had_room: Stamp? = none,  // When the next opening last could.
  blocked: Stamp? = none,   // When an earlier request last kept it from moving.
}

// How many openings there are, and how many studies are on one leftover. While both stay the same,
// so does that leftover.
data Stamp { openings: Size, studies: Size }

fn Search.new(leftover_count: Size, ranked: [Request]) -> Search {
  openings = List.filled_by(leftover_count, at => Size(at))
  Search { turns: turns_of(ranked), openings, findings: Map() }
}

// A leftover only gets fuller until it's freed, so no opening has to turn a study down twice.
fn Finding.has_somewhere_to_go(
  edit self,
  openings: [Size],
  samples: [Sample],
  from: Size,
  study: Request,
) -> Bool {
  if @ruled_out == openings.size { return false }
  need = need_after_leaving(samples, from, study)
  for to in openings[@ruled_out..] {
    now = Stamp { openings: openings.size, studies: samples[to].studies.size }
    is_allowed = to != from and need.lacks(samples[to].piece.specimen)
    if @had_room == now or (is_allowed and samples[to].can_take(study)) {
      @had_room = now
      return true
    }

    @had_room = none
    @ruled_out += 1
  }

  false
}

// What the study would still have if it left the leftover at `from`.
fn need_after_leaving(samples: [Sample], from: Size, study: Request) -> Need {
  if not study.is_series() { return Need { request: study } }
  held = specimens_given(samples, study).filter(id => id != samples[from].piece.specimen)
  Need { request: study, held }
}

// Lends one more piece. Returns false, and changes no leftover, if no single move will do.
fn place_by_moving(
  edit samples: List<Sample>,
  edit need: Need,
  choices: [Size],
  waiting: Waiting,
  unserved: [Need],
  edit search: Search,
) -> Bool {
  proved require is_turn_of(need, samples), not need.is_met(), none_could_serve(samples, need)
  claim result or identical(samples, old samples)
  claim need.request == (old need).request and none_could_serve(samples, need)

  // No study loses its leftover.
  claim lends_only_to(need.request, old samples, samples)
  claim need.held.size == (old need).held.size + (if result { 1 } else { 0 })

  // Nobody gets two pieces of one specimen.
  claim is_turn_of(need, samples)

  // Nothing is freed that an earlier request should have had.
  claim every earlier in unserved { stays_stuck(earlier, need.request, old samples, samples) }

  for from in choices {
    if not need.lacks(samples[from].piece.specimen) { continue }
    movers = might_make_room(samples[from], need.request)
    if movers.is_empty() { continue }
    jam = samples[from].jam_with(need.request)
    for mover in search.worst_first(samples[from], movers) {
      move =
        search.try_move(samples, from, mover, need.request, jam, waiting, unserved) else continue
      proof moving_keeps_the_turn(samples, move, mover, need, unserved)
      search.note_move(from, samples[from].studies[mover])
      need.held.push(move.freed.piece.specimen)
      samples[move.from] = move.freed
      samples[move.to] = move.host
      return true
    }
  }

  false
}

// A series may have left a specimen that its other pieces were kept from, so those start afresh.
fn Search.note_move(edit self, from: Size, moved: Request) {
  @openings.push(from)
  _ = @findings.swap_remove(moved.id)
}

// The positions of the studies whose leaving might be enough. These tests are quicker than asking a
// `Jam` about each.
fn might_make_room(leftover: Sample, request: Request) -> List<Size> {
  Sample { piece, studies } = leftover

  // When all are done, there has to be enough for the last one to hand back.
  left_mg = piece.mass_mg - studies.sum(study => study.consumes_mg) - request.consumes_mg
  var least_mg = request.returns_mg()
  for study in studies { least_mg = min(least_mg, study.returns_mg()) }
  positions = List.filled_by(studies.size, at => Size(at))
  enough = positions.filter(at => left_mg + studies[at].consumes_mg >= least_mg)
  if enough.size < 2 { return enough }  // Trying one is no slower than the next test.

  // A study that the request couldn't share with, even as a pair, has to be the one that leaves.
  clashing = positions.filter(at => not chain.has_order([studies[at], copy request], piece.mass_mg))
  enough.filter(at => clashing.all(other => other == at))
}

// From the worst-ranked of the studies at these positions, and in a tie the one that's listed
// later.
fn Search.worst_first(self, leftover: Sample, positions: [Size]) -> List<Size> {
  positions.sorted_by(at => -(@turns.get(leftover.studies[at].id) else panic("it had a turn")))
}

// `mover` is the study's position on the leftover at `from`, and `jam` has that one's studies and
// then the request. Returns none if the move won't do.
fn Search.try_move(
  edit self,
  samples: [Sample],
  from: Size,
  mover: Size,
  request: Request,
  jam: chain.Jam,
  waiting: Waiting,
  unserved: [Need],
) -> Move? {
  proved require are_within_counts(samples, [])
  claim if result is some(move) {
    move.from == from
      and move.is_sound(samples, mover, request)
      and every earlier in unserved { not is_owed_to(earlier, move.freed) }
  }

  study = samples[from].studies[mover]
  now = Stamp { openings: @openings.size, studies: samples[from].studies.size }
  edit finding = @findings.get_or_insert(study.id, Map()).get_or_insert(from, Finding {})
  if finding.blocked == now or not finding.has_somewhere_to_go(@openings, samples, from, study) {
    return none
  }

  if not jam.clears_without(mover) { return none }
  rest = samples[from].without(mover)
  if is_owed(rest, unserved) {
    finding.blocked = now
    return none
  }

  freed = try rest.shared_with(request)
  (to, host) = try new_home(samples, from, study, waiting)
  proof rank_rules.borrower_makes_no_way(rest, freed, request)
  Move { from, freed, to, host }
}

// The position of the other leftover that the study prefers, and what that becomes with it.
fn new_home(samples: [Sample], from: Size, study: Request, waiting: Waiting) -> (Size, Sample)? {
  proved require are_within_counts(samples, []),
    from < samples.size,
    samples[from].studies.has(study)
  claim if result is some((to, host)) {
    to < samples.size
      and to != from
      and host.extends(samples[to], study)
      and (host.piece.specimen == samples[from].piece.specimen
        or times_given(samples, study, host.piece.specimen) == 0)
  }

  need = need_after_leaving(samples, from, study)
  for to in by_preference(samples, study, waiting) {
    if to == from or not need.lacks(samples[to].piece.specimen) { continue }
    if samples[to].shared_with(study) is some(host) { return (to, host) }
  }

  none
}

spec fn is_owed_to(need: Need, leftover: Sample) -> Bool {
  not need.held.has(leftover.piece.specimen) and could_make_way(leftover, need.request)
}

// A request that's short, and has nothing of this specimen, could use the leftover beside the
// studies that rank as well or better.
fn is_owed(leftover: Sample, unserved: [Need]) -> Bool {
  claim result == any earlier in unserved { is_owed_to(earlier, leftover) }

  // The latest go first, since one that was denied a move is itself owed the piece.
  for earlier in reverse unserved {
    if earlier.lacks(leftover.piece.specimen) and leftover.can_make_way_for(earlier.request) {
      return true
    }
  }

  false
}

spec fn Move.applied_to(self, samples: [Sample]) -> [Sample] {
  require @from < samples.size, @to < samples.size

  samples.with_item_at(@from, @freed).with_item_at(@to, @host)
}

proof fn everyone_keeps_a_leftover(samples: [Sample], move: Move, mover: Size, request: Request) {
  require move.is_sound(samples, mover, request)

  spec after = move.applied_to(samples)
  spec moved = samples[move.from].studies[mover]
  claim every study: Request {
    times_served(after, study)
      == times_served(samples, study) + (if study == request { 1 } else { 0 })
  }

  claim every study: Request {
    every id: Name {
      times_given(after, study, id)
        == times_given(samples, study, id)
          + (if study == request and id == move.freed.piece.specimen { 1 } else { 0 })
          - (if study == moved and id == move.freed.piece.specimen { 1 } else { 0 })
          + (if study == moved and id == move.host.piece.specimen { 1 } else { 0 })
    }
  }
}

proof fn moving_keeps_the_turn(
  samples: [Sample],
  move: Move,
  mover: Size,
  need: Need,
  unserved: [Need],
) {
  require is_turn_of(need, samples), not need.is_met(), none_could_serve(samples, need)
  require move.is_sound(samples, mover, need.request), need.lacks(move.freed.piece.specimen)
  require every earlier in unserved { not is_owed_to(earlier, move.freed) }

  spec after = move.applied_to(samples)
  claim lends_only_to(need.request, samples, after)
  claim every earlier in unserved { stays_stuck(earlier, need.request, samples, after) }
  claim every next: Need {
    if next.follows(need, move.freed.piece.specimen) {
      is_turn_of(next, after) and none_could_serve(after, next)
    }
  }

  moved = samples[move.from].studies[mover]
  everyone_keeps_a_leftover(samples, move, mover, need.request)
  prove times_given(samples, moved, move.freed.piece.specimen) > 0
  prove moved != need.request
  prove are_within_counts(after, [])
  prove serves_none_worse(after, need.request.rank)
  prove every earlier in unserved {
    if earlier.request != need.request and is_stuck(earlier, samples) { is_stuck(earlier, after) }
  } by {
    stuck_stays_stuck(samples, move, mover, need.request, earlier)
  }
}

// If it's the one that moves, it stays on its specimen, as no other had room for it.
proof fn stuck_stays_stuck(
  samples: [Sample],
  move: Move,
  mover: Size,
  request: Request,
  earlier: Need,
) {
  require move.is_sound(samples, mover, request), earlier.request != request
  require is_stuck(earlier, samples), not is_owed_to(earlier, move.freed)
  claim is_stuck(earlier, move.applied_to(samples))

  moved = samples[move.from].studies[mover]
  everyone_keeps_a_leftover(samples, move, mover, request)
  rank_rules.borrower_makes_no_way(samples[move.to], move.host, moved)
  rank_rules.serving_is_making_way(move.freed)
  prove samples[move.to].could_serve(moved)
  prove if earlier.request == moved { earlier.held.has(move.host.piece.specimen) }
  prove if earlier.request == moved { earlier.held.count_of(move.host.piece.specimen) > 0 }
  prove earlier.request != moved or move.host.piece.specimen == move.freed.piece.specimen
}
