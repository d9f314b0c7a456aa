// Makes room on a leftover for a request that none can serve, by moving one study to another.
part of leftovers

// The study at position `mover` on one leftover goes to another, and a request takes its place.
// `freed` and `host` are what the two leftovers become.
data Move { from: Size, mover: Size, freed: Sample, to: Size, host: Sample }

// Lends one more piece. Returns false, and changes no leftover, if no single move will do.
fn place_by_moving(
  edit samples: List<Sample>,
  edit need: Need,
  choices: [Size],
  queue: Queue,
  edit findings: Findings,
) -> Bool {
  proved require is_turn_of(need, samples), not need.is_met(), none_could_serve(samples, need)
  claim result or identical(samples, old samples)
  claim need.request == (old need).request and none_could_serve(samples, need)

  // No study loses its leftover.
  claim lends_only_to(need.request, old samples, samples)
  claim need.held.size == (old need).held.size + (if result { 1 } else { 0 })

  // Nobody gets two pieces of one specimen.
  claim is_turn_of(need, samples)

  // Nothing is freed that an earlier request should have had.
  claim every earlier in queue.unserved { stays_stuck(earlier, need.request, old samples, samples) }

  for from in choices {
    if not need.lacks(samples[from].piece.specimen) { continue }
    move = find_move(samples, from, need.request, queue, edit findings) else continue
    proof moving_keeps_the_turn(samples, move, need, queue.unserved)
    findings.note_move(from, samples[from].studies[move.mover])
    need.held.push(move.freed.piece.specimen)
    samples[move.from] = move.freed
    samples[move.to] = move.host
    return true
  }

  false
}

// Finds the worst-ranked study that could leave the leftover at `from`, and so make room there for
// the request. In a tie it's the one that's listed later. The quickest tests come first.
fn find_move(
  samples: [Sample],
  from: Size,
  request: Request,
  queue: Queue,
  edit findings: Findings,
) -> Move? {
  proved require are_within_counts(samples, [])
  claim if result is some(move) {
    move.from == from
      and move.is_sound(samples, request)
      and every earlier in queue.unserved { not is_owed_to(earlier, move.freed) }
  }

  leftover = samples[from]
  movers = might_make_room(leftover, request)
  if movers.is_empty() { return none }

  jam = leftover.jam_with(request)
  for mover in movers.sorted_by(at => -queue.turn_of(leftover.studies[at])) {
    study = leftover.studies[mover]
    if findings.update(samples, from, study) is not :worth_trying { continue }
    if not jam.clears_without(mover) { continue }

    rest = leftover.without(mover)
    if is_owed(rest, queue.unserved) {
      findings.note_owed(samples, from, study)
      continue
    }

    freed = rest.shared_with(request) else continue
    (to, host) = find_host(samples, from, study, queue.waiting) else continue
    proof rank_rules.borrower_makes_no_way(rest, freed, request)
    return Move { from, mover, freed, to, host }
  }

  none
}

// The positions of the studies whose leaving might be enough. These tests are quicker than asking a
// `Jam` about each.
fn might_make_room(leftover: Sample, request: Request) -> List<Size> {
  Sample { piece, studies } = leftover

  // When all are done, there has to be enough for the last one to hand back.
  left_mg = piece.mass_mg - studies.sum(study => study.consumes_mg) - request.consumes_mg
  var least_mg = request.returns_mg()
  for study in studies { least_mg = min(least_mg, study.returns_mg()) }
  var movers = List.filled_by(studies.size, at => Size(at))
  movers.retain(at => left_mg + studies[at].consumes_mg >= least_mg)
  if movers.size < 2 { return movers }  // Trying one is no slower than the next test.

  // A study that the request couldn't share with, even as a pair, has to be the one that leaves.
  for at, study in studies {
    if chain.has_order([study, copy request], piece.mass_mg) { continue }
    movers.retain(mover => mover == at)
    if movers.is_empty() { break }
  }

  movers
}

// The position of the other leftover that the study prefers, and what that becomes with it.
fn find_host(samples: [Sample], from: Size, study: Request, waiting: Waiting) -> (Size, Sample)? {
  proved require are_within_counts(samples, []),
    from < samples.size,
    samples[from].studies.has(study)
  claim if result is some((to, host)) {
    to < samples.size
      and to != from
      and host.extends(samples[to], study)
      and (host.piece.specimen == samples[from].piece.specimen
        or times_given(samples, study, host.piece.specimen) == 0)
  }

  need = need_after_leaving(samples, from, study)
  for to in by_preference(samples, study, waiting) {
    if to == from or not need.lacks(samples[to].piece.specimen) { continue }
    if samples[to].shared_with(study) is some(host) { return (to, host) }
  }

  none
}

// A request that's short, and has nothing of this specimen, could use the leftover beside the
// studies that rank as well or better.
fn is_owed(leftover: Sample, unserved: [Need]) -> Bool {
  claim result == any earlier in unserved { is_owed_to(earlier, leftover) }

  // The latest go first, since one that was denied a move is itself owed the piece.
  for earlier in reverse unserved {
    if earlier.lacks(leftover.piece.specimen) and leftover.can_make_way_for(earlier.request) {
      return true
    }
  }

  false
}
