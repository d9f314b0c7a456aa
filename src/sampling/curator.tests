// A curator who decides a whole round by hand, following README.md and NOTES.md and trying every
// order of studies. Like the rest of the model, it calls none of the library's code.
import ./collection { Collection, Name, Piece, Specimen }
import ./fixtures { piece }
import ./model { any_order_works }
import ./round { Request, Round }

// A piece and its studies, in no particular order.
pub data Grant { piece: Piece, studies: List<Request> }

pub data Decision {
  leftovers: List<Grant>,
  cuts: List<Grant>,
  refused: List<Request>,
  withdrawn: List<(Request, List<Name>)> = [],  // In the order of withdrawal, with what each had.
}

// A way to cut for a request. `at` is past the planned cuts if it's a new one.
data Choice { at: Int, grant: Grant, drawbacks: (Int, Int, Bool, Int) }

// The leftovers, and the requests that are short of them, once this many have had their turn.
pub fn lent_after(
  turns: Int,
  collection: Collection,
  round: Round,
) -> (List<Grant>, List<Request>) {
  var leftovers = collection.leftovers.map(leftover => unlent(leftover, collection))
  var unserved = List<Request>()
  ranked = round.requests.sorted_by(request => request.rank)
  for at, request in ranked[..turns] {
    waiting = ranked[at + 1..]
    for _ in 0..request.count {
      if lend(edit leftovers, request, waiting) { continue }
      if lend_by_moving(edit leftovers, request, waiting, unserved, round) { continue }
      unserved.push(request)
      break
    }
  }

  (leftovers, unserved)
}

pub fn decide(collection: Collection, round: Round) -> Decision {
  tried = attempt(collection, round)
  ranked = round.requests.sorted_by(request => request.rank)
  withdrawn = ranked.first_where(request => {
    got = specimens_of(request, tried.leftovers + tried.cuts).size
    got > 0 and got < (request.at_least else request.count)
  }) else return Decision { ..tried, cuts: with_margins(tried.cuts, collection, round) }

  others = round.requests.filter(request => request != withdrawn)
  afresh = decide(collection, Round { ..round, requests: others })
  Decision {
    ..afresh,
    refused: ranked.filter(request => request == withdrawn or afresh.refused.has(request)),
    withdrawn: [(withdrawn, specimens_of(withdrawn, tried.leftovers + tried.cuts))]
      + afresh.withdrawn,
  }
}

// Each cut in turn grows by a milligram at a time, until it has its margin or reaches the reserve.
fn with_margins(take cuts: List<Grant>, collection: Collection, round: Round) -> List<Grant> {
  for at in 0..cuts.size {
    source = specimen_in(collection, cuts[at].piece.specimen)
    hundredths = cuts[at].piece.mass_mg * (100 + round.margin_percent)
    while cuts[at].piece.mass_mg * 100 < hundredths and spare_in(source, cuts) > 0 {
      cuts[at].piece.mass_mg += 1
    }
  }

  cuts
}

fn spare_in(source: Specimen, cuts: [Grant]) -> Int {
  own = cuts.filter(cut => cut.piece.specimen == source.id)
  source.remaining_mg - own.sum(cut => cut.piece.mass_mg + source.cut_waste_mg) - source.reserve_mg
}

// Every request keeps what it can get, even if that's too little.
fn attempt(collection: Collection, round: Round) -> Decision {
  (leftovers, unserved) = lent_after(round.requests.size, collection, round)
  var cuts = List<Grant>(), refused = List<Request>()
  for at, request in unserved {
    for _ in specimens_of(request, leftovers).size..request.count {
      label: Name = "{round.name}/{cuts.size + 1}"
      had = specimens_of(request, leftovers + cuts)
      choices = request.accepts.filter(id => not had.has(id)).flat_map(id => {
        waiting = unserved[at + 1..]
        choices_in(specimen_in(collection, id), leftovers, cuts, label, request, waiting)
      })

      match choices.min_by(choice => choice.drawbacks) {
        none => break
        some(best) if best.at == cuts.size => cuts.push(best.grant)
        some(best) => cuts[best.at] = best.grant
      }
    }

    if specimens_of(request, leftovers + cuts).is_empty() { refused.push(request) }
  }

  Decision { leftovers, cuts, refused }
}

pub fn specimen_in(collection: Collection, id: Name) -> Specimen {
  collection.specimens.first_where(specimen => specimen.id == id) else panic("no such specimen")
}

fn unlent(leftover: Piece, collection: Collection) -> Grant {
  undergone = leftover.treatments + specimen_in(collection, leftover.specimen).treatments
  Grant { piece: Piece { ..leftover, treatments: Set.of(undergone).keys() }, studies: [] }
}

// The specimens that the study has a piece of, in the order that it accepts them.
pub fn specimens_of(study: Request, grants: [Grant]) -> List<Name> {
  Set.of(study.accepts).keys().filter(id => {
    grants.any(grant => grant.piece.specimen == id and grant.studies.has(study))
  })
}

// The waiting requests that can't do without this piece's specimen, and that it wouldn't spoil.
fn dependents(material: Piece, waiting: [Request]) -> List<Request> {
  waiting.filter(other => {
    other.count == Set.of(other.accepts).size
      and other.accepts.has(material.specimen)
      and not other.spoiled_by.any(treatment => material.treatments.has(treatment))
  })
}

// How bad it is to harm these requests: 0 for none, and the most if one is next in line.
fn harm_to(victims: [Request], waiting: [Request]) -> Int {
  victims.filter_map(victim => waiting.find(victim)).map(at => waiting.size - at).max() else 0
}

// Those that get what they consume, if they take it in turn.
fn provided_for(requests: [Request], spare_mg: Int) -> List<Request> {
  var served = List<Request>()
  for next in requests {
    if (served + [next]).sum(study => study.consumes_mg) <= spare_mg { served.push(next) }
  }

  served
}

fn serves(held: Piece, studies: [Request]) -> Bool {
  studies.all(study => study.accepts.has(held.specimen))
    and any_order_works(studies, held.mass_mg, held.treatments)
}

// The positions of the leftovers, from the one that a request would like best.
fn by_preference(leftovers: [Grant], waiting: [Request]) -> List<Int> {
  List.filled_by(leftovers.size, at => at).sorted_by(at => {
    held = leftovers[at].piece
    hopeful = dependents(held, waiting).filter(other => other.needs_mg <= held.mass_mg)
    (harm_to(hopeful, waiting), -held.treatments.size, held.mass_mg, at)
  })
}

fn lend(
  edit leftovers: List<Grant>,
  request: Request,
  waiting: [Request],
  avoided: Int? = none,
) -> Bool {
  others = if avoided is some(at) { leftovers[..at] + leftovers[at + 1..] } else { leftovers }
  for at in by_preference(leftovers, waiting) {
    if specimens_of(request, others).has(leftovers[at].piece.specimen) { continue }
    if avoided != at and serves(leftovers[at].piece, leftovers[at].studies + [request]) {
      leftovers[at].studies.push(request)
      return true
    }
  }

  false
}

fn lend_by_moving(
  edit leftovers: List<Grant>,
  request: Request,
  waiting: [Request],
  unserved: [Request],
  round: Round,
) -> Bool {
  worst_first = round.requests.reversed().sorted_by(study => -study.rank)
  for at in by_preference(leftovers, waiting) {
    Grant { piece: held, studies } = copy leftovers[at]
    if specimens_of(request, leftovers).has(held.specimen) { continue }
    for mover in worst_first.filter(study => studies.has(study)) {
      staying = studies.filter(study => study != mover)
      is_owed = unserved.any(earlier => {
        not specimens_of(earlier, leftovers).has(held.specimen)
          and serves(held, staying.filter(study => study.rank <= earlier.rank) + [earlier])
      })

      if is_owed or not serves(held, staying + [request]) { continue }
      if not lend(edit leftovers, mover, waiting, avoided: at) { continue }
      leftovers[at].studies = staying + [request]
      return true
    }
  }

  false
}

fn choices_in(
  source: Specimen,
  leftovers: [Grant],
  cuts: [Grant],
  label: Name,
  request: Request,
  waiting: [Request],
) -> List<Choice> {
  spare_mg = spare_in(source, cuts)
  uncut = Grant { piece: piece(label, source.id, 0, source.treatments), studies: [] }
  lacking = waiting.filter(other => not specimens_of(other, leftovers).has(source.id))
  possible = dependents(uncut.piece, lacking)
    .filter(other => { other.needs_mg + source.cut_waste_mg <= spare_in(source, []) })

  hopeful = provided_for(possible, spare_mg)

  var choices = List<Choice>()
  for at, cut in cuts + [uncut] {
    if cut.piece.specimen != source.id { continue }
    is_new = at == cuts.size
    waste_mg = if is_new { source.cut_waste_mg } else { 0 }
    studies = cut.studies + [request]
    mass_mg = lightest_piece(studies, source.treatments) else continue
    cost_mg = mass_mg - cut.piece.mass_mg + waste_mg
    if cost_mg > spare_mg { continue }

    still_hopeful = provided_for(hopeful, spare_mg - cost_mg)
    harm = harm_to(hopeful.filter(other => not still_hopeful.has(other)), waiting)
    grant = Grant { piece: Piece { ..cut.piece, mass_mg }, studies }
    choices.push(Choice { at, grant, drawbacks: (harm, cost_mg, is_new, -spare_mg) })
  }

  choices
}

pub fn lightest_piece(studies: [Request], treatments: [Name]) -> Int? {
  var mass_mg = studies.sum(study => study.needs_mg)
  if not any_order_works(studies, mass_mg, treatments) { return none }
  while any_order_works(studies, mass_mg - 1, treatments) { mass_mg -= 1 }
  mass_mg
}
