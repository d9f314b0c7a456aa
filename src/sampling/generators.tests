// Small generated collections and rounds, for the tests that try many.
import random
import ./collection { Collection, Name, Specimen }
import ./fixtures { museum, piece, request, specimen, spring }
import ./round { Request, Round }

pub type Amount = Int where 0 <= it <= 6

// Several rows are empty, so that studies are often compatible.
pub table Treated | names: List<Name> {
  untouched       | []
  weighed         | []
  measured        | []
  scanned         | ["x-ray"]
  stained         | ["stain"]
  glued           | ["glue"]
  mounted         | ["stain", "glue"]
}

pub table Accepted | ids: List<Name> {
  bone             | ["bone"]
  leaf             | ["leaf"]
  either           | ["leaf", "bone"]
  repeated         | ["bone", "bone"]
}

pub data DrawnStudy {
  rank: Amount,
  accepts: Accepted,
  extra_mg: Amount,
  consumes_mg: Amount,
  applies: Treated,
  spoiled_by: Treated,
}

pub fn study_of(drawn: DrawnStudy, number: Int) -> Request {
  request(
    "r{number}",
    max(1, drawn.consumes_mg + drawn.extra_mg),
    drawn.consumes_mg,
    accepts: drawn.accepts.ids,
    applies: drawn.applies.names,
    spoiled_by: drawn.spoiled_by.names,
    rank: drawn.rank + 1,
  )
}

pub data DrawnSpecimen { size: Amount, offset_mg: Amount, waste_mg: Amount, treated: Treated }
pub data DrawnLeftover { source: Accepted, size: Amount, treated: Treated }

pub data World {
  bone: DrawnSpecimen,
  leaf: DrawnSpecimen,
  leftovers: [DrawnLeftover?; 3],
  studies: [DrawnStudy?; 7],
}

pub fn World.collection(self) -> Collection {
  drawn = @leftovers.filter_map(leftover => leftover)
  leftovers = List.filled_by(drawn.size, at => {
    piece("old {at}", drawn[at].source.ids[0], 2 * drawn[at].size, drawn[at].treated.names)
  })

  museum([specimen_of(@bone, "bone"), specimen_of(@leaf, "leaf")], leftovers)
}

pub fn World.round(self) -> Round {
  drawn = @studies.filter_map(study => study)
  spring(List.filled_by(drawn.size, at => study_of(drawn[at], at)))
}

// Preferences and moves only matter in a busy round, which a generated `World` seldom is. Each of
// these kinds is busy in its own way.
pub type Kind = busy | scramble | with_series | with_margin

pub fn Kind.draw(self, edit rng: random.Rng) -> (Collection, Round) {
  match self {
    :busy => busy_round(edit rng)
    :scramble => scramble_for_leftovers(edit rng)
    :with_series => round_with_series(edit rng)
    :with_margin => round_with_margin(edit rng)
  }
}

pub fn drawn_rounds(kind: Kind, count: Size, seed: u64) -> List<(Collection, Round)> {
  var rng = random.new(seed)
  List.filled_by(count, _ => kind.draw(edit rng))
}

// A world with every request and most leftovers present, and every value equally likely.
fn busy_round(edit rng: random.Rng) -> (Collection, Round) {
  var world = World {
    bone: draw_specimen(edit rng),
    leaf: draw_specimen(edit rng),
    leftovers: [none; 3],
    studies: [none; 7],
  }

  for edit leftover in world.leftovers {
    if rng.below(4) == 0 { continue }
    leftover = DrawnLeftover {
      source: draw_accepted(edit rng),
      size: rng.below(7),
      treated: draw_treated(edit rng),
    }
  }

  for edit study in world.studies { study = draw_study(edit rng) }
  (world.collection(), world.round())
}

// Requests with overlapping choices and many ties compete for a few leftovers, so that studies
// often have to move. Nothing can be cut.
fn scramble_for_leftovers(edit rng: random.Rng) -> (Collection, Round) {
  ids: List<Name> = ["bone", "tooth", "skull", "horn"]
  leftovers = List.filled_by(2 + rng.below(4), at => {
    treatments = draw_seldom_treated(edit rng)
    piece("old {at}", ids[at % ids.size], 4 + 2 * rng.below(7), treatments)
  })

  requests = List.filled_by(10, at => Request {
    ..study_of(draw_study(edit rng), at),
    rank: 1 + rng.below(4),
    accepts: Frozen.of(List.filled_by(1 + rng.below(4), _ => ids[rng.below(ids.size)])),
  })

  (museum(ids.map(id => specimen(id, 0)), leftovers), spring(requests))
}

// About half of the requests are series. They compete for leftovers, of which a specimen may have
// several, and for the little that can be cut.
fn round_with_series(edit rng: random.Rng) -> (Collection, Round) {
  ids: List<Name> = ["bone", "tooth", "skull", "horn", "claw"]
  specimens = ids.map(id => Specimen {
    ..specimen(id, rng.below(22) - 2, draw_seldom_treated(edit rng)),
    cut_waste_mg: rng.below(4),
  })

  leftovers = List.filled_by(rng.below(10), at => {
    piece("old {at}", ids[rng.below(ids.size)], 4 + rng.below(9), draw_seldom_treated(edit rng))
  })

  requests = List.filled_by(8, at => {
    accepts = List.filled_by(1 + rng.below(6), _ => ids[rng.below(ids.size)])
    count = 1 + rng.below(Set.of(accepts).size)
    Request {
      ..study_of(draw_study(edit rng), at),
      rank: 1 + rng.below(4),
      accepts: Frozen.of(accepts),
      count,
      at_least: if rng.below(2) == 0 { none } else { 1 + rng.below(count) },
    }
  })

  (museum(specimens, leftovers), spring(requests))
}

// In a busy round a specimen often has several cuts, which can't all have their margins.
fn round_with_margin(edit rng: random.Rng) -> (Collection, Round) {
  (holdings, round) = if rng.below(2) == 0 {
    round_with_series(edit rng)
  } else {
    busy_round(edit rng)
  }

  (holdings, Round { ..round, margin_percent: 1 + rng.below(100) })
}

fn draw_seldom_treated(edit rng: random.Rng) -> List<Name> {
  if rng.below(4) == 0 { draw_treated(edit rng).names } else { [] }
}

fn draw_specimen(edit rng: random.Rng) -> DrawnSpecimen {
  DrawnSpecimen {
    size: rng.below(7),
    offset_mg: rng.below(7),
    waste_mg: rng.below(7),
    treated: draw_treated(edit rng),
  }
}

fn draw_study(edit rng: random.Rng) -> DrawnStudy {
  DrawnStudy {
    rank: rng.below(7),
    accepts: draw_accepted(edit rng),
    extra_mg: rng.below(7),
    consumes_mg: rng.below(7),
    applies: draw_treated(edit rng),
    spoiled_by: draw_treated(edit rng),
  }
}

fn draw_treated(edit rng: random.Rng) -> Treated { Treated.all[rng.below(Treated.all.size)] }

fn draw_accepted(edit rng: random.Rng) -> Accepted { Accepted.all[rng.below(Accepted.all.size)] }

// The smallest ones start below their reserve.
fn specimen_of(drawn: DrawnSpecimen, id: Name) -> Specimen {
  spare_mg = 6 * drawn.size + drawn.offset_mg - 2
  Specimen { ..specimen(id, spare_mg, drawn.treated.names), cut_waste_mg: drawn.waste_mg }
}
