// Serves requests from the pieces that are left from earlier sampling.
import ./collection { Piece }
import ./round { Request }
import ./sample { Sample }

pub data Lending {
  samples: List<Sample>,    // One for each leftover, even if no study gets it.
  unserved: List<Request>,  // Still in order of rank.
}

pub fn lend(pieces: [Piece], ranked: [Request]) -> Lending {
  var samples = pieces.map(piece => Sample(piece)), unserved = List<Request>()
  for at, request in ranked {
    if not place(edit samples, request, ranked[at + 1..]) { unserved.push(request) }
  }

  Lending { samples, unserved }
}

// Returns false if no leftover suits the request.
fn place(edit samples: List<Sample>, request: Request, waiting: [Request]) -> Bool {
  var offers = List<(Size, Sample)>()
  for at, leftover in samples {
    if leftover.shared_with(request) is some(offer) { offers.push((at, offer)) }
  }

  (at, chosen) = offers.min_by(((_, offer)) => worth(offer.piece, waiting)) else return false
  samples[at] = chosen
  true
}

// A piece that a waiting request may depend on goes last. Otherwise the most treated one goes
// first, and then the lightest, to keep clean and large ones for the future.
fn worth(piece: Piece, waiting: [Request]) -> (Bool, Int, Int) {
  is_wanted = waiting.any(other => {
    other.accepts_only(piece.specimen)
      and other.tolerates(piece.treatments)
      and other.needs_mg <= piece.mass_mg
  })

  (is_wanted, -piece.treatments.size, piece.mass_mg)
}
