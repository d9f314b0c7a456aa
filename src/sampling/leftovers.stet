// Serves requests from the pieces that are left from earlier sampling.
import ./collection { Piece }
import ./round { Request }
import ./sample { Sample }

pub data Lending {
  samples: List<Sample>,    // One for each leftover, even if no study gets it.
  unserved: List<Request>,  // Still in order of rank.
}

pub fn lend(pieces: [Piece], ranked: [Request]) -> Lending {
  var samples = pieces.map(piece => Sample(piece)), unserved = List<Request>()
  for request in ranked {
    if not place(edit samples, request) { unserved.push(request) }
  }

  Lending { samples, unserved }
}

// Returns false if no leftover suits the request.
fn place(edit samples: List<Sample>, request: Request) -> Bool {
  var offers = List<(Size, Sample)>()
  for at, leftover in samples {
    if leftover.shared_with(request) is some(offer) { offers.push((at, offer)) }
  }

  (at, chosen) = offers.min_by(((_, offer)) => worth(offer.piece)) else return false
  samples[at] = chosen
  true
}

// The most treated piece goes first and then the lightest, to keep clean and large ones for later.
fn worth(piece: Piece) -> (Int, Int) { (-piece.treatments.size, piece.mass_mg) }
