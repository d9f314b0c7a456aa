// A piece, and the studies that it goes to.
import ./chain
import ./collection { Milligrams, Piece }
import ./round { Request }

// The studies are in handover order.
pub type Sample { pub readonly piece: Piece, pub readonly studies: List<Request> }

pub fn Sample.new(piece: Piece) -> Sample { Sample { piece, studies: [] } }

// Returns none if the piece can't serve this study as well as those that it has, in any order.
pub fn Sample.shared_with(self, study: Request) -> Sample? {
  Sample { piece: @piece, studies: try @order_with(study, @piece.mass_mg) }
}

// The same for a piece that hasn't been cut yet, and so can grow, by `extra_mg` at most.
pub fn Sample.enlarged_for(self, study: Request, extra_mg: Milligrams) -> Sample? {
  studies = try @order_with(study, @piece.mass_mg + extra_mg)
  Sample { piece: Piece { ..@piece, mass_mg: chain.mass_needed(studies) }, studies }
}

fn Sample.order_with(self, study: Request, mass_mg: Milligrams) -> List<Request>? {
  if not study.accepts.has(@piece.specimen) { return none }
  if not study.tolerates(@piece.treatments) { return none }
  chain.arrange(@studies + [study], mass_mg)
}
