// A piece, and the studies that it goes to.
import ./chain
import ./collection { Milligrams, Piece }
import ./round { Request }

// The studies are in handover order.
pub type Sample { pub readonly piece: Piece, pub readonly studies: List<Request> }

pub fn Sample.new(piece: Piece) -> Sample { Sample { piece, studies: [] } }

// Returns none if the piece can't serve this study as well as those that it has, in any order.
pub fn Sample.shared_with(self, study: Request) -> Sample? {
  Sample { piece: @piece, studies: try @order_with(study, @piece.mass_mg) }
}

fn Sample.order_with(self, study: Request, mass_mg: Milligrams) -> List<Request>? {
  if not study.accepts.has(@piece.specimen) { return none }
  if study.spoiler_in(@piece.treatments) is not none { return none }
  chain.arrange(@studies + [study], mass_mg)
}
