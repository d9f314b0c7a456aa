// One attempt at a round, in which every request takes what it can, even if that's too little.
import ./collection { Catalog, Piece }
import ./cuts { Cuts }
import ./leftovers
import ./need { Need }
import ./reasons { Reason }
import ./round { Request }
import ./sample { Sample }
import ./waiting { Waiting }

// A request that got fewer pieces than its count, or none, and why it got no more.
pub data Shortfall { need: Need, reasons: List<Reason> }

pub data Draft {
  leftovers: List<Sample>,  // One for each of the pieces, in their order.
  cuts: Cuts,
  shortfalls: List<Shortfall>,  // In order of rank.
}

// Every request is offered the leftovers before anything is cut. Both passes go by rank.
//
// The draft stops at the first series that ends with too few pieces. Later turns couldn't change
// what that has, and would be thrown away with it.
pub fn Draft.new(catalog: Catalog, label_prefix: Str, pieces: [Piece], ranked: [Request]) -> Draft {
  lending = leftovers.lend(pieces, ranked)
  var cuts = Cuts(catalog, label_prefix), shortfalls = List<Shortfall>()
  var waiting = Waiting(lending.unserved)
  for unserved in lending.unserved {
    var need = unserved
    cuts.serve(edit need, waiting)
    waiting.end_turn()
    if need.is_met() { continue }
    shortfalls.push(Shortfall { need, reasons: reasons.explain(need, pieces, cuts) })
    if need.has_too_few() { break }
  }

  Draft { leftovers: lending.samples, cuts, shortfalls }
}
