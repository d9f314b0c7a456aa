// Decides a round: which piece each request gets, if any.
import ./collection { Catalog, Collection, Mistake }
import ./cuts { Cuts }
import ./leftovers
import ./reasons { Reason }
import ./round { Request, Round }
import ./sample { Sample }

pub data Refused { request: Request, reasons: List<Reason> }

pub type Allocation {
  pub readonly leftovers: List<Sample>,  // One for each of the collection's, in its order.
  pub readonly cuts: Cuts,
  pub readonly refused: List<Refused>,
}

// Every request is offered the leftovers before anything is cut. Both passes go by rank.
pub fn allocate(collection: Collection, round: Round) -> Allocation {
  catalog = checked_catalog(collection, round)
  pieces = collection.leftovers.map(leftover => catalog.with_all_treatments(leftover))
  lending = leftovers.lend(pieces, round.ranked())

  var cuts = Cuts(catalog, round.label_prefix()), refused = List<Refused>()
  for at, request in lending.unserved {
    if not cuts.serve(request, lending.unserved[at + 1..]) {
      refused.push(Refused { request, reasons: reasons.explain(request, pieces, cuts) })
    }
  }

  Allocation { leftovers: lending.samples, cuts, refused }
}

fn checked_catalog(collection: Collection, round: Round) -> Catalog {
  catalog = Catalog(collection)
  round.check(catalog)

  // Otherwise a new cut could get the same label as a leftover.
  for leftover in collection.leftovers {
    if leftover.id.starts_with(round.label_prefix()) { fail Mistake.round_name_reused(leftover.id) }
  }

  catalog
}
