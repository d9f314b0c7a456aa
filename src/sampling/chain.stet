// Puts studies in an order in which they can all use one piece, each passing it on to the next.
import ./collection { Milligrams }
import ./round { Request }

// Returns none if no order works on a piece of this mass. Otherwise it returns the order that would
// do with the lightest piece.
//
// This is Lawler's scheduling rule. The order is built from the end, and the last place goes to the
// study that hands back the least, among those that all the others may precede.
pub fn arrange(studies: [Request], mass_mg: Milligrams) -> List<Request>? {
  var left_mg = try mass_left(studies, mass_mg)
  var waiting = copy studies, order = List<Request>()
  while not waiting.is_empty() {
    study = waiting.remove(try best_last(waiting, left_mg))
    left_mg += study.consumes_mg
    order.insert(0, study)
  }

  order
}

// Returns none if the studies consume more than there is.
pub fn mass_left(studies: [Request], mass_mg: Milligrams) -> Milligrams? {
  var left_mg = mass_mg
  for study in studies { left_mg = try Milligrams.of(left_mg - study.consumes_mg) }
  left_mg
}

// The lightest piece that will do for an order that `arrange` returned.
pub fn mass_needed(order: [Request]) -> Milligrams {
  var needed_mg: Milligrams = 0, consumed_mg: Milligrams = 0
  for study in order {
    needed_mg = max(needed_mg, consumed_mg + study.needs_mg)
    consumed_mg += study.consumes_mg
  }

  needed_mg
}

// `left_mg` is what remains once all the studies are done. In a tie the one that's listed later
// goes last, so that a newcomer doesn't jump the queue for no reason.
fn best_last(studies: [Request], left_mg: Milligrams) -> Size? {
  var best: Size? = none, most_mg: Int = left_mg
  for at, study in reverse studies {
    returns_mg = study.needs_mg - study.consumes_mg
    if returns_mg <= most_mg and may_go_last(studies, at) {
      best = at
      most_mg = returns_mg - 1
    }
  }

  best
}

// The studies are mostly in order already, so an obstacle is likeliest to be near the end.
fn may_go_last(studies: [Request], last: Size) -> Bool {
  require last < studies.size

  for at, study in reverse studies {
    if at != last and not may_precede(study, studies[last]) { return false }
  }

  true
}

fn may_precede(earlier: Request, later: Request) -> Bool {
  (earlier.is_harmless() or not later.is_harmless()) and later.tolerates(earlier.applies)
}
