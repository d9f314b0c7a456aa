// What it means for studies to share one piece. Only claims use these terms, and they're written
// apart from chain.stet, so that one slip can't change both.
import ./collection { Name }
import ./round { Request }

pub spec fn spoils(treatments: [Name], study: Request) -> Bool {
  any treatment in treatments { study.spoiled_by.has(treatment) }
}

pub spec fn is_safe_handover(earlier: Request, later: Request) -> Bool {
  not spoils(earlier.applies, later) and not (earlier.consumes_mg > 0 and later.consumes_mg == 0)
}

pub spec fn consumed(studies: [Request]) -> Int { studies.sum(study => study.consumes_mg) }

// A piece of this mass can go through the studies in this order.
pub spec fn is_chain(order: [Request], mass_mg: Int) -> Bool {
  is_in_safe_order(order) and has_enough(order, mass_mg)
}

pub spec fn is_in_safe_order(order: [Request]) -> Bool {
  every later in 0..order.size {
    every earlier in 0..later { is_safe_handover(order[earlier], order[later]) }
  }
}

pub spec fn has_enough(order: [Request], mass_mg: Int) -> Bool {
  every at in 0..order.size { mass_mg - consumed(order[..at]) >= order[at].needs_mg }
}

// A piece of this mass can go through the studies in some order.
pub spec fn can_share(studies: [Request], mass_mg: Int) -> Bool {
  any order: [Request] { is_permutation(order, studies) and is_chain(order, mass_mg) }
}

pub spec fn can_go_last(studies: [Request], last: Int, left_mg: Int) -> Bool {
  0 <= last < studies.size
    and left_mg + studies[last].consumes_mg >= studies[last].needs_mg
    and every at in 0..studies.size { at == last or is_safe_handover(studies[at], studies[last]) }
}

// Leaving a study out never hurts the rest.
pub proof fn fewer_can_share(studies: [Request], at: Int, mass_mg: Int) {
  require 0 <= at < studies.size
  claim if can_share(studies, mass_mg) { can_share(studies.without(at), mass_mg) }

  prove every order: [Request] {
    if is_permutation(order, studies) and is_chain(order, mass_mg) {
      can_share(studies.without(at), mass_mg)
    }
  } by {
    place = place_in(order, studies, at)
    drop_from_chain(order, place, mass_mg)
    prove is_permutation(order.without(place), studies.without(at))
  }
}

// So a study that didn't fit on a piece still doesn't, after a newcomer has joined it.
pub proof fn joining_makes_no_room(
  studies: [Request],
  newcomer: Request,
  joined: [Request],
  other: Request,
  mass_mg: Int,
) {
  require is_permutation(joined, studies + [newcomer])
  claim if can_share(joined + [other], mass_mg) { can_share(studies + [other], mass_mg) }

  everyone = studies + [other] + [newcomer]
  listing_is_ignored(joined + [other], everyone, mass_mg)
  fewer_can_share(everyone, studies.size + 1, mass_mg)
}

pub proof fn listing_is_ignored(a: [Request], b: [Request], mass_mg: Int) {
  require is_permutation(a, b)
  claim if can_share(a, mass_mg) { can_share(b, mass_mg) }
}

pub proof fn drop_from_chain(order: [Request], place: Int, mass_mg: Int) {
  require 0 <= place < order.size, is_chain(order, mass_mg)
  claim is_chain(order.without(place), mass_mg)
}

// Where `studies[at]` stands in another order of the same studies.
spec fn place_in(order: [Request], studies: [Request], at: Int) -> Int {
  require 0 <= at < studies.size, is_permutation(order, studies)
  claim 0 <= result < order.size and identical(order[result], studies[at])

  order.find_where(study => identical(study, studies[at])) else order.size
}

// With `fewer_can_share`, this is why building an order from the end never has to backtrack.
pub proof fn someone_can_go_last(studies: [Request], mass_mg: Int) {
  require studies.size > 0
  claim if can_share(studies, mass_mg) { has_ending(studies, mass_mg) }

  prove every order: [Request] {
    if is_permutation(order, studies) and is_chain(order, mass_mg) { has_ending(studies, mass_mg) }
  }
}

pub spec fn has_ending(studies: [Request], mass_mg: Int) -> Bool {
  left_mg = mass_mg - consumed(studies)
  left_mg >= 0 and any last in 0..studies.size { can_go_last(studies, last, left_mg) }
}

// A study that can go last makes no difference to whether the others can share.
pub proof fn last_is_no_obstacle(studies: [Request], last: Int, left_mg: i128) {
  require can_go_last(studies, last, left_mg)

  spec mass_mg = left_mg + consumed(studies)
  claim can_share(studies, mass_mg) == can_share(studies.without(last), mass_mg)

  fewer_can_share(studies, last, mass_mg)
  prove every order: [Request] {
    if is_permutation(order, studies.without(last)) and is_chain(order, mass_mg) {
      can_share(studies, mass_mg)
    }
  } by {
    prove is_permutation(order + [studies[last]], studies)
    prove is_chain(order + [studies[last]], mass_mg)
  }
}
