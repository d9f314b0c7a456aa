// Puts studies in an order in which they can all use one piece, each passing it on to the next.
part jam

import ./chain_rules { can_go_last, can_share, consumed, has_enough, is_chain, is_safe_handover }
import ./collection { Name }
import ./round { Request }

// Studies may need more between them than any record can hold.
pub type WideMilligrams = i128 where it >= 0

// Returns none if no order works on a piece of this mass. Otherwise it returns the order that would
// do with the lightest piece.
//
// This is Lawler's scheduling rule. The order is built from the end, and the last place goes to the
// study that hands back the least, among those that all the others may precede.
pub fn arrange(take waiting: List<Request>, mass_mg: WideMilligrams) -> List<Request>? {
  spec studies = old waiting

  claim if result is some(found) { is_permutation(found, studies) and is_chain(found, mass_mg) }
  claim if result is none { not can_share(studies, mass_mg) }
  claim if result is some(found) {
    every other_mg: WideMilligrams {
      if can_share(studies, other_mg) { has_enough(found, other_mg) }
    }
  }

  prove if can_share(studies, mass_mg) and studies.size > 0 { consumed(studies) <= mass_mg } by {
    chain_rules.someone_can_go_last(studies, mass_mg)
  }

  var left_mg = try mass_left(waiting, mass_mg)
  var backward = List<Request>(), effects = Effects(waiting)
  spec var order: [Request] = []
  while not waiting.is_empty() {
    invariant order == backward.reversed()
    invariant is_permutation(waiting + order, studies) and effects.are_of(waiting)
    invariant left_mg == mass_mg - consumed(waiting) and is_chain(order, left_mg)
    invariant every earlier in waiting {
      every later in order { is_safe_handover(earlier, later) }
    }

    invariant every other_mg: WideMilligrams {
      if can_share(studies, other_mg) {
        can_share(waiting, other_mg) and has_enough(order, other_mg - consumed(waiting))
      }
    }

    proof chain_rules.someone_can_go_last(waiting, mass_mg)
    last = try best_last(waiting, left_mg, effects)
    prove every other_mg: WideMilligrams {
      if can_share(waiting, other_mg) {
        can_share(waiting.without(last), other_mg)
          and can_go_last(waiting, last, other_mg - consumed(waiting))
      }
    } by {
      chain_rules.someone_can_go_last(waiting, other_mg)
      chain_rules.fewer_can_share(waiting, last, other_mg)
    }

    study = waiting.remove(last)
    effects.count(study, -1)
    left_mg += study.consumes_mg
    spec order = [study] + order
    backward.push(study)
  }

  backward.reverse()
  backward
}

// Returns none if the studies consume more than there is.
pub fn mass_left(studies: [Request], mass_mg: WideMilligrams) -> WideMilligrams? {
  claim if result is some(left) {
    left == mass_mg - consumed(studies)
  } else {
    consumed(studies) > mass_mg
  }

  var left_mg = mass_mg
  for study in studies { left_mg = try WideMilligrams.of(left_mg - study.consumes_mg) }
  left_mg
}

// The lightest piece that will do for an order that `arrange` returned.
pub fn mass_needed(order: [Request]) -> WideMilligrams {
  claim has_enough(order, result)
  claim every mass_mg: WideMilligrams {
    if has_enough(order, mass_mg) { result <= mass_mg }
  }

  var needed_mg: WideMilligrams = 0, consumed_mg: WideMilligrams = 0
  for study in order {
    needed_mg = max(needed_mg, consumed_mg + study.needs_mg)
    consumed_mg += study.consumes_mg
  }

  needed_mg
}

// `left_mg` is what remains once all the studies are done. In a tie the one that's listed later
// goes last, so that a newcomer doesn't jump the queue for no reason.
fn best_last(studies: [Request], left_mg: WideMilligrams, effects: Effects) -> Size? {
  proved require effects.are_of(studies)
  claim if result is some(last) {
    can_go_last(studies, last, left_mg) and every other in 0..studies.size {
      not can_go_last(studies, other, studies[last].needs_mg - studies[last].consumes_mg - 1)
    }
  } else {
    every last in 0..studies.size { not can_go_last(studies, last, left_mg) }
  }

  // Nobody hands back more than an Int holds, and this loop is twice as fast in those.
  var best: Size? = none, most_mg = Int(min(left_mg, Int.max_value()))
  for at, study in reverse studies {
    // Nobody so far who may go last hands back less than the best one does.
    invariant every other in at..studies.size { not can_go_last(studies, other, most_mg) }
    invariant if best is some(last) {
      can_go_last(studies, last, left_mg)
        and most_mg == studies[last].needs_mg - studies[last].consumes_mg - 1
    } else {
      most_mg == min(left_mg, Int.max_value())
    }

    returns_mg = study.returns_mg()
    proof effects_tell_who_may_go_last(effects, studies, at)
    if returns_mg <= most_mg and effects.allow_last(study) {
      best = at
      most_mg = returns_mg - 1
    }
  }

  best
}

// What some studies would do to a piece between them. With it, finding out whether one of them may
// go last doesn't take a look at each of the others.
type Effects { destructive: Int, times_applied: Map<Name, Int> }

spec fn Effects.are_of(self, studies: [Request]) -> Bool {
  @destructive == studies.count(study => study.consumes_mg > 0) and every treatment: Name {
    (@times_applied.get(treatment) else 0)
      == studies.sum(study => study.applies.count_of(treatment))
  }
}

fn Effects.new(studies: [Request]) -> Effects {
  claim result.are_of(studies)

  var effects = Effects { destructive: 0, times_applied: Map() }
  for study in studies { effects.count(study, 1) }

  effects
}

// `times` is 1 to count the study in, and -1 to count it out.
fn Effects.count(edit self, study: Request, times: Int) {
  claim @destructive == old @destructive + (if study.consumes_mg > 0 { times } else { 0 })
  claim every treatment: Name {
    (@times_applied.get(treatment) else 0)
      == ((old @times_applied).get(treatment) else 0) + times * study.applies.count_of(treatment)
  }

  if not study.is_harmless() { @destructive += times }
  for treatment in study.applies { @times_applied.get_or_insert(treatment, 0) += times }
}

proof fn effects_tell_who_may_go_last(effects: Effects, studies: [Request], last: Int) {
  require 0 <= last < studies.size, effects.are_of(studies)
  claim effects.allow_last(studies[last])
    == every at in 0..studies.size { at == last or is_safe_handover(studies[at], studies[last]) }

  study = studies[last]
  prove every treatment in study.spoiled_by {
    ((effects.times_applied.get(treatment) else 0) == study.applies.count(own => own == treatment))
      == is_applied_by_no_other(studies, last, treatment)
  } by {
    times_applied_shows_others(studies, last, treatment)
  }
}

// The study is one of those that are counted. It isn't spoiled by a treatment that only it applies.
fn Effects.allow_last(self, study: Request) -> Bool {
  if study.is_harmless() and @destructive > 0 { return false }
  study.spoiled_by.all(treatment => {
    (@times_applied.get(treatment) else 0) == study.applies.count(own => own == treatment)
  })
}

spec fn is_applied_by_no_other(studies: [Request], own: Int, treatment: Name) -> Bool {
  every at in 0..studies.size { at == own or not studies[at].applies.has(treatment) }
}

proof fn times_applied_shows_others(studies: [Request], own: Int, treatment: Name) {
  require 0 <= own < studies.size
  claim is_applied_by_no_other(studies, own, treatment)
    == (studies.sum(study => study.applies.count_of(treatment))
      == studies[own].applies.count_of(treatment))
}
