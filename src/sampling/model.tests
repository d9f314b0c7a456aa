// A slow model of sharing one piece, which tries every order. It calls none of the library's code.
import ./collection { Name }
import ./round { Request }

// Passes a piece from hand to hand, and says whether every study could use it.
pub fn works(order: [Request], mass_mg: Int, treatments: [Name] = []) -> Bool {
  var left_mg = mass_mg, undergone = copy treatments
  for study in order {
    if left_mg < study.needs_mg { return false }
    if study.consumes_mg == 0 and left_mg < mass_mg { return false }
    if study.spoiled_by.any(treatment => undergone.has(treatment)) { return false }
    left_mg -= study.consumes_mg
    undergone.extend(study.applies)
  }

  true
}

pub fn any_order_works(
  studies: [Request],
  mass_mg: Int,
  treatments: [Name] = [],
  done: [Request] = [],
) -> Bool {
  if not works(done, mass_mg, treatments) { return false }
  for at, next in studies {
    rest = studies[..at] + studies[at + 1..]
    if any_order_works(rest, mass_mg, treatments, done + [next]) { return true }
  }

  studies.is_empty()
}
