// Small generated cases, and a slow model that judges them by trying every order. The model calls
// none of the library's code.
import ./collection { Name }
import ./fixtures { request }
import ./round { Request }

pub type Amount = Int where 0 <= it <= 6

// Several rows are empty, so that studies are often compatible.
pub table Treated | names: List<Name> {
  untouched       | []
  weighed         | []
  measured        | []
  scanned         | ["x-ray"]
  stained         | ["stain"]
  glued           | ["glue"]
  mounted         | ["stain", "glue"]
}

pub data DrawnStudy { extra_mg: Amount, consumes_mg: Amount, applies: Treated, spoiled_by: Treated }

pub fn study_of(drawn: DrawnStudy, number: Int) -> Request {
  request(
    "r{number}",
    max(1, drawn.consumes_mg + drawn.extra_mg),
    drawn.consumes_mg,
    applies: drawn.applies.names,
    spoiled_by: drawn.spoiled_by.names,
  )
}

// Passes a piece from hand to hand, and says whether every study could use it.
pub fn works(order: [Request], mass_mg: Int, treatments: [Name] = []) -> Bool {
  var left_mg = mass_mg, undergone = copy treatments
  for study in order {
    if left_mg < study.needs_mg { return false }
    if study.consumes_mg == 0 and left_mg < mass_mg { return false }
    if study.spoiled_by.any(treatment => undergone.has(treatment)) { return false }
    left_mg -= study.consumes_mg
    undergone.extend(study.applies)
  }

  true
}

pub fn any_order_works(
  studies: [Request],
  mass_mg: Int,
  treatments: [Name] = [],
  done: [Request] = [],
) -> Bool {
  if not works(done, mass_mg, treatments) { return false }
  for at, next in studies {
    rest = studies[..at] + studies[at + 1..]
    if any_order_works(rest, mass_mg, treatments, done + [next]) { return true }
  }

  studies.is_empty()
}
