// What the researchers ask for: one round of ranked requests.
import json { Json }
import ./collection { Catalog, Milligrams, Mistake, Name }

pub type Rank = Int where it >= 1

// A request for material for one study. Once it's granted, the code calls it a study.
pub data Request {
  id: Name,
  researcher: Name,
  rank: Rank,               // Rank 1 is served first.
  accepts: List<Name>,      // Any one of these specimens will do.
  needs_mg: Milligrams,     // The least that the sample may weigh when it arrives.
  consumes_mg: Milligrams,  // How much of it doesn't come back.
  applies: List<Name>,      // The treatments that the study leaves on the whole sample.
  spoiled_by: List<Name>,
}
  where not accepts.is_empty(), "accepts must name a specimen",
    needs_mg >= 1, "needs_mg must be at least 1",
    consumes_mg <= needs_mg, "consumes_mg can't be more than needs_mg"

pub data Round { name: Name, requests: List<Request> }

pub Round is Json

pub fn Request.is_harmless(self) -> Bool { @consumes_mg == 0 }

pub fn Request.accepts_only(self, specimen: Name) -> Bool { @accepts.all(id => id == specimen) }

// Returns the first of these treatments that would spoil a sample for this study.
pub fn Request.spoiler_in(self, treatments: [Name]) -> read Name? {
  treatments.first_where(treatment => @spoiled_by.has(treatment))
}

pub fn Request.tolerates(self, treatments: [Name]) -> Bool { @spoiler_in(treatments) is none }

// Fails at the round's first mistake.
pub fn Round.check(self, catalog: Catalog) {
  var ids = Set<Name>()
  for request in @requests {
    if not ids.add(request.id) { fail Mistake.repeated_id(request.id) }
    for specimen in request.accepts { catalog.check_specimen(request.id, specimen) }
    catalog.check_treatments(request.id, request.applies)
    catalog.check_treatments(request.id, request.spoiled_by)
  }
}

// The round's cuts are labeled with this and a number.
pub fn Round.label_prefix(self) -> Text { "{@name}/" }

// Requests of equal rank stay in the order that they were listed in.
pub fn Round.ranked(self) -> List<Request> { @requests.sorted_by(request => request.rank) }
