// What the researchers ask for: one round of ranked requests.
import json { Json }
import ./collection { Catalog, Collection, Milligrams, Mistake, Name, Piece }

pub type Rank = Int where it >= 1
pub type Percent = Int where 0 <= it <= 100

// A request for material for one study. Once it's granted, the code calls it a study.
pub data Request {
  id: Name,
  researcher: Name,
  rank: Rank,                   // Rank 1 is served first.
  accepts: Frozen<List<Name>>,  // Any of these specimens will do. Copies of a request share it.
  needs_mg: Milligrams,         // The least that the sample may weigh when it arrives.
  consumes_mg: Milligrams,      // How much of it doesn't come back.
  applies: List<Name>,          // The treatments that the study leaves on the whole sample.
  spoiled_by: List<Name>,

  count: Int = 1,         // How many different specimens it wants, one piece of each.
  at_least: Int? = none,  // The fewest that are worth having, if that isn't `count`.
}
  where not accepts.is_empty(), "accepts must name a specimen",
    needs_mg >= 1, "needs_mg must be at least 1",
    consumes_mg <= needs_mg, "consumes_mg can't be more than needs_mg",
    count == 1 or 1 < count <= Set.of(accepts).size,
    "count must be from 1 to the number of different specimens in accepts",
    1 <= (at_least else count) <= count, "at_least must be from 1 to count"

pub Request is Json { null_is_none = false }

pub data Round {
  name: Name,
  requests: List<Request>,
  margin_percent: Percent = 0,  // How much heavier each new cut is made than its studies need.
}

pub Round is Json

pub fn Request.is_harmless(self) -> Bool { @consumes_mg == 0 }

// The least that it hands back.
pub fn Request.returns_mg(self) -> Int { @needs_mg - @consumes_mg }

pub fn Request.is_series(self) -> Bool { @count > 1 }

// It accepts more specimens than it wants. That shows without reading all of a long list.
pub fn Request.has_choice(self) -> Bool {
  var seen = Set<Name>()
  for id in @accepts {
    if seen.add(id) and seen.size > @count { return true }
  }

  false
}

// The fewest pieces that it may be granted.
pub fn Request.fewest(self) -> Int { @at_least else @count }

// These specimens, in the order that the request lists them.
pub fn Request.in_own_order(self, specimens: [Name]) -> List<Name> {
  wanted = Set.of(specimens)
  Set.of(@accepts).keys().filter(id => wanted.has(id))
}

// Returns the first of these treatments that would spoil a sample for this study.
pub fn Request.spoiler_in(self, treatments: [Name]) -> read Name? {
  treatments.first_where(treatment => @spoiled_by.has(treatment))
}

pub fn Request.tolerates(self, treatments: [Name]) -> Bool { @spoiler_in(treatments) is none }

// This says nothing of the piece's mass.
pub fn Request.can_use(self, piece: Piece) -> Bool {
  @accepts.has(piece.specimen) and @tolerates(piece.treatments)
}

// No id is repeated, every name is one of the collection's, the round hasn't been carried out, and
// no leftover has its labels.
pub spec fn Round.is_sound_for(self, collection: Collection) -> Bool {
  @requests.all_distinct(request => request.id)
    and not collection.past_rounds.has(@name)
    and (every leftover in collection.leftovers { not leftover.id.starts_with(@name + "/") })
    and every request in @requests {
      collection.declares(request.applies)
        and collection.declares(request.spoiled_by)
        and every id in request.accepts { collection.has_specimen(id) }
    }
}

spec fn Request.is_known_to(self, catalog: Catalog) -> Bool {
  catalog.declares(@applies)
    and catalog.declares(@spoiled_by)
    and every id in @accepts { catalog.specimens.has(id) }
}

// Fails at the round's first mistake.
pub fn Round.check(self, collection: Collection, catalog: Catalog) {
  proved require catalog.is_for(collection)
  claim succeeds == @is_sound_for(collection)

  if collection.past_rounds.has(@name) { fail Mistake.round_repeated(@name) }
  @check_requests(catalog)

  // Otherwise a new cut could get the same label as a leftover.
  for leftover in collection.leftovers {
    if leftover.id.starts_with(@label_prefix()) { fail Mistake.round_name_reused(leftover.id) }
  }
}

fn Round.check_requests(self, catalog: Catalog) {
  claim succeeds
    == (@requests.all_distinct(request => request.id)
      and every request in @requests { request.is_known_to(catalog) })

  var ids = Set<Name>()
  for at, request in @requests {
    // `ids` has just the ids of the requests so far, and those have no mistakes.
    invariant every earlier in @requests[..at] {
      ids.has(earlier.id) and earlier.is_known_to(catalog)
    }

    invariant every id in ids {
      any earlier in @requests[..at] { earlier.id == id }
    }

    if not ids.add(request.id) { fail Mistake.repeated_id(request.id) }
    request.check(catalog)
  }
}

fn Request.check(self, catalog: Catalog) {
  claim succeeds == @is_known_to(catalog)

  for specimen in @accepts { catalog.check_specimen(@id, specimen) }
  catalog.check_treatments(@id, @applies)
  catalog.check_treatments(@id, @spoiled_by)
}

pub fn Round.without_margin(self) -> Round { Round { ..self, margin_percent: 0 } }

// The round's cuts are labeled with this and a number.
pub fn Round.label_prefix(self) -> Text { "{@name}/" }

// Requests of equal rank stay in the order that they were listed in.
pub fn Round.ranked(self) -> List<Request> { @requests.sorted_by(request => request.rank) }

// The position of each request, by its id.
pub fn turns_of(ranked: [Request]) -> Map<Name, Size> {
  var turns = Map<Name, Size>()
  for at, request in ranked { turns[request.id] = at }
  turns
}
