// Short ways to write the records that tests need.
import ./collection { Collection, Milligrams, Name, Piece, Specimen }
import ./round { Rank, Request, Round }

// A specimen with a reserve of 100 mg, which loses 5 mg at each cut.
pub fn specimen(id: Name, spare_mg: Int, treatments: List<Name> = []) -> Specimen {
  Specimen { id, remaining_mg: 100 + spare_mg, reserve_mg: 100, cut_waste_mg: 5, treatments }
}

pub fn piece(id: Name, source: Name, mass_mg: Milligrams, treatments: List<Name> = []) -> Piece {
  Piece { id, specimen: source, mass_mg, treatments }
}

pub fn museum(specimens: List<Specimen>, leftovers: List<Piece> = []) -> Collection {
  Collection { treatments: ["x-ray", "stain", "glue"], specimens, leftovers }
}

// With a `count` above 1, it's a series.
pub fn request(
  id: Name,
  needs_mg: Milligrams,
  consumes_mg: Milligrams,
  accepts: List<Name> = ["bone"],
  applies: List<Name> = [],
  spoiled_by: List<Name> = [],
  rank: Rank = 1,
  count: Int = 1,
  at_least: Int? = none,
  by: Name = "Ada",
) -> Request {
  Request {
    id,
    researcher: by,
    rank,
    accepts: Frozen.of(accepts),
    needs_mg,
    consumes_mg,
    applies,
    spoiled_by,
    count,
    at_least,
  }
}

pub fn spring(requests: List<Request>) -> Round { Round { name: "spring", requests } }

pub fn ids_of(requests: [Request]) -> Text { requests.map(each => "{each.id}").join(" ") }
