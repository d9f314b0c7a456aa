import ./fixtures { ids_of, piece, request }

// The studies on each leftover, and last, the requests that got none.
fn lent(pieces: [Piece], ranked: [Request]) -> List<Text> {
  lending = lend(pieces, ranked)
  lending.samples.map(leftover => ids_of(leftover.studies)) + [ids_of(lending.unserved)]
}

test "a leftover has to be heavy enough, unspoiled and of an acceptable specimen" {
  dna = request("dna", 10, 10, spoiled_by: ["glue"])
  expect lent([piece("chip", "bone", 10, ["stain"])], [dna]) == ["dna", ""]
  expect lent([piece("chip", "bone", 9)], [dna]) == ["", "dna"]
  expect lent([piece("chip", "bone", 10, ["glue"])], [dna]) == ["", "dna"]
  expect lent([piece("chip", "leaf", 10)], [dna]) == ["", "dna"]
}

test "a better rank wins a leftover, but a harmless test can still go ahead of it" {
  ranked = [request("dna", 10, 10), request("date", 1, 1), request("photo", 10, 0)]
  expect lent([piece("chip", "bone", 10)], ranked) == ["photo dna", "date"]
}

test "clean and large leftovers are kept for later" {
  large = piece("large", "bone", 50)
  small = piece("small", "bone", 10)
  glued = piece("glued", "bone", 90, ["glue"])
  expect lent([large, small], [request("dna", 10, 10)]) == ["", "dna", ""]
  expect lent([large, small, glued], [request("dna", 10, 10)]) == ["", "", "dna", ""]
}

test "a request with a choice leaves a leftover for one without" {
  ranked = [request("dna", 10, 10, ["bone", "tooth"]), request("date", 10, 10)]
  expect lent([piece("chip", "bone", 10), piece("root", "tooth", 50)], ranked)
    == ["date", "dna", ""]
}

test "a leftover isn't left for a request that it's spoiled for" {
  ranked = [request("dna", 10, 10, ["bone", "tooth"]), request("date", 9, 9, spoiled_by: ["glue"])]
  expect lent([piece("chip", "bone", 10, ["glue"]), piece("root", "tooth", 50)], ranked)
    == ["dna", "", "date"]
}

test "a leftover isn't left for a request that it's too light for" {
  ranked = [request("dna", 10, 10, ["bone", "tooth"]), request("date", 11, 1)]
  expect lent([piece("chip", "bone", 10), piece("root", "tooth", 50)], ranked)
    == ["dna", "", "date"]
}

test "between equal leftovers, the one that the collection lists first is used" {
  dna = request("dna", 10, 10, ["tooth", "bone"])
  expect lent([piece("chip", "bone", 10), piece("root", "tooth", 10)], [dna]) == ["dna", "", ""]
}
