import ./fixtures { ids_of, museum, request, specimen, spring }

fn check_requests(requests: List<Request>) {
  holdings = museum([specimen("bone", 9)])
  spring(requests).check(holdings, Catalog(holdings))
}

test "requests are taken by rank, and a tie goes to the one listed first" {
  listed = spring([request("c", 1, 0, rank: 7), request("b", 1, 0), request("a", 1, 0)])
  expect ids_of(listed.ranked()) == "b a c"
}

test "a request may only use names that the collection declares" {
  check_requests([request("dna", 1, 0, applies: ["glue"], spoiled_by: ["stain"])])
  expect check_requests([request("dna", 1, 0, ["bnoe"])]) fails :unknown_specimen("dna", "bnoe")
  expect check_requests([request("dna", 1, 0, applies: ["gum"])]) fails :unknown_treatment(
    "dna",
    "gum",
  )
  expect check_requests([request("dna", 1, 0, spoiled_by: ["gum"])]) fails :unknown_treatment(
    "dna",
    "gum",
  )
}

test "two requests can't have one id" {
  expect check_requests([request("dna", 1, 0), request("dna", 2, 0)]) fails :repeated_id("dna")
}
