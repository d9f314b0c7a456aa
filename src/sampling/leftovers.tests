import ./curator
import ./fixtures { ids_of, piece, request }
import ./generators { drawn_rounds }

// The studies on each leftover, and last, the requests that are short.
fn lent(pieces: [Piece], ranked: [Request]) -> List<Text> {
  lending = lend(pieces, ranked)
  short = lending.unserved.map(need => need.request)
  lending.samples.map(leftover => ids_of(leftover.studies)) + [ids_of(short)]
}

test "a leftover has to be heavy enough, unspoiled and of an acceptable specimen" {
  dna = request("dna", 10, 10, spoiled_by: ["glue"])
  expect lent([piece("chip", "bone", 10, ["stain"])], [dna]) == ["dna", ""]
  expect lent([piece("chip", "bone", 9)], [dna]) == ["", "dna"]
  expect lent([piece("chip", "bone", 10, ["glue"])], [dna]) == ["", "dna"]
  expect lent([piece("chip", "leaf", 10)], [dna]) == ["", "dna"]
}

test "a better rank wins a leftover, but a harmless test can still go ahead of it" {
  ranked = [request("dna", 10, 10), request("date", 1, 1), request("photo", 10, 0)]
  expect lent([piece("chip", "bone", 10)], ranked) == ["photo dna", "date"]
}

test "clean and large leftovers are kept for later" {
  large = piece("large", "bone", 50)
  small = piece("small", "bone", 10)
  glued = piece("glued", "bone", 90, ["glue"])
  expect lent([large, small], [request("dna", 10, 10)]) == ["", "dna", ""]
  expect lent([large, small, glued], [request("dna", 10, 10)]) == ["", "", "dna", ""]
}

test "a request with a choice leaves a leftover for one without" {
  ranked = [request("dna", 10, 10, ["bone", "tooth"]), request("date", 10, 10)]
  expect lent([piece("chip", "bone", 10), piece("root", "tooth", 50)], ranked)
    == ["date", "dna", ""]
}

test "a leftover isn't left for a request that it's spoiled for" {
  ranked = [request("dna", 10, 10, ["bone", "tooth"]), request("date", 9, 9, spoiled_by: ["glue"])]
  expect lent([piece("chip", "bone", 10, ["glue"]), piece("root", "tooth", 50)], ranked)
    == ["dna", "", "date"]
}

test "a leftover isn't left for a request that it's too light for" {
  ranked = [request("dna", 10, 10, ["bone", "tooth"]), request("date", 11, 1)]
  expect lent([piece("chip", "bone", 10), piece("root", "tooth", 50)], ranked)
    == ["dna", "", "date"]
}

test "between equal leftovers, the one that the collection lists first is used" {
  dna = request("dna", 10, 10, ["tooth", "bone"])
  expect lent([piece("chip", "bone", 10), piece("root", "tooth", 10)], [dna]) == ["dna", "", ""]
}

// Takes a second specimen that has no leftover, so that nobody steers away for it.
fn wanting_bone(id: Name, mass_mg: Int, rank: Int = 1, spoiled_by: List<Name> = []) -> Request {
  request(id, mass_mg, mass_mg, ["bone", "skull"], spoiled_by: spoiled_by, rank: rank)
}

fn flexible(id: Name, mass_mg: Int, rank: Int = 1, spoiled_by: List<Name> = []) -> Request {
  request(id, mass_mg, mass_mg, ["bone", "tooth", "horn"], spoiled_by: spoiled_by, rank: rank)
}

test "a harmless test is moved off a piece that it would spoil, and goes first on its new one" {
  pieces = [piece("chip", "bone", 100), piece("root", "tooth", 120)]
  ranked = [
    request("ct", 40, 0, ["bone", "tooth"], applies: ["x-ray"]),
    request("isotopes", 100, 80, ["tooth", "skull"], rank: 2),
    wanting_bone("dna", 50, rank: 3, spoiled_by: ["x-ray"]),
  ]
  expect lent(pieces, ranked) == ["dna", "ct isotopes", ""]
}

test "a study isn't moved to a piece that would reach it spoiled" {
  pieces = [piece("chip", "bone", 50), piece("root", "tooth", 120)]
  ranked = [
    flexible("dna", 50, spoiled_by: ["x-ray"]),
    request("ct", 100, 0, ["tooth"], applies: ["x-ray"], rank: 2),
    wanting_bone("date", 30, rank: 3),
  ]
  expect lent(pieces, ranked) == ["dna", "ct", "date"]
}

test "the worst-ranked study that will do is moved, to the leftover that it prefers" {
  pieces = [piece("chip", "bone", 60), piece("root", "tooth", 200), piece("tip", "horn", 150)]
  date = wanting_bone("date", 30, rank: 3)
  expect lent(pieces, [flexible("dna", 30), flexible("proteins", 30, rank: 2), date])
    == ["dna date", "", "proteins", ""]
  expect lent(pieces, [flexible("dna", 40), flexible("proteins", 10, rank: 2), date])
    == ["proteins date", "", "dna", ""]
}

test "in a tie the study that's listed later is moved, even if it's handed the piece first" {
  pieces = [piece("chip", "bone", 60), piece("root", "tooth", 200)]
  drill = Request { ..flexible("drill", 30), needs_mg: 60 }
  expect lent(pieces, [flexible("dna", 30), drill, wanting_bone("date", 30)])
    == ["dna date", "drill", ""]
}

test "of the leftovers that could be freed, a request takes the one that it prefers" {
  pieces = [piece("large", "bone", 12), piece("small", "bone", 10), piece("root", "tooth", 50)]
  expect lent(pieces, [flexible("dna", 10), flexible("rna", 10), wanting_bone("date", 10)])
    == ["rna", "date", "dna", ""]
}

test "a study can be moved again for a later request" {
  pieces = [piece("chip", "bone", 10), piece("root", "tooth", 15), piece("tip", "horn", 50)]
  diet = request("diet", 10, 10, ["tooth", "skull"])
  expect lent(pieces, [flexible("dna", 10), wanting_bone("date", 10), diet])
    == ["date", "diet", "dna", ""]
}

test "only one study is moved for a request, and none if that frees what an earlier one missed" {
  pieces = [piece("chip", "bone", 100), piece("root", "tooth", 200)]
  ranked = [
    flexible("dna", 30),
    flexible("proteins", 30, rank: 2),
    wanting_bone("date", 100, rank: 3),
    wanting_bone("isotopes", 60, rank: 4),
    wanting_bone("lipids", 40, rank: 5),
  ]
  expect lent(pieces, ranked) == ["dna isotopes", "proteins", "date lipids"]
}

test "a study that joins a piece by moving doesn't jump the queue there" {
  pieces = [piece("chip", "bone", 10), piece("root", "tooth", 50)]
  diet = request("diet", 10, 10, ["tooth", "skull"], rank: 2)
  expect lent(pieces, [flexible("dna", 10), diet, wanting_bone("date", 10, rank: 3)])
    == ["date", "diet dna", ""]
}

test "a request that's tied with an earlier one may take what that one couldn't use anyway" {
  pieces = [piece("chip", "bone", 100), piece("root", "tooth", 200)]
  tied = [wanting_bone("date", 100), wanting_bone("isotopes", 60), wanting_bone("lipids", 40)]
  expect lent(pieces, [flexible("dna", 30), flexible("proteins", 30)] + tied)
    == ["isotopes lipids", "proteins dna", "date"]
}

test "the largest masses overflow nothing in a move" {
  most = Int.max_value()
  pieces = [piece("chip", "bone", most), piece("root", "tooth", most)]
  halves = [flexible("dna", most / 2), flexible("rna", most / 2 + 1)]
  expect lent(pieces, halves + [wanting_bone("date", most / 2)]) == ["dna date", "rna", ""]
  expect lent(pieces, halves + [wanting_bone("date", most)]) == ["dna rna", "", "date"]
  expect lent(pieces, [flexible("dna", most), request("drill", most, 1, ["bone", "skull"])])
    == ["drill", "dna", ""]
}

test "a study that had nowhere to go can move to a leftover that's been freed since" {
  pieces = [
    piece("small", "bone", 10),
    piece("large", "bone", 12),
    piece("root", "tooth", 50),
    piece("tip", "horn", 100),
  ]
  ranked = [
    request("dna", 10, 10, ["bone", "tooth"]),
    flexible("rna", 10),
    flexible("proteins", 50),
    wanting_bone("date", 10),
    request("diet", 10, 10, ["tooth", "skull"]),
    wanting_bone("lipids", 10),
  ]
  expect lent(pieces, ranked) == ["lipids", "date", "diet dna", "rna proteins", ""]
}

test "a move that was blocked will do once a tied request has taken the room" {
  pieces = [piece("chip", "bone", 100), piece("root", "tooth", 200)]
  ranked = [flexible("dna", 30), flexible("rna", 60), wanting_bone("a", 75), wanting_bone("b", 15)]
  later = [wanting_bone("blocked", 60), wanting_bone("c", 45), wanting_bone("d", 20)]
  expect lent(pieces, ranked[..] + later) == ["b c d", "rna dna", "a blocked"]
}

test "a series takes the leftovers that it prefers, but only one of each specimen" {
  pieces = [piece("chip", "bone", 30), piece("flake", "bone", 20), piece("root", "tooth", 50)]
  expect lent(pieces, [request("diet", 10, 10, ["bone", "tooth"], count: 2)])
    == ["", "diet", "diet", ""]
  expect lent(pieces, [request("diet", 10, 10, ["bone", "tooth", "horn"], count: 3)])
    == ["", "diet", "diet", "diet"]
}

test "leftovers are left for a series only if it wants all of its specimens" {
  pieces = [piece("chip", "bone", 10), piece("root", "tooth", 50)]
  dna = request("dna", 1, 0, ["bone", "tooth"])
  every_one = request("diet", 10, 10, each(["bone", "skull"], ["skull", "bone"]), count: 2)
  expect lent(pieces, [dna, every_one]) == ["diet", "dna", "diet"]
  repeating = request("diet", 10, 10, ["bone", "skull", "bone"], count: 2, at_least: 1)
  expect lent(pieces, [dna, repeating]) == ["diet", "dna", "diet"]
  any_two = request("diet", 10, 10, ["bone", "skull", "horn"], count: 2)
  expect lent(pieces, [dna, any_two]) == ["dna diet", "", "diet"]
}

test "a study may be moved for each piece of a series" {
  pieces = [piece("chip", "bone", 10), piece("root", "tooth", 10), piece("tip", "horn", 50)]
  ranked = [
    flexible("dna", 10),
    flexible("rna", 10),
    request("diet", 10, 10, ["bone", "tooth", "skull"], count: 2),
  ]
  expect lent(pieces, ranked) == ["diet", "diet", "dna rna", ""]
}

test "a series' piece may move, but not to a specimen of which it has another" {
  pieces = [piece("chip", "bone", 10), piece("root", "tooth", 12), piece("crown", "tooth", 14)]
  ranked = [request("diet", 10, 10, ["bone", "tooth", "horn"], count: 2), wanting_bone("date", 10)]
  expect lent(pieces, ranked) == ["diet", "diet", "", "date"]
  expect lent(pieces[..] + [piece("tip", "horn", 50)], ranked) == ["date", "diet", "", "diet", ""]
}

test "a series that's short blocks a move only on a specimen that it has no piece of" {
  pieces = [piece("chip", "bone", 100), piece("root", "tooth", 200)]
  diet = request("diet", 100, 100, ["bone", "skull", "claw"], rank: 3, count: 2)
  ranked = [flexible("dna", 30), flexible("rna", 30), diet, wanting_bone("date", 60, rank: 4)]
  later = ranked[..] + [wanting_bone("lipids", 40, rank: 5)]
  expect lent(pieces, later) == ["dna date", "rna", "diet lipids"]
  expect lent(pieces[..] + [piece("slab", "bone", 100)], later)
    == ["date lipids", "rna dna", "diet", "diet"]
}

test "a series' piece can move to a specimen that its other piece has since left" {
  pieces = [
    piece("chip", "bone", 10, ["glue"]),
    piece("root", "tooth", 11, ["glue"]),
    piece("crown", "tooth", 30, ["stain"]),
    piece("tip", "horn", 20, ["glue"]),
    piece("talon", "claw", 100),
  ]
  ranked = [
    request("dna", 20, 20, ["horn", "claw"]),
    request("diet", 10, 10, ["bone", "tooth", "horn"], count: 2),
    request("rna", 10, 10, ["bone", "horn"]),
    request("date", 10, 10, ["tooth", "skull"], spoiled_by: ["stain"]),
    wanting_bone("lipids", 10),
  ]
  expect lent(pieces, ranked) == ["lipids", "date", "diet", "rna diet", "dna", ""]
}

test "series are lent leftovers as a curator would lend them" (seed: u64) {
  for (holdings, round) in drawn_rounds(:with_series, 20, seed) {
    (by_hand, short) = curator.lent_after(round.requests.size, holdings, round)
    lending = lend(by_hand.map(grant => grant.piece), round.ranked())
    expect lending.samples.map(leftover => ids_of(leftover.studies.sorted_by(study => study.id)))
      == by_hand.map(grant => ids_of(grant.studies.sorted_by(study => study.id)))
    expect lending.unserved.map(need => need.request) == short
  }
}
