import ./fixtures { ids_of, museum, request, specimen }

// Describes each cut that's planned for these requests.
fn cuts_for(specimens: List<Specimen>, ranked: [Request]) -> List<Text> {
  var cuts = Cuts(Catalog(museum(specimens)), "spring/")
  needs = ranked.map(next => Need { request: next })
  var waiting = Waiting(needs)
  for next in needs {
    var need = copy next
    serve(edit cuts, edit need, waiting)
    waiting.end_turn()
  }

  cuts.samples.map(cut => "{cut.piece.mass_mg} {cut.piece.specimen}: {ids_of(cut.studies)}")
}

test "a cut and its waste may reach the reserve, but not pass it" {
  expect cuts_for([specimen("bone", 15)], [request("dna", 10, 10)]) == ["10 bone: dna"]
  expect cuts_for([specimen("bone", each(14, 4, 0, -50))], [request("dna", 10, 10)]).is_empty()
}

test "compatible studies share one cut, and so its waste" {
  ranked = [request("dna", 10, 10), request("date", 20, 20), request("photo", 25, 0)]
  expect cuts_for([specimen("bone", 35)], ranked) == ["30 bone: photo dna date"]
  expect cuts_for([specimen("bone", 34)], ranked) == ["25 bone: photo dna"]
}

test "studies that can't share are charged the waste of a cut each" {
  scan = request("scan", 10, 0, applies: ["x-ray"])
  dna = request("dna", 10, 10, spoiled_by: ["x-ray"])
  expect cuts_for([specimen("bone", 30)], [scan, dna]) == ["10 bone: scan", "10 bone: dna"]
  expect cuts_for([specimen("bone", 29)], [scan, dna]) == ["10 bone: scan"]
}

test "a specimen's own treatments can rule it out" {
  dna = request("dna", 10, 10, ["bone", "tooth"], spoiled_by: ["glue"])
  specimens: List<Specimen> = [specimen("bone", 900, ["glue"]), specimen("tooth", 15)]
  expect cuts_for(specimens, [dna]) == ["10 tooth: dna"]
}

test "the specimen that loses least is picked, or else the one with most to spare" {
  dna = request("dna", 10, 10, ["bone", "tooth"])
  bone = specimen("bone", 50)
  tooth = specimen("tooth", 60)
  expect cuts_for([bone, tooth], [dna]) == ["10 tooth: dna"]
  expect cuts_for([bone, Specimen { ..tooth, cut_waste_mg: 6 }], [dna]) == ["10 bone: dna"]
}

test "a request with a choice leaves room for one without, if that one has a chance" {
  specimens: List<Specimen> = [specimen("bone", 20), specimen("tooth", 15)]
  dna = request("dna", 10, 10, ["bone", "tooth"])
  expect cuts_for(specimens, [dna, request("date", 6, 6)]) == ["10 tooth: dna", "6 bone: date"]
  expect cuts_for(specimens, [dna, request("date", 5, 5)]) == ["15 bone: dna date"]
  expect cuts_for(specimens, [dna, request("date", 15, 15)]) == ["10 tooth: dna", "15 bone: date"]
  hopeless_mg = each(16, 20, 99)
  expect cuts_for(specimens, [dna, request("date", hopeless_mg, hopeless_mg)]) == ["10 bone: dna"]
}

test "no room is left for a request that better ranks would crowd out anyway" {
  ranked = [
    request("dna", 5, 5, ["bone", "tooth"]),
    request("date", 20, 20),
    request("diet", 20, 20),
    request("enamel", 10, 10, ["tooth"]),
  ]
  expect cuts_for([specimen("bone", 30), specimen("tooth", 15)], ranked)
    == ["25 bone: dna date", "10 tooth: enamel"]
}

test "no room is left for a request that the specimen is spoiled for" {
  specimens: List<Specimen> = [specimen("bone", 20, ["glue"]), specimen("tooth", 15)]
  ranked = [request("dna", 10, 10, ["bone", "tooth"]), request("date", 6, 6, spoiled_by: ["glue"])]
  expect cuts_for(specimens, ranked) == ["10 bone: dna"]
}

fn wasteless(id: Name, spare_mg: Int) -> Specimen {
  Specimen { ..specimen(id, spare_mg), cut_waste_mg: 0 }
}

test "a request with a mistyped mass doesn't cost a better rank its grant" {
  ranked = [
    request("dna", 10, 10, ["a", "b"]),
    request("diet", 10, 10, ["b", "c"], rank: 2),
    request("slip", 5000, 1, ["a"], rank: 3),
  ]
  expect cuts_for([wasteless("a", 10), wasteless("b", 10), wasteless("c", 0)], ranked)
    == ["10 a: dna", "10 b: diet"]
}

test "room is left for a request only if the specimen could spare its mass and a cut's waste" {
  ranked = [
    request("dna", 30, 30, ["a", "b"]),
    request("diet", 30, 30, ["c", "d"], rank: 2),
    request("fits", 35, 35, ["a"], rank: 3),
    request("over", 36, 36, ["c"], rank: 4),
  ]
  expect cuts_for(
    [specimen("a", 40), specimen("b", 40), specimen("c", 40), specimen("d", 40)],
    ranked,
  ) == ["30 b: dna", "30 c: diet", "35 a: fits"]
}

test "a series isn't counted against others on a specimen that's too small for it" {
  ranked = [
    request("dna", 15, 15, ["a", "b"]),
    request("diet", 60, 20, ["a", "c"], rank: 2, count: 2, at_least: 1),
    request("age", 30, 30, ["a"], rank: 3),
  ]
  expect cuts_for([wasteless("a", 50), wasteless("b", 40), wasteless("c", 60)], ranked)
    == ["45 a: dna age", "60 c: diet"]
}

test "a request is judged by what the specimen could spare before the round, not at this turn" {
  ranked = [
    request("first", 10, 10),
    request("dna", 15, 15, ["bone", "tooth"]),
    request("drill", 30, 10),
  ]
  expect cuts_for([specimen("bone", 35), specimen("tooth", 20)], ranked)
    == ["30 bone: drill first", "15 tooth: dna"]
}

test "joining a cut for free crowds nobody out, even on a specimen that's in demand" {
  ranked = [
    request("dna", 10, 10),
    request("photo", 10, 0, ["bone", "tooth"]),
    request("date", 6, 6),
    request("diet", 6, 6),
  ]
  expect cuts_for([specimen("bone", 25), specimen("tooth", 900)], ranked)
    == ["16 bone: photo dna date"]
}

test "a cut is enlarged if a new one would cost the same" {
  tooth = Specimen { ..specimen("tooth", 900), cut_waste_mg: 0 }
  ranked = [request("dna", 10, 10), request("date", 10, 10, ["tooth", "bone"])]
  expect cuts_for([specimen("bone", 50), tooth], ranked) == ["20 bone: dna date"]
}

test "between equal specimens, the one that the request lists first is cut" {
  dna = request("dna", 10, 10, ["tooth", "bone"])
  expect cuts_for([specimen("bone", 50), specimen("tooth", 50)], [dna]) == ["10 tooth: dna"]
}

test "a better rank never gives up its only choice" {
  expect cuts_for([specimen("bone", 20)], [request("dna", 10, 10), request("date", 6, 6)])
    == ["10 bone: dna"]
}

test "the largest masses don't overflow" {
  most = Int.max_value()
  whale = Specimen { ..specimen("bone", 0), remaining_mg: most, reserve_mg: 0 }
  ranked = [request("a", most, most), request("b", most - 5, most - 5), request("c", 1, 1)]
  expect cuts_for([whale], ranked) == ["{most - 5} bone: b"]
  expect cuts_for([Specimen { ..whale, cut_waste_mg: most }], ranked).is_empty()
}
