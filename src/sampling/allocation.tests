import random
import ./curator
import ./fixtures { ids_of, museum, piece, request, specimen, spring }
import ./generators { Kind, World, drawn_rounds }
import ./model

fn Allocation.refused_requests(self) -> List<Request> { @refused.map(refused => refused.request) }

fn Allocation.cut_specimens(self) -> List<Name> { @cuts.samples.map(cut => cut.piece.specimen) }

test "a leftover of any acceptable specimen is used before a cut" {
  holdings = museum([specimen("bone", 900), specimen("tooth", -1)], [piece("chip", "tooth", 10)])
  allocation = allocate(holdings, spring([request("dna", 10, 10, ["bone", "tooth"])]))
  expect ids_of(allocation.leftovers[0].studies) == "dna"
  expect allocation.cuts.samples.is_empty()
}

test "a leftover counts as having had its specimen's treatments" {
  holdings = museum([specimen("bone", 900, ["glue"])], [piece("chip", "bone", 10)])
  allocation = allocate(holdings, spring([request("dna", 10, 10, spoiled_by: ["glue"])]))
  expect ids_of(allocation.refused_requests()) == "dna"
}

test "scarce material goes to the better rank, wherever it's listed" {
  listed = spring([request("second", 10, 10, rank: 2), request("first", 10, 10)])
  expect ids_of(allocate(museum([specimen("bone", 15)]), listed).refused_requests()) == "second"
}

test "a round's cuts steer away from what a later request depends on" {
  holdings = museum([specimen("bone", 20), specimen("tooth", 15)])
  listed = spring([request("dna", 10, 10, ["bone", "tooth"]), request("date", 6, 6, rank: 2)])
  expect allocate(holdings, listed).cut_specimens() == ["tooth", "bone"]
}

test "if a request has to crowd someone out, it's the worse rank" {
  listed = spring([
    request("dna", 10, 10, ["bone", "tooth"]),
    request("date", 10, 10, ["bone"], rank: 2),
    request("diet", 10, 10, ["tooth"], rank: 3),
  ])
  cuts_only = museum([specimen("bone", 20), specimen("tooth", 15)])
  leftovers_only = museum(
    [specimen("bone", 0), specimen("tooth", 0)],
    [piece("chip", "bone", 10), piece("root", "tooth", 15)],
  )
  expect ids_of(allocate(each(cuts_only, leftovers_only), listed).refused_requests()) == "diet"
}

// Each specimen has one leftover, one request accepts them all, and the others accept one each.
// Every study uses up what it needs. In other rounds steering has to guess, as the next test shows.
fn round_with_one_choice(edit rng: random.Rng) -> (Collection, List<Request>) {
  ids: List<Name> = ["bone", "tooth", "leaf"]
  holdings = museum(
    ids.map(id => specimen(id, rng.below(25))),
    ids.map(id => piece("old {id}", id, rng.below(10))),
  )

  chooser = rng.below(4)
  ranked = List.filled_by(9, at => {
    mass_mg = 1 + rng.below(12)
    accepts: List<Name> = if at == chooser { ids } else { [ids[rng.below(3)]] }
    request("r{at}", mass_mg, mass_mg, accepts, rank: at + 1)
  })

  (holdings, ranked)
}

test "where only one request has a choice, worse ranks cost nobody a grant" (seed: u64) {
  var rng = random.new(seed)
  for _ in 0..20 {
    (holdings, ranked) = round_with_one_choice(edit rng)
    refused = allocate(holdings, spring(ranked)).refused_requests()
    for rank in 1..ranked.size {
      without_worse = allocate(holdings, spring(ranked[..rank])).refused_requests()
      expect ids_of(refused.filter(study => study.rank <= rank)) == ids_of(without_worse)
    }
  }
}

// README.md gives this as a limit of steering.
test "steering for a worse rank can use up what a middle rank would have had" {
  holdings = museum([specimen("bone", 20), specimen("tooth", 15)])
  dna = request("dna", 10, 10, ["bone", "tooth"], spoiled_by: ["x-ray"])
  scan = request("scan", 10, 0, ["tooth"], applies: ["x-ray"], rank: 2)
  date = request("date", 6, 6, rank: 3)
  expect allocate(holdings, spring([dna, scan])).refused.is_empty()
  expect allocate(holdings, spring([dna, scan, date])).refused_requests() == [scan]
}

test "a study is moved to another leftover to save a cut" {
  holdings = museum(
    [specimen("bone", 90), specimen("tooth", 90), specimen("skull", 90)],
    [piece("chip", "bone", 10), piece("root", "tooth", 50)],
  )
  dna = request("dna", 10, 10, ["bone", "tooth"])
  date = request("date", 10, 10, ["bone", "skull"], rank: 2)
  allocation = allocate(holdings, spring([dna, date]))
  expect allocation.leftovers.map(lent => ids_of(lent.studies)) == ["date", "dna"]
  expect allocation.cut_specimens() == []
}

test "a study isn't moved to another specimen to save a refusal" {
  holdings = museum([specimen("bone", 20), specimen("tooth", 15)])
  dna = request("dna", 10, 10, ["bone", "tooth"])
  date = request("date", 15, 15, ["bone", "tooth"], rank: 2)
  expect allocate(holdings, spring([dna, date])).refused_requests() == [date]
}

test "no cut steers away for a request that a leftover serves" {
  holdings = museum([specimen("bone", 20), specimen("tooth", 15)], [piece("chip", "bone", 6)])
  listed = spring([request("dna", 10, 10, ["bone", "tooth"]), request("date", 6, 6, rank: 2)])
  expect allocate(holdings, listed).cut_specimens() == ["bone"]
}

test "a round can't give out the labels of an earlier one" {
  holdings = museum([specimen("bone", 900)], [piece("spring/1", "bone", 10)])
  expect allocate(holdings, spring([])) fails :round_name_reused("spring/1")
  expect allocate(holdings, Round { name: "spr", requests: [] }) succeeds
}

test "no request is cut for or refused while a leftover could serve it" (world: World) {
  allocation = allocate(world.collection(), world.round())
  for study in allocation.cuts.samples.flat_map(cut => cut.studies)
      + allocation.refused_requests() {
    for leftover in allocation.leftovers {
      if not study.accepts.has(leftover.piece.specimen) { continue }
      sharing = leftover.studies.filter(other => other.rank <= study.rank) + [study]
      expect not model.any_order_works(sharing, leftover.piece.mass_mg, leftover.piece.treatments)
    }
  }
}

test "no request is refused while a new or a larger cut could serve it" (world: World) {
  allocation = allocate(world.collection(), world.round())
  for source in world.collection().specimens {
    planned = allocation.cuts.samples.filter(cut => cut.piece.specimen == source.id)
    taken_mg = planned.sum(cut => cut.piece.mass_mg + source.cut_waste_mg)
    spare_mg = source.remaining_mg - taken_mg - source.reserve_mg
    for study in allocation.refused_requests().filter(refused => refused.accepts.has(source.id)) {
      expect not model.works([study], spare_mg - source.cut_waste_mg, source.treatments)
      for cut in planned {
        largest_mg = cut.piece.mass_mg + spare_mg
        expect not model.any_order_works(cut.studies + [study], largest_mg, source.treatments)
      }
    }
  }
}

test "no cut is a milligram heavier than its studies need" (world: World) {
  for cut in allocate(world.collection(), world.round()).cuts.samples {
    expect not model.any_order_works(cut.studies, cut.piece.mass_mg - 1)
  }
}

fn describe(held: Piece, studies: [Request]) -> Text {
  "{held.id}, {held.mass_mg} mg of {held.specimen}: {ids_of(studies.sorted_by(study => study.id))}"
}

fn expect_as_by_hand(holdings: Collection, round: Round) {
  allocation = allocate(holdings, round)
  by_hand = curator.decide(holdings, round)
  expect allocation.leftovers.map(lent => describe(lent.piece, lent.studies))
    == by_hand.leftovers.map(lent => describe(lent.piece, lent.studies))
  expect allocation.cuts.samples.map(cut => describe(cut.piece, cut.studies))
    == by_hand.cuts.map(cut => describe(cut.piece, cut.studies))
  expect allocation.refused_requests() == by_hand.refused
  expect allocation.series.map(granted => (granted.request, granted.specimens))
    == round.ranked()
      .filter(asked => asked.count > 1 and not by_hand.refused.has(asked))
      .map(asked => (asked, curator.specimens_of(asked, by_hand.leftovers + by_hand.cuts)))
  for refused in allocation.refused {
    had = by_hand.withdrawn.first_where(((asked, _)) => asked == refused.request)
    at_least = refused.request.at_least else refused.request.count
    expect (if refused.reasons[0] is :too_few_specimens(why) { why } else { none })
      == had.map(((_, specimens)) => TooFew { at_least, specimens })
  }
}

test "every kind of round is decided as a curator would decide it by hand" (seed: u64) {
  for (holdings, round) in drawn_rounds(each(Kind.all), 20, seed) {
    expect_as_by_hand(holdings, round)
  }
}

test "a series is cut for only on specimens that it has no piece of" {
  holdings = museum(
    [specimen("bone", 900), specimen("tooth", 800), specimen("horn", 15), specimen("claw", 16)],
    [piece("chip", "bone", 10)],
  )
  diet = request("diet", 10, 10, ["bone", "tooth", "tooth", "horn", "claw"], count: 3)
  expect allocate(holdings, spring([diet])).cut_specimens() == ["tooth", "claw"]
}

test "cuts steer away from each specimen that a series can't do without, until it has a piece" {
  specimens: List<Specimen> = [specimen("bone", 20), specimen("tooth", 15), specimen("horn", 15)]
  dna = request("dna", 10, 10, ["bone", "tooth"], spoiled_by: ["glue"])
  both = spring([dna, request("diet", 10, 10, ["bone", "horn"], count: 2)])
  expect allocate(museum(specimens), both).cut_specimens() == ["tooth", "bone", "horn"]

  lent = museum(specimens, [piece("chip", "bone", 10, ["glue"])])
  expect allocate(lent, both).cut_specimens() == ["bone", "horn"]

  any_two = spring([dna, request("diet", 10, 10, ["bone", "tooth", "horn"], count: 2)])
  expect allocate(museum(specimens), any_two).cut_specimens() == ["bone", "tooth", "horn"]
}

test "of two series that leave each other short, only the one that's listed first is withdrawn" {
  holdings =
    museum([specimen("bone", 15), specimen("tooth", 15), specimen("horn", 15), specimen("claw", 0)])
  first = request("first", 10, 10, ["bone", "tooth", "claw"], count: 3)
  second = request("second", 10, 10, ["tooth", "horn"], count: 2)
  allocation = allocate(holdings, spring([first, second]))
  expect allocation.refused_requests() == [first]
  expect allocation.cut_specimens() == ["tooth", "horn"]
}

test "nobody steers away for a withdrawn or hopeless series, but they do for one that's crowded out" {
  holdings = museum([specimen("bone", 20), specimen("tooth", 15), specimen("claw", 0)])
  dna = request("dna", 10, 10, ["bone", "tooth"])
  diet = request("diet", 10, 10, ["bone", "claw"], rank: 2, count: 2)
  expect allocate(holdings, spring([dna, diet])).cut_specimens() == ["bone"]
  expect allocate(holdings, spring([dna, Request { ..diet, needs_mg: 99 }])).cut_specimens()
    == ["bone"]

  date = request("date", 10, 10, ["bone", "claw"])
  expect allocate(holdings, spring([dna, date, diet])).cut_specimens() == ["tooth", "bone"]
}

// README.md gives this as a limit.
test "a withdrawn series isn't tried again, even if there's room for it in the end" {
  holdings =
    museum([specimen("bone", 20), specimen("tooth", 15), specimen("horn", 15), specimen("claw", 0)])
  dna = request("dna", 10, 10, ["bone", "tooth"])
  diet = request("diet", 10, 10, ["tooth", "horn", "claw"], rank: 2, count: 2)
  kinship = request("kinship", 10, 10, ["bone", "claw"], rank: 3, count: 2)
  allocation = allocate(holdings, spring([dna, diet, kinship]))
  expect allocation.refused_requests() == [diet, kinship]
  expect allocation.cut_specimens() == ["bone"]
}

// The mass of each cut, in the order of their labels.
fn masses_with_margin(
  margin_percent: Int,
  specimens: List<Specimen>,
  requests: List<Request>,
) -> List<Int> {
  allocation = allocate(museum(specimens), Round { ..spring(requests), margin_percent })
  allocation.cuts.samples.map(cut => cut.piece.mass_mg)
}

test "a margin stops at the reserve, and the cut is made all the same" {
  (spare_mg, mass_mg) = each((35, 30), (36, 31), (37, 32), (38, 33), (39, 33))
  expect masses_with_margin(10, [specimen("bone", spare_mg)], [request("dna", 30, 30)]) == [mass_mg]
}

test "scarce margins go to the better rank, but never at the cost of another's cut" {
  scan = request("scan", 20, 0, applies: ["x-ray"], rank: 2)
  dna = request("dna", 10, 10, spoiled_by: ["x-ray"])
  expect masses_with_margin(50, [specimen("bone", 40)], [scan, dna]) == [10, 20]
  expect masses_with_margin(50, [specimen("bone", 44)], [scan, dna]) == [14, 20]
  expect masses_with_margin(50, [specimen("bone", 47)], [scan, dna]) == [15, 22]
  expect masses_with_margin(50, [specimen("bone", 56)], [scan, dna]) == [15, 30]
}

test "a specimen that can't spare a margin isn't passed over, and costs no other its own" {
  specimens: List<Specimen> = [
    specimen("bone", 15),
    Specimen { ..specimen("tooth", 900), cut_waste_mg: 6 },
  ]
  requests = [request("dna", 10, 10, ["tooth", "bone"]), request("date", 20, 20, ["tooth"])]
  expect masses_with_margin(100, specimens, requests) == [10, 40]
}

test "the margin on the largest masses is exact" {
  most = Int.max_value()
  whale = Specimen { ..specimen("bone", 0), remaining_mg: most, reserve_mg: 0 }
  expect masses_with_margin(each(1, 100), [whale], [request("dna", most - 9, 1)]) == [most - 5]
  expect masses_with_margin(99, [whale], [request("dna", 4_000_000_000_000_000_001, 1)])
    == [7_960_000_000_000_000_002]
}
