import random
import ./curator
import ./fixtures { museum, piece, request, specimen, spring }
import ./generators { Kind, World, drawn_rounds }

test "a plan says what to cut, and what each study receives" {
  requests = spring([request("dna", 12, 10), request("scan", 8, 0, applies: ["x-ray"])])
  plan = Plan(museum([specimen("bone", 50)], [piece("crumb", "bone", 1)]), requests)
  expect plan.cutting == [
    CuttingInstruction {
      specimen: "bone",
      before_mg: 150,
      after_mg: 133,
      reserve_mg: 100,
      cuts: [Cut { sample: "spring/1", mass_mg: 12, waste_mg: 5, margin_mg: 0, full_margin_mg: 0 }],
    },
  ]
  expect plan.handovers.map(order => order.sample) == ["spring/1"]
  expect plan.handovers[0].steps.map(
    step => "{step.request} {step.receives_mg} {step.passes_on_mg}"
  ) == ["scan 12 12", "dna 12 2"]
}

// Does what the plan says, as a technician would, and expects that no step does any harm. Returns
// what the museum holds afterward.
fn carry_out(plan: Plan, take holdings: Collection, round: Round) -> Collection {
  for instruction in plan.cutting { make_cuts(instruction, edit holdings) }
  for order in plan.handovers {
    edit held =
      holdings.leftovers.first_where(other => other.id == order.sample) else panic("no such sample")
    expect held.specimen == order.specimen
    source = holdings.specimens.first_where(other => other.id == order.specimen)
      else panic("no such specimen")
    hand_over(order.steps, edit held, source, round)
  }

  holdings.leftovers.retain(leftover => leftover.mass_mg > 0)
  holdings.leftovers.sort_by(leftover => leftover.id)  // They're filed by label, and not as cut.
  holdings.past_rounds.push(round.name)
  holdings
}

fn make_cuts(instruction: CuttingInstruction, edit holdings: Collection) {
  edit source = holdings.specimens.first_where(other => other.id == instruction.specimen)
    else panic("no such specimen")
  expect instruction.before_mg == source.remaining_mg
  for cut in instruction.cuts {
    expect holdings.leftovers.all(leftover => leftover.id != cut.sample)
    source.remaining_mg -= cut.mass_mg + source.cut_waste_mg
    expect source.remaining_mg >= source.reserve_mg
    holdings.leftovers.push(piece(cut.sample, source.id, cut.mass_mg, source.treatments))
  }

  expect instruction.after_mg == source.remaining_mg
}

fn hand_over(steps: [Step], edit held: Piece, source: Specimen, round: Round) {
  var is_damaged = false
  for step in steps {
    study =
      round.requests.first_where(other => other.id == step.request) else panic("no such request")
    expect study.accepts.has(held.specimen)
    expect held.mass_mg == step.receives_mg and held.mass_mg >= study.needs_mg
    expect study.spoiled_by.all(treatment => not held.treatments.has(treatment))
    expect study.spoiled_by.all(treatment => not source.treatments.has(treatment))
    expect study.consumes_mg > 0 or not is_damaged
    is_damaged = study.consumes_mg > 0
    held.mass_mg -= study.consumes_mg
    for treatment in study.applies { held.treatments.push_unique(treatment) }
    expect held.mass_mg == step.passes_on_mg
  }
}

fn expect_no_harm(holdings: Collection, round: Round) {
  expect carry_out(Plan(holdings, round), holdings, round) == collection_after(holdings, round)
}

test "carrying out a plan does no harm, and leaves what was predicted" (world: World) {
  expect_no_harm(world.collection(), world.round())
}

test "every kind of round is carried out with no harm, and as predicted" (seed: u64) {
  for (holdings, round) in drawn_rounds(each(Kind.all), 10, seed) {
    expect_no_harm(holdings, round)
  }
}

test "a plan with series gives each request enough or nothing" (seed: u64) {
  for (holdings, round) in drawn_rounds(:with_series, 10, seed) {
    plan = Plan(holdings, round)
    for asked in round.requests {
      got = plan.handovers.flat_map(order => {
        order.steps.filter(step => step.request == asked.id).map(_ => order.specimen)
      })

      expect Set.of(got).size == got.size
      if plan.refusals.any(refusal => refusal.request == asked.id) {
        expect got == []
      } else {
        expect (asked.at_least else asked.count) <= got.size <= asked.count
      }
    }
  }
}

fn is_withdrawn(refusal: Refusal) -> Bool { refusal.reasons[0] is :too_few_specimens(_) }

test "a withdrawn series changes nothing but the refusals" (seed: u64) {
  for (holdings, round) in drawn_rounds(:with_series, 10, seed) {
    plan = Plan(holdings, round)
    others = round.requests.filter(asked => {
      not plan.refusals.any(refusal => refusal.request == asked.id and is_withdrawn(refusal))
    })

    expect Plan(holdings, spring(others))
      == Plan { ..plan, refusals: plan.refusals.filter(refusal => not is_withdrawn(refusal)) }
  }
}

fn could_get_a_piece_alone(asked: Request, holdings: Collection) -> Bool {
  alone = curator.decide(holdings, spring([Request { ..asked, at_least: 1 }]))
  alone.refused.is_empty()
}

test "a request that could get no piece, even alone, changes nothing for the others" (seed: u64) {
  var rng = random.new(seed)
  for _ in 0..10 {
    kind: Kind = if rng.below(4) == 0 { :scramble } else { :with_margin }
    var (holdings, round) = kind.draw(edit rng)

    // Some need far more than they consume.
    for edit asked in round.requests {
      if rng.below(3) == 0 { asked.needs_mg += rng.below(30) }
    }

    plan = Plan(holdings, round)
    for hopeless in round.requests.filter(asked => not could_get_a_piece_alone(asked, holdings)) {
      others = round.requests.filter(asked => asked != hopeless)
      expect Plan(holdings, Round { ..round, requests: others })
        == Plan { ..plan, refusals: plan.refusals.filter(each => each.request != hopeless.id) }
    }
  }
}

test "round after round does no harm, and the records keep up with the shelves" (seed: u64) {
  var rng = random.new(seed)
  var (records, _) = Kind.busy.draw(edit rng)
  var shelves = records
  for year in 1..=5 {
    (_, drawn) = Kind.busy.draw(edit rng)
    round = Round { ..drawn, name: "year {year}" }
    shelves = carry_out(Plan(records, round), shelves, round)
    records = collection_after(records, round)
    expect records == shelves
  }
}

test "no round can be planned again, however many have followed it" (first: World, next: World) {
  var records = first.collection()
  rounds = [first.round(), Round { ..next.round(), name: "autumn" }]
  for at, round in rounds {
    records = collection_after(records, round)
    for past in rounds[..=at] {
      expect Plan(records, past) fails _
      expect collection_after(records, past) fails _
    }
  }
}

// The claims say nothing of a call that panics.
test "the largest masses overflow nothing, from the plan to the next round's records" {
  most = Int.max_value()
  whale = Specimen {
    ..specimen("bone", 0),
    remaining_mg: most,
    reserve_mg: each(0, 1, most),
    cut_waste_mg: each(0, 1, most),
  }

  holdings = museum([whale], [piece("chip", "bone", each(0, most))])
  dna = request("dna", most - 1, each(0, 1, most - 1))
  round = spring([
    dna,
    request("date", most, each(0, 1, most)),
    Request { ..dna, id: "rna" },
    request("diet", 1, 1),
  ])
  expect_no_harm(holdings, round)
}

test "every request gets one answer, and every refusal a reason" (world: World) {
  plan = Plan(world.collection(), world.round())
  granted = plan.handovers.flat_map(order => order.steps.map(step => step.request))
  answered = granted + plan.refusals.map(refusal => refusal.request)
  expect answered.sorted() == world.round().requests.map(asked => asked.id)
  expect plan.refusals.all(refusal => not refusal.reasons.is_empty())
}

test "what one round leaves is used in the next, unless it was spoiled" {
  first = spring([request("scan", 12, 0, applies: ["x-ray"])])
  later = collection_after(museum([specimen("bone", 20)]), first)
  shelves = museum([specimen("bone", 3)], [piece("spring/1", "bone", 12, ["x-ray"])])
  expect later == Collection { ..shelves, past_rounds: ["spring"] }

  requests: List<Request> = [request("dna", 5, 5, spoiled_by: ["x-ray"]), request("date", 5, 5)]
  plan = Plan(later, Round { name: "autumn", requests })
  expect plan.handovers.map(order => "{order.sample} {order.steps[0].request}") == ["spring/1 date"]
  expect plan.refusals.map(refusal => refusal.request) == ["dna"]
}

test "cuts are grouped by specimen, but their leftovers are listed by label" {
  holdings = museum([specimen("bone", 50), specimen("leaf", 50)])
  requests = spring([
    request("scan", 1, 0, applies: ["x-ray"], spoiled_by: ["glue"]),
    request("photo", 1, 0, ["leaf"]),
    request("mount", 1, 0, applies: ["glue"], spoiled_by: ["x-ray"]),
  ])
  expect Plan(holdings, requests).cutting[0].cuts.map(cut => cut.sample) == ["spring/1", "spring/3"]
  expect collection_after(holdings, requests).leftovers.map(leftover => leftover.id)
    == ["spring/1", "spring/2", "spring/3"]
}

test "a withdrawn series leaves no treatment on a leftover" {
  holdings =
    museum([specimen("a", 0), specimen("b", 10), specimen("c", 30)], [piece("old/1", "a", 60)])
  scan = request("scan", 50, 0, ["a", "b"], applies: ["x-ray"], count: 2)
  kinship = request("kinship", 20, 15, ["a", "c"], spoiled_by: ["x-ray"], rank: 2, count: 2)
  round = Round { name: "y", requests: [scan, kinship] }
  shelves = museum(
    [specimen("a", 0), specimen("b", 10), specimen("c", 5)],
    [piece("old/1", "a", 45), piece("y/1", "c", 5)],
  )
  expect collection_after(holdings, round) == Collection { ..shelves, past_rounds: ["y"] }
}

fn held_mg(holdings: Collection) -> Int {
  holdings.specimens.sum(source => source.remaining_mg)
    + holdings.leftovers.sum(leftover => leftover.mass_mg)
}

test "the museum keeps every milligram of a plan's margins" (seed: u64) {
  for (holdings, round) in drawn_rounds(:with_margin, 10, seed) {
    after = collection_after(holdings, round)
    expect held_mg(after) == held_mg(collection_after(holdings, spring(round.requests)))
  }
}

fn routes(plan: Plan) -> List<(Name, Name, Origin, List<Name>)> {
  plan.handovers.map(order => {
    (order.sample, order.specimen, order.origin, order.steps.map(step => step.request))
  })
}

test "a margin changes no grant, order, label or reason" (seed: u64) {
  for (holdings, round) in drawn_rounds(:with_margin, 10, seed) {
    plan = Plan(holdings, round)
    bare = Plan(holdings, spring(round.requests))
    expect routes(plan) == routes(bare)
    expect plan.series == bare.series and plan.refusals == bare.refusals
  }
}
