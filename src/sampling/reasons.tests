import random
import ./allocation { Allocation, allocate }
import ./collection { Collection, Specimen }
import ./curator { Grant, lightest_piece }
import ./fixtures { museum, piece, request, specimen, spring }
import ./generators { Kind, drawn_rounds }
import ./model { any_order_works }
import ./round { Round }

// Why the first refused request was refused.
fn reasons_for(holdings: Collection, requests: List<Request>) -> List<Text> {
  allocate(holdings, spring(requests)).refused[0].reasons.map(reason => "{reason}")
}

test "each acceptable specimen gets one reason" {
  holdings = museum([specimen("bone", 14), specimen("tooth", 90, ["glue"]), specimen("leaf", 90)])
  dna = request("dna", 10, 10, ["bone", "tooth", "bone"], spoiled_by: ["stain", "glue"])
  expect reasons_for(holdings, [dna]) == [
    "a new cut would take 10 mg and 5 mg of waste, but specimen bone can spare 14 mg",
    "specimen tooth is spoiled for this study by glue",
  ]
}

test "each leftover that was passed over gets a reason" {
  holdings = museum(
    [specimen("bone", -3)],
    [piece("a", "bone", 50, ["glue"]), piece("b", "bone", 9), piece("c", "bone", 10)],
  )
  dna = request("dna", 10, 10, spoiled_by: ["glue"])
  expect reasons_for(holdings, [dna, Request { ..dna, id: "rna" }]) == [
    "leftover a is spoiled for this study by glue",
    "leftover b weighs 9 mg, but 10 mg is needed",
    "leftover c can't be shared with the studies that were granted it first",
    "a new cut would take 10 mg and 5 mg of waste, but specimen bone can spare 0 mg",
  ]
}

test "each planned cut that couldn't be shared gets a reason" {
  scan = request("scan", 10, 0, applies: ["x-ray"])
  dna = request("dna", 10, 6, spoiled_by: ["x-ray"])
  expect reasons_for(museum([specimen("bone", 35)]), [scan, dna, Request { ..dna, id: "rna" }]) == [
    "no order lets it share sample spring/1 with the studies that were granted it first",
    "sharing sample spring/2 would take 6 mg more, but its specimen can spare 5 mg",
    "a new cut would take 10 mg and 5 mg of waste, but specimen bone can spare 5 mg",
  ]
}

test "a reason gives what was spare at the request's own turn" {
  requests: List<Request> = [request("large", 50, 50), request("small", 9, 9, rank: 2)]
  expect reasons_for(museum([specimen("bone", 40)]), requests)
    == ["a new cut would take 50 mg and 5 mg of waste, but specimen bone can spare 40 mg"]
}

test "a leftover is judged by the mass that's needed, and not by what's consumed" {
  holdings = museum([specimen("bone", 0)], [piece("chip", "bone", 9)])
  expect reasons_for(holdings, [request("dna", 10, 1)])[0]
    == "leftover chip weighs 9 mg, but 10 mg is needed"
}

test "a leftover's reason can be a treatment of its specimen" {
  holdings = museum([specimen("bone", 90, ["glue"])], [piece("chip", "bone", 50)])
  expect reasons_for(holdings, [request("dna", 10, 10, spoiled_by: ["glue"])]) == [
    "leftover chip is spoiled for this study by glue",
    "specimen bone is spoiled for this study by glue",
  ]
}

test "a reason says how much a cut would grow, and leaves out other specimens' cuts" {
  holdings = museum([specimen("bone", 16), specimen("leaf", 90)])
  requests: List<Request> = [
    request("veins", 9, 0, ["leaf"]),
    request("photo", 10, 0),
    request("dna", 14, 12),
  ]
  expect reasons_for(holdings, requests) == [
    "sharing sample spring/2 would take 4 mg more, but its specimen can spare 1 mg",
    "a new cut would take 14 mg and 5 mg of waste, but specimen bone can spare 1 mg",
  ]
}

test "a request that loses a tie isn't told that it was outranked" {
  holdings = museum([specimen("bone", 15)], [piece("chip", "bone", 10)])
  dye = request("dye", 10, 1, applies: ["stain"], spoiled_by: ["stain"])
  tied: List<Request> = [dye, Request { ..dye, id: "tint" }, Request { ..dye, id: "ink" }]
  expect reasons_for(holdings, tied)[..2] == [
    "leftover chip can't be shared with the studies that were granted it first",
    "no order lets it share sample spring/1 with the studies that were granted it first",
  ]
}

test "a request for the largest mass is told how much more sharing would take" {
  most = Int.max_value()
  holdings = museum([specimen("bone", 50)])
  dna = request("dna", 10, 10, spoiled_by: ["x-ray"])
  huge_mg = each(most, most - 1, most - 9, most - 10)
  expect reasons_for(holdings, [dna, request("huge", huge_mg, huge_mg)]) == [
    "sharing sample spring/1 would take {huge_mg} mg more, but its specimen can spare 35 mg",
    "a new cut would take {huge_mg} mg and 5 mg of waste, but specimen bone can spare 35 mg",
  ]
  expect reasons_for(holdings, [dna, request("scan", most, 0, applies: ["x-ray"])])[0]
    == "no order lets it share sample spring/1 with the studies that were granted it first"
}

test "if sharing would take more than the largest mass, the reason gives that mass" {
  most = Int.max_value()
  requests: List<Request> = [
    request("dna", 10, 10, spoiled_by: ["stain"]),
    request("section", 100, 1, applies: ["glue"]),
    request("huge", most, most, applies: ["stain"], spoiled_by: ["glue"]),
  ]
  expect reasons_for(museum([specimen("bone", 150)]), requests)[0]
    == "sharing sample spring/1 would take {most} mg more, but its specimen can spare 45 mg"
}

// What a refused request found at its turn: only the studies `ahead` of it had been given anything.
// A study may have moved since, so `lent` has the leftovers as they were then.
data Turn {
  refused: Request,
  ahead: List<Request>,
  lent: List<Grant>,
  holdings: Collection,
  decided: Allocation,
}

fn Turn.studies_on(self, source: Sample) -> List<Request> {
  if @lent.first_where(held => held.piece.id == source.piece.id) is some(held) {
    return held.studies
  }

  source.studies.filter(study => @ahead.has(study))
}

fn Turn.sample(self, id: Name) -> Sample {
  (@decided.leftovers + @decided.cuts.samples).first_where(other => other.piece.id == id)
    else panic("no such sample")
}

fn Turn.spare_mg(self, id: Name) -> Int {
  source = curator.specimen_in(@holdings, id)
  taken_mg = @decided.cuts.samples
    .filter(cut => cut.piece.specimen == id and not @studies_on(cut).is_empty())
    .sum(cut => lightest_mg(@studies_on(cut)) + source.cut_waste_mg)
  max(0, source.remaining_mg - taken_mg - source.reserve_mg)
}

fn lightest_mg(studies: [Request]) -> Int { lightest_piece(studies, []) else panic("can't share") }

fn Turn.bears_out(self, reason: Reason) -> Bool {
  match reason {
    :too_few_specimens(_) => false  // It's no reason against any one specimen.
    :specimen_spoiled(why) => @refused.spoiled_by.has(why.treatment)
      and curator.specimen_in(@holdings, why.source).treatments.has(why.treatment)
    :leftover_spoiled(why) => @refused.spoiled_by.has(why.treatment)
      and @sample(why.source).piece.treatments.has(why.treatment)
    :leftover_too_light(why) => why.needs_mg == @refused.needs_mg
      and why.available_mg == @sample(why.source).piece.mass_mg
      and why.needs_mg > why.available_mg
    :cut_breaks_reserve(why) => why.needs_mg == @refused.needs_mg
      and why.waste_mg == curator.specimen_in(@holdings, why.source).cut_waste_mg
      and why.available_mg == @spare_mg(why.source)
      and why.needs_mg + why.waste_mg > why.available_mg
    :sharing_breaks_reserve(why) => {
      cut = @sample(why.source)
      why.needs_mg == lightest_mg(@studies_on(cut) + [@refused]) - lightest_mg(@studies_on(cut))
        and why.available_mg == @spare_mg(cut.piece.specimen)
        and why.needs_mg > why.available_mg
    }
    :incompatible_studies(why) =>
      lightest_piece(@blamed(reason, @sample(why.source)) + [@refused], []) is none
    :leftover_promised(why) => {
      lent = @sample(why.source)
      any_order_works([@refused], lent.piece.mass_mg, lent.piece.treatments)
        and not any_order_works(@blamed(reason, lent) + [@refused], lent.piece.mass_mg)
    }
  }
}

// A reason that speaks of rank has to hold of the better ranks alone.
fn Turn.blamed(self, reason: Reason, source: Sample) -> List<Request> {
  @studies_on(source).filter(study => study.rank < @refused.rank or not "{reason}".contains("rank"))
}

// The specimen that a reason is about.
fn Turn.subject_of(self, reason: Reason) -> Name {
  match reason {
    :specimen_spoiled(why) => why.source
    :cut_breaks_reserve(why) => why.source
    :leftover_spoiled(why) => @sample(why.source).piece.specimen
    :leftover_too_light(why) | :sharing_breaks_reserve(why) => @sample(why.source).piece.specimen
    :incompatible_studies(why) | :leftover_promised(why) => @sample(why.source).piece.specimen
    :too_few_specimens(_) => panic("it's about no one specimen")
  }
}

// There are true reasons for just the specimens that the request didn't get, in its own order. The
// round is one from which nobody is withdrawn.
fn expect_true_of(
  asked: Request,
  got: [Name],
  given: [Reason],
  holdings: Collection,
  round: Round,
) {
  ranked = round.requests.sorted_by(other => other.rank)
  at = ranked.find(asked) else panic("no such request")
  (lent, _) = curator.lent_after(at, holdings, round)
  decided = allocate(holdings, round)
  turn = Turn { refused: asked, ahead: copy ranked[..at], lent, holdings, decided }
  expect given.filter(reason => not turn.bears_out(reason)) == []

  var subjects = given.map(reason => turn.subject_of(reason))
  subjects.dedup()
  missed = Set.of(asked.accepts).keys().filter(id => not got.has(id))
  expect subjects == if got.size < asked.count { missed } else { [] }
}

fn expect_true_reasons(holdings: Collection, round: Round) {
  decided = allocate(holdings, round)
  var requests = round.requests
  for (withdrawn, got) in curator.decide(holdings, round).withdrawn {
    // `at_least` sways nothing else, so this is the plan that it was withdrawn from.
    lenient = spring(requests.map(asked => Request { ..asked, at_least: 1 }))
    refusal = decided.refused.first_where(other => other.request == withdrawn) else panic("granted")
    expect_true_of(
      Request { ..withdrawn, at_least: 1 },
      got,
      refusal.reasons[1..],
      holdings,
      lenient,
    )
    requests.retain(asked => asked != withdrawn)
  }

  for refusal in decided.refused.filter(other => requests.has(other.request)) {
    expect_true_of(refusal.request, [], refusal.reasons, holdings, spring(requests))
  }

  for granted in decided.series {
    expect_true_of(granted.request, granted.specimens, granted.reasons, holdings, spring(requests))
  }
}

test "every reason is true, even for a series that's short or withdrawn" (seed: u64) {
  for (holdings, round) in drawn_rounds(each<Kind>(:busy, :scramble, :with_series), 5, seed) {
    expect_true_reasons(holdings, round)
  }
}

// No mass in the round is over `largest_mg`, and some requests need just that.
fn round_up_to(largest_mg: Int, edit rng: random.Rng) -> (Collection, Round) {
  var (holdings, round) = Kind.with_series.draw(edit rng)
  for edit source in holdings.specimens {
    source = Specimen { ..source, remaining_mg: rng.below(largest_mg + 1), reserve_mg: 0 }
  }

  for edit asked in round.requests {
    if rng.below(3) == 0 {
      asked = Request { ..asked, needs_mg: largest_mg, consumes_mg: largest_mg - rng.below(3) }
    }
  }

  (holdings, round)
}

fn all_reasons(holdings: Collection, round: Round) -> List<Reason> {
  decided = allocate(holdings, round)
  decided.refused.flat_map(refusal => refusal.reasons)
    + decided.series.flat_map(granted => granted.reasons)
}

fn Shortage.times(self, scale: Int) -> Shortage {
  needs_mg = @needs_mg.checked_mul(scale) else Int.max_value()
  Shortage { source: @source, needs_mg, available_mg: @available_mg * scale }
}

fn Reason.times(self, scale: Int) -> Reason {
  match self {
    :sharing_breaks_reserve(why) => :sharing_breaks_reserve(why.times(scale))
    :leftover_too_light(why) => :leftover_too_light(why.times(scale))
    :cut_breaks_reserve(why) => :cut_breaks_reserve(CutShortage {
      source: why.source,
      needs_mg: why.needs_mg * scale,
      waste_mg: why.waste_mg * scale,
      available_mg: why.available_mg * scale,
    })
    else => self
  }
}

test "scaling a round up to the largest masses only scales the figures in its reasons" (seed: u64) {
  var rng = random.new(seed)
  scale = Int.max_value() / 20
  for _ in 0..10 {
    var (holdings, round) = round_up_to(20, edit rng)
    expected = all_reasons(holdings, round).map(reason => reason.times(scale))
    for edit leftover in holdings.leftovers { leftover.mass_mg *= scale }
    for edit source in holdings.specimens {
      source.remaining_mg *= scale
      source.cut_waste_mg *= scale
    }

    for edit asked in round.requests {
      asked.needs_mg *= scale
      asked.consumes_mg *= scale
    }

    expect all_reasons(holdings, round) == expected
  }
}
