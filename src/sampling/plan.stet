// The library's entry point, which turns a collection and a round into what the curator has to do.
part plan_rules, plan_proofs

import json { Json }
import ./allocation {
  Allocation, Refused, ServedSeries, allocate, is_withdrawal, times_refused, withdraws,
}
import ./chain_rules { can_share, consumed, is_chain, spoils }
import ./collection { Collection, Milligrams, Name, Piece, Specimen, add_treatments }
import ./cut_rules { taken_from }
import ./cuts { Cuts, Margin }
import ./margin_rules { full_margin_mg }
import ./need { are_within_counts }
import ./rank_rules { Portion, down_to, is_out_of_reach, portions }
import ./reasons { Reason }
import ./round { Percent, Request, Round }
import ./sample { Sample, suits, times_given, times_served }

pub data Plan {
  cutting: List<CuttingInstruction>,
  handovers: List<HandoverOrder>,
  series: List<GrantedSeries>,  // In order of rank, as are the refusals.
  refusals: List<Refusal>,
}

// All the cuts to make in one specimen.
pub data CuttingInstruction {
  specimen: Name,
  before_mg: Milligrams,
  after_mg: Milligrams,
  reserve_mg: Milligrams,
  cuts: List<Cut>,
}

pub data Cut {
  sample: Name,
  mass_mg: Milligrams,
  waste_mg: Milligrams,
  margin_mg: Milligrams,       // How much of its mass is margin.
  full_margin_mg: Milligrams,  // What the percentage called for, before any trimming.
}

// Who gets one sample, from first to last.
pub data HandoverOrder { sample: Name, specimen: Name, origin: Origin, steps: List<Step> }

pub type Origin = leftover | new_cut

pub data Step {
  request: Name,
  researcher: Name,
  receives_mg: Milligrams,
  passes_on_mg: Milligrams,
  applies: List<Name>,
}

// A request for several specimens that got enough of them. If it's short of `count`, there are
// reasons for the others.
pub data GrantedSeries {
  request: Name,
  researcher: Name,
  count: Int,
  specimens: List<Name>,
  reasons: List<Reason>,
}

pub data Refusal { request: Name, researcher: Name, reasons: List<Reason> }

pub Plan is Json

// Fails with a `Mistake` if the records contradict each other.
pub fn Plan.new(collection: Collection, round: Round) -> Plan {
  claim succeeds == (collection.is_sound() and round.is_sound_for(collection))

  // This lets `collection_after` and `margins_change_only_masses` speak of the same plan.
  claim if succeeds { result.reports(allocate(collection, round)) }

  // All the instructions together take nothing from a specimen's reserve.
  claim if succeeds { result.keeps_reserves(collection) }

  // A specimen gets one instruction at most, and its figures agree with the records.
  claim if succeeds { result.has_true_instructions(collection) }

  // A piece that's handed over is a leftover or is cut, and nothing else is cut.
  claim if succeeds { result.hands_over_real_pieces(collection) }
  claim if succeeds { result.cuts_only_what_is_handed_over() }

  // No study gets a piece that's spoiled, too light or of the wrong specimen.
  claim if succeeds {
    every order in result.handovers { order.is_true_to(round) and order.is_safe(collection, round) }
  }

  // Every request gets from `at_least` to `count` pieces, never two of one specimen, or else gets
  // none and is refused once.
  claim if succeeds { result.answers(round) }

  // A suitable leftover is used before a cut or a refusal, and goes to the better rank.
  claim if succeeds { result.uses_leftovers_first(collection, round) }

  // Nobody is refused or left short while there's material for them, counting what's cut for worse
  // ranks.
  claim if succeeds { result.refuses_only_for_lack(collection, round) }

  // Without a margin, no cut is heavier than its studies need, in any order.
  claim if succeeds and round.margin_percent == 0 {
    every cut in result.new_cuts(round) { not can_share(cut.studies, cut.mass_mg - 1) }
  }

  allocation = allocate(collection, round)
  plan = write_out(allocation)
  proof cutting_is_safe(plan, allocation.cuts, collection)
  proof pieces_are_real(plan, allocation, collection, round)
  proof orders_are_safe(plan, allocation, collection, round)
  proof all_are_answered(plan, allocation, collection, round)
  proof leftovers_come_first(plan, allocation, collection, round)
  proof refusals_are_fair(plan, allocation, collection, round)
  plan
}

// Compares a round's plan with the one that it would have without a margin.
pub proof fn margins_change_only_masses(collection: Collection, round: Round) {
  spec bare_round = Round { ..round, margin_percent: 0 }

  // A margin never changes who is granted or refused, which piece a study gets, or any reason. Each
  // new cut is heavier by its margin, as far as the reserve allows, and no leftover is.
  claim if Plan.new(collection, bare_round) returns bare
      and Plan.new(collection, round) returns plan {
    plan.decides_as(bare) and plan.adds_margins_to(bare, collection, round.margin_percent)
  }

  // Each cut says how much margin it got, and how much it should have had.
  claim if Plan.new(collection, bare_round) returns bare
      and Plan.new(collection, round) returns plan {
    plan.states_margins_over(bare, round.margin_percent)
  }

  if Plan.new(collection, bare_round) returns bare and Plan.new(collection, round) returns plan {
    decided = allocate(collection, round)
    decided_bare = allocate(collection, bare_round)
    handovers_differ_only_by_margins(plan, bare, decided, decided_bare, collection, round)
    instructions_state_true_margins(plan, bare, decided, decided_bare, round.margin_percent)
  }
}

fn write_out(allocation: Allocation) -> Plan {
  claim result.reports(allocation)

  cuts = allocation.cuts
  lent = allocation.leftovers.filter(leftover => not leftover.studies.is_empty())
  Plan {
    cutting: instructions_for(cuts),
    handovers: lent.map(leftover => order_for(leftover, :leftover))
      + cuts.samples.map(cut => order_for(cut, :new_cut)),
    series: allocation.series.map(granted => GrantedSeries {
      request: granted.request.id,
      researcher: granted.request.researcher,
      count: granted.request.count,
      specimens: granted.specimens,
      reasons: granted.reasons,
    }),
    refusals: allocation.refused.map(refused => Refusal {
      request: refused.request.id,
      researcher: refused.request.researcher,
      reasons: refused.reasons,
    }),
  }
}

fn instructions_for(cuts: Cuts) -> List<CuttingInstruction> {
  claim instructs(result, cuts)

  cuts.specimen_ids().keys().map(id => instruction_for(id, cuts))
}

fn instruction_for(id: Name, cuts: Cuts) -> CuttingInstruction {
  claim result.specimen == id and result.lists(cuts.samples) and result.lists_margins(cuts)
  claim result.agrees_with(cuts.catalog.specimen(id))
  claim result.taken_from(cuts.catalog.specimen(id))
    == taken_from(cuts.samples, cuts.catalog.specimen(id))

  specimen = cuts.catalog.specimen(id)
  own = cuts.samples.filter(cut => cut.piece.specimen == id)
  CuttingInstruction {
    specimen: id,
    before_mg: specimen.remaining_mg,
    after_mg: cuts.remaining_mg(id),
    reserve_mg: specimen.reserve_mg,
    cuts: own.map(cut => cut_for(cut.piece, specimen.cut_waste_mg, cuts.margin_of(cut.piece.id))),
  }
}

fn cut_for(piece: Piece, waste_mg: Milligrams, margin: Margin) -> Cut {
  Cut {
    sample: piece.id,
    mass_mg: piece.mass_mg,
    waste_mg,
    margin_mg: margin.given_mg,
    full_margin_mg: margin.full_mg,
  }
}

fn order_for(sample: Sample, origin: Origin) -> HandoverOrder {
  claim result.follows(sample) and result.origin == origin

  var steps = List<Step>(), receives_mg = sample.piece.mass_mg
  for at, study in sample.studies {
    invariant steps.size == at
      and receives_mg == sample.piece.mass_mg - consumed(sample.studies[..at])

    passes_on_mg = receives_mg - study.consumes_mg
    steps.push(Step {
      request: study.id,
      researcher: study.researcher,
      receives_mg,
      passes_on_mg,
      applies: study.applies,
    })

    receives_mg = passes_on_mg
  }

  HandoverOrder { sample: sample.piece.id, specimen: sample.piece.specimen, origin, steps }
}

// What the museum will hold once the round's plan has been carried out, for the next round to start
// from. Every piece that isn't used up is a leftover there. It fails as `Plan.new` does.
pub fn collection_after(take collection: Collection, round: Round) -> Collection {
  spec before = old collection

  // The next round accepts these records.
  claim succeeds == (before.is_sound() and round.is_sound_for(before))
  claim if succeeds { result.is_sound() and result.treatments == before.treatments }

  // This round can't be planned on them, and no earlier one is forgotten.
  claim if succeeds { not round.is_sound_for(result) }
  claim if succeeds { result.past_rounds == before.past_rounds + [round.name] }

  // They show every milligram that the plan takes, and every treatment that it applies.
  claim if Plan.new(before, round) returns planned {
    succeeds
      and planned.leaves_specimens(before.specimens, result.specimens)
      and planned.leaves_pieces(before, round, result.leftovers)
  }

  // No specimen falls below its reserve, or further below it.
  claim if succeeds {
    result.specimens.size == before.specimens.size and every at, specimen in before.specimens {
      result.specimens[at].remaining_mg >= min(specimen.remaining_mg, specimen.reserve_mg)
    }
  }

  allocation = allocate(collection, round)
  pieces = pieces_after(collection.leftovers, allocation)
  deduct_cuts(edit collection.specimens, allocation.cuts)
  collection.past_rounds.push(round.name)
  after = Collection { ..collection, leftovers: pieces.filter(piece => piece.mass_mg > 0) }
  proof records_stay_sound(allocation, before, round, pieces, after)
  proof records_follow_the_plan(allocation, before, round, pieces, after)
  after
}

fn deduct_cuts(edit specimens: List<Specimen>, cuts: Cuts) {
  proved require every specimen in specimens { cuts.catalog.lists(specimen) }
  claim are_cut_down(old specimens, cuts.samples, specimens)

  cut_ids = cuts.specimen_ids()
  for edit specimen in specimens {
    if cut_ids.has(specimen.id) { specimen.remaining_mg = cuts.remaining_mg(specimen.id) }
  }
}

// This starts from the curator's own record of each leftover, so that a treatment that's only
// assumed doesn't get written down as a fact.
fn pieces_after(leftovers: [Piece], allocation: Allocation) -> List<Piece> {
  require leftovers.size == allocation.leftovers.size
  claim are_returned(result, leftovers, allocation)

  var pieces = List<Piece>()
  for at, leftover in leftovers {
    invariant pieces.size == at and every done in 0..at {
      is_what_remains(pieces[done], leftovers[done], allocation.leftovers[done].studies)
    }

    pieces.push(piece_after(leftover, allocation.leftovers[at].studies))
  }

  pieces + allocation.cuts.samples.map(cut => piece_after(cut.piece, cut.studies))
}

fn piece_after(take piece: Piece, studies: [Request]) -> Piece {
  claim is_what_remains(result, old piece, studies)

  for study in studies {
    piece.mass_mg -= study.consumes_mg
    add_treatments(edit piece.treatments, study.applies)
  }

  piece
}
