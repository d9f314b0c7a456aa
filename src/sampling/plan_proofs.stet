// Carries what's proved of an allocation over to the plan that's written from it.
part of plan

// The plan says all that was decided, and nothing else.
spec fn Plan.reports(self, decided: Allocation) -> Bool {
  instructs(@cutting, decided.cuts)
    and hands_over(@handovers, decided)
    and lists_series(@series, decided.series)
    and lists_refusals(@refusals, decided.refused)
}

spec fn fits_records(decided: Allocation, collection: Collection, round: Round) -> Bool {
  collection.is_sound()
    and round.requests.all_distinct(request => request.id)
    and decided.has_leftovers_of(collection)
    and decided.has_cuts_from(collection)
    and decided.answers(round)
    and are_within_counts(decided.leftovers, decided.cuts.samples)
}

spec fn Cut.yields(self, piece: Piece) -> Bool { @sample == piece.id and @mass_mg == piece.mass_mg }

// The instruction has just those of the cuts that are in its specimen.
spec fn CuttingInstruction.lists(self, cuts: [Sample]) -> Bool {
  own = cuts.filter(cut => cut.piece.specimen == @specimen)
  @cuts.size == own.size and every at, cut in @cuts { cut.yields(own[at].piece) }
}

spec fn CuttingInstruction.lists_margins(self, cuts: Cuts) -> Bool {
  every cut in @cuts {
    cut.margin_mg == cuts.margin_of(cut.sample).given_mg
      and cut.full_margin_mg == cuts.margin_of(cut.sample).full_mg
  }
}

spec fn instructs(cutting: [CuttingInstruction], cuts: Cuts) -> Bool {
  cutting.all_distinct(instruction => instruction.specimen)
    and (every cut in cuts.samples {
      any instruction in cutting { instruction.specimen == cut.piece.specimen }
    })
    and every instruction in cutting {
      cuts.catalog.specimens.get(instruction.specimen) is some(specimen)
        and instruction.lists(cuts.samples)
        and instruction.lists_margins(cuts)
        and instruction.agrees_with(specimen)
        and instruction.taken_from(specimen) == taken_from(cuts.samples, specimen)
    }
}

// A specimen has one instruction if it's cut at all, and that has all its cuts.
proof fn totals_agree(plan: Plan, cuts: Cuts, specimen: Specimen) {
  require instructs(plan.cutting, cuts), cuts.catalog.lists(specimen)
  claim plan.taken_from(specimen) == taken_from(cuts.samples, specimen)
}

proof fn cutting_is_safe(plan: Plan, cuts: Cuts, collection: Collection) {
  require instructs(plan.cutting, cuts), cuts.catalog.is_for(collection)
  require every specimen in collection.specimens { cuts.catalog.lists(specimen) }
  claim plan.keeps_reserves(collection) and plan.has_true_instructions(collection)
  claim every specimen in collection.specimens {
    plan.taken_from(specimen) == taken_from(cuts.samples, specimen)
  }

  prove every specimen in collection.specimens {
    plan.taken_from(specimen) == taken_from(cuts.samples, specimen)
  } by {
    totals_agree(plan, cuts, specimen)
  }
}

spec fn HandoverOrder.follows(self, source: Sample) -> Bool {
  @sample == source.piece.id
    and @specimen == source.piece.specimen
    and @describes(source.studies, source.piece.mass_mg)
}

spec fn in_use(samples: [Sample]) -> [Sample] {
  samples.filter(each => not each.studies.is_empty())
}

spec fn hands_over(orders: [HandoverOrder], decided: Allocation) -> Bool {
  lent = in_use(decided.leftovers)
  sources = lent + decided.cuts.samples
  orders.size == sources.size and every at, order in orders {
    order.follows(sources[at]) and (order.origin == :leftover) == (at < lent.size)
  }
}

spec fn HandoverOrder.is_for(self, source: Sample, origin: Origin) -> Bool {
  @follows(source) and @origin == origin and @steps.size > 0 and @mass_mg() == source.piece.mass_mg
}

proof fn orders_pair_with_samples(orders: [HandoverOrder], decided: Allocation) {
  require hands_over(orders, decided)
  claim every order in orders {
    (any lent in decided.leftovers { order.is_for(lent, :leftover) })
      or any cut in decided.cuts.samples { order.is_for(cut, :new_cut) }
  }

  claim every lent in in_use(decided.leftovers) {
    any order in orders { order.is_for(lent, :leftover) }
  }

  claim every cut in decided.cuts.samples {
    any order in orders { order.is_for(cut, :new_cut) }
  }
}

proof fn no_piece_is_sent_twice(
  orders: [HandoverOrder],
  decided: Allocation,
  collection: Collection,
) {
  require hands_over(orders, decided), collection.is_sound()
  require decided.has_leftovers_of(collection), decided.has_cuts_from(collection)
  claim orders.all_distinct(order => order.sample)

  prove decided.leftovers.all_distinct(lent => lent.piece.id)
}

proof fn listed_cuts_pair_with_samples(instruction: CuttingInstruction, cuts: [Sample]) {
  require instruction.lists(cuts), cuts.all_distinct(cut => cut.piece.id)
  claim instruction.cuts.all_distinct(listed => listed.sample)
  claim every listed in instruction.cuts {
    any cut in cuts {
      cut.piece.specimen == instruction.specimen and listed.yields(cut.piece)
    }
  }

  claim every cut in cuts {
    if cut.piece.specimen == instruction.specimen {
      any listed in instruction.cuts { listed.yields(cut.piece) }
    }
  }
}

proof fn pieces_are_real(plan: Plan, decided: Allocation, collection: Collection, round: Round) {
  require plan.reports(decided), fits_records(decided, collection, round)
  claim plan.hands_over_real_pieces(collection)
  claim plan.cuts_only_what_is_handed_over()

  cuts = decided.cuts.samples
  orders_pair_with_samples(plan.handovers, decided)
  no_piece_is_sent_twice(plan.handovers, decided, collection)
  prove every instruction in plan.cutting {
    instruction.cuts.all_distinct(cut => cut.sample) and every cut in instruction.cuts {
      any order in plan.handovers { order.is_of_cut(cut, instruction.specimen) }
    }
  } by {
    listed_cuts_pair_with_samples(instruction, cuts)
  }

  prove every instruction in plan.cutting {
    every order in plan.handovers {
      if order.origin == :new_cut and order.specimen == instruction.specimen {
        any cut in instruction.cuts { order.is_of_cut(cut, instruction.specimen) }
      }
    }
  } by {
    listed_cuts_pair_with_samples(instruction, cuts)
  }
}

spec fn serves_only(samples: [Sample], round: Round) -> Bool {
  every source in samples {
    every study in source.studies { round.requests.has(study) }
  }
}

proof fn only_requests_are_served(decided: Allocation, round: Round) {
  require decided.answers(round)
  claim serves_only(decided.leftovers, round) and serves_only(decided.cuts.samples, round)
}

proof fn id_finds_request(requests: [Request], study: Request) {
  require requests.all_distinct(request => request.id), requests.has(study)
  claim requests.filter(request => request.id == study.id) == [study]
}

proof fn ids_find_requests(steps: [Step], studies: [Request], round: Round) {
  require round.requests.all_distinct(request => request.id), steps.size == studies.size
  require every at, study in studies { steps[at].request == study.id and round.requests.has(study) }
  claim requests_named(steps, round) == studies

  if steps.size > 0 {
    last = steps.size - 1
    ids_find_requests(steps[..last], studies[..last], round)
    id_finds_request(round.requests, studies[last])
  }
}

// A step only has a request's id, but no other request has the same one.
proof fn orders_name_their_studies(samples: [Sample], round: Round) {
  require round.requests.all_distinct(request => request.id), serves_only(samples, round)
  claim every order: HandoverOrder {
    every source in samples {
      if order.follows(source) { order.studies(round) == source.studies }
    }
  } by {
    ids_find_requests(order.steps, source.studies, round)
  }
}

proof fn fitness_is_as_recorded(decided: Allocation, collection: Collection) {
  require collection.is_sound(), decided.has_leftovers_of(collection)
  claim every at, lent in decided.leftovers {
    every study: Request {
      suits(lent.piece, study) == is_fit_for(study, lent.piece.id, lent.piece.specimen, collection)
    }
  } by {
    only_key(collection.leftovers, leftover => leftover.id, at)
    prove every specimen in collection.specimens {
      if specimen.id == lent.piece.specimen {
        spoils(lent.piece.treatments, study)
          == (spoils(specimen.treatments, study)
            or spoils(collection.leftovers[at].treatments, study))
      }
    }
  }
}

proof fn orders_are_safe(plan: Plan, decided: Allocation, collection: Collection, round: Round) {
  require plan.reports(decided), fits_records(decided, collection, round)
  claim every order in plan.handovers {
    order.is_true_to(round) and order.is_safe(collection, round)
  }

  orders_pair_with_samples(plan.handovers, decided)
  only_requests_are_served(decided, round)
  orders_name_their_studies(decided.leftovers, round)
  orders_name_their_studies(decided.cuts.samples, round)
  fitness_is_as_recorded(decided, collection)
}

spec fn lists_refusals(refusals: [Refusal], refused: [Refused]) -> Bool {
  refusals.size == refused.size and every at, refusal in refusals {
    refusal.is_to(refused[at].request) and refusal.reasons == refused[at].reasons
  }
}

spec fn lists_series(series: [GrantedSeries], granted: [ServedSeries]) -> Bool {
  series.size == granted.size and every at, listed in series {
    listed.request == granted[at].request.id
      and listed.researcher == granted[at].request.researcher
      and listed.count == granted[at].request.count
      and listed.specimens == granted[at].specimens
      and listed.reasons == granted[at].reasons
  }
}

spec fn all_follow(orders: [HandoverOrder], samples: [Sample]) -> Bool {
  orders.size == samples.size and every at, order in orders { order.follows(samples[at]) }
}

proof fn orders_split_by_origin(plan: Plan, decided: Allocation) {
  require hands_over(plan.handovers, decided)
  claim all_follow(plan.orders_from(:leftover), in_use(decided.leftovers))
  claim all_follow(plan.orders_from(:new_cut), decided.cuts.samples)

  split = in_use(decided.leftovers).size
  lent = plan.handovers[..split]
  cut = plan.handovers[split..]
  filter_none(lent, order => order.origin == :new_cut)
  filter_all(cut, order => order.origin == :new_cut)
}

proof fn steps_count_studies(
  orders: [HandoverOrder],
  samples: [Sample],
  round: Round,
  study: Request,
) {
  require all_follow(orders, samples), serves_only(samples, round)
  require round.requests.all_distinct(request => request.id), round.requests.has(study)
  claim times_named(orders, study.id) == times_served(samples, study)
  claim every specimen: Name {
    times_named_for(orders, study.id, specimen) == times_given(samples, study, specimen)
  }

  prove every at, order in orders {
    order.steps.count(step => step.request == study.id) == samples[at].studies.count_of(study)
  }
}

proof fn all_are_answered(plan: Plan, decided: Allocation, collection: Collection, round: Round) {
  require plan.reports(decided), fits_records(decided, collection, round)
  claim plan.answers(round)
  claim every study in round.requests { plan.counts_agree(decided, study) }

  only_requests_are_served(decided, round)
  orders_split_by_origin(plan, decided)
  prove every refused in decided.refused { round.requests.has(refused.request) } by {
    prove times_refused(decided.refused, refused.request) > 0
  }

  prove every study in round.requests { plan.counts_agree(decided, study) } by {
    steps_count_studies(plan.orders_from(:leftover), in_use(decided.leftovers), round, study)
    steps_count_studies(plan.orders_from(:new_cut), decided.cuts.samples, round, study)
    prove every specimen: Name {
      times_given(in_use(decided.leftovers), study, specimen)
        == times_given(decided.leftovers, study, specimen)
    }

    prove every at, refusal in plan.refusals {
      (refusal.request == study.id) == (decided.refused[at].request == study)
    }
  }
}

spec fn Plan.counts_agree(self, decided: Allocation, study: Request) -> Bool {
  @times_granted(study.id, :leftover) == times_served(decided.leftovers, study)
    and @times_granted(study.id, :new_cut) == times_served(decided.cuts.samples, study)
    and @times_refused(study.id) == times_refused(decided.refused, study)
    and (if withdraws(decided.refused, study) { @withdraws(study) })
    and every specimen: Name {
      @times_given(study.id, :leftover, specimen) == times_given(decided.leftovers, study, specimen)
        and @times_given(study.id, :new_cut, specimen)
          == times_given(decided.cuts.samples, study, specimen)
    }
}

proof fn labels_find_studies(
  plan: Plan,
  decided: Allocation,
  collection: Collection,
  round: Round,
) {
  require plan.reports(decided), fits_records(decided, collection, round)
  claim every lent in decided.leftovers { plan.studies_on(lent.piece.id, round) == lent.studies }
  claim every cut in decided.cuts.samples { plan.studies_on(cut.piece.id, round) == cut.studies }

  no_piece_is_sent_twice(plan.handovers, decided, collection)
  orders_name_their_studies(decided.leftovers, round)
  orders_name_their_studies(decided.cuts.samples, round)
}

proof fn leftovers_come_first(
  plan: Plan,
  decided: Allocation,
  collection: Collection,
  round: Round,
) {
  require plan.reports(decided), fits_records(decided, collection, round)
  require every study in round.requests { decided.is_fair_to(study) }
  claim plan.uses_leftovers_first(collection, round)

  all_are_answered(plan, decided, collection, round)
  labels_find_studies(plan, decided, collection, round)
  fitness_is_as_recorded(decided, collection)
}

proof fn refusals_are_fair(plan: Plan, decided: Allocation, collection: Collection, round: Round) {
  require plan.reports(decided), fits_records(decided, collection, round)
  require every study in round.requests { decided.is_fair_to(study) }
  require every specimen in collection.specimens { decided.cuts.catalog.lists(specimen) }
  claim identical(plan.new_cuts(round), portions(decided.cuts.samples))
  claim plan.refuses_only_for_lack(collection, round)

  all_are_answered(plan, decided, collection, round)
  orders_split_by_origin(plan, decided)
  only_requests_are_served(decided, round)
  orders_name_their_studies(decided.cuts.samples, round)
  prove every cut in decided.cuts.samples { cut.studies.size > 0 }
  prove identical(plan.new_cuts(round), portions(decided.cuts.samples))
}

proof fn handovers_differ_only_by_margins(
  plan: Plan,
  bare: Plan,
  decided: Allocation,
  decided_bare: Allocation,
  collection: Collection,
  round: Round,
) {
  require plan.reports(decided), bare.reports(decided_bare)
  require decided.adds_margins_to(decided_bare, round.margin_percent)
  require decided.cuts.catalog.is_for(collection)
  require every specimen in collection.specimens { decided.cuts.catalog.lists(specimen) }
  claim plan.decides_as(bare)
  claim plan.adds_margins_to(bare, collection, round.margin_percent)

  cutting_is_safe(plan, decided.cuts, collection)
}

proof fn instructions_state_true_margins(
  plan: Plan,
  bare: Plan,
  decided: Allocation,
  decided_bare: Allocation,
  percent: Percent,
) {
  require plan.reports(decided), bare.reports(decided_bare)
  require decided.adds_margins_to(decided_bare, percent)
  claim plan.states_margins_over(bare, percent)

  orders_pair_with_samples(bare.handovers, decided_bare)
}

spec fn are_cut_down(before: [Specimen], cuts: [Sample], after: [Specimen]) -> Bool {
  after.size == before.size and every at, specimen in before {
    is_lighter_by(taken_from(cuts, specimen), specimen, after[at])
  }
}

// The pieces are what remains of each leftover and then of each cut, even if that's nothing.
spec fn are_returned(pieces: [Piece], leftovers: [Piece], decided: Allocation) -> Bool {
  leftovers.size == decided.leftovers.size
    and pieces.size == leftovers.size + decided.cuts.samples.size
    and (every at, leftover in leftovers {
      is_what_remains(pieces[at], leftover, decided.leftovers[at].studies)
    })
    and every at, cut in decided.cuts.samples {
      is_what_remains(pieces[leftovers.size + at], cut.piece, cut.studies)
    }
}

proof fn records_stay_sound(
  decided: Allocation,
  before: Collection,
  round: Round,
  pieces: [Piece],
  after: Collection,
) {
  require fits_records(decided, before, round), round.is_sound_for(before)
  require are_returned(pieces, before.leftovers, decided),
    after.leftovers == pieces.filter(piece => piece.mass_mg > 0)
  require are_cut_down(before.specimens, decided.cuts.samples, after.specimens),
    after.treatments == before.treatments
  claim after.is_sound()

  only_requests_are_served(decided, round)
  split = before.leftovers.size
  prove every at in split..pieces.size {
    is_what_remains(
      pieces[at],
      decided.cuts.samples[at - split].piece,
      decided.cuts.samples[at - split].studies,
    )
  }

  prove every at, piece in pieces {
    before.has_specimen(piece.specimen) and before.declares(piece.treatments)
  } by {
    cases at < split
  }

  prove every at, specimen in before.specimens {
    after.specimens[at].id == specimen.id and after.has_specimen(specimen.id)
  }
}

proof fn records_follow_the_plan(
  decided: Allocation,
  before: Collection,
  round: Round,
  pieces: [Piece],
  after: Collection,
) {
  require fits_records(decided, before, round), decided.cuts.catalog.is_for(before)
  require every specimen in before.specimens { decided.cuts.catalog.lists(specimen) }
  require are_returned(pieces, before.leftovers, decided),
    after.leftovers == pieces.filter(piece => piece.mass_mg > 0)
  require are_cut_down(before.specimens, decided.cuts.samples, after.specimens)
  claim every plan: Plan {
    if plan.reports(decided) {
      plan.leaves_specimens(before.specimens, after.specimens)
        and plan.leaves_pieces(before, round, after.leftovers)
    }
  } by {
    cutting_is_safe(plan, decided.cuts, before)
    pieces_are_as_planned(plan, decided, before, round, pieces)
  }
}

proof fn pieces_are_as_planned(
  plan: Plan,
  decided: Allocation,
  collection: Collection,
  round: Round,
  pieces: [Piece],
) {
  require plan.reports(decided), fits_records(decided, collection, round)
  require are_returned(pieces, collection.leftovers, decided)
  claim plan.leaves_pieces(collection, round, pieces.filter(piece => piece.mass_mg > 0))

  orders_pair_with_samples(plan.handovers, decided)
  labels_find_studies(plan, decided, collection, round)
  starts = collection.leftovers + decided.cuts.samples.map(cut => cut.piece)
  prove every cut in decided.cuts.samples { plan.begins_with(cut.piece, collection) }
  prove every before: Piece { plan.begins_with(before, collection) == starts.has(before) }
  prove every at, before in starts {
    is_what_remains(pieces[at], before, plan.studies_on(before.id, round))
  }
}
