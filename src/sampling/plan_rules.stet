// The terms of plan.stet's claims. They judge a plan by the curator's own records, and know nothing
// of how it was decided.
part of plan

spec fn CuttingInstruction.taken_from(self, specimen: Specimen) -> Int {
  if @specimen != specimen.id { return 0 }
  @cuts.sum(cut => cut.mass_mg + specimen.cut_waste_mg)
}

spec fn Plan.taken_from(self, specimen: Specimen) -> Int {
  @cutting.sum(instruction => instruction.taken_from(specimen))
}

spec fn Plan.keeps_reserves(self, collection: Collection) -> Bool {
  every specimen in collection.specimens {
    @taken_from(specimen) <= max(0, specimen.remaining_mg - specimen.reserve_mg)
  }
}

spec fn CuttingInstruction.agrees_with(self, specimen: Specimen) -> Bool {
  @specimen == specimen.id
    and @before_mg == specimen.remaining_mg
    and @after_mg == specimen.remaining_mg - @taken_from(specimen)
    and @reserve_mg == specimen.reserve_mg
    and every cut in @cuts { cut.waste_mg == specimen.cut_waste_mg }
}

spec fn Plan.has_true_instructions(self, collection: Collection) -> Bool {
  @cutting.all_distinct(instruction => instruction.specimen) and every instruction in @cutting {
    any specimen in collection.specimens { instruction.agrees_with(specimen) }
  }
}

// What the piece weighs when it leaves the museum.
spec fn HandoverOrder.mass_mg(self) -> Int { @steps.first()?.receives_mg else 0 }

// The requests that the steps name.
spec fn HandoverOrder.studies(self, round: Round) -> [Request] {
  opaque
  requests_named(@steps, round)
}

spec fn requests_named(steps: [Step], round: Round) -> [Request] {
  steps.flat_map(step => round.requests.filter(request => request.id == step.request))
}

spec fn HandoverOrder.is_of_leftover(self, leftover: Piece) -> Bool {
  @origin == :leftover
    and @sample == leftover.id
    and @specimen == leftover.specimen
    and @mass_mg() == leftover.mass_mg
}

spec fn HandoverOrder.is_of_cut(self, cut: Cut, specimen: Name) -> Bool {
  @origin == :new_cut
    and @sample == cut.sample
    and @specimen == specimen
    and @mass_mg() == cut.mass_mg
}

spec fn Plan.lists_cut_of(self, order: HandoverOrder) -> Bool {
  any instruction in @cutting {
    any cut in instruction.cuts { order.is_of_cut(cut, instruction.specimen) }
  }
}

spec fn Plan.hands_over_real_pieces(self, collection: Collection) -> Bool {
  @handovers.all_distinct(order => order.sample) and every order in @handovers {
    match order.origin {
      :leftover => any leftover in collection.leftovers { order.is_of_leftover(leftover) }
      :new_cut => @lists_cut_of(order)
        and every leftover in collection.leftovers { leftover.id != order.sample }
    }
  }
}

spec fn Plan.cuts_only_what_is_handed_over(self) -> Bool {
  every instruction in @cutting {
    instruction.cuts.all_distinct(cut => cut.sample) and every cut in instruction.cuts {
      any order in @handovers { order.is_of_cut(cut, instruction.specimen) }
    }
  }
}

spec fn Step.describes(self, study: Request, mass_mg: Int) -> Bool {
  @request == study.id
    and @researcher == study.researcher
    and @receives_mg == mass_mg
    and @passes_on_mg == mass_mg - study.consumes_mg
    and @applies == study.applies
}

// Each step is one of the round's requests, and receives what the earlier ones left.
spec fn HandoverOrder.is_true_to(self, round: Round) -> Bool {
  @steps.size > 0 and @describes(@studies(round), @mass_mg())
}

spec fn HandoverOrder.describes(self, studies: [Request], mass_mg: Int) -> Bool {
  @steps.size == studies.size and every at, step in @steps {
    step.describes(studies[at], mass_mg - consumed(studies[..at]))
  }
}

// Nothing that the records have for this piece, or for its specimen, spoils it for the study.
spec fn is_fit_for(study: Request, sample: Name, source: Name, collection: Collection) -> Bool {
  study.accepts.has(source)
    and (every specimen in collection.specimens {
      not (specimen.id == source and spoils(specimen.treatments, study))
    })
    and every leftover in collection.leftovers {
      not (leftover.id == sample and spoils(leftover.treatments, study))
    }
}

spec fn HandoverOrder.is_safe(self, collection: Collection, round: Round) -> Bool {
  is_chain(@studies(round), @mass_mg())
    and every study in @studies(round) { is_fit_for(study, @sample, @specimen, collection) }
}

spec fn Plan.orders_from(self, origin: Origin) -> [HandoverOrder] {
  @handovers.filter(order => order.origin == origin)
}

spec fn times_named(orders: [HandoverOrder], id: Name) -> Int {
  orders.sum(order => order.steps.count(step => step.request == id))
}

spec fn Plan.times_granted(self, id: Name, origin: Origin) -> Int {
  times_named(@orders_from(origin), id)
}

// These two count only the pieces of one specimen.
spec fn Plan.times_given(self, id: Name, origin: Origin, specimen: Name) -> Int {
  times_named_for(@orders_from(origin), id, specimen)
}

spec fn times_named_for(orders: [HandoverOrder], id: Name, specimen: Name) -> Int {
  orders.sum(order => if order.specimen == specimen {
    order.steps.count(step => step.request == id)
  } else {
    0
  })
}

spec fn Plan.pieces_in_all(self, id: Name) -> Int {
  @times_granted(id, :leftover) + @times_granted(id, :new_cut)
}

spec fn Plan.pieces_from_specimen(self, id: Name, specimen: Name) -> Int {
  @times_given(id, :leftover, specimen) + @times_given(id, :new_cut, specimen)
}

spec fn Plan.times_refused(self, id: Name) -> Int {
  @refusals.count(refusal => refusal.request == id)
}

// The study is a series, and its refusal says that it had too few specimens.
spec fn Plan.withdraws(self, study: Request) -> Bool {
  any refusal in @refusals {
    refusal.request == study.id and is_withdrawal(study, refusal.reasons)
  }
}

spec fn Refusal.is_to(self, study: Request) -> Bool {
  @request == study.id and @researcher == study.researcher
}

spec fn Plan.answers(self, round: Round) -> Bool {
  (every refusal in @refusals {
    any study in round.requests { refusal.is_to(study) }
  }) and every study in round.requests { @grants(study) or @refuses(study) }
}

spec fn Plan.grants(self, study: Request) -> Bool {
  (study.at_least else study.count) <= @pieces_in_all(study.id) <= study.count
    and @times_refused(study.id) == 0
    and every specimen: Name { @pieces_from_specimen(study.id, specimen) <= 1 }
}

spec fn Plan.refuses(self, study: Request) -> Bool {
  @pieces_in_all(study.id) == 0 and @times_refused(study.id) == 1
}

// The studies that the piece with this label goes to, if any.
spec fn Plan.studies_on(self, label: Name, round: Round) -> [Request] {
  order = @handovers.first_where(each => each.sample == label) else return []
  order.studies(round)
}

// The leftover could serve the study in some order, along with those that it's given of the same
// rank or a better one.
spec fn Plan.could_lend(
  self,
  leftover: Piece,
  study: Request,
  collection: Collection,
  round: Round,
) -> Bool {
  is_fit_for(study, leftover.id, leftover.specimen, collection)
    and can_share(down_to(study.rank, @studies_on(leftover.id, round)) + [study], leftover.mass_mg)
}

spec fn Plan.uses_leftovers_first(self, collection: Collection, round: Round) -> Bool {
  every study in round.requests {
    every leftover in collection.leftovers {
      if @could_lend(leftover, study, collection, round) {
        @times_granted(study.id, :leftover) == study.count
          or @times_given(study.id, :leftover, leftover.specimen) > 0
          or @withdraws(study)
      }
    }
  }
}

spec fn Plan.new_cuts(self, round: Round) -> [Portion] {
  @orders_from(:new_cut).map(order => Portion {
    specimen: order.specimen,
    mass_mg: order.mass_mg(),
    studies: order.studies(round),
  })
}

spec fn Plan.refuses_only_for_lack(self, collection: Collection, round: Round) -> Bool {
  every study in round.requests {
    if @pieces_in_all(study.id) < study.count and not @withdraws(study) {
      every specimen in collection.specimens {
        @pieces_from_specimen(study.id, specimen.id) > 0
          or is_out_of_reach(specimen, study, @new_cuts(round))
      }
    }
  }
}

// The same piece goes to the same studies, in the same order.
spec fn HandoverOrder.has_route_of(self, other: HandoverOrder) -> Bool {
  @sample == other.sample
    and @specimen == other.specimen
    and @origin == other.origin
    and @steps.size == other.steps.size
    and every at, step in @steps { step.request == other.steps[at].request }
}

spec fn Plan.decides_as(self, other: Plan) -> Bool {
  @series == other.series
    and @refusals == other.refusals
    and @handovers.size == other.handovers.size
    and every at, order in @handovers { order.has_route_of(other.handovers[at]) }
}

// A margin is only less than full if its specimen ends exactly at its reserve, and then no later
// cut of that specimen has any.
spec fn Plan.adds_margins_to(self, bare: Plan, collection: Collection, percent: Percent) -> Bool {
  @handovers.size == bare.handovers.size and every at, order in @handovers {
    bare_mg = bare.handovers[at].mass_mg()
    full_mg =
      bare_mg + (if order.origin == :new_cut { full_margin_mg(bare_mg, percent) } else { 0 })
    order.mass_mg() == full_mg
      or (bare_mg <= order.mass_mg() < full_mg
        and @reaches_reserve(order.specimen, collection)
        and every later in at + 1..@handovers.size {
          @handovers[later].specimen != order.specimen
            or @handovers[later].mass_mg() == bare.handovers[later].mass_mg()
        })
  }
}

// A cut's margin is what it weighs beyond the `bare` plan's piece with the same label.
spec fn Plan.states_margins_over(self, bare: Plan, percent: Percent) -> Bool {
  every instruction in @cutting {
    every cut in instruction.cuts {
      any order in bare.handovers {
        order.sample == cut.sample
          and cut.margin_mg == cut.mass_mg - order.mass_mg()
          and cut.full_margin_mg == full_margin_mg(order.mass_mg(), percent)
      }
    }
  }
}

spec fn Plan.reaches_reserve(self, id: Name, collection: Collection) -> Bool {
  any specimen in collection.specimens {
    specimen.id == id and specimen.remaining_mg - @taken_from(specimen) == specimen.reserve_mg
  }
}

spec fn Plan.leaves_specimens(self, before: [Specimen], after: [Specimen]) -> Bool {
  after.size == before.size
    and every at, specimen in before { is_lighter_by(@taken_from(specimen), specimen, after[at]) }
}

spec fn is_lighter_by(taken_mg: Int, before: Specimen, after: Specimen) -> Bool {
  after == Specimen { ..before, remaining_mg: after.remaining_mg }
    and after.remaining_mg == before.remaining_mg - taken_mg
}

// It's the same piece, less what the studies consume, and with the treatments that they apply.
spec fn is_what_remains(after: Piece, before: Piece, studies: [Request]) -> Bool {
  after.id == before.id
    and after.specimen == before.specimen
    and after.mass_mg == before.mass_mg - consumed(studies)
    and every name: Name {
      after.treatments.has(name)
        == (before.treatments.has(name) or any study in studies { study.applies.has(name) })
    }
}

// The museum has this piece once the cuts are made, and before any study begins.
spec fn Plan.begins_with(self, piece: Piece, collection: Collection) -> Bool {
  collection.leftovers.has(piece)
    or (@cuts_out(piece) and any specimen in collection.specimens {
      specimen.id == piece.specimen and specimen.treatments == piece.treatments
    })
}

spec fn Plan.cuts_out(self, piece: Piece) -> Bool {
  any order in @handovers {
    order.origin == :new_cut
      and order.sample == piece.id
      and order.specimen == piece.specimen
      and order.mass_mg() == piece.mass_mg
  }
}

// Every piece that isn't used up is kept, as its studies leave it, and no others are.
spec fn Plan.leaves_pieces(self, collection: Collection, round: Round, kept: [Piece]) -> Bool {
  none_is_lost = every before: Piece {
    if @begins_with(before, collection)
        and before.mass_mg > consumed(@studies_on(before.id, round)) {
      any after in kept {
        is_what_remains(after, before, @studies_on(before.id, round))
      }
    }
  }

  none_is_lost and every after in kept {
    after.mass_mg > 0 and any before: Piece {
      @begins_with(before, collection)
        and is_what_remains(after, before, @studies_on(before.id, round))
    }
  }
}
