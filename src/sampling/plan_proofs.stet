// Carries what's proved of an allocation over to the plan that's written from it.
part of plan

// The instruction has just those of the cuts that are in its specimen.
spec fn CuttingInstruction.lists(self, cuts: [Sample]) -> Bool {
  own = cuts.filter(cut => cut.piece.specimen == @specimen)
  @cuts.size == own.size and every at, cut in @cuts {
    cut.sample == own[at].piece.id and cut.mass_mg == own[at].piece.mass_mg
  }
}

spec fn instructs(cutting: [CuttingInstruction], cuts: Cuts) -> Bool {
  cutting.all_distinct(instruction => instruction.specimen)
    and (every cut in cuts.samples {
      any instruction in cutting { instruction.specimen == cut.piece.specimen }
    })
    and every instruction in cutting {
      cuts.catalog.specimens.get(instruction.specimen) is some(specimen)
        and instruction.lists(cuts.samples)
        and instruction.agrees_with(specimen)
        and instruction.taken_from(specimen) == taken_from(cuts.samples, specimen)
    }
}

proof fn totals_agree(plan: Plan, cuts: Cuts, specimen: Specimen) {
  require instructs(plan.cutting, cuts), cuts.catalog.lists(specimen)
  claim plan.taken_from(specimen) == taken_from(cuts.samples, specimen)

  if plan.cutting.find_where(instruction => instruction.specimen == specimen.id) is some(at) {
    sum_without(plan.cutting, at, instruction => instruction.taken_from(specimen))
    distinct_without(plan.cutting, at, instruction => instruction.specimen)
    prove plan.cutting.without(at).sum(instruction => instruction.taken_from(specimen)) == 0
  } else {
    prove every cut in cuts.samples { cut.piece.specimen != specimen.id }
    prove plan.taken_from(specimen) == 0
  }
}

proof fn cutting_is_safe(plan: Plan, cuts: Cuts, collection: Collection) {
  require instructs(plan.cutting, cuts), cuts.catalog.is_for(collection)
  require every specimen in collection.specimens { cuts.catalog.lists(specimen) }
  claim plan.keeps_reserves(collection) and plan.has_true_instructions(collection)

  prove every specimen in collection.specimens {
    plan.taken_from(specimen) == taken_from(cuts.samples, specimen)
  } by {
    totals_agree(plan, cuts, specimen)
  }
}
