// The terms of plan.stet's claims. They judge a plan by the curator's own records, and know nothing
// of how it was decided.
part of plan

spec fn CuttingInstruction.taken_from(self, specimen: Specimen) -> Int {
  if @specimen != specimen.id { return 0 }
  @cuts.sum(cut => cut.mass_mg + specimen.cut_waste_mg)
}

spec fn Plan.taken_from(self, specimen: Specimen) -> Int {
  @cutting.sum(instruction => instruction.taken_from(specimen))
}

spec fn Plan.keeps_reserves(self, collection: Collection) -> Bool {
  every specimen in collection.specimens {
    @taken_from(specimen) <= max(0, specimen.remaining_mg - specimen.reserve_mg)
  }
}

spec fn CuttingInstruction.agrees_with(self, specimen: Specimen) -> Bool {
  @specimen == specimen.id
    and @before_mg == specimen.remaining_mg
    and @after_mg == specimen.remaining_mg - @taken_from(specimen)
    and @reserve_mg == specimen.reserve_mg
    and every cut in @cuts { cut.waste_mg == specimen.cut_waste_mg }
}

spec fn Plan.has_true_instructions(self, collection: Collection) -> Bool {
  @cutting.all_distinct(instruction => instruction.specimen) and every instruction in @cutting {
    any specimen in collection.specimens { instruction.agrees_with(specimen) }
  }
}
