import ./sampling/fixtures { museum, request, specimen, spring }

test "every cut of a specimen is printed, and every treatment of a study" {
  requests = spring([
    request("mount", 10, 0, applies: ["stain", "glue"]),
    request("dna", 8, 8, spoiled_by: ["glue"]),
  ])
  expect describe(Plan(museum([specimen("bone", 30)]), requests)) == """
    CUTTING INSTRUCTIONS
    bone: 130 mg before, 102 mg after, 100 mg reserved
      - cut 10 mg as sample spring/1, with 5 mg of waste
      - cut 8 mg as sample spring/2, with 5 mg of waste

    HANDOVER ORDERS
    Sample spring/1, newly cut from bone
      1. mount (Ada) receives 10 mg, applies stain and glue, and returns 10 mg
    Sample spring/2, newly cut from bone
      1. dna (Ada) receives 8 mg and uses it up

    REFUSALS
    None.
    """
}
