import ./sampling/collection { Collection, Name, Specimen }
import ./sampling/fixtures { museum, piece, request, specimen, spring }
import ./sampling/generators { drawn_rounds }
import ./sampling/round { Percent, Request, Round }

test "every cut of a specimen is printed, and every treatment of a study" {
  requests = spring([
    request("mount", 10, 0, applies: ["stain", "glue"]),
    request("dna", 8, 8, spoiled_by: ["glue"]),
  ])
  expect describe(Plan(museum([specimen("bone", 30)]), requests)) == """
    CUTTING INSTRUCTIONS
    bone: 130 mg before, 102 mg after, 100 mg reserved
      - cut 10 mg as sample spring/1, with 5 mg of waste
      - cut 8 mg as sample spring/2, with 5 mg of waste

    HANDOVER ORDERS
    Sample spring/1, newly cut from bone
      1. mount (Ada) receives 10 mg, applies stain and glue, and returns 10 mg
    Sample spring/2, newly cut from bone
      1. dna (Ada) receives 8 mg and uses it up

    REFUSALS
    None.
    """
}

fn plan_for(holdings: Collection, requests: List<Request>, margin_percent: Percent = 0) -> Text {
  describe(Plan(holdings, Round { name: "y", requests, margin_percent }))
}

test "a study may move off a leftover once a tied request has taken the room that blocked it" {
  holdings = museum(
    [specimen("bone", 0), specimen("tooth", 0), specimen("skull", 85)],
    [piece("chip", "bone", 100), piece("root", "tooth", 200)],
  )
  expect plan_for(holdings, [
    request("dna", 30, 30, ["bone", "tooth"], by: "Okafor"),
    request("rna", 60, 60, ["bone", "tooth"], by: "Okafor"),
    request("dating", 75, 75, ["bone", "skull"], by: "Lindqvist"),
    request("lipids", 15, 15, ["bone", "skull"], by: "Haddad"),
    request("proteins", 60, 60, ["bone", "skull"], by: "Haddad"),
    request("diet", 45, 45, ["bone", "skull"], by: "Moreau"),
    request("metals", 20, 20, ["bone", "skull"], by: "Silva"),
  ]) == """
    CUTTING INSTRUCTIONS
    skull: 185 mg before, 105 mg after, 100 mg reserved
      - cut 75 mg as sample y/1, with 5 mg of waste

    HANDOVER ORDERS
    Sample chip, left over from bone
      1. lipids (Haddad) receives 100 mg and passes on 85 mg
      2. diet (Moreau) receives 85 mg and passes on 40 mg
      3. metals (Silva) receives 40 mg and returns 20 mg
    Sample root, left over from tooth
      1. rna (Okafor) receives 200 mg and passes on 140 mg
      2. dna (Okafor) receives 140 mg and returns 110 mg
    Sample y/1, newly cut from skull
      1. dating (Lindqvist) receives 75 mg and uses it up

    REFUSALS
    proteins (Haddad)
      - leftover chip can't be shared with the studies that were granted it first
      - a new cut would take 60 mg and 5 mg of waste, but specimen bone can spare 0 mg
      - sharing sample y/1 would take 60 mg more, but its specimen can spare 5 mg
      - a new cut would take 60 mg and 5 mg of waste, but specimen skull can spare 5 mg
    """
}

test "nothing is cut where one move after another makes room on the leftovers" {
  holdings = museum(
    [specimen("bone", 0), specimen("tooth", 0), specimen("horn", 0), specimen("skull", 500)],
    [
      piece("flake", "bone", 10),
      piece("chip", "bone", 12),
      piece("root", "tooth", 50),
      piece("tip", "horn", 100),
    ],
  )
  expect plan_for(holdings, [
    request("dna", 10, 10, ["bone", "tooth"], by: "Okafor"),
    request("rna", 10, 10, ["bone", "tooth", "horn"], rank: 2, by: "Okafor"),
    request("proteins", 50, 50, ["bone", "tooth", "horn"], rank: 3, by: "Haddad"),
    request("dating", 10, 10, ["bone", "skull"], rank: 4, by: "Lindqvist"),
    request("diet", 10, 10, ["tooth", "skull"], rank: 5, by: "Moreau"),
    request("lipids", 10, 10, ["bone", "skull"], rank: 6, by: "Haddad"),
  ]) == """
    CUTTING INSTRUCTIONS
    None.

    HANDOVER ORDERS
    Sample flake, left over from bone
      1. lipids (Haddad) receives 10 mg and uses it up
    Sample chip, left over from bone
      1. dating (Lindqvist) receives 12 mg and returns 2 mg
    Sample root, left over from tooth
      1. diet (Moreau) receives 50 mg and passes on 40 mg
      2. dna (Okafor) receives 40 mg and returns 30 mg
    Sample tip, left over from horn
      1. rna (Okafor) receives 100 mg and passes on 90 mg
      2. proteins (Haddad) receives 90 mg and returns 40 mg

    REFUSALS
    None.
    """
}

fn auk(id: Name, remaining_mg: Int, cut_waste_mg: Int) -> Specimen {
  Specimen { id, remaining_mg, reserve_mg: 1000, cut_waste_mg, treatments: [] }
}

test "a series gets one leftover of a specimen, and cuts of others that it may share" {
  holdings = museum(
    [auk("auk-1", 1100, 5), auk("auk-2", 1200, 10), auk("auk-3", 1080, 5), auk("auk-4", 1500, 20)],
    [piece("old/1", "auk-4", 40), piece("old/2", "auk-4", 35)],
  )
  diet = request("diet", 30, 30, ["auk-1", "auk-2", "auk-3", "auk-4"], count: 3, by: "Moreau")
  microscopy = request("microscopy", 20, 0, ["auk-2", "auk-3"], rank: 2, by: "Tanaka")
  expect plan_for(holdings, [diet, microscopy]) == """
    CUTTING INSTRUCTIONS
    auk-1: 1100 mg before, 1065 mg after, 1000 mg reserved
      - cut 30 mg as sample y/1, with 5 mg of waste
    auk-3: 1080 mg before, 1045 mg after, 1000 mg reserved
      - cut 30 mg as sample y/2, with 5 mg of waste

    HANDOVER ORDERS
    Sample old/2, left over from auk-4
      1. diet (Moreau) receives 35 mg and returns 5 mg
    Sample y/1, newly cut from auk-1
      1. diet (Moreau) receives 30 mg and uses it up
    Sample y/2, newly cut from auk-3
      1. microscopy (Tanaka) receives 30 mg and passes on 30 mg
      2. diet (Moreau) receives 30 mg and uses it up

    SERIES
    diet (Moreau) gets 3 of 3 specimens: auk-1, auk-3, auk-4

    REFUSALS
    None.
    """
}

// The best-ranked request wants three specimens, but can only have two.
fn plan_for_scarce_diet(at_least: Int?) -> Text {
  holdings = museum(
    [specimen("a", 0), specimen("b", 40), specimen("c", 100, ["glue"]), specimen("d", 20)],
    [piece("old/1", "a", 30)],
  )
  diet = request("diet", 30, 30, ["d", "c", "b", "a"], spoiled_by: ["glue"], count: 3, by: "Moreau")
  plan_for(holdings, [
    Request { ..diet, at_least },
    request("genome", 25, 25, ["a"], rank: 2, by: "Okafor"),
    request("dating", 20, 20, ["b"], rank: 3, by: "Lindqvist"),
  ])
}

test "a series with too few is withdrawn, and the others get what it would have had" {
  expect plan_for_scarce_diet(at_least: none) == """
    CUTTING INSTRUCTIONS
    b: 140 mg before, 115 mg after, 100 mg reserved
      - cut 20 mg as sample y/1, with 5 mg of waste

    HANDOVER ORDERS
    Sample old/1, left over from a
      1. genome (Okafor) receives 30 mg and returns 5 mg
    Sample y/1, newly cut from b
      1. dating (Lindqvist) receives 20 mg and uses it up

    REFUSALS
    diet (Moreau)
      - at least 3 specimens are needed, but only these could be had: b, a
      - a new cut would take 30 mg and 5 mg of waste, but specimen d can spare 20 mg
      - specimen c is spoiled for this study by glue
    """
}

test "a series that's short is told why it missed each specimen" {
  expect plan_for_scarce_diet(at_least: 2) == """
    CUTTING INSTRUCTIONS
    b: 140 mg before, 105 mg after, 100 mg reserved
      - cut 30 mg as sample y/1, with 5 mg of waste

    HANDOVER ORDERS
    Sample old/1, left over from a
      1. diet (Moreau) receives 30 mg and uses it up
    Sample y/1, newly cut from b
      1. diet (Moreau) receives 30 mg and uses it up

    SERIES
    diet (Moreau) gets 2 of 3 specimens: b, a
      - a new cut would take 30 mg and 5 mg of waste, but specimen d can spare 20 mg
      - specimen c is spoiled for this study by glue

    REFUSALS
    genome (Okafor)
      - leftover old/1 can't be shared with the studies that were granted it first
      - a new cut would take 25 mg and 5 mg of waste, but specimen a can spare 0 mg
    dating (Lindqvist)
      - sharing sample y/1 would take 20 mg more, but its specimen can spare 5 mg
      - a new cut would take 20 mg and 5 mg of waste, but specimen b can spare 5 mg
    """
}

test "a better rank steers away from a series that wants all of its specimens" {
  holdings = museum([specimen("a", 50), specimen("b", 60), specimen("c", 40)])
  dating = request("dating", 30, 30, ["a", "c"], by: "Lindqvist")
  diet = request("diet", 30, 30, ["a", "b"], rank: 2, count: 2, by: "Moreau")
  expect plan_for(holdings, [dating, diet]) == """
    CUTTING INSTRUCTIONS
    c: 140 mg before, 105 mg after, 100 mg reserved
      - cut 30 mg as sample y/1, with 5 mg of waste
    b: 160 mg before, 125 mg after, 100 mg reserved
      - cut 30 mg as sample y/2, with 5 mg of waste
    a: 150 mg before, 115 mg after, 100 mg reserved
      - cut 30 mg as sample y/3, with 5 mg of waste

    HANDOVER ORDERS
    Sample y/1, newly cut from c
      1. dating (Lindqvist) receives 30 mg and uses it up
    Sample y/2, newly cut from b
      1. diet (Moreau) receives 30 mg and uses it up
    Sample y/3, newly cut from a
      1. diet (Moreau) receives 30 mg and uses it up

    SERIES
    diet (Moreau) gets 2 of 2 specimens: a, b

    REFUSALS
    None.
    """
}

// README.md gives this as a limit.
test "a series that could only ever get too few is still steered for" {
  holdings = museum([specimen("bone", 20), specimen("tooth", 15), specimen("claw", 0)])
  expect plan_for(holdings, [
    request("dna", 10, 10, ["bone", "tooth"], by: "Okafor"),
    request("dating", 10, 10, ["bone", "claw"], rank: 2, by: "Lindqvist"),
    request("diet", 10, 10, ["bone", "claw"], rank: 3, count: 2, by: "Moreau"),
  ]) == """
    CUTTING INSTRUCTIONS
    tooth: 115 mg before, 100 mg after, 100 mg reserved
      - cut 10 mg as sample y/1, with 5 mg of waste
    bone: 120 mg before, 105 mg after, 100 mg reserved
      - cut 10 mg as sample y/2, with 5 mg of waste

    HANDOVER ORDERS
    Sample y/1, newly cut from tooth
      1. dna (Okafor) receives 10 mg and uses it up
    Sample y/2, newly cut from bone
      1. dating (Lindqvist) receives 10 mg and uses it up

    REFUSALS
    diet (Moreau)
      - sharing sample y/2 would take 10 mg more, but its specimen can spare 5 mg
      - a new cut would take 10 mg and 5 mg of waste, but specimen bone can spare 5 mg
      - a new cut would take 10 mg and 5 mg of waste, but specimen claw can spare 0 mg
    """
}

test "a series is listed with the specimens that it has after a move" {
  holdings = museum(
    [specimen("a", 100), specimen("b", 100), specimen("c", 100), specimen("d", 100)],
    [
      piece("old/1", "a", 10),
      piece("old/2", "b", 12),
      piece("old/3", "b", 14),
      piece("old/4", "c", 50),
    ],
  )
  diet = request("diet", 10, 10, ["a", "b", "c"], count: 2, by: "Moreau")
  genome = request("genome", 10, 10, ["a", "d"], rank: 2, by: "Okafor")
  expect plan_for(holdings, [diet, genome]) == """
    CUTTING INSTRUCTIONS
    None.

    HANDOVER ORDERS
    Sample old/1, left over from a
      1. genome (Okafor) receives 10 mg and uses it up
    Sample old/2, left over from b
      1. diet (Moreau) receives 12 mg and returns 2 mg
    Sample old/4, left over from c
      1. diet (Moreau) receives 50 mg and returns 40 mg

    SERIES
    diet (Moreau) gets 2 of 2 specimens: b, c

    REFUSALS
    None.
    """
}

test "each cut gets a margin that's rounded up, and its study returns it" {
  holdings = museum([
    specimen("a", 200),
    Specimen { id: "b", remaining_mg: 50, reserve_mg: 30, cut_waste_mg: 1, treatments: [] },
    Specimen { ..specimen("c", 200), cut_waste_mg: 20 },
  ])
  requests: List<Request> = [
    request("dna", 30, 30, ["a"], by: "Okafor"),
    request("stomata", 6, 0, ["b"], rank: 2, by: "Silva"),
    request("proteins", 41, 20, ["c"], rank: 3, by: "Haddad"),
  ]
  expect plan_for(holdings, requests, margin_percent: 10) == """
    CUTTING INSTRUCTIONS
    a: 300 mg before, 262 mg after, 100 mg reserved
      - cut 33 mg as sample y/1, with 5 mg of waste
    b: 50 mg before, 42 mg after, 30 mg reserved
      - cut 7 mg as sample y/2, with 1 mg of waste
    c: 300 mg before, 234 mg after, 100 mg reserved
      - cut 46 mg as sample y/3, with 20 mg of waste

    HANDOVER ORDERS
    Sample y/1, newly cut from a
      1. dna (Okafor) receives 33 mg and returns 3 mg
    Sample y/2, newly cut from b
      1. stomata (Silva) receives 7 mg and returns 7 mg
    Sample y/3, newly cut from c
      1. proteins (Haddad) receives 46 mg and returns 26 mg

    REFUSALS
    None.
    """
}

test "a shared cut gets one margin, which travels with the piece" {
  holdings = museum([specimen("a", 200)])
  requests: List<Request> = [
    request("dna", 25, 25, ["a"], by: "Okafor"),
    request("c14", 25, 25, ["a"], rank: 2, by: "Lindqvist"),
    request("microscopy", 20, 0, ["a"], rank: 3, by: "Tanaka"),
  ]
  expect plan_for(holdings, requests, margin_percent: 10) == """
    CUTTING INSTRUCTIONS
    a: 300 mg before, 240 mg after, 100 mg reserved
      - cut 55 mg as sample y/1, with 5 mg of waste

    HANDOVER ORDERS
    Sample y/1, newly cut from a
      1. microscopy (Tanaka) receives 55 mg and passes on 55 mg
      2. dna (Okafor) receives 55 mg and passes on 30 mg
      3. c14 (Lindqvist) receives 30 mg and returns 5 mg

    REFUSALS
    None.
    """
}

test "each cut for a series gets a margin, and its leftover gets none" {
  holdings =
    museum([specimen("a", 200), specimen("b", 150), specimen("c", 100)], [piece("old", "c", 30)])
  diet = request("diet", 30, 30, ["a", "b", "c"], count: 3, by: "Moreau")
  expect plan_for(holdings, [diet], margin_percent: 5) == """
    CUTTING INSTRUCTIONS
    a: 300 mg before, 263 mg after, 100 mg reserved
      - cut 32 mg as sample y/1, with 5 mg of waste
    b: 250 mg before, 213 mg after, 100 mg reserved
      - cut 32 mg as sample y/2, with 5 mg of waste

    HANDOVER ORDERS
    Sample old, left over from c
      1. diet (Moreau) receives 30 mg and uses it up
    Sample y/1, newly cut from a
      1. diet (Moreau) receives 32 mg and returns 2 mg
    Sample y/2, newly cut from b
      1. diet (Moreau) receives 32 mg and returns 2 mg

    SERIES
    diet (Moreau) gets 3 of 3 specimens: a, b, c

    REFUSALS
    None.
    """
}

test "the figures in a refusal leave out the margins" {
  holdings = museum([specimen("a", 100)])
  requests: List<Request> = [
    request("dna", 40, 40, ["a"], by: "Okafor"),
    request("c14", 60, 60, ["a"], rank: 2, by: "Lindqvist"),
  ]
  expect plan_for(holdings, requests, margin_percent: 25) == """
    CUTTING INSTRUCTIONS
    a: 200 mg before, 145 mg after, 100 mg reserved
      - cut 50 mg as sample y/1, with 5 mg of waste

    HANDOVER ORDERS
    Sample y/1, newly cut from a
      1. dna (Okafor) receives 50 mg and returns 10 mg

    REFUSALS
    c14 (Lindqvist)
      - sharing sample y/1 would take 60 mg more, but its specimen can spare 55 mg
      - a new cut would take 60 mg and 5 mg of waste, but specimen a can spare 55 mg
    """
}

test "a cut that has lost its margin says so" {
  holdings = museum([specimen("a", 70)])
  requests: List<Request> = [
    request("dna", 30, 30, ["a"], by: "Okafor"),
    request("diet", 35, 35, ["a"], rank: 9, by: "Moreau"),
  ]
  expect plan_for(holdings, requests, margin_percent: 10) == """
    CUTTING INSTRUCTIONS
    a: 170 mg before, 100 mg after, 100 mg reserved
      - cut 65 mg as sample y/1, with 5 mg of waste, margin trimmed from 7 mg to 0 mg

    HANDOVER ORDERS
    Sample y/1, newly cut from a
      1. dna (Okafor) receives 65 mg and passes on 35 mg
      2. diet (Moreau) receives 35 mg and uses it up

    REFUSALS
    None.
    """
}

test "a cut with its whole margin isn't marked, even if its specimen ends at its reserve" {
  holdings = museum([specimen("a", 95), specimen("b", 27)])
  requests: List<Request> = [
    request("dna", 30, 30, ["a"], spoiled_by: ["x-ray"], by: "Okafor"),
    request("scan", 50, 0, ["a"], applies: ["x-ray"], rank: 2, by: "Tanaka"),
    request("diet", 20, 20, ["b"], rank: 3, by: "Moreau"),
  ]
  expect plan_for(holdings, requests, margin_percent: 10) == """
    CUTTING INSTRUCTIONS
    a: 195 mg before, 100 mg after, 100 mg reserved
      - cut 33 mg as sample y/1, with 5 mg of waste
      - cut 52 mg as sample y/2, with 5 mg of waste, margin trimmed from 5 mg to 2 mg
    b: 127 mg before, 100 mg after, 100 mg reserved
      - cut 22 mg as sample y/3, with 5 mg of waste

    HANDOVER ORDERS
    Sample y/1, newly cut from a
      1. dna (Okafor) receives 33 mg and returns 3 mg
    Sample y/2, newly cut from a
      1. scan (Tanaka) receives 52 mg, applies x-ray, and returns 52 mg
    Sample y/3, newly cut from b
      1. diet (Moreau) receives 22 mg and returns 2 mg

    REFUSALS
    None.
    """
}

// A cut's margin is what it weighs beyond the same cut in a round without one.
test "a cut is marked as trimmed exactly when it has less than its whole margin" (seed: u64) {
  for (holdings, round) in drawn_rounds(:with_margin, 10, seed) {
    plan = Plan(holdings, round)
    printed = describe(plan)
    lines = printed.lines().filter(line => line.starts_with("  - cut "))
    bare = Plan(holdings, spring(round.requests)).cutting.flat_map(instruction => instruction.cuts)
    expect lines.size == bare.size
    for at, cut in plan.cutting.flat_map(instruction => instruction.cuts) {
      got_mg = cut.mass_mg - bare[at].mass_mg
      whole_mg = (bare[at].mass_mg * round.margin_percent).ceil_div(100)
      mark = if got_mg < whole_mg {
        ", margin trimmed from {whole_mg} mg to {got_mg} mg"
      } else {
        ""
      }

      expect lines[at].ends_with("of waste{mark}")
    }
  }
}
