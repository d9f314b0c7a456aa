// These tests run the real main on a simulated machine.
import server/scenarios { CommandResult, run_command, write_file }
import ./sampling/collection { Name, Piece, Specimen }
import ./sampling/fixtures { museum, piece, request, specimen }
import ./sampling/round { Request }

// The files c and r start as these.
const holdings = `
  {"treatments":["glue"],"leftovers":[],"specimens":[
    {"id":"bone","remaining_mg":120,"reserve_mg":100,"cut_waste_mg":5,"treatments":[]}]}
  `

const requests = `
  {"name":"spring","requests":[
    {"id":"dna","researcher":"Ada","rank":1,"accepts":["bone"],
     "needs_mg":10,"consumes_mg":8,"applies":[],"spoiled_by":["glue"]}]}
  `

fn with_tool(scene: fn()) {
  scenarios.run(main, autostart: false, files: [("c", holdings), ("r", requests)], scene)
}

fn write_records(collection: Collection, round: Round) {
  write_file("c", json.encode(collection))
  write_file("r", json.encode(round))
}

// `expected` may be laid out in any way, but can't have a space in a string.
fn prints_json(expected: Str) -> CommandResult {
  compact = expected.words().list().join("")
  CommandResult { stdout: "{json.pretty(compact)}\n" }
}

// Runs the command with one part of its input replaced, and returns its complaint.
fn complaint(part: Str, replacement: Str) -> Text {
  write_file("c", holdings.replace(part, replacement))
  write_file("r", requests.replace(part, replacement))
  outcome = run_command("c r")
  expect outcome.exit_code == 1 and outcome.stdout == ""
  outcome.stderr.trim_prefix("sampling: ").trim_end()
}

test "the plan is printed as JSON" with scenarios {
  with_tool(() => {
    expect run_command("c r --print json") == prints_json(`
      {"cutting": [
         {"specimen": "bone", "before_mg": 120, "after_mg": 105, "reserve_mg": 100, "cuts": [
           {"sample": "spring/1", "mass_mg": 10, "waste_mg": 5,
            "margin_mg": 0, "full_margin_mg": 0}]}],
       "handovers": [
         {"sample": "spring/1", "specimen": "bone", "origin": "new_cut", "steps": [
           {"request": "dna", "researcher": "Ada",
            "receives_mg": 10, "passes_on_mg": 2, "applies": []}]}],
       "series": [],
       "refusals": []}
      `)
  })
}

test "a refusal isn't an error" with scenarios {
  with_tool(() => {
    write_file("c", holdings.replace("120", "114"))
    expect run_command("c r --print json") == prints_json(`
      {"cutting": [],
       "handovers": [],
       "series": [],
       "refusals": [
         {"request": "dna", "researcher": "Ada", "reasons": [
           {"kind": "cut_breaks_reserve", "source": "bone",
            "needs_mg": 10, "waste_mg": 5, "available_mg": 14}]}]}
      `)
  })
}

test "the collection after one round is the input of the next" with scenarios {
  with_tool(() => {
    expected = `
      {"treatments": ["glue"],
       "specimens": [
         {"id": "bone", "remaining_mg": 105, "reserve_mg": 100, "cut_waste_mg": 5,
          "treatments": []}],
       "leftovers": [{"id": "spring/1", "specimen": "bone", "mass_mg": 2, "treatments": []}],
       "past_rounds": ["spring"]}
      `
    after = run_command("c r --print after")
    expect after == prints_json(expected)

    write_file("c", after.stdout)
    write_file("r", `{"name":"autumn","requests":[]}`)
    expect run_command("c r --print after")
      == prints_json(expected.replace(`["spring"]`, `["spring", "autumn"]`))
  })
}

test "a leftover's record gains its studies' treatments, but not its specimen's" with scenarios {
  with_tool(() => {
    specimens: List<Specimen> = [specimen("femur", -10), specimen("skull", 400, ["glue"])]
    leftovers: List<Piece> = [
      piece("old/1", "femur", 50, ["x-ray"]),
      piece("old/2", "femur", 9),
      piece("old/3", "skull", 80),
    ]
    dna = request("dna", 10, 1, ["skull", "femur"], spoiled_by: ["glue", "x-ray"], by: "Okafor")
    mount = request("mount", 20, 0, ["femur"], applies: ["stain", "glue"], rank: 2, by: "Silva")
    core = request("core", 30, 5, ["skull"], applies: ["x-ray"], rank: 3, by: "Tanaka")
    write_records(museum(specimens, leftovers), Round { name: "y", requests: [dna, mount, core] })
    expect run_command("c r").stdout == """
      CUTTING INSTRUCTIONS
      None.

      HANDOVER ORDERS
      Sample old/1, left over from femur
        1. mount (Silva) receives 50 mg, applies stain and glue, and returns 50 mg
      Sample old/3, left over from skull
        1. core (Tanaka) receives 80 mg, applies x-ray, and returns 75 mg

      REFUSALS
      dna (Okafor)
        - leftover old/3 is spoiled for this study by glue
        - specimen skull is spoiled for this study by glue
        - leftover old/1 is spoiled for this study by x-ray
        - leftover old/2 weighs 9 mg, but 10 mg is needed
        - a new cut would take 10 mg and 5 mg of waste, but specimen femur can spare 0 mg

      """
    expect run_command("c r --print after") == prints_json(`
      {"treatments": ["x-ray", "stain", "glue"],
       "specimens": [
         {"id": "femur", "remaining_mg": 90, "reserve_mg": 100, "cut_waste_mg": 5,
          "treatments": []},
         {"id": "skull", "remaining_mg": 500, "reserve_mg": 100, "cut_waste_mg": 5,
          "treatments": ["glue"]}],
       "leftovers": [
         {"id": "old/1", "specimen": "femur", "mass_mg": 50,
          "treatments": ["x-ray", "stain", "glue"]},
         {"id": "old/2", "specimen": "femur", "mass_mg": 9, "treatments": []},
         {"id": "old/3", "specimen": "skull", "mass_mg": 75, "treatments": ["x-ray"]}],
       "past_rounds": ["y"]}
      `)
  })
}

test "past rounds are compared exactly, and are kept as they were" with scenarios {
  with_tool(() => {
    past = `"leftovers":[],"past_rounds":["Spring","2026","Spring"]`
    write_file("c", holdings.replace(`"leftovers":[]`, past))
    write_file("r", `{"name":"spring","requests":[]}`)
    expect run_command("c r --print after") == prints_json(`
      {"treatments": ["glue"],
       "specimens": [
         {"id": "bone", "remaining_mg": 120, "reserve_mg": 100, "cut_waste_mg": 5,
          "treatments": []}],
       "leftovers": [],
       "past_rounds": ["Spring", "2026", "Spring", "spring"]}
      `)
  })
}

test "numbers have to be whole, and in range" with scenarios {
  with_tool(() => {
    mass = `c: "specimens[0].remaining_mg"`
    expect complaint("120", "120.5") == "{mass}: must be a whole number"
    expect complaint("120", "-1") == "{mass}: must be at least 0"
    expect complaint("120", "99999999999999999999") == "{mass}: is out of range"
    expect complaint(":8,", ":11,") == `r: "requests[0]": consumes_mg can't be more than needs_mg`
    expect complaint(":10,", ":0,") == `r: "requests[0]": needs_mg must be at least 1`
    expect complaint(":1,", ":0,") == `r: "requests[0].rank": must be at least 1`
  })
}

test "a slip in a record can't silently drop a protection" with scenarios {
  with_tool(() => {
    expect complaint("spoiled_by", "spoilt_by").contains("spoilt_by isn't allowed here")
    expect complaint(`,"spoiled_by":["glue"]`, "") == `r: "requests[0].spoiled_by": is needed`
    expect complaint(":100", `:100,"reserve_mg":0`) == `c: "specimens[0].reserve_mg": appears twice`
    expect complaint(`by":["glue"]`, `by":["Glue"]`) == "dna names an undeclared treatment, Glue"
  })
}

test "a request has to accept a known specimen" with scenarios {
  with_tool(() => {
    expect complaint(`["bone"]`, "[]") == `r: "requests[0]": accepts must name a specimen`
    expect complaint(`["bone"]`, `["leaf"]`) == "dna names an unknown specimen, leaf"
  })
}

test "a round whose labels are taken is told just that" with scenarios {
  with_tool(() => {
    leftover = `"leftovers":[{"id":"spring/late/1","specimen":"bone","mass_mg":2,"treatments":[]}]`
    expect complaint(`"leftovers":[]`, leftover)
      == "leftover spring/late/1 begins as this round's labels would, so rename the round"
  })
}

test "a past round is reported before a request's mistake, and that before a taken label"
    with scenarios {
  with_tool(() => {
    taken = museum([specimen("bone", 50)], [piece("y/1", "bone", 5)])
    misspelled = Round { name: "y", requests: [request("dna", 10, 10, ["bnoe"])] }
    write_records(Collection { ..taken, past_rounds: ["y"] }, misspelled)
    expect run_command("c r") == CommandResult {
      exit_code: 1,
      stderr: "sampling: a round named y has already been carried out\n",
    }

    write_records(taken, misspelled)
    expect run_command("c r")
      == CommandResult { exit_code: 1, stderr: "sampling: dna names an unknown specimen, bnoe\n" }
  })
}

test "a missing file or operand exits with 2" with scenarios {
  with_tool(() => {
    expect run_command("c x")
      == CommandResult { exit_code: 2, stderr: "sampling: \"x\": no such file or folder\n" }
    expect run_command("c").exit_code == 2
  })
}

const demo_collection: [u8] = embed "../demo/collection.json"
const demo_round: [u8] = embed "../demo/round.json"
const demo_plan: [u8] = embed "../demo/plan.txt"
const demo_next_round: [u8] = embed "../demo/next_round.json"
const demo_next_plan: [u8] = embed "../demo/next_plan.txt"

test "the demo prints its plan, and its next round starts from what that leaves" with scenarios {
  with_tool(() => {
    write_file("c", demo_collection)
    write_file("r", demo_round)
    expect run_command("c r") == CommandResult { stdout: demo_plan.utf8_lossy() }

    write_file("c", run_command("c r --print after").stdout)
    write_file("r", demo_next_round)
    expect run_command("c r") == CommandResult { stdout: demo_next_plan.utf8_lossy() }
  })
}

test "an empty round has an empty plan" with scenarios {
  with_tool(() => {
    write_file("r", `{"name":"autumn","requests":[]}`)
    expect run_command("c r").stdout
      == "CUTTING INSTRUCTIONS\nNone.\n\nHANDOVER ORDERS\nNone.\n\nREFUSALS\nNone.\n"
  })
}

test "a glued bone isn't cut because its glue is spelled with a capital" with scenarios {
  with_tool(() => {
    glued = museum([specimen("bone", 20, ["Glue"])])
    write_file("c", json.encode(Collection { ..glued, treatments: ["glue", "x-ray", "Glue"] }))
    expect run_command(each("c r", "c r --print json", "c r --print after")) == CommandResult {
      exit_code: 1,
      stderr: "sampling: the treatments glue and Glue differ only in letter case "
        + "or in how an accent is encoded\n",
    }
  })
}

test "a round that used up its cut can't be carried out again" with scenarios {
  with_tool(() => {
    write_file("c", holdings.replace("120", "200"))
    write_file("r", requests.replace(":8,", ":10,"))
    write_file("c", run_command("c r --print after").stdout)
    expect run_command(each("c r", "c r --print json", "c r --print after")) == CommandResult {
      exit_code: 1,
      stderr: "sampling: a round named spring has already been carried out\n",
    }
  })
}

test "count is from 1 to the number of different specimens that are accepted" with scenarios {
  with_tool(() => {
    field = `r: "requests[0].count"`
    range = `r: "requests[0]": count must be from 1 to the number of different specimens in accepts`
    expect complaint(`["bone"]`, `["bone"],"count":` + each("0", "-1", "2")) == range
    expect complaint(`["bone"]`, `["bone","leaf","bone"],"count":3`) == range
    expect complaint(`["bone"]`, `["bone"],"count":1.5`) == "{field}: must be a whole number"
    expect complaint(`["bone"]`, `["bone"],"count":` + each("null", `"1"`)).starts_with(field)
  })
}

test "at_least is from 1 to count" with scenarios {
  with_tool(() => {
    field = `r: "requests[0].at_least"`
    range = `r: "requests[0]": at_least must be from 1 to count`
    both = `["bone","leaf"],"at_least":`
    expect complaint(`["bone"]`, both + each("0", "-1", "2", `3,"count":2`)) == range
    expect complaint(`["bone"]`, both + "1.5") == "{field}: must be a whole number"
    expect complaint(`["bone"]`, both + each("null", `"1"`)).starts_with(field)
  })
}

test "a count of 1 is the same as none" with scenarios {
  with_tool(() => {
    plain = run_command("c r")
    write_file("r", requests.replace(`["bone"]`, `["bone"],"count":1,"at_least":1`))
    expect run_command("c r") == plain
  })
}

test "the JSON plan has the series that are granted, and the reason for a withdrawal"
    with scenarios {
  with_tool(() => {
    kinship = request("kinship", 30, 30, ["b", "c", "d"], rank: 2, count: 2, by: "Okafor")
    diet = request("diet", 30, 30, ["a", "b", "d"], count: 3, by: "Moreau")
    round = Round { name: "y", requests: [kinship, diet] }
    write_records(
      museum([specimen("a", 35), specimen("b", 35), specimen("c", 35), specimen("d", 0)]),
      round,
    )
    expect run_command("c r --print json") == prints_json(`
      {"cutting": [
         {"specimen": "b", "before_mg": 135, "after_mg": 100, "reserve_mg": 100, "cuts": [
           {"sample": "y/1", "mass_mg": 30, "waste_mg": 5, "margin_mg": 0, "full_margin_mg": 0}]},
         {"specimen": "c", "before_mg": 135, "after_mg": 100, "reserve_mg": 100, "cuts": [
           {"sample": "y/2", "mass_mg": 30, "waste_mg": 5, "margin_mg": 0, "full_margin_mg": 0}]}],
       "handovers": [
         {"sample": "y/1", "specimen": "b", "origin": "new_cut", "steps": [
           {"request": "kinship", "researcher": "Okafor",
            "receives_mg": 30, "passes_on_mg": 0, "applies": []}]},
         {"sample": "y/2", "specimen": "c", "origin": "new_cut", "steps": [
           {"request": "kinship", "researcher": "Okafor",
            "receives_mg": 30, "passes_on_mg": 0, "applies": []}]}],
       "series": [
         {"request": "kinship", "researcher": "Okafor", "count": 2,
          "specimens": ["b", "c"], "reasons": []}],
       "refusals": [
         {"request": "diet", "researcher": "Moreau", "reasons": [
           {"kind": "too_few_specimens", "at_least": 3, "specimens": ["a", "b"]},
           {"kind": "cut_breaks_reserve", "source": "d",
            "needs_mg": 30, "waste_mg": 5, "available_mg": 0}]}]}
      `)
  })
}

test "the JSON plan gives a short series every kind of reason" with scenarios {
  with_tool(() => {
    collection = museum(
      [specimen("a", 37), specimen("b", 50, ["glue"]), specimen("c", 15)],
      [piece("old/1", "a", 50, ["glue"]), piece("old/2", "a", 9), piece("old/3", "a", 10)],
    )
    either: List<Name> = ["x-ray", "glue"]
    diet = request("diet", 10, 10, ["a", "b", "c"], rank: 4, count: 3, at_least: 1, by: "Moreau")
    ranked: List<Request> = [
      request("scan", 10, 0, ["a"], applies: ["x-ray"], spoiled_by: ["glue"], by: "Tanaka"),
      request("ct", 12, 0, ["a"], applies: ["x-ray"], spoiled_by: ["glue"], rank: 2, by: "Silva"),
      request("dna", 10, 6, ["a"], spoiled_by: either, rank: 3, by: "Okafor"),
      Request { ..diet, spoiled_by: either },
    ]
    write_records(collection, Round { name: "y", requests: ranked, margin_percent: 10 })
    expect run_command("c r --print json") == prints_json(`
      {"cutting": [
         {"specimen": "a", "before_mg": 137, "after_mg": 102, "reserve_mg": 100, "cuts": [
           {"sample": "y/1", "mass_mg": 14, "waste_mg": 5, "margin_mg": 2, "full_margin_mg": 2},
           {"sample": "y/2", "mass_mg": 11, "waste_mg": 5, "margin_mg": 1, "full_margin_mg": 1}]},
         {"specimen": "c", "before_mg": 115, "after_mg": 100, "reserve_mg": 100, "cuts": [
           {"sample": "y/3", "mass_mg": 10, "waste_mg": 5, "margin_mg": 0, "full_margin_mg": 1}]}],
       "handovers": [
         {"sample": "old/3", "specimen": "a", "origin": "leftover", "steps": [
           {"request": "scan", "researcher": "Tanaka",
            "receives_mg": 10, "passes_on_mg": 10, "applies": ["x-ray"]}]},
         {"sample": "y/1", "specimen": "a", "origin": "new_cut", "steps": [
           {"request": "ct", "researcher": "Silva",
            "receives_mg": 14, "passes_on_mg": 14, "applies": ["x-ray"]}]},
         {"sample": "y/2", "specimen": "a", "origin": "new_cut", "steps": [
           {"request": "dna", "researcher": "Okafor",
            "receives_mg": 11, "passes_on_mg": 5, "applies": []}]},
         {"sample": "y/3", "specimen": "c", "origin": "new_cut", "steps": [
           {"request": "diet", "researcher": "Moreau",
            "receives_mg": 10, "passes_on_mg": 0, "applies": []}]}],
       "series": [
         {"request": "diet", "researcher": "Moreau", "count": 3, "specimens": ["c"], "reasons": [
           {"kind": "leftover_spoiled", "source": "old/1", "treatment": "glue"},
           {"kind": "leftover_too_light", "source": "old/2", "needs_mg": 10, "available_mg": 9},
           {"kind": "leftover_promised", "source": "old/3"},
           {"kind": "incompatible_studies", "source": "y/1"},
           {"kind": "sharing_breaks_reserve", "source": "y/2", "needs_mg": 6, "available_mg": 5},
           {"kind": "cut_breaks_reserve", "source": "a",
            "needs_mg": 10, "waste_mg": 5, "available_mg": 5},
           {"kind": "specimen_spoiled", "source": "b", "treatment": "glue"}]}],
       "refusals": []}
      `)
  })
}

fn with_margin(percent: Str) -> Text { `"spring","margin_percent":` + percent }

test "margin_percent is a whole number from 0 to 100" with scenarios {
  with_tool(() => {
    field = `r: "margin_percent"`
    expect complaint(`"spring"`, with_margin(each("-1", "101"))) == "{field}: must be 0 to 100"
    expect complaint(`"spring"`, with_margin("2.5")) == "{field}: must be a whole number"
    expect complaint(`"spring"`, with_margin(each("null", `"10"`, "true", "[]"))).starts_with(field)
  })
}

test "a margin of 0 is the same as none" with scenarios {
  with_tool(() => {
    command = each("c r", "c r --print json", "c r --print after")
    plain = run_command(command)
    write_file("r", requests.replace(`"spring"`, with_margin("0")))
    expect run_command(command) == plain
  })
}

test "the JSON plan shows the heavier cut" with scenarios {
  with_tool(() => {
    dna = request("dna", 30, 30, ["a"], by: "Okafor")
    write_records(museum([specimen("a", 300)]), Round {
      name: "y",
      requests: [dna],
      margin_percent: 100,
    })

    expect run_command("c r --print json") == prints_json(`
      {"cutting": [
         {"specimen": "a", "before_mg": 400, "after_mg": 335, "reserve_mg": 100, "cuts": [
           {"sample": "y/1", "mass_mg": 60, "waste_mg": 5,
            "margin_mg": 30, "full_margin_mg": 30}]}],
       "handovers": [
         {"sample": "y/1", "specimen": "a", "origin": "new_cut", "steps": [
           {"request": "dna", "researcher": "Okafor",
            "receives_mg": 60, "passes_on_mg": 30, "applies": []}]}],
       "series": [],
       "refusals": []}
      `)
  })
}

test "the JSON plan gives the margin that a cut got, and the one that was called for"
    with scenarios {
  with_tool(() => {
    dna = request("dna", 30, 30, ["a"], by: "Okafor")
    write_records(museum([specimen("a", 36)]), Round {
      name: "y",
      requests: [dna],
      margin_percent: 25,
    })

    expect run_command("c r --print json") == prints_json(`
      {"cutting": [
         {"specimen": "a", "before_mg": 136, "after_mg": 100, "reserve_mg": 100, "cuts": [
           {"sample": "y/1", "mass_mg": 31, "waste_mg": 5, "margin_mg": 1, "full_margin_mg": 8}]}],
       "handovers": [
         {"sample": "y/1", "specimen": "a", "origin": "new_cut", "steps": [
           {"request": "dna", "researcher": "Okafor",
            "receives_mg": 31, "passes_on_mg": 1, "applies": []}]}],
       "series": [],
       "refusals": []}
      `)
  })
}

test "margins come back as leftovers, and the percentage isn't kept" with scenarios {
  with_tool(() => {
    ct = request("ct", 50, 0, ["a"], applies: ["x-ray"])
    dna = request("dna", 30, 30, ["a"], spoiled_by: ["x-ray"], rank: 2)
    write_records(museum([specimen("a", 300)]), Round {
      name: "y",
      requests: [ct, dna],
      margin_percent: 20,
    })

    expect run_command("c r --print after") == prints_json(`
      {"treatments": ["x-ray", "stain", "glue"],
       "specimens": [
         {"id": "a", "remaining_mg": 294, "reserve_mg": 100, "cut_waste_mg": 5, "treatments": []}],
       "leftovers": [
         {"id": "y/1", "specimen": "a", "mass_mg": 60, "treatments": ["x-ray"]},
         {"id": "y/2", "specimen": "a", "mass_mg": 6, "treatments": []}],
       "past_rounds": ["y"]}
      `)
  })
}
