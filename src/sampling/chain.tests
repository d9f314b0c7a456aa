import ./fixtures { ids_of, request }
import ./generators
import ./model

fn order_of(studies: [Request], mass_mg: WideMilligrams = 99) -> Text? {
  ids_of(try arrange(studies, mass_mg))
}

test "a harmless test goes before a destructive one" {
  expect order_of([request("dna", 50, 1), request("photo", 1, 0)]) == "photo dna"
}

test "a study goes before the treatment that would spoil it" {
  scan = request("scan", 9, 0, applies: ["x-ray"])
  expect order_of([scan, request("glow", 1, 0, spoiled_by: ["x-ray"])]) == "glow scan"
}

test "a study isn't spoiled by its own treatment, but two such can't share" {
  dye = request("dye", 5, 1, applies: ["stain"], spoiled_by: ["stain"])
  expect order_of([dye]) == "dye"
  expect order_of([dye, Request { ..dye, id: "tint" }]) is none
}

test "a harmless test can't share with a destructive one that it would spoil" {
  scan = request("scan", 9, 0, applies: ["x-ray"])
  expect order_of([scan, request("dna", 5, 5, spoiled_by: ["x-ray"])]) is none
}

test "the study that hands back more goes first, so a lighter piece will do" {
  studies = [request("burn", 10, 10), request("drill", 12, 2)]
  expect order_of(studies, 12) == "drill burn"
  expect order_of(studies, 11) is none
}

test "equal studies keep their order" {
  expect order_of([request("a", 2, 2), request("b", 2, 2), request("c", 2, 2)]) == "a b c"
}

test "the largest masses don't overflow" {
  most = Int.max_value()
  expect order_of([request("a", most, most), request("b", most, most)], most) is none
  expect order_of([request("a", most, most), request("b", most, 0)], most) == "b a"
}

test "an order is found whenever there is one, and no other needs less" (
  drawn: List<generators.DrawnStudy>,
) {
  studies = List.filled_by(min(drawn.size, 5), at => generators.study_of(drawn[at], at))
  for mass_mg in 0..=36 {
    found = arrange(studies, mass_mg)
    expect (found is not none) == model.any_order_works(studies, mass_mg)
    expect (found is not none) == has_order(studies, mass_mg)
    order = found else continue
    expect order.sorted_by(study => study.id) == studies
    needed_mg = Int(mass_needed(order))
    expect needed_mg <= mass_mg and model.works(order, needed_mg)
    expect studies.is_empty() or not model.any_order_works(studies, needed_mg - 1)
  }
}

test "a jam clears without a study exactly when the others could share the piece" (
  drawn: List<generators.DrawnStudy>,
) {
  studies = List.filled_by(min(drawn.size, 6), at => generators.study_of(drawn[at], at))
  for mass_mg in 0..=36 {
    jam = Jam(studies, mass_mg)
    for at in 0..studies.size {
      expect jam.clears_without(at)
        == model.any_order_works(studies[..at] + studies[at + 1..], mass_mg)
    }
  }
}
