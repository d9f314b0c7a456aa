import ./fixtures { museum, piece, specimen }

test "a sound collection is indexed by id, even if a specimen is below its reserve" {
  catalog = Catalog(museum([specimen("bone", 9), specimen("leaf", -9)], [piece("chip", "bone", 1)]))
  expect catalog.specimens.get("leaf") == specimen("leaf", -9)
}

test "ids can't be repeated" {
  bone = specimen("bone", 9)
  chip = piece("chip", "bone", 1)
  expect Catalog(museum([bone, bone])) fails :repeated_id("bone")
  expect Catalog(museum([bone], [chip, chip])) fails :repeated_id("chip")
}

test "a leftover comes from a known specimen" {
  expect Catalog(museum([], [piece("chip", "bone", 1)])) fails :unknown_specimen("chip", "bone")
}

test "a misspelled treatment is a mistake" {
  expect Catalog(museum([specimen("bone", 9, ["X-ray"])])) fails :unknown_treatment("bone", "X-ray")
  expect Catalog(
    museum([specimen("bone", 9)], [piece("chip", "bone", 1, ["xray"])])
  ) fails :unknown_treatment("chip", "xray")
}

test "a name can't be blank, padded or able to forge a line of a report" {
  expect not is_name(each("", " ", "bone ", " bone", "bone\nleaf"))
  expect is_name(each("NHM 1887.4/b", "Zoë Müller"))
}

test "a space that isn't ASCII is padding too" {
  expect not is_name(each("\u{a0}", "glue\u{a0}", "\u{3000}glue"))
  expect is_name("gold\u{a0}coat")
}

test "a character that can't be seen is padding too" {
  expect not is_name(each("\u{200b}", "glue\u{200b}", "\u{feff}glue", "glue\u{ad}", "\u{3164}"))
}
