import ./fixtures { museum, piece, specimen }

test "a sound collection is indexed by id, even if a specimen is below its reserve" {
  catalog = Catalog(museum([specimen("bone", 9), specimen("leaf", -9)], [piece("chip", "bone", 1)]))
  expect catalog.specimens.get("leaf") == specimen("leaf", -9)
}

test "ids can't be repeated" {
  bone = specimen("bone", 9)
  chip = piece("chip", "bone", 1)
  expect Catalog(museum([bone, bone])) fails :repeated_id("bone")
  expect Catalog(museum([bone], [chip, chip])) fails :repeated_id("chip")
}

test "a leftover comes from a known specimen" {
  expect Catalog(museum([], [piece("chip", "bone", 1)])) fails :unknown_specimen("chip", "bone")
}

test "a misspelled treatment is a mistake" {
  expect Catalog(museum([specimen("bone", 9, ["X-ray"])])) fails :unknown_treatment("bone", "X-ray")
  expect Catalog(
    museum([specimen("bone", 9)], [piece("chip", "bone", 1, ["xray"])])
  ) fails :unknown_treatment("chip", "xray")
}

test "a name can't be blank, padded or able to forge a line of a report" {
  expect not is_name(each("", " ", "bone ", " bone", "bone\nleaf"))
  expect is_name(each("NHM 1887.4/b", "Zoë Müller"))
}

test "a space that isn't ASCII is padding too" {
  expect not is_name(each("\u{a0}", "glue\u{a0}", "\u{3000}glue"))
  expect is_name("gold\u{a0}coat")
}

test "a character that can't be seen is padding too" {
  expect not is_name(each("\u{200b}", "glue\u{200b}", "\u{feff}glue", "glue\u{ad}", "\u{3164}"))
}

fn characters_with(property: Str) -> List<Char> {
  bounds = unicode.property_ranges(property) else panic("no such property")
  var characters = List<Char>()
  for range in bounds.chunks(2) {
    for code in range[0]..=range[1] { characters.push(Char.of(u32(code)) else continue) }
  }

  characters
}

test "nothing invisible begins or ends a name, unless it's part of the last letter" {
  for unseen in characters_with(each("White_Space", "Default_Ignorable_Code_Point")) {
    expect not is_name("{unseen}") and not is_name("{unseen}glue")
    expect is_name("glue{unseen}") == (unicode.grapheme_count("e{unseen}") == 1)
  }
}

test "names that are spelled with invisible characters are accepted" {
  // A variant of a kanji, a Malayalam letter that ends in a joiner, and a Persian half space.
  expect is_name(each("辻\u{e0100}", "രാജന്\u{200d}", "علی\u{200c}رضا"))
}

// A cut would panic otherwise.
test "whatever a round may be named, its labels are names too" (text: Text) {
  expect not is_name(text) or is_name("{text}/1")
}
