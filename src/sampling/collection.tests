import random
import ./fixtures { museum, piece, specimen }

test "a sound collection is indexed by id, even if a specimen is below its reserve" {
  catalog = Catalog(museum([specimen("bone", 9), specimen("leaf", -9)], [piece("chip", "bone", 1)]))
  expect catalog.specimens.get("leaf") == specimen("leaf", -9)
}

test "ids can't be repeated" {
  bone = specimen("bone", 9)
  chip = piece("chip", "bone", 1)
  expect Catalog(museum([bone, bone])) fails :repeated_id("bone")
  expect Catalog(museum([bone], [chip, chip])) fails :repeated_id("chip")
}

test "a leftover comes from a known specimen" {
  expect Catalog(museum([], [piece("chip", "bone", 1)])) fails :unknown_specimen("chip", "bone")
}

test "a misspelled treatment is a mistake" {
  expect Catalog(museum([specimen("bone", 9, ["X-ray"])])) fails :unknown_treatment("bone", "X-ray")
  expect Catalog(
    museum([specimen("bone", 9)], [piece("chip", "bone", 1, ["xray"])])
  ) fails :unknown_treatment("chip", "xray")
}

fn accepts_treatments(treatments: List<Name>) -> Bool {
  _ = Catalog(Collection { ..museum([]), treatments }) catch _ { return false }
  true
}

// Each row spells one treatment. Some rows only look like others.
const spellings: List<List<Name>> = [
  ["glue", "Glue", "GLUE"],
  ["glu\u{435}"],  // The last letter is Cyrillic.
  ["r\u{e9}sine", "re\u{301}sine", "R\u{c9}SINE", "RE\u{301}SINE"],
  ["resine"],
  ["Wei\u{df}leim", "WEISSLEIM"],
  ["nh\u{1ead}p", "nha\u{323}\u{302}p", "NHA\u{302}\u{323}P"],
  ["CO2", "co2"],
  ["CO\u{2082}"],
]

test "treatments are accepted just if each is spelled one way" (seed: u64) {
  var rng = random.new(seed), declared = List<Name>()
  for _ in 0..8 {
    row = spellings[rng.below(spellings.size)]
    declared.push(row[rng.below(row.size)])
    expect accepts_treatments(declared)
      == spellings.all(ways => ways.count(way => declared.has(way)) <= 1)
  }
}

test "no letter's case or encoding makes a second treatment" {
  for letter in characters_with("Alphabetic") {
    if letter == '\u{131}' { continue }  // Turkish's dotless i is another letter than i and I.
    name: Name = "1{letter}2"
    for other in [unicode.upper(name), unicode.lower(name), unicode.nfd(name)] {
      expect other == name or not accepts_treatments([name, other])
    }
  }
}

test "a name can't be blank, padded or able to forge a line of a report" {
  expect not is_name(each("", " ", "bone ", " bone", "bone\nleaf"))
  expect is_name(each("NHM 1887.4/b", "Zoë Müller"))
}

test "a space that isn't ASCII is padding too" {
  expect not is_name(each("\u{a0}", "glue\u{a0}", "\u{3000}glue"))
  expect is_name("gold\u{a0}coat")
}

test "a character that can't be seen is padding too" {
  expect not is_name(each("\u{200b}", "glue\u{200b}", "\u{feff}glue", "glue\u{ad}", "\u{3164}"))
}

fn characters_with(property: Str) -> List<Char> {
  bounds = unicode.property_ranges(property) else panic("no such property")
  var characters = List<Char>()
  for range in bounds.chunks(2) {
    for code in range[0]..=range[1] { characters.push(Char.of(u32(code)) else continue) }
  }

  characters
}

test "nothing invisible begins or ends a name, unless it's part of the last letter" {
  for unseen in characters_with(each("White_Space", "Default_Ignorable_Code_Point")) {
    expect not is_name("{unseen}") and not is_name("{unseen}glue")
    expect is_name("glue{unseen}") == (unicode.grapheme_count("e{unseen}") == 1)
  }
}

test "names that are spelled with invisible characters are accepted" {
  // A variant of a kanji, a Malayalam letter that ends in a joiner, and a Persian half space.
  expect is_name(each("辻\u{e0100}", "രാജന്\u{200d}", "علی\u{200c}رضا"))
}

// A cut would panic otherwise.
test "whatever a round may be named, its labels are names too" (text: Text) {
  expect not is_name(text) or is_name("{text}/1")
}
