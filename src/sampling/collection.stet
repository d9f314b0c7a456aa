// What the museum holds: its specimens, and the pieces that are left from earlier sampling.
import json { Json }
import unicode

pub type Milligrams = Int where it >= 0

// An id, a treatment or a researcher. Names are compared exactly.
pub type Name = Text
  where is_name(it), "must be printable text, with no space or invisible character at either end"

fn is_name(text: Str) -> Bool {
  not text.is_empty()
    and text == unicode.trim(text)
    and not text.chars.any(c => c.is_unsafe_to_print())
    and not is_invisible(unicode.first_graphemes(text, 1))
    and not is_invisible(text[unicode.grapheme_start(text, text.size - 1)..])
}

// This judges a whole grapheme, since some scripts end a letter with an invisible character.
fn is_invisible(grapheme: Str) -> Bool {
  grapheme.chars.all(c => c.is_space() or unicode.is_default_ignorable(c))
}

pub data Specimen {
  id: Name,
  remaining_mg: Milligrams,
  reserve_mg: Milligrams,
  cut_waste_mg: Milligrams,  // What each cut loses, on top of the piece itself.
  treatments: List<Name>,
}

// A part that has been cut from a specimen.
pub data Piece { id: Name, specimen: Name, mass_mg: Milligrams, treatments: List<Name> }

pub data Collection {
  // Every treatment has to be declared here, or a misspelled one would seem to spoil nothing.
  treatments: List<Name>,
  specimens: List<Specimen>,
  leftovers: List<Piece>,
  past_rounds: List<Name> = [],  // The names of the rounds that have been carried out.
}

pub Collection is Json

pub spec fn Collection.has_specimen(self, id: Name) -> Bool {
  any specimen in @specimens { specimen.id == id }
}

pub spec fn Collection.declares(self, treatments: [Name]) -> Bool {
  every treatment in treatments { @treatments.has(treatment) }
}

// No two of them differ only in letter case, or in how an accent is encoded.
spec fn are_spelled_one_way(treatments: [Name]) -> Bool {
  every a in treatments {
    every b in treatments { a == b or unicode.name_key(a) != unicode.name_key(b) }
  }
}

// No id is repeated, no treatment has two spellings, and every name refers to something.
pub spec fn Collection.is_sound(self) -> Bool {
  are_spelled_one_way(@treatments)
    and @specimens.all_distinct(specimen => specimen.id)
    and @leftovers.all_distinct(leftover => leftover.id)
    and (every specimen in @specimens { @declares(specimen.treatments) })
    and every leftover in @leftovers {
      @has_specimen(leftover.specimen) and @declares(leftover.treatments)
    }
}

// A mistake in the curator's records. `record` is the id of the one that has it.
pub type Mistake =
  | repeated_id(record: Name)
  | two_spellings(first: Name, second: Name)  // Of one declared treatment.
  | unknown_specimen(record: Name, specimen: Name)
  | unknown_treatment(record: Name, treatment: Name)
  | round_repeated(round: Name)
  | round_name_reused(record: Name)  // A leftover's id begins with the round's name and a slash.

pub Mistake is Shown {
  fn text(self) -> Text {
    match self {
      :repeated_id(record) => "the id {record} is used twice"
      :two_spellings(first, second) =>
        "the treatments {first} and {second} differ only in letter case "
          + "or in how an accent is encoded"
      :unknown_specimen(record, specimen) => "{record} names an unknown specimen, {specimen}"
      :unknown_treatment(record, treatment) => "{record} names an undeclared treatment, {treatment}"
      :round_repeated(round) => "a round named {round} has already been carried out"
      :round_name_reused(record) =>
        "leftover {record} begins as this round's labels would, so rename the round"
    }
  }
}

// The names that a collection declares, for checking the records that refer to them.
pub type Catalog { pub readonly specimens: Map<Name, Specimen>, treatments: Set<Name> }
  claim every id, specimen in @specimens { specimen.id == id }

pub spec fn Catalog.lists(self, specimen: Specimen) -> Bool {
  @specimens.get(specimen.id) == specimen
}

pub spec fn Catalog.declares(self, treatments: [Name]) -> Bool {
  every treatment in treatments { @treatments.has(treatment) }
}

// It has just the collection's names.
pub spec fn Catalog.is_for(self, collection: Collection) -> Bool {
  every name: Name {
    @specimens.has(name) == collection.has_specimen(name)
      and @treatments.has(name) == collection.treatments.has(name)
  }
}

// Fails at the collection's first mistake.
pub fn Catalog.new(collection: Collection) -> Catalog {
  claim succeeds == collection.is_sound()
  claim if succeeds { result.is_for(collection) }
  claim if succeeds {
    every specimen in collection.specimens { result.lists(specimen) }
  }

  check_spellings(collection.treatments)
  var catalog = Catalog { specimens: Map(), treatments: Set.of(collection.treatments) }
  for at, specimen in collection.specimens {
    invariant every earlier in collection.specimens[..at] { catalog.lists(earlier) }
    invariant collection.specimens[..at].all_distinct(earlier => earlier.id)
    invariant every earlier in collection.specimens[..at] {
      collection.declares(earlier.treatments)
    }

    invariant every id, _ in catalog.specimens {
      any earlier in collection.specimens[..at] { earlier.id == id }
    }

    if catalog.specimens.has(specimen.id) { fail Mistake.repeated_id(specimen.id) }
    catalog.check_treatments(specimen.id, specimen.treatments)
    catalog.specimens[specimen.id] = specimen
  }

  var leftover_ids = Set<Name>()
  for at, leftover in collection.leftovers {
    invariant collection.leftovers[..at].all_distinct(earlier => earlier.id)
    invariant every earlier in collection.leftovers[..at] {
      leftover_ids.has(earlier.id)
        and collection.has_specimen(earlier.specimen)
        and collection.declares(earlier.treatments)
    }

    invariant every id in leftover_ids {
      any earlier in collection.leftovers[..at] { earlier.id == id }
    }

    if not leftover_ids.add(leftover.id) { fail Mistake.repeated_id(leftover.id) }
    catalog.check_specimen(leftover.id, leftover.specimen)
    catalog.check_treatments(leftover.id, leftover.treatments)
  }

  catalog
}

// A piece that's had a treatment under one spelling would go to a study that the other spoils.
fn check_spellings(treatments: [Name]) {
  claim succeeds == are_spelled_one_way(treatments)

  var spellings = Map<Text, Name>()
  for at, treatment in treatments {
    invariant every earlier in treatments[..at] {
      spellings.get(unicode.name_key(earlier)) == earlier
    }

    invariant every key, name in spellings {
      treatments[..at].has(name) and key == unicode.name_key(name)
    }

    first = spellings.get_or_insert(unicode.name_key(treatment), treatment)
    if first != treatment { fail Mistake.two_spellings(first, treatment) }
  }
}

pub fn Catalog.specimen(self, id: Name) -> read Specimen {
  @specimens.get(id) else panic("every record's specimens are checked before planning")
}

// A leftover is assumed to have had its specimen's treatments, as well as its own.
pub fn Catalog.with_all_treatments(self, leftover: Piece) -> Piece {
  claim result == Piece { ..leftover, treatments: result.treatments }
  claim every treatment: Name {
    result.treatments.has(treatment)
      == (leftover.treatments.has(treatment)
        or @specimen(leftover.specimen).treatments.has(treatment))
  }

  var treatments = List<Name>()
  add_treatments(edit treatments, @specimen(leftover.specimen).treatments)
  add_treatments(edit treatments, leftover.treatments)
  Piece { ..leftover, treatments }
}

pub fn add_treatments(edit undergone: List<Name>, added: [Name]) {
  claim every name: Name {
    undergone.has(name) == ((old undergone).has(name) or added.has(name))
  }

  for treatment in added { undergone.push_unique(treatment) }
}

pub fn Catalog.check_specimen(self, record: Name, specimen: Name) {
  if not @specimens.has(specimen) { fail Mistake.unknown_specimen(record, specimen) }
}

pub fn Catalog.check_treatments(self, record: Name, treatments: [Name]) {
  claim succeeds == @declares(treatments)

  for treatment in treatments {
    if not @treatments.has(treatment) { fail Mistake.unknown_treatment(record, treatment) }
  }
}
