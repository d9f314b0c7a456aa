// What the museum holds: its specimens, and the pieces that are left from earlier sampling.
import json { Json }
import unicode

pub type Milligrams = Int where it >= 0

// An id, a treatment or a researcher. Names are compared exactly.
pub type Name = Text where is_name(it), "must be printable text, with no space at either end"

fn is_name(text: Str) -> Bool {
  not text.is_empty()
    and text == unicode.trim(text)
    and not text.chars.any(c => c.is_unsafe_to_print())
}

pub data Specimen {
  id: Name,
  remaining_mg: Milligrams,
  reserve_mg: Milligrams,
  cut_waste_mg: Milligrams,  // What each cut loses, on top of the piece itself.
  treatments: List<Name>,
}

// A part that has been cut from a specimen.
pub data Piece { id: Name, specimen: Name, mass_mg: Milligrams, treatments: List<Name> }

pub data Collection {
  // Every treatment has to be declared here, or a misspelled one would seem to spoil nothing.
  treatments: List<Name>,
  specimens: List<Specimen>,
  leftovers: List<Piece>,
}

pub Collection is Json

// A mistake in the curator's records. `record` is the id of the one that has it.
pub type Mistake =
  | repeated_id(record: Name)
  | unknown_specimen(record: Name, specimen: Name)
  | unknown_treatment(record: Name, treatment: Name)
  | round_name_reused(record: Name)

pub Mistake is Shown {
  fn text(self) -> Text {
    match self {
      :repeated_id(record) => "the id {record} is used twice"
      :unknown_specimen(record, specimen) => "{record} names an unknown specimen, {specimen}"
      :unknown_treatment(record, treatment) => "{record} names an undeclared treatment, {treatment}"
      :round_name_reused(record) => "leftover {record} is from an earlier round of the same name"
    }
  }
}

// The names that a collection declares, for checking the records that refer to them.
pub type Catalog { pub readonly specimens: Map<Name, Specimen>, treatments: Set<Name> }
  claim every id, specimen in @specimens { specimen.id == id }

pub spec fn Catalog.lists(self, specimen: Specimen) -> Bool {
  @specimens.get(specimen.id) == specimen
}

// Fails at the collection's first mistake.
pub fn Catalog.new(collection: Collection) -> Catalog {
  claim if succeeds {
    every specimen in collection.specimens { result.lists(specimen) }
  }

  var catalog = Catalog { specimens: Map(), treatments: Set.of(collection.treatments) }
  for at, specimen in collection.specimens {
    invariant every earlier in collection.specimens[..at] { catalog.lists(earlier) }

    if catalog.specimens.has(specimen.id) { fail Mistake.repeated_id(specimen.id) }
    catalog.check_treatments(specimen.id, specimen.treatments)
    catalog.specimens[specimen.id] = specimen
  }

  var leftover_ids = Set<Name>()
  for leftover in collection.leftovers {
    if not leftover_ids.add(leftover.id) { fail Mistake.repeated_id(leftover.id) }
    catalog.check_specimen(leftover.id, leftover.specimen)
    catalog.check_treatments(leftover.id, leftover.treatments)
  }

  catalog
}

pub fn Catalog.specimen(self, id: Name) -> read Specimen {
  @specimens.get(id) else panic("every record's specimens are checked before planning")
}

// A leftover is assumed to have had its specimen's treatments, as well as its own.
pub fn Catalog.with_all_treatments(self, leftover: Piece) -> Piece {
  claim result == Piece { ..leftover, treatments: result.treatments }
  claim every treatment: Name {
    result.treatments.has(treatment)
      == (leftover.treatments.has(treatment)
        or @specimen(leftover.specimen).treatments.has(treatment))
  }

  var treatments = List<Name>()
  for treatment in @specimen(leftover.specimen).treatments + leftover.treatments {
    treatments.push_unique(treatment)
  }

  Piece { ..leftover, treatments }
}

pub fn Catalog.check_specimen(self, record: Name, specimen: Name) {
  if not @specimens.has(specimen) { fail Mistake.unknown_specimen(record, specimen) }
}

pub fn Catalog.check_treatments(self, record: Name, treatments: [Name]) {
  for treatment in treatments {
    if not @treatments.has(treatment) { fail Mistake.unknown_treatment(record, treatment) }
  }
}
