// Explains a refusal, with a reason for each specimen and piece that the request would accept.
import json { Json }
import ./chain
import ./collection { Milligrams, Name, Piece }
import ./cuts { Cuts }
import ./need { Need }
import ./round { Request }
import ./sample { Sample }

pub type Reason =
  | specimen_spoiled(Spoilage)
  | cut_breaks_reserve(CutShortage)
  | sharing_breaks_reserve(Shortage)  // A planned cut would have to grow by too much.
  | incompatible_studies(Source)      // No order lets it share a planned cut, however heavy.
  | leftover_spoiled(Spoilage)
  | leftover_too_light(Shortage)
  | leftover_promised(Source)
  | too_few_specimens(TooFew)  // The first reason of a series that was withdrawn.

pub data TooFew { at_least: Int, specimens: List<Name> }

// In each of these, `source` is the id of the specimen or the piece.
pub data Source { source: Name }
pub data Spoilage { source: Name, treatment: Name }
pub data Shortage { source: Name, needs_mg: Milligrams, available_mg: Milligrams }

pub data CutShortage {
  source: Name,
  needs_mg: Milligrams,
  waste_mg: Milligrams,
  available_mg: Milligrams,
}

pub Reason is Json { tag = :member("kind") }

pub Reason is Shown {
  fn text(self) -> Text {
    match self {
      :specimen_spoiled(why) => "specimen {why.source} is spoiled for this study by {why.treatment}"
      :cut_breaks_reserve(why) =>
        "a new cut would take {why.needs_mg} mg and {why.waste_mg} mg of waste, "
          + "but specimen {why.source} can spare {why.available_mg} mg"
      :sharing_breaks_reserve(why) =>
        "sharing sample {why.source} would take {why.needs_mg} mg more, "
          + "but its specimen can spare {why.available_mg} mg"
      :incompatible_studies(why) =>
        "no order lets it share sample {why.source} with the studies that were granted it first"
      :leftover_spoiled(why) => "leftover {why.source} is spoiled for this study by {why.treatment}"
      :leftover_too_light(why) =>
        "leftover {why.source} weighs {why.available_mg} mg, but {why.needs_mg} mg is needed"
      :leftover_promised(why) =>
        "leftover {why.source} can't be shared with the studies that were granted it first"
      :too_few_specimens(why) => "at least {why.at_least} specimens are needed, "
        + "but only these could be had: {why.specimens.join(", ")}"
    }
  }
}

// Says why the request didn't get the specimens that it lacks. `cuts` are those that were planned
// by the end of its turn, so a reason never blames a cut for a worse rank.
pub fn explain(need: Need, leftovers: [Piece], cuts: Cuts) -> List<Reason> {
  refused = need.request
  accepted = Set.of(refused.accepts)
  by_specimen =
    leftovers.filter(piece => accepted.has(piece.specimen)).group_by(piece => piece.specimen)
  var reasons = List<Reason>()
  for id in accepted {
    if not need.lacks(id) { continue }
    if by_specimen.get(id) is some(pieces) {
      for leftover in pieces { reasons.push(against_leftover(refused, leftover)) }
    }

    specimen = cuts.catalog.specimen(id)
    if refused.spoiler_in(specimen.treatments) is some(treatment) {
      reasons.push(:specimen_spoiled(Spoilage { source: id, treatment }))
      continue
    }

    available_mg = cuts.spare_mg(id)
    for at in cuts.positions_of(id) {
      reasons.push(against_sharing(refused, cuts.samples[at], available_mg))
    }

    reasons.push(:cut_breaks_reserve(CutShortage {
      source: id,
      needs_mg: refused.needs_mg,
      waste_mg: specimen.cut_waste_mg,
      available_mg,
    }))
  }

  reasons
}

fn against_leftover(refused: Request, leftover: Piece) -> Reason {
  source = leftover.id
  if refused.spoiler_in(leftover.treatments) is some(treatment) {
    :leftover_spoiled(Spoilage { source, treatment })
  } else if leftover.mass_mg < refused.needs_mg {
    :leftover_too_light(Shortage {
      source,
      needs_mg: refused.needs_mg,
      available_mg: leftover.mass_mg,
    })
  } else {
    :leftover_promised(Source { source })
  }
}

// A shortage that's more than the largest mass is given as that.
fn against_sharing(refused: Request, cut: Sample, available_mg: Milligrams) -> Reason {
  source = cut.piece.id
  studies = cut.studies + [refused]
  ample_mg = studies.sum(study => i128(study.needs_mg))  // Enough for any order.
  order = chain.arrange(studies, ample_mg) else return :incompatible_studies(Source { source })

  needs_mg = Int(min(chain.mass_needed(order) - cut.piece.mass_mg, Int.max_value()))
  :sharing_breaks_reserve(Shortage { source, needs_mg, available_mg })
}
