// Remembers why studies couldn't be moved, so that each request doesn't find it out again. This
// only saves time, and never changes which move is made.
import ./collection { Name }
import ./need { need_after_leaving }
import ./round { Request }
import ./sample { Sample }

// A leftover only gets fuller until a move frees it, so no opening has to turn a study down twice.
pub type Findings {
  openings: List<Size>,  // The position of each leftover, and again each time that it's freed.
  by_study: Map<Name, Map<Size, Finding>>,  // By its id, and then by the leftover that it's on.
}

// What's known about moving one study off one leftover.
data Finding {
  ruled_out: Size = 0,  // How many of the openings, from the first, can't take the study.

  // The next opening's leftover, when it last had room for the study.
  host_had_room: Stamp? = none,

  // The study's own leftover, when an earlier request was last owed the room that it would leave.
  home_was_owed: Stamp? = none,
}

// A leftover hasn't changed while it has as many studies, and no move has made another opening.
data Stamp { openings: Size, studies: Size }

pub type Outlook =
  | worth_trying  // Another leftover could take the study.
  | nowhere_to_go
  | still_owed  // Nothing has changed since `note_owed`.

pub fn Findings.new(leftover_count: Size) -> Findings {
  Findings { openings: List.filled_by(leftover_count, at => Size(at)), by_study: Map() }
}

// Brings up to date what's known about moving the study off the leftover at `from`.
pub fn Findings.update(edit self, samples: [Sample], from: Size, study: Request) -> Outlook {
  edit finding = @by_study.get_or_insert(study.id, Map()).get_or_insert(from, Finding {})
  if finding.home_was_owed == stamp_of(samples[from], @openings) { return :still_owed }
  if finding.ruled_out == @openings.size { return :nowhere_to_go }

  need = need_after_leaving(samples, from, study)
  for to in @openings[finding.ruled_out..] {
    host = samples[to]
    now = stamp_of(host, @openings)
    if finding.host_had_room == now
        or (to != from and need.lacks(host.piece.specimen) and host.can_take(study)) {
      finding.host_had_room = now
      return :worth_trying
    }

    finding.host_had_room = none
    finding.ruled_out += 1
  }

  :nowhere_to_go
}

// An earlier request is owed the room that the study would leave at `from`.
pub fn Findings.note_owed(edit self, samples: [Sample], from: Size, study: Request) {
  edit finding = @by_study.get_or_insert(study.id, Map()).get_or_insert(from, Finding {})
  finding.home_was_owed = stamp_of(samples[from], @openings)
}

// A series may have left a specimen that its other pieces were kept from, so those start afresh.
pub fn Findings.note_move(edit self, from: Size, moved: Request) {
  @openings.push(from)
  _ = @by_study.swap_remove(moved.id)
}

fn stamp_of(leftover: Sample, openings: [Size]) -> Stamp {
  Stamp { openings: openings.size, studies: leftover.studies.size }
}
