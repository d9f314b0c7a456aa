// Tells whether studies can share a piece, in a few passes over them, without finding their order.
part of chain

// `stuck` has the studies that remain once all that can go last have been set aside.
pub type Jam { studies: List<Request>, stuck: Unplaced }

pub fn Jam.new(take studies: List<Request>, mass_mg: WideMilligrams) -> Jam {
  var stuck = Unplaced(studies, mass_mg)
  stuck.shrink(studies)
  Jam { studies, stuck }
}

// The others could share the piece, if the study at this position left. Those that were set aside
// could still go last, so only the stuck ones are looked at again.
pub fn Jam.clears_without(self, leaver: Size) -> Bool {
  place = @stuck.positions.find(leaver) else return @stuck.positions.is_empty()
  var rest = copy @stuck
  rest.set_aside(@studies, place)
  rest.shrink(@studies)
  rest.positions.is_empty()
}

// Some of the studies, from the one that hands back the most. `left_mg` is what would remain after
// them all, and may be negative.
data Unplaced { positions: List<Size>, left_mg: i128, effects: Effects }

fn Unplaced.new(studies: [Request], mass_mg: WideMilligrams) -> Unplaced {
  var positions = List.filled_by(studies.size, at => Size(at))
  positions.sort_by_int(at => -studies[at].returns_mg())
  left_mg = mass_mg - studies.sum(study => i128(study.consumes_mg))
  Unplaced { positions, left_mg, effects: Effects(studies) }
}

// Sets aside studies until none that remains can go last. A pass only misses one that another study
// has to follow, so there are few passes.
fn Unplaced.shrink(edit self, studies: [Request]) {
  loop {
    size = @positions.size
    for place in reverse 0..size {
      study = studies[@positions[place]]
      if study.returns_mg() <= @left_mg and @effects.allow_last(study) {
        @set_aside(studies, place)
      }
    }

    if @positions.size == size { return }
  }
}

fn Unplaced.set_aside(edit self, studies: [Request], place: Size) {
  study = studies[@positions.remove(place)]
  @left_mg += study.consumes_mg
  @effects.count(study, -1)
}
