// Tells whether studies can share a piece, in a few passes over them, without finding their order.
part of chain

// `arrange` would find an order.
pub fn has_order(take studies: List<Request>, mass_mg: WideMilligrams) -> Bool {
  claim result == can_share(old studies, mass_mg)

  Jam(studies, mass_mg).is_clear()
}

// `unplaced` has the studies that remain once all that can go last have been set aside.
pub type Jam { studies: List<Request>, unplaced: Unplaced }
  claim @unplaced.are_of(@studies)

pub fn Jam.new(take studies: List<Request>, mass_mg: WideMilligrams) -> Jam {
  claim result.is_clear() == can_share(old studies, mass_mg)

  var unplaced = Unplaced(studies, mass_mg)
  unplaced.shrink(studies)
  Jam { studies, unplaced }
}

fn Jam.is_clear(self) -> Bool { @unplaced.positions.is_empty() }

// The others could share the piece, if the study at this position left. Those that were set aside
// could still go last, so only the unplaced ones are looked at again.
pub fn Jam.clears_without(self, leaver: Size) -> Bool {
  place = @unplaced.positions.find(leaver) else return @is_clear()
  var rest = copy @unplaced
  rest.set_aside(@studies, place)
  rest.shrink(@studies)
  rest.positions.is_empty()
}

// Some of the studies, from the one that hands back the most. `left_mg` is what would remain after
// them all, and may be negative.
data Unplaced { positions: List<Size>, left_mg: i128, effects: Effects }

spec fn Unplaced.among(self, studies: [Request]) -> [Request] {
  require every at in @positions { at < studies.size }

  @positions.map(at => studies[at])
}

spec fn Unplaced.are_of(self, studies: [Request]) -> Bool {
  (every at in @positions { at < studies.size }) and @effects.are_of(@among(studies))
}

spec fn Unplaced.mass_mg(self, studies: [Request]) -> Int {
  require @are_of(studies)

  @left_mg + consumed(@among(studies))
}

spec fn Unplaced.can_share(self, studies: [Request]) -> Bool {
  @are_of(studies) and can_share(@among(studies), @mass_mg(studies))
}

fn Unplaced.new(studies: [Request], mass_mg: WideMilligrams) -> Unplaced {
  claim result.are_of(studies) and is_permutation(result.among(studies), studies)
  claim result.mass_mg(studies) == mass_mg

  var positions = List.filled_by(studies.size, at => Size(at))
  spec listed = positions
  positions.sort_by_int(at => -studies[at].returns_mg())
  prove identical(listed.map(at => studies[at]), studies)
  left_mg = mass_mg - studies.sum(study => i128(study.consumes_mg))
  Unplaced { positions, left_mg, effects: Effects(studies) }
}

// Sets aside studies until none that remains can go last. A pass only misses one that another study
// has to follow, so there are few passes.
fn Unplaced.shrink(edit self, studies: [Request]) {
  proved require @are_of(studies)
  claim @are_of(studies) and @positions.is_empty() == (old self).can_share(studies)

  loop {
    size = @positions.size
    for place in reverse 0..size {
      invariant @are_of(studies) and @can_share(studies) == (old self).can_share(studies)
      invariant place <= @positions.size <= size
      invariant @positions.size < size
        or every tried in place..size { not can_go_last(@among(studies), tried, @left_mg) }

      if @lets_go_last(studies, place) {
        proof chain_rules.last_is_no_obstacle(@among(studies), place, @left_mg)
        @set_aside(studies, place)
      }
    }

    proof if @positions.size > 0 {
      chain_rules.someone_can_go_last(@among(studies), @mass_mg(studies))
    }

    if @positions.size == size { return }
  }
}

fn Unplaced.lets_go_last(self, studies: [Request], place: Size) -> Bool {
  proved require @are_of(studies), place < @positions.size
  claim result == can_go_last(@among(studies), place, @left_mg)

  study = studies[@positions[place]]
  proof effects_tell_who_may_go_last(@effects, @among(studies), place)
  study.returns_mg() <= @left_mg and @effects.allow_last(study)
}

fn Unplaced.set_aside(edit self, studies: [Request], place: Size) {
  proved require @are_of(studies), place < @positions.size
  claim @are_of(studies) and @mass_mg(studies) == (old self).mass_mg(studies)
  claim identical(@among(studies), (old self).among(studies).without(place))

  study = studies[@positions.remove(place)]
  @left_mg += study.consumes_mg
  @effects.count(study, -1)
}
