// The requests that have no choice and are still to have their turn, for others to steer by.
import ./collection { Name }
import ./need { Need }
import ./round { Request }

pub data Dependent { turn: Size, request: Frozen<Request> }

// Each specimen's dependents are in turn order, and include those whose turn has passed.
pub type Waiting { by_specimen: Map<Name, List<Dependent>>, turn: Size }

// The needs are in turn order, and it's the first one's turn.
pub fn Waiting.new(needs: [Need]) -> Waiting {
  var by_specimen = Map<Name, List<Dependent>>()
  for turn, need in needs {
    if need.request.has_choice() { continue }
    request = Frozen.of(need.request)
    for id in Set.of(need.request.accepts) {
      if need.lacks(id) {
        by_specimen.get_or_insert(id, []).push(Dependent { turn, request })
      }
    }
  }

  Waiting { by_specimen, turn: 0 }
}

pub fn Waiting.end_turn(edit self) { @turn += 1 }

// Those that want a piece of this specimen, and can't take another instead.
pub fn Waiting.dependents_of(self, specimen: Name) -> [Dependent] {
  all = @by_specimen.get(specimen) else return []
  all[all.partition_point(dependent => dependent.turn <= @turn)..]
}
