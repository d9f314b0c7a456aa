// How far a request has got with the specimens that it wants.
import ./collection { Name }
import ./round { Request }

pub data Need {
  request: Request,
  held: List<Name>,  // The specimens that it has a piece of.
  has_choice: Bool,  // Steering asks this too often to work it out each time.
}

pub fn Need.new(request: Request, take held: List<Name> = []) -> Need {
  Need { request, held, has_choice: request.has_choice() }
}

pub fn Need.is_met(self) -> Bool { @held.size >= @request.count }

pub fn Need.has_too_few(self) -> Bool { 0 < @held.size < @request.fewest() }

pub fn Need.lacks(self, specimen: Name) -> Bool { not @held.has(specimen) }

pub fn Need.depends_on(self, specimen: Name) -> Bool {
  not @has_choice and @request.accepts.has(specimen) and @lacks(specimen)
}

// How many pieces the study still lacks.
pub spec fn times_missed(needs: [Need], study: Request) -> Int {
  needs.sum(need => if need.request == study { study.count - need.held.size } else { 0 })
}
