// How far a request has got with the specimens that it wants.
import ./collection { Name }
import ./round { Request }

// `held` has the specimens that the request has a piece of.
pub data Need { request: Request, held: List<Name> = [] }

pub fn Need.is_met(self) -> Bool { @held.size >= @request.count }

pub fn Need.has_too_few(self) -> Bool { 0 < @held.size < @request.fewest() }

pub fn Need.lacks(self, specimen: Name) -> Bool { not @held.has(specimen) }

// How many pieces the study still lacks.
pub spec fn times_missed(needs: [Need], study: Request) -> Int {
  needs.sum(need => if need.request == study { study.count - need.held.size } else { 0 })
}
