// How far a request has got with the specimens that it wants.
import ./collection { Name }
import ./round { Request }
import ./sample { Sample, specimens_given, times_given, times_served }

// `held` has the specimens that the request has a piece of.
pub data Need { request: Request, held: List<Name> = [] }

pub fn Need.is_met(self) -> Bool { @held.size >= @request.count }

pub fn Need.has_too_few(self) -> Bool { 0 < @held.size < @request.fewest() }

pub fn Need.lacks(self, specimen: Name) -> Bool { not @held.has(specimen) }

// What the study would still have if it left the leftover at `from`.
pub fn need_after_leaving(samples: [Sample], from: Size, study: Request) -> Need {
  if not study.is_series() { return Need { request: study } }
  held = specimens_given(samples, study).filter(id => id != samples[from].piece.specimen)
  Need { request: study, held }
}

// It's the `earlier` need, with a piece of this specimen too.
pub spec fn Need.follows(self, earlier: Need, specimen: Name) -> Bool {
  @request == earlier.request and @held == earlier.held + [specimen]
}

// Since the `earlier` need, the request has got new specimens, up to its count. They're all that
// the samples have gained.
pub spec fn Need.gained(self, earlier: Need, before: [Sample], after: [Sample]) -> Bool {
  @request == earlier.request
    and @held.size <= max(earlier.held.size, @request.count)
    and (every id: Name {
      earlier.held.count_of(id) <= @held.count_of(id) <= max(earlier.held.count_of(id), 1)
    })
    and every study: Request {
      times_served(after, study) - times_served(before, study)
          == (if study == @request { @held.size - earlier.held.size } else { 0 })
        and every id: Name {
          times_given(after, study, id) - times_given(before, study, id)
            == (if study == @request { @held.count_of(id) - earlier.held.count_of(id) } else { 0 })
        }
    }
}

// `held` has just the pieces that the request gets, of these leftovers and cuts.
pub spec fn Need.is_true_of(self, lent: [Sample], cuts: [Sample]) -> Bool {
  @held.size == times_served(lent, @request) + times_served(cuts, @request) and every id: Name {
    @held.count_of(id) == times_given(lent, @request, id) + times_given(cuts, @request, id)
  }
}

// Of these leftovers and cuts, nobody gets more than their count, or two pieces of one specimen.
pub spec fn are_within_counts(lent: [Sample], cuts: [Sample]) -> Bool {
  every study: Request {
    times_served(lent, study) + times_served(cuts, study) <= study.count and every id: Name {
      times_given(lent, study, id) + times_given(cuts, study, id) <= 1
    }
  }
}
