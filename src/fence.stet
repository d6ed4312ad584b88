// Keeps the search within the caller's limits. The search proposes weights as if there were none,
// and each proposal stands for the allowed weights that it's *fitted* to.
//
// It's the proposals that are averaged. Fitted weights pile up at a limit and never pass it, so
// their average would keep pushing a weight off the limit where it belongs.

import parallel
import ./input { Weights }
import ./limits { Region }

pub type Fence { region: Region, is_open: Bool }

pub fn Fence.new(take region: Region) -> Fence {
  Fence { is_open: region.allows_everything(), region }
}

// Weights that are within the limits are returned as they are.
pub fn Fence.fit(self, proposal: [F32]) -> Weights {
  if @is_open { return proposal }
  @region.move_inside(proposal)
}

// Has `measure` work on the fitted weights. With no limits, nothing is copied.
pub fn Fence.with_fitted<T: Owned>(self, proposals: [Weights], measure: fn([Weights]) -> T) -> T {
  if @is_open { return measure(proposals) }
  measure(parallel.map(proposals, proposal => @fit(proposal)))
}
