// What a worker takes from its heaps, and what it trades: a region by itself, or a pile of them.
import ./ledger { Offer }
import ./pile { Pile }
import ./region { Region, Spot }
import ./rows

pub type Lot = one(Region) | many(Pile)

pub spec fn Lot.coverage(self, spot: Spot) -> Int {
  match self {
    :one(region) => region.coverage(spot)
    :many(pile) => pile.coverage(spot)
  }
}

pub spec fn coverage_of(lots: [Lot], spot: Spot) -> Int { lots.sum(lot => lot.coverage(spot)) }

pub spec fn Lot.size(self) -> Int {
  if self is :many(pile) { pile.size() } else { 1 }
}

// No region in the lot has a larger error, and all are in this one's band.
pub fn Lot.urgency(self) -> F64 {
  match self {
    :one(region) => region.error
    :many(pile) => pile.urgency()
  }
}

pub fn Lot.offer(self) -> Offer {
  match self {
    :one(region) => Offer.of(region)
    :many(pile) => Offer { error: pile.urgency(), cost: pile.cost(), regions: pile.size() }
  }
}

// About how long halving it takes, in evaluations by the scalar sampler.
pub fn Lot.effort(self) -> Int {
  match self {
    :one(region) => region.cost()
    :many(pile) => (pile.size() + rows.lanes / 2) * (2 + pile.cost() / 100)
  }
}

pub fn Lot.regions(self) -> List<Region> {
  claim every spot: Spot {
    result.sum(region => region.coverage(spot)) == @coverage(spot)
  }

  match self {
    :one(region) => [region]
    :many(pile) => pile.regions()
  }
}
