// Adds up a log's surcharges, which show that its auctions didn't follow the price rule.
import ../auction { Amount }
import ../charges { Charge }

pub type Surcharges {
  placements: Int = 0,
  surcharged: Int = 0,
  total: Amount = 0,  // This fits, since a correction refuses a log whose prices don't.
  pub readonly first_auction: Text? = none,
}

pub fn Surcharges.new() -> Surcharges { Surcharges {} }

pub spec fn has_surcharge(charges: [Charge]) -> Bool {
  any charge in charges { charge.surcharge > 0 }
}

pub fn Surcharges.add(edit self, charges: [Charge]) {
  claim (@first_auction is not none) == (old @first_auction is not none or has_surcharge(charges))

  @placements += charges.size
  for charge in charges {
    if charge.surcharge == 0 { continue }
    @surcharged += 1
    @total += charge.surcharge
    if @first_auction is none { @first_auction = charge.auction }
  }
}

// Returns none if no placement had a surcharge.
pub fn Surcharges.warning(self) -> Text? {
  first = try @first_auction
  "surcharges on {@surcharged} of {@placements} placements, {@total.text()} in all, "
    + "first in auction \"{first}\""
}
