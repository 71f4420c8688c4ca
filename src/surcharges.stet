// Adds up a log's surcharges, which show that its auctions didn't follow the price rule.
import ../auction { Amount }
import ../charges { Charge }

pub type Surcharges {
  placements: Int = 0,
  surcharged: Int = 0,
  total: Amount = 0,  // This fits, since a correction refuses a log whose prices don't.
  pub readonly first_auction: Text? = none,
}

pub fn Surcharges.new() -> Surcharges { Surcharges {} }

pub fn Surcharges.add(edit self, charge: Charge) {
  @placements += 1
  if charge.surcharge == 0 { return }

  @surcharged += 1
  @total += charge.surcharge
  if @first_auction is none { @first_auction = charge.auction }
}

// Returns none if no placement had a surcharge.
pub fn Surcharges.warning(self) -> Text? {
  first = try @first_auction
  "surcharges on {@surcharged} of {@placements} placements, {@total.text()} in all, "
    + "first in auction \"{first}\""
}
