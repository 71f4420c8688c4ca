// Words the command's warnings, and writes them.
import system
import time
import unix { Stderr }
import ../auction { Amount }
import ../charges { Charge }

// Adds up a log's surcharges, which show that its auctions didn't follow the price rule.
pub type Surcharges {
  placements: Int = 0,
  surcharged: Int = 0,
  total: Amount = 0,  // This fits, since a correction refuses a log whose prices don't.
  pub readonly first_auction: Text? = none,
}

pub fn Surcharges.new() -> Surcharges { Surcharges {} }

pub spec fn has_surcharge(charges: [Charge]) -> Bool {
  any charge in charges { charge.surcharge > 0 }
}

pub fn Surcharges.add(edit self, charges: [Charge]) {
  claim (@first_auction is not none) == (old @first_auction is not none or has_surcharge(charges))

  @placements += charges.size
  for charge in charges {
    if charge.surcharge == 0 { continue }
    @surcharged += 1
    @total += charge.surcharge
    if @first_auction is none { @first_auction = charge.auction }
  }
}

// Returns none if no placement had a surcharge.
pub fn about_surcharges(found: Surcharges) -> Text? {
  first = try found.first_auction
  "surcharges on {found.surcharged} of {found.placements} placements, "
    + "{found.total.text()} in all, first in auction \"{first}\""
}

// Returns none if there are no days. They have to be in order.
pub fn about_kept_days(days: [time.Date]) -> Text? {
  earliest = try days.first()
  latest = try days.last()
  "kept days not repriced for a new fraudulent bidder: {days.size}, from {earliest} to {latest}"
}

// Returns false if there's a warning and it couldn't be written. This doesn't use `Log.line`, since
// that hides a failed write.
pub fn write(warning: Text?) -> Bool {
  claim if result { warning is none or Stderr.write returned :done }

  text = warning else return true
  Stderr.write("reprice: warning: {system.unquoted_line(text)}\n") is :done
}
