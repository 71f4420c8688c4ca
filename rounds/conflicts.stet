// Finds where a log contradicts the settlement, about a settled day or a remembered auction.
part of rounds

// The log has an auction on a settled day, and can't be all of that day as it was settled.
pub data DayConflict { advertiser: Text, day: time.Date, reason: DayConflictReason }

pub type DayConflictReason =
  | no_placement
  | other_budget(settled: Amount, now: Amount)
  | less_spent(settled: Amount, now: Amount)

DayConflict is Shown {
  fn text(self) -> Text {
    details = match @reason {
      :no_placement => "but the log has that day without any of its placements"
      :other_budget(settled, now) => "with a budget of {settled.text()}, which is now {now.text()}"
      :less_spent(settled, now) => "with {settled.text()} spent, but the log has only {now.text()}"
    }

    "\"{@advertiser}\" was settled for {@day}, {details}"
  }
}

// A day in the log replaces the settled one, so if only part of it were given, its cap could
// forgive less, and that spending would be refunded.
fn Round.first_day_conflict(self) -> DayConflict? {
  claim if succeeds {
    match result {
      some(named) => @is_first_day_conflict(named)
      none => every advertiser: Text, day: time.Date { not @has_day_conflict(advertiser, day) }
    }
  }

  claim if fails NoBudget(missing) { @lacks(missing) }

  advertisers = @settled.advertisers.keys().sorted()
  prove every name: Text { advertisers.has(name) == @settled.advertisers.has(name) }
  for done, advertiser in advertisers {
    invariant every name in advertisers[..done] {
      every day: time.Date { not @has_day_conflict(name, day) }
    }

    settled = @settled.advertisers[advertiser].days
    fresh = @fresh_days(advertiser)
    days = settled.keys().sorted()
    prove every date: time.Date {
      days.has(date) == (@settled.day(advertiser, date) is not none)
    }

    for at, day in days {
      invariant every earlier in days[..at] { not @has_day_conflict(advertiser, earlier) }

      if @days.has(day) and day_conflict_reason(settled[day], fresh.get(day)) is some(reason) {
        prove every name: Text, date: time.Date {
          if name < advertiser { not @has_day_conflict(name, date) }
        }

        prove every date: time.Date {
          if date < day { not @has_day_conflict(advertiser, date) }
        }

        return DayConflict { advertiser, day, reason }
      }
    }
  }

  none
}

fn day_conflict_reason(settled: SettledDay, in_log: SettledDay?) -> DayConflictReason? {
  fresh = in_log else return :no_placement
  if fresh.budget != settled.budget { return :other_budget(settled.budget, fresh.budget) }

  // More may have been spent, since auctions can arrive late.
  if fresh.spent < settled.spent { return :less_spent(settled.spent, fresh.spent) }
  none
}

// The log has a remembered auction on `logged_day` and not on its own `day`. If that's none, it has
// the auction's day without the auction.
pub data AuctionConflict { auction: Text, day: time.Date, logged_day: time.Date? }

AuctionConflict is Shown {
  fn text(self) -> Text {
    details = match @logged_day {
      some(other) => "it on {other}"
      none => "that day without it"
    }

    "auction \"{@auction}\" was settled for {@day}, but the log has {details}"
  }
}

// A day's credit stays in the settlement, so an auction that moved to another day would earn a
// second one. And one that's missing from its day would lose its credit to whatever took its place.
fn Round.first_auction_conflict(self) -> AuctionConflict? {
  claim match result {
    some(named) => @is_first_auction_conflict(named)
    none => every id: Text { not @has_auction_conflict(id) }
  }

  var first: AuctionConflict? = none
  for auction, day in @settled.auctions {
    invariant if first is some(named) {
      @has_auction_conflict(named.auction) and @settled.auctions.get(named.auction) == named.day
    }

    invariant every id: Text {
      if @has_auction_conflict(id) and not _rest.has(id) {
        first is some(named) and named.auction <= id
      }
    }

    logged_day = @auctions.get(auction)
    is_conflict = if logged_day is none { @days.has(day) } else { logged_day != day }
    if not is_conflict { continue }

    if first is not some(earlier) or auction < earlier.auction {
      first = AuctionConflict { auction, day, logged_day }
    }
  }

  first
}
