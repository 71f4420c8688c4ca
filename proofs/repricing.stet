// Lemmas that carry facts about each auction's charges over to the whole log.
part of repricing

proof fn charges_follow_placements(
  charges: [Charge],
  log: [Auction],
  rulings: Rulings,
  advertiser: Text,
  day: time.Date,
) {
  require are_charges_for_log(charges, log, rulings)

  claim charges_of(charges, advertiser, day).is_empty() == not has_placement(log, advertiser, day)

  last = log.last() else return
  shown = last.bids.filter(bid => bid.placement is not none)
  start = charges.size - shown.size
  charges_follow_placements(charges[..start], log[..log.size - 1], rulings, advertiser, day)
  prove charges == charges[..start] + charges[start..]
  prove log == log[..log.size - 1] + [last]
  prove charges_of(charges, advertiser, day)
    == charges_of(charges[..start], advertiser, day) + charges_of(charges[start..], advertiser, day)
  prove every at, bid in shown {
    charges[start..][at].advertiser == bid.advertiser and charges[start..][at].day == last.day
  }

  prove charges_of(charges[start..], advertiser, day).is_empty()
    == not (last.day == day and any bid in shown { bid.advertiser == advertiser })
}
