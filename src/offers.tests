import ./helpers { hour, hours }

test "one person can't use up the others' room, and a lapsed offer takes none" {
  var offers = Offers.new()
  offer = Offer { from: "ann", to: "bo", deal: :cover(hours(0, 1)) }
  for _ in 0..max_offers_per_person { _ = offers.add(offer, hour(0)) }

  later = Offer { ..offer, deal: :cover(hours(5, 6)) }
  expect offers.add(later, hour(0)) fails :too_many
  _ = offers.add(Offer { ..offer, from: "bo", to: "ann" }, hour(0))
  id = offers.add(later, hour(1))
  expect offers.involving("ann", hour(1)) == [(id, later)]
}
