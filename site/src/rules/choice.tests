fn lot(number: Size) -> Parcel { :beside_fields(0, number) }

fn offer(number: Size, yield: Size, walk: Size?, toil: Size = 100) -> Offer {
  Offer { parcel: lot(number), yield, walk, toil }
}

test "fair land nearby beats rich land far away, but not rich land a little farther" {
  expect best_offer([offer(0, 90, 200), offer(1, 60, 20)], 100)?.parcel == lot(1)
  expect best_offer([offer(0, 90, 100), offer(1, 60, 20)], 100)?.parcel == lot(0)
}

test "land that's out of reach or too dear is passed over" {
  offers = [offer(0, 100, none), offer(1, 90, 10, toil: 101), offer(2, 30, 10)]
  expect best_offer(offers, 100)?.parcel == lot(2)
  expect best_offer(offers, 101)?.parcel == lot(1)
  expect best_offer(offers, 99) is none
}

test "land that isn't worth the walk stays woodland" {
  expect best_offer([offer(0, 25, 100)], 100) is none
  expect best_offer([], 100) is none
}

test "of two equal offers, the first is taken" {
  expect best_offer([offer(0, 50, 40), offer(1, 45, 20)], 100)?.parcel == lot(0)
}

test "woods are worth clearing at any cost, but not beyond the walk, and pasture isn't woods" {
  expect are_woods_worth_clearing([offer(0, 25, 99, toil: 100_000)])
  grass = Offer { ..offer(2, 100, 10), parcel: :pasture(0) }
  expect not are_woods_worth_clearing([offer(0, 25, 100), offer(1, 100, none), grass])
}
