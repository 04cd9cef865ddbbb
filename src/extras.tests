import ./deal { Cover, ServicePlan }

fn used_of_1000(cover: Cover, days: Count = 0, distance: Count = 0) -> Amount {
  used_value(
    Extra { name: "Extra", price: 1000, sold_by: :seller, cover },
    Usage { days, distance },
  )
}

test "a warranty is used by time or by distance, whichever is further along" {
  cover = Cover.warranty(Warranty { term_days: 100, term_distance: 10_000 })
  expect used_of_1000(cover) == 0
  expect used_of_1000(cover, days: 10, distance: each(0, 1000)) == 100
  expect used_of_1000(cover, days: 10, distance: 1001) == 100.10
}

test "distance doesn't use up a warranty that has no limit on it" {
  expect used_of_1000(:warranty(Warranty { term_days: 100 }), days: 1, distance: 90_000) == 10
}

test "a warranty that has run out is all spent" {
  cover = Cover.warranty(Warranty { term_days: 7 })
  expect used_of_1000(cover, days: each(7, 8, Int.max_value())) == 1000
}

test "claims count as use, up to the warranty's price" {
  expect used_of_1000(:warranty(Warranty { term_days: 100, claims_paid: 250 }), days: 10) == 350
  expect used_of_1000(:warranty(Warranty { term_days: 100, claims_paid: 4000 }), days: 10) == 1000
}

test "a service plan is used by the visit, rounded in the buyer's favor" {
  expect used_of_1000(:service(ServicePlan { visits: 3, visits_used: 0 }), days: 20) == 0
  expect used_of_1000(:service(ServicePlan { visits: 3, visits_used: 2 })) == 666.66
  expect used_of_1000(:service(ServicePlan { visits: 3, visits_used: 3 })) == 1000
}
