import ./helpers { shop_machine }
import ./motion { home }

const spans = [Span { row: 0, left: 15, right: 45 }, Span { row: 30, left: 15, right: 75 }]

test "each of the four routes starts at another corner" {
  routes = all_routes(shop_machine, spans)
  expect routes.map(each => (each.entry.x, each.entry.y, each.exit.x, each.exit.y)) == [
    (0, 500, 0, 30_500),
    (60_000, 500, 90_000, 30_500),
    (0, 30_500, 0, 500),
    (90_000, 30_500, 60_000, 500),
  ]

  // Sweeps of 60 and 90 mm, and a move of 30 mm between them.
  expect routes.all(each => each.time == 300_000 + 400_000 + 200_000)
}

test "the quickest route depends on where the head comes from" {
  routes = all_routes(shop_machine, spans)
  expect quickest(shop_machine, routes, home, home) == routes[0]
  expect quickest(shop_machine, routes, routes[3].entry, routes[3].exit) == routes[3]
}
