import ./helpers { Spread, runs_in, scatter, shop_machine }
import ./motion { Position }

// Rectangles all over the bed. Those that touch make one island.
fn scattered_islands(seed: u64, count: Int) -> List<Island> {
  runs = scatter(seed, Spread { count, left: 15, area: (510, 250), largest: (60, 120) })
  islands.find(runs, 70).all
}

fn whole(all: [Island]) -> Group {
  everyone = islands.positions(all)
  grouping.as_one(shop_machine, all, everyone, merging.spans_of(all, everyone))
}

fn separate(all: [Island]) -> List<Group> { regroup(shop_machine, all, [whole(all)], 0) }

fn planned(all: [Island]) -> List<Route> { separate(all).map(group => group.route) }

fn job_time(routes: [Route]) -> Int {
  var head = home, time = 0
  for each in routes {
    time += motion.travel_time(shop_machine, head, each.entry) + each.time
    head = each.exit
  }

  time + motion.travel_time(shop_machine, head, home)
}

fn expect_every_separation_to_pay(seed: u64) {
  all = scattered_islands(seed, 20)
  groups = separate(all)
  expect groups.flat_map(group => group.members).sorted() == islands.positions(all)

  routes = groups.map(group => group.route)
  for kept, group in groups {
    for dropped, other in groups {
      if kept == dropped { continue }
      members = (group.members + other.members).sorted()
      for joined in route.all_routes(shop_machine, merging.spans_of(all, members)) {
        var changed = copy routes
        changed[kept] = joined
        changed.remove(dropped)
        expect job_time(changed) > job_time(routes)
      }
    }
  }
}

test "joining any two passes would make the job longer" (seed: u64) {
  expect_every_separation_to_pay(seed)
}

test "each separation pays even where cutting alone goes too far" {
  var joined_count = 0
  for seed in 0..30 {
    expect_every_separation_to_pay(u64(seed))
    all = scattered_islands(u64(seed), 20)
    if planned(all).size < cutting.cut_up(shop_machine, all, [whole(all)], 0).size {
      joined_count += 1
    }
  }

  expect joined_count >= 3
}

// Tries every grouping of the islands in the set `left`, in every order and by every route.
// `routes[set - 1]` are those of one pass over a set.
fn least_time(routes: [[Route; 4]], left: Int, head: Position) -> Int {
  if left == 0 { return motion.travel_time(shop_machine, head, home) }
  var least = Int.max_value()
  for set in 1..=left {
    if set & left != set { continue }
    for each in routes[set - 1] {
      rest = least_time(routes, left ^ set, each.exit)
      least = min(least, motion.travel_time(shop_machine, head, each.entry) + each.time + rest)
    }
  }

  least
}

// The search doesn't promise the best plan, so this uses fixed layouts, to notice if it gets worse.
test "on small layouts, the plan is within 2% of the best there is" {
  all = scattered_islands(u64(each(0..40)), 4)
  everyone = islands.positions(all)
  full_set = (1 << all.size) - 1
  routes = List.filled_by(full_set, i => {
    members = everyone.filter(member => ((i + 1) >> member) & 1 == 1)
    route.all_routes(shop_machine, merging.spans_of(all, members))
  })

  least = least_time(routes, full_set, home)
  expect least <= job_time(planned(all)) <= least * 102 / 100
}

// Starts from one pass, where a seam has to save this many seconds.
fn split_up(text: Str, seconds: Int) -> List<Group> {
  runs = runs_in(text)
  found = pieces.find(runs, [], 70)
  one_pass = Layout { routes: [whole(found.all).route], pass_of: List.filled(runs.size, Size(0)) }
  regroup(shop_machine, found.all, groups_in(found, one_pass), seconds * 1_000_000)
}

fn seam_count(groups: [Group]) -> Int { groups.sum(group => group.across.size) / 2 }

// Leaving out the middle saves 352 × (532 - 71) mm, which is 541 s.
test "a frame is split if that saves more than its two seams cost" {
  frame = "rect 70 30 20 540 360\nrect 0 34 24 532 352"
  cheap = split_up(frame, each(0, 260))
  expect cheap.size == 2 and seam_count(cheap) == 2
  expect split_up(frame, 280).size == 1
}

test "only the gaps that are worth their seams are left out" {
  panes = "rect 70 30 20 540 360\n" + each(
    "rect 0 34 24 120 352\nrect 0 158 24 408 352",
    "rect 0 34 24 408 352\nrect 0 446 24 120 352",
  )

  expect split_up(panes, 10).size == 3 and seam_count(split_up(panes, 10)) == 4
  expect split_up(panes, 150).size == 2 and seam_count(split_up(panes, 150)) == 2
}
