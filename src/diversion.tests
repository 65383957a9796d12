import random { Rng }
import tasks
import ./driving { Turn }
import ./model

fn wire(length_m: Int, onward: [Int]) -> Span {
  Span { length_m, is_live: true, turns: onward.map(to => Turn { to, is_wired: true }) }
}

fn street(length_m: Int, onward: [Int]) -> Span {
  Span { ..wire(length_m, onward), is_live: false }
}

fn closed(onward: [Int]) -> Span { Span { ..wire(100, onward), is_closed: true } }
fn marked(onward: [Int]) -> Span { Span { ..wire(100, onward), can_raise_poles: true } }

fn course_of(spans: [Span], route: [Stretch]) -> Course {
  Course.of(spans, WaysOut.of(spans), route)
}

// The spans of the best trip along a route that has one stop on each span.
fn driven(
  spans: [Span],
  route: [Int],
  range_m: Range,
  stop_worth: StopWorth = 1_000,
) -> List<Int>? {
  course = course_of(spans, route.map(span => Stretch { span, stops: ["stop {span}"] }))
  (try course.find_trip(spans, range_m, stop_worth, patience: 10_000)).steps.map(
    step => Int(step.leg.span)
  )
}

test "a bus takes the long wired way round, unless its battery lasts for the short one" {
  spans = [wire(100, [1, 3, 4]), closed([2]), marked([]), wire(900, [2]), street(300, [2])]
  expect driven(spans, [0, 1, 2], each(0, 299)) == [0, 3, 2]
  expect driven(spans, [0, 1, 2], 300) == [0, 4, 2]
}

test "a battery is saved at the first closure if the second needs it" {
  spans = [
    wire(100, [1, 5, 6]),
    closed([2]),
    marked([3, 7]),
    closed([4]),
    marked([]),
    wire(900, [2]),
    street(300, [2]),
    street(300, [4]),
  ]
  expect driven(spans, [0, 1, 2, 3, 4], 599) == [0, 5, 2, 7, 4]
  expect driven(spans, [0, 1, 2, 3, 4], 600) == [0, 6, 2, 7, 4]
  expect driven(spans, [0, 1, 2, 3, 4], 299) is none
}

test "a search that runs out of patience still saves the battery that it needs" {
  spans = [
    wire(100, [1, 5, 6]),
    closed([2]),
    marked([3, 7]),
    closed([4]),
    marked([]),
    wire(900, [2]),
    street(300, [2]),
    street(300, [4]),
  ]
  course = course_of(spans, [0, 1, 2, 3, 4].map(span => Stretch { span }))
  found = course.find_trip(spans, 599, 1_000, patience: 0) else panic("there's a way")
  expect found.steps.map(step => step.leg.span) == [0, 5, 2, 7, 4] and not found.is_best
}

test "a stop is given up if the way round to it is longer than it's worth" {
  spans = [
    wire(100, [1, 4, 5]),
    closed([2]),
    wire(100, [3]),
    wire(100, []),
    wire(200, [3]),
    wire(5_000, [2]),
  ]
  expect driven(spans, [0, 1, 2, 3], 0, stop_worth: 4_799) == [0, 4, 3]
  expect driven(spans, [0, 1, 2, 3], 0, stop_worth: 4_801) == [0, 5, 2, 3]
}

test "a bus goes out of its way to raise its poles before the terminus" {
  spans = [wire(100, [1]), street(100, [2, 3]), wire(100, []), marked([2])]
  expect driven(spans, [0, 1, 2], 5_000) == [0, 1, 3, 2]
}

test "a bus lowers its poles on its first span, to take an unwired turn to a marked place" {
  spans = [Span { ..wire(100, []), turns: [Turn { to: 1, is_wired: false }] }, marked([])]
  expect driven(spans, [0, 1], 100) == [0, 1]
  expect driven(spans, [0, 1], 99) is none
}

test "a circular route has to be driven round, though it starts where it ends" {
  expect driven([wire(100, [1, 2]), closed([0]), wire(300, [0])], [0, 1, 0], 0) == [0, 2, 0]
  expect driven([wire(100, [1]), closed([0])], [0, 1, 0], 5_000) is none
}

test "there's no way if either end of the route is closed" {
  expect driven([closed([1]), wire(100, [])], [0, 1], 5_000) is none
  expect driven([wire(100, [1]), closed([])], [0, 1], 5_000) is none
}

test "a trip is one that the model allows, and as good as the model's best if it says so" {
  patience = each(0, 5, 20, 10_000)
  var rng = random.new(2), detours = 0, refusals = 0, unsafe_ends = 0
  for _ in 0..20_000 {
    spans = model.random_spans(edit rng)
    route = model.random_route(edit rng, spans)
    (range_m, stop_worth) = (rng.below(12), rng.between(1, 6))
    best = model.best_score(spans, route, range_m, stop_worth)
    found = course_of(spans, route).find_trip(spans, range_m, stop_worth, patience) else {
      expect best is none
      refusals += 1
      continue
    }

    trip = found.steps
    expect model.legs_at_start(spans, route[0].span, :up, range_m).has(trip[0].leg)
    for at in 1..trip.size {
      expect model.legs_after(spans, trip[at - 1].leg).has(trip[at].leg)
    }

    var cost = 0, next = 0
    for step in trip {
      if step.stretch is some(at) {
        expect at >= next and route[at].span == step.leg.span
        cost += stop_worth * route[next..at].sum(stretch => stretch.stops.size)
        next = at + 1
      } else {
        cost += spans[step.leg.span].length_m
      }
    }

    expect model.battery_once_safe(spans, trip[trip.size - 1].leg) is not none
    expect next == route.size and best is not none
    expect trip[trip.size - 1].leg.poles == :up or not spans[route[next - 1].span].is_live
    expect found.is_best or patience < 10_000
    if found.is_best { expect best == (cost, trip[trip.size - 1].leg.battery_m) }
    if trip.any(step => step.stretch is none) { detours += 1 }
    if trip.size > 1 and not model.is_safe(spans, trip[trip.size - 1].leg) { unsafe_ends += 1 }
  }

  expect detours > 500 and refusals > 500 and unsafe_ends > 200
}

// From 2 to 512 spans in a ring, with turns across it. Anything up to all of the wire is dead.
fn random_city(edit rng: Rng) -> List<Span> {
  (count, live_share) = (1 << rng.between(1, 9), rng.float())
  List.filled_by(count, span => Span {
    ..wire(rng.between(100, 400), [(span + 1) % count, rng.below(count), rng.below(count)]),
    is_live: rng.chance(live_share),
    can_raise_poles: rng.chance(0.5),
  })
}

// In a small city it passes each span hundreds of times.
fn random_long_route(edit rng: Rng, spans: [Span]) -> List<Stretch> {
  var span = 0
  List.filled_by(rng.between(500, 1_000), _ => {
    span = spans[span].turns[rng.below(3)].to
    Stretch { span, stops: List.filled(rng.below(2), Text("stop")) }
  })
}

// A search that runs out of memory takes the whole report with it. There's room here for its
// patience, the city and the route, but not for the city once over for each span of the route.
test "a search keeps to the memory that its patience allows, whatever the city, route and range" {
  set_time_limit(120s)
  var rng = random.new(4), hurried = 0
  for _ in 0..100 {
    spans = random_city(edit rng)
    course = course_of(spans, random_long_route(edit rng, spans))
    (range_m, stop_worth) = (rng.below(200_000), rng.between(1, 10_000))
    is_best = tasks.isolated(limits: tasks.Limits { memory: 16 << 20 }, () => {
      course.find_trip(spans, range_m, stop_worth, patience: 2_000)?.is_best
    })

    if is_best == false { hurried += 1 }
  }

  expect hurried > 50
}
