// Finds the best trip from a route's first span to its last.
//
// A trip costs its meters off the route, plus a price for each stop that it misses. One battery has
// to last for all of its detours, so the cheapest way to a place isn't always the one to go on
// from. This is Dijkstra's search, but it also keeps each dearer way that has more battery left.
import ./driving { Leg, Poles, Range, Span }
import ./reach { Arrival, Reach }
import ./safety
import ./way_out { WaysOut }

// A span of a route, and the stops that the route serves along it.
pub data Stretch { span: Size, stops: List<Text> = [] }

// A leg of a trip, and the stretch of the route that it serves. On a detour it serves none.
pub data Step { leg: Leg, stretch: Size? }

// How many meters of detour it's worth to serve one more stop.
pub type StopWorth = Int where 1 <= it <= 100_000

// What all vehicle types share of a search along one route.
pub type Course {
  pub readonly route: List<Stretch>,
  stops_before: List<Int>,  // For each stretch, and then for the route's end.
  stretches_on: Map<Size, List<Size>>,  // A route may use a span more than once.
  next_trouble: List<Size>,  // For each stretch, the first after it that raised poles can't get to.
  to_end: Reach,
  reserve_m: Range?,  // What a trip has to leave for the way out. It's none if no battery would do.
}
  claim every span, stretches in @stretches_on {
    every at in stretches { at < @route.size and @route[at].span == span }
  }
  claim every at, trouble in @next_trouble { at < trouble }

// It was worked out for these spans.
pub spec fn Course.is_on(self, spans: [Span]) -> Bool {
  @route.last() is some(last)
    and last.span < spans.size
    and @to_end.is_of(spans, [terminus(spans, last.span)])
    and way_out.is_reserve(spans, terminus(spans, last.span), @reserve_m)
}

spec fn terminus(spans: [Span], span: Size) -> Arrival {
  Arrival { span, poles: if span < spans.size and spans[span].is_live { :up } else { :down } }
}

pub fn Course.of(spans: [Span], ways_out: WaysOut, route: [Stretch]) -> Course {
  require not route.is_empty()
  proved require ways_out.are_on(spans)
  claim result.route == route and result.is_on(spans)

  var stops_before: List<Int> = [0], stretches_on = Map<Size, List<Size>>()
  for at, stretch in route {
    stops_before.push(stops_before[at] + stretch.stops.size)
    stretches_on.get_or_insert(stretch.span, []).push(at)
  }

  var next_trouble = List<Size>.filled(route.size, route.size)
  for at in reverse 1..route.size {
    is_clear = spans[route[at - 1].span].turns.any(turn => {
      turn.to == route[at].span and driving.can_take(spans, turn, :up, :up)
    })

    next_trouble[at - 1] = if is_clear { next_trouble[at] } else { at }
  }

  last = route[route.size - 1].span
  goal = Arrival { span: last, poles: poles_at_terminus(spans[last]) }
  Course {
    route,
    stops_before,
    stretches_on,
    next_trouble,
    to_end: Reach.of(spans, [goal]),
    reserve_m: ways_out.reserve_at(goal, proof_only(spans)),
  }
}

// A trip ends on the wire if there's a live one, so that the next trip can begin on it.
fn poles_at_terminus(span: Span) -> Poles {
  if span.is_live { :up } else { :down }
}

// A way that the search has found from the route's start.
type Way {
  step: Step,
  previous: Size?,  // The way that this is one step longer than.
  cost: Int,
  next: Size,  // The first stretch that it has neither served nor paid for missing.

  // The first stretch that it's worth making a detour to. A bus with its poles up gets as far as
  // the next trouble for nothing, so no detour to an earlier stretch can do better. This lets
  // detours that leave at different places be compared, and so saves a search of the city from
  // each.
  rejoins_from: Size,
}

// Each way is a first leg, or one leg more than an earlier way.
spec fn is_tree(spans: [Span], route: [Stretch], range_m: Int, ways: [Way]) -> Bool {
  every index, way in ways {
    safety.serves_what_it_drives(route, way.step) and match way.previous {
      some(previous) =>
        previous < index and safety.follows(spans, ways[previous].step.leg, way.step.leg)
      none => way.step.stretch == some(0) and safety.is_sound(spans, range_m, way.step.leg)
    }
  }
}

// A way never goes back to a stretch that it has served or given up.
spec fn goes_forward(way: Way, passed: Int) -> Bool {
  passed <= way.next <= way.rejoins_from
    and if way.step.stretch is some(at) { passed <= at < way.next }
}

spec fn all_go_forward(ways: [Way]) -> Bool {
  every way in ways {
    match way.previous {
      some(previous) => previous < ways.size and goes_forward(way, ways[previous].next)
      none => goes_forward(way, 0)
    }
  }
}

proof fn forward_is_in_order(trail: [Way], steps: [Step]) {
  require steps.size == trail.size and every at, way in trail { steps[at] == way.step }
  require every way in trail { goes_forward(way, 0) }
  require every at in 1..trail.size { goes_forward(trail[at], trail[at - 1].next) }
  claim safety.serves_in_order(steps)
}

// Two ways with the same key can go on in the same ways, if their batteries allow.
type WayKey = (Size, Poles, Size, Bool)

// Sharing a battery among many detours is a knapsack problem, so a search that has grown too large
// follows fewer ways. That may miss the best trip, but it still finds one. Every way that's kept
// has the battery to reach the route's end and get out again, and any span can still be part of a
// detour.
//
// - A thorough search follows each way that's the cheapest with its key and its battery.
// - A hurried one follows just the cheapest with each key. Its detours could still cover the whole
//   city once for each stretch of the route.
// - A finishing one gives each stretch a few legs of detour. Beyond those, the detours cover the
//   city just once between them.
type Pace = thorough | hurried | finishing

fn pace_after(way_count: Size, patience: Size) -> Pace {
  if way_count <= patience { return :thorough }
  if way_count <= 3 * patience { :hurried } else { :finishing }
}

// The ways that are still to be followed, cheapest first, and then fullest battery first.
type Queue {
  waiting: Heap<(Int, Int, Size)> = Heap(),
  best_battery: Map<WayKey, Int> = Map(),
  pace: Pace = :thorough,

  // How many more legs a finishing search may spend on the detours that have each `next`.
  detour_legs_left: List<Int>,
}

// Detours that have used up their legs share a key, whichever stretch they were making for.
fn Queue.key_of(self, way: Way) -> WayKey {
  is_detour = way.step.stretch is none
  is_shared = is_detour and @pace == :finishing and @detour_legs_left[way.next] <= 0
  (way.step.leg.span, way.step.leg.poles, if is_shared { 0 } else { way.next }, is_detour)
}

// Whether a way with the same key was followed earlier, and so cost no more. A thorough search also
// asks that it had as much battery left.
fn Queue.has_better(self, way: Way) -> Bool {
  best = @best_battery.get(@key_of(way)) else return false
  best >= way.step.leg.battery_m or @pace != :thorough
}

fn Queue.push(edit self, way: Way, index: Size) {
  @waiting.push((way.cost, -way.step.leg.battery_m, index), (a, b) => a < b)
}

fn Queue.pop(edit self, ways: [Way]) -> Size? {
  loop {
    (_, _, index) = try @waiting.pop((a, b) => a < b)
    way = ways[index]
    if @has_better(way) { continue }
    @best_battery[@key_of(way)] = way.step.leg.battery_m
    if @pace == :finishing and way.step.stretch is none { @detour_legs_left[way.next] -= 1 }
    return index
  }
}

// `is_best` says that no trip is cheaper, and that none as cheap has more battery left.
pub data Found { steps: List<Step>, is_best: Bool }

// Returns a trip if there's any. It's the best, unless that takes more ways than its `patience`.
// Its time and memory go by the sum of its patience, the city's size and the route's.
pub fn Course.find_trip(
  self,
  spans: [Span],
  range_m: Range,
  stop_worth: StopWorth,
  patience: Size,
) -> Found? {
  proved require @is_on(spans)
  claim if result is some(found) { safety.is_trip(spans, @route, range_m, found.steps) }
  claim if result is none { safety.has_no_trip(spans, @route, range_m) }

  reserve_m = try @reserve_m
  if not @has_trip(spans, range_m, reserve_m) { return none }
  var ways = @first_ways(spans, range_m)
  var queue = Queue { detour_legs_left: List.filled(@route.size, patience / 2 / @route.size) }
  for index, way in ways { queue.push(way, index) }

  loop {
    invariant is_tree(spans, @route, range_m, ways) and all_go_forward(ways)

    queue.pace = pace_after(ways.size, patience)
    index = queue.pop(ways) else panic("a bus that can reach the route's end has a trip")
    way = ways[index]
    last = way.step.leg
    is_ready = last.poles == poles_at_terminus(spans[last.span]) and last.battery_m >= reserve_m
    if way.step.stretch == @route.size - 1 and is_ready {
      trail = trail_to(ways, index).map(at => ways[at])
      steps = trail.map(part => part.step)
      proof forward_is_in_order(trail, steps)
      proof safety.chain_keeps_the_rules(spans, range_m, steps)
      return Found { steps, is_best: queue.pace == :thorough }
    }

    for turn in spans[last.span].turns {
      for poles in Poles.all {
        leg = driving.next_leg(spans, last, turn, poles) else continue
        if not @to_end.is_within(leg, reserve_m) { continue }
        for longer in @ways_on(way, index, leg, spans[leg.span].length_m, stop_worth, queue.pace) {
          if queue.has_better(longer) { continue }
          queue.push(longer, ways.size)
          ways.push(longer)
        }
      }
    }
  }
}

// A circular route starts at its own goal, so this asks about a trip's second leg.
fn Course.has_trip(self, spans: [Span], range_m: Range, reserve_m: Range) -> Bool {
  proved require @is_on(spans) and @reserve_m == reserve_m
  claim result or safety.has_no_trip(spans, @route, range_m)

  starts = driving.first_legs(spans, @route[0].span, :up, range_m)
  prove every steps: List<Step> {
    if safety.is_trip(spans, @route, range_m, steps) {
      starts.has(steps[0].leg)
        and if @route.size == 1 {
          steps[0].leg.battery_m >= reserve_m
        } else {
          can_go_on(spans, terminus(spans, @route[@route.size - 1].span), steps[0].leg, reserve_m)
        }
    }
  } by {
    trip_reaches_terminus(spans, @route, range_m, steps, reserve_m)
  }

  if @route.size == 1 { return starts.any(only => only.battery_m >= reserve_m) }
  starts.any(first => @goes_on_from(spans, first, reserve_m))
}

fn Course.goes_on_from(self, spans: [Span], first: Leg, reserve_m: Range) -> Bool {
  proved require @is_on(spans)
  claim if can_go_on(spans, terminus(spans, @route[@route.size - 1].span), first, reserve_m) {
    result
  }

  @to_end.next_leg(spans, first, reserve_m) is not none
}

spec fn can_go_on(spans: [Span], goal: Arrival, first: Leg, reserve_m: Int) -> Bool {
  any second: Leg {
    safety.follows(spans, first, second) and reach.can_reach(spans, [goal], second, reserve_m)
  }
}

proof fn trip_reaches_terminus(
  spans: [Span],
  route: [Stretch],
  range_m: Int,
  steps: [Step],
  reserve_m: Range,
) {
  require safety.is_trip(spans, route, range_m, steps)
  require way_out.is_reserve(spans, terminus(spans, route[route.size - 1].span), reserve_m)
  claim steps[0].leg.span == route[0].span and safety.is_sound(spans, range_m, steps[0].leg)
  claim if route.size == 1 {
    steps[0].leg.battery_m >= reserve_m
  } else {
    can_go_on(spans, terminus(spans, route[route.size - 1].span), steps[0].leg, reserve_m)
  }

  safety.trip_is_a_chain(spans, route, range_m, steps)
  if route.size > 1 {
    goal = terminus(spans, route[route.size - 1].span)
    drive = safety.Drive { legs: steps[1..].map(step => step.leg) }
    reach.drive_shows_reach(spans, [goal], drive, reserve_m)
  }
}

fn Course.first_ways(self, spans: [Span], range_m: Range) -> List<Way> {
  span = @route[0].span

  // A bus that lowers its poles at once could have kept them up as far as the first trouble.
  rejoins_from = if spans[span].is_live { @next_trouble[0] } else { 1 }
  driving.first_legs(spans, span, :up, range_m)
    .map(leg => @way_on_route(leg, 0, none, 0, rejoins_from))
}

// What driving a leg after this way may count as: a stretch of the route, or part of a detour.
fn Course.ways_on(
  self,
  way: Way,
  index: Size,
  leg: Leg,
  length_m: Int,
  stop_worth: StopWorth,
  pace: Pace,
) -> List<Way> {
  claim if way.next <= way.rejoins_from {
    every longer in result { goes_forward(longer, way.next) }
  }

  claim every longer in result {
    longer.previous == some(index)
      and longer.step.leg == leg
      and safety.serves_what_it_drives(@route, longer.step)
  }

  var ways = List<Way>()
  if @stretches_on.get(leg.span) is some(stretches) {
    for at in stretches {
      if at != way.next and at < way.rejoins_from { continue }

      // A route may pass this span hundreds of times, so keep to the nearest and the route's end.
      if pace == :finishing and ways.size >= 2 and at != @route.size - 1 { continue }
      cost = way.cost + stop_worth * @stops_between(way.next, at)
      ways.push(@way_on_route(leg, at, index, cost, way.rejoins_from))
    }
  }

  if way.rejoins_from < @route.size {
    ways.push(Way {
      step: Step { leg, stretch: none },
      previous: index,
      cost: way.cost + length_m + stop_worth * @stops_between(way.next, way.rejoins_from),
      next: way.rejoins_from,
      rejoins_from: way.rejoins_from,
    })
  }

  ways
}

fn Course.way_on_route(
  self,
  leg: Leg,
  at: Size,
  previous: Size?,
  cost: Int,
  rejoined_from: Size,
) -> Way {
  rejoins_from = if leg.poles == :up { @next_trouble[at] } else { max(rejoined_from, at + 1) }
  Way { step: Step { leg, stretch: at }, previous, cost, next: at + 1, rejoins_from }
}

fn Course.stops_between(self, from: Size, until: Size) -> Int {
  @stops_before[until] - @stops_before[from]
}

// The ways that lead up to this one, from the route's start.
fn trail_to(ways: [Way], last: Size) -> List<Size> {
  claim result.size > 0 and result[result.size - 1] == last
  claim every index in result { index < ways.size }
  claim ways[result[0]].previous is none
  claim every at in 1..result.size { ways[result[at]].previous == some(result[at - 1]) }

  var backward: List<Size> = [last]
  while ways[backward[backward.size - 1]].previous is some(previous) {
    invariant every at in 1..backward.size {
      backward[at - 1] < ways.size and ways[backward[at - 1]].previous == some(backward[at])
    }

    backward.push(previous)
  }

  backward.reversed()
}
