// Chooses the stretches of a route that the best short turn serves.
//
// From each start it works along the route. At each visit it keeps the cheapest way to have served
// each number of stops, unless another has served more on as little battery. Sharing a battery
// among hops is a knapsack problem, so it first keeps just a few of those ways, which soon gives a
// good round. It then tries again with more, and drops any that can't match the best round so far.
import ./approach { Cost }
import ./driving { Poles, Range, Span }
import ./hops { Hops, Visit }

// What a short turn may use: the stretches from `first` and before `until`, and the battery for one
// round.
pub data Bounds { first: Size, until: Size, battery_m: Range }

// The visits of a round, in order. It hops from each to the next, and from the last to the first.
pub data Plan { visits: List<Visit>, is_best: Bool }

// How many ways each pass keeps at a visit. The last is enough for a route of 1,000 stops.
const widths = [2, 16, 128, 1_024]

// Returns a plan if there's any. It's the best, unless that means weighing more ways than its
// `patience`. With none at all, it makes just the first pass from one start.
pub fn best_plan(spans: [Span], hops: Hops, bounds: Bounds, patience: Size) -> Plan? {
  claim if result is none { has_no_pair(hops, bounds) }

  var starts = starts_within(hops, bounds)
  if starts.is_empty() { return none }

  var search = Search { bounds, patience }
  for width in widths {
    starts.retain(start => not search.settle(spans, hops, start, width))
  }

  best = search.best else panic("a start that has a stop within reach has a round")
  Plan { visits: best.visits, is_best: starts.is_empty() }
}

// By the table, no bus can hop from a stop to a later one and back within these bounds.
pub spec fn has_no_pair(hops: Hops, bounds: Bounds) -> Bool {
  every at in bounds.first..bounds.until { leads_nowhere(hops, bounds, at) }
}

spec fn leads_nowhere(hops: Hops, bounds: Bounds, at: Size) -> Bool {
  not has_stop(hops, at) or every end: Visit {
    not (at < end.at < bounds.until
      and has_stop(hops, end.at)
      and is_affordable(hops, Visit { at, poles: :up }, end, bounds.battery_m))
  }
}

spec fn has_stop(hops: Hops, at: Int) -> Bool {
  hops.route.get(at) is some(stretch) and stretch.stops.size > 0
}

pub spec fn is_affordable(hops: Hops, start: Visit, end: Visit, battery_m: Int) -> Bool {
  hops.noted(start, end) is some(out)
    and hops.noted(end, start) is some(back)
    and out.battery_m + back.battery_m <= battery_m
}

// ## Starts

// No round from this visit serves more than `most_stops`.
data Start { visit: Visit, most_stops: Int }

// The starts that have a round, and may have the best. The most promising come first.
fn starts_within(hops: Hops, bounds: Bounds) -> List<Start> {
  claim if result.is_empty() { has_no_pair(hops, bounds) }

  var starts = List<Start>()
  for at in bounds.first..bounds.until {
    visit = Visit { at, poles: :up }
    stops = hops.route[at].stops.size
    if stops == 0 or starts.any(earlier => outdoes(hops, earlier.visit, visit)) { continue }
    later = stops_within_reach(hops, bounds, visit).sum()
    if later > 0 { starts.push(Start { visit, most_stops: stops + later }) }
  }

  starts.sorted_by(start => -start.most_stops)
}

// Whether each round from the later start could begin at the earlier one, and be no worse.
fn outdoes(hops: Hops, earlier: Visit, later: Visit) -> Bool {
  (first, second) = (hops.route[earlier.at], hops.route[later.at])
  (first.span == second.span and first.stops.size >= second.stops.size)
    or has_round(hops, earlier, later, battery_m: 0)
}

// For each stretch, the stops on it if a round from this start can go on to serve them.
fn stops_within_reach(hops: Hops, bounds: Bounds, start: Visit) -> List<Size> {
  claim result.size == bounds.until and every end: Visit {
    if start.at < end.at < bounds.until
        and has_stop(hops, end.at)
        and is_affordable(hops, start, end, bounds.battery_m) {
      result[end.at] > 0
    }
  }

  var stops = List<Size>.filled(bounds.until, 0)
  for at in start.at + 1..bounds.until {
    for poles in Poles.all {
      if has_round(hops, start, Visit { at, poles }, bounds.battery_m) {
        stops[at] = hops.route[at].stops.size
      }
    }
  }

  stops
}

fn has_round(hops: Hops, start: Visit, visit: Visit, battery_m: Range) -> Bool {
  claim result == is_affordable(hops, start, visit, battery_m)

  hops.cost(visit, start) is some(back)
    and hops.cost(start, visit) is some(out)
    and out.battery_m + back.battery_m <= battery_m
}

// ## Ways from one start

data Score { stops: Int, cost: Cost = Cost {}, detour_m: Int = 0 }

fn Score.beats(self, other: Score) -> Bool {
  (-@stops, @cost, @detour_m) < (-other.stops, other.cost, other.detour_m)
}

// A way from the start to a visit. It's one hop longer than the way at `previous`.
data Way { score: Score, previous: WayId? }

// A visit's index, and a place among the ways that were kept there.
data WayId { visit: u16, place: u16 }

data Candidate { score: Score, visits: List<Visit> }

type Search { bounds: Bounds, patience: Int, best: Candidate? = none }

fn Search.has_given_up(self) -> Bool { @patience <= 0 and @best is not none }

// Looks for a better round from this start, and returns whether it has ruled out any better still.
fn Search.settle(edit self, spans: [Span], hops: Hops, start: Start, width: Int) -> Bool {
  stops_to_match = @best?.score.stops else 0
  if start.most_stops < stops_to_match { return true }
  if @has_given_up() { return false }

  within_reach = stops_within_reach(hops, @bounds, start.visit)
  first = Way { score: Score { stops: hops.route[start.visit.at].stops.size }, previous: none }
  var ways = List.filled(2 * @bounds.until, List<Way>()), is_thorough = true
  var sieve = Sieve { by_stops: List.filled(start.most_stops + 1, none) }
  var stops_ahead = within_reach.sum(), best_end: (Score, WayId)? = none
  ways[start.visit.index()].push(first)
  for visit in hops.visits[2 * start.visit.at + 2..2 * @bounds.until] {
    if @has_given_up() { return false }
    if visit.poles == :up { stops_ahead -= within_reach[visit.at] }
    back = hops.cost(visit, start.visit) else continue
    limit = Limit {
      least_stops: stops_to_match - stops_ahead,
      battery_m: @bounds.battery_m - back.battery_m,
    }

    @patience -= sieve.add_ways_to(spans, hops, ways, start.visit, visit, limit)
    worthwhile = sieve.take_worthwhile()
    if worthwhile.size > width { is_thorough = false }
    ways[visit.index()] = spread(worthwhile, width)

    // The first way has served the most stops, so it makes the best round that ends here.
    if hops.route[visit.at].stops.is_empty() { continue }
    way = ways[visit.index()].first() else continue
    score = Score { ..way.score, cost: way.score.cost.plus(back) }
    if best_end is some((known, _)) and not score.beats(known) { continue }
    best_end = (score, WayId { visit: u16(visit.index()), place: 0 })
  }

  if best_end is some((score, last)) and (@best.map(known => score.beats(known.score)) else true) {
    @best = Candidate { score, visits: trail_to(hops, ways, last) }
  }

  is_thorough
}

// What a way has to keep to, if it's to match the best round and get back to its start.
data Limit { least_stops: Int, battery_m: Int }

// The best way to one visit for each number of stops.
type Sieve { by_stops: List<Way?>, filled: List<Int> = [] }

// Adds each way that's one hop longer than one to an earlier visit, and returns how many it
// weighed.
fn Sieve.add_ways_to(
  edit self,
  spans: [Span],
  hops: Hops,
  ways: [List<Way>],
  start: Visit,
  visit: Visit,
  limit: Limit,
) -> Int {
  stretch = hops.route[visit.at]
  var weighed = 0
  for from in hops.sources_of(visit) {
    if from < start.index() { break }
    hop = hops.cost(hops.visits[from], visit) else panic("each source has a hop")
    detour_m = hop.length_m - spans[stretch.span].length_m
    weighed += 1 + ways[from].size
    for place, way in ways[from] {
      score = Score {
        stops: way.score.stops + stretch.stops.size,
        cost: way.score.cost.plus(hop),
        detour_m: way.score.detour_m + detour_m,
      }

      if score.stops < limit.least_stops or score.cost.battery_m > limit.battery_m { continue }
      match @by_stops[score.stops] {
        some(known) => if not score.beats(known.score) { continue }
        none => @filled.push(score.stops)
      }

      @by_stops[score.stops] = Way {
        score,
        previous: WayId { visit: u16(from), place: u16(place) },
      }
    }
  }

  weighed
}

// Empties it, and returns the ways that use less battery than any with more stops, most stops
// first.
fn Sieve.take_worthwhile(edit self) -> List<Way> {
  var kept = List<Way>()
  @filled.sort()
  while @filled.pop() is some(stops) {
    way = @by_stops[stops].take() else panic("it was filled")
    if kept.last() is some(fuller) and fuller.score.cost.battery_m <= way.score.cost.battery_m {
      continue
    }

    kept.push(way)
  }

  kept
}

// Up to `width` ways, evenly spread. The last uses the least battery, so it's always kept, and
// then a round is found whenever there's one.
fn spread(ways: [Way], width: Int) -> List<Way> {
  if ways.size <= width { return copy ways }
  List.filled_by(width, at => ways[at * (ways.size - 1) / (width - 1)])
}

fn trail_to(hops: Hops, ways: [List<Way>], last: WayId) -> List<Visit> {
  var backward = List<Visit>(), next = some(last)
  while next is some(id) {
    backward.push(hops.visits[id.visit])
    next = ways[id.visit][id.place].previous
  }

  backward.reversed()
}
