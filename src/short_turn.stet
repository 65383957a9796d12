// Finds the rounds that a bus can drive again and again along parts of a route.
import ./approach { Streets }
import ./diversion { Step }
import ./driving { Leg, Range, Span }
import ./hops { Hops, Visit }
import ./planning { Bounds, Plan }
import ./round_rules
import ./safety { Drive }

// How many rounds one battery has to last.
pub type MinRounds = Int where 1 <= it <= 100

// A short turn's first round, from a full battery. `steps` serve the stretches `from` to `to`.
pub data Round { from: Size, to: Size, steps: List<Step>, way_back: List<Leg>, is_best: Bool }

pub fn Round.legs(self) -> List<Leg> { @steps.map(step => step.leg) + @way_back }

// Its first leg has the poles up, and so ends with all of the battery.
pub fn Round.battery_use(self) -> Int {
  legs = @legs()
  legs[0].battery_m - legs[legs.size - 1].battery_m
}

// The best short turn, the best wholly before it and the best wholly after it, in the route's
// order. The three searches share this patience, and most of it goes to the first.
pub fn find_all(
  streets: Streets,
  hops: Hops,
  range_m: Range,
  min_rounds: MinRounds,
  patience: Size,
) -> List<Round> {
  proved require hops.are_on(streets.spans) and range_m / min_rounds <= hops.battery_m
  claim round_rules.are_offered(streets.spans, hops.route, range_m, min_rounds, result)

  whole = Bounds { first: 0, until: hops.route.size, battery_m: range_m / min_rounds }
  best = find(streets, hops, whole, range_m, patience / 6 * 4) else return []
  before = find(streets, hops, Bounds { ..whole, until: best.from }, range_m, patience / 6)
  after = find(streets, hops, Bounds { ..whole, first: best.to + 1 }, range_m, patience / 6)

  var found = List<Round>()
  if before is some(earlier) { found.push(earlier) }
  found.push(best)
  if after is some(later) { found.push(later) }
  found
}

fn find(streets: Streets, hops: Hops, bounds: Bounds, range_m: Range, patience: Size) -> Round? {
  proved require hops.are_on(streets.spans) and bounds.battery_m <= hops.battery_m
  claim if result is none {
    every round: Round {
      not (round_rules.is_round(streets.spans, hops.route, range_m, round)
        and keeps_to(bounds, round))
    }
  }

  claim if result is some(round) {
    round_rules.is_round(streets.spans, hops.route, range_m, round) and keeps_to(bounds, round)
  }

  prove every round: Round {
    if round_rules.is_round(streets.spans, hops.route, range_m, round) and keeps_to(bounds, round) {
      not planning.has_no_pair(hops, bounds)
    }
  } by {
    round_is_a_pair(streets.spans, hops, bounds, range_m, round)
  }

  plan = try planning.best_plan(streets.spans, hops, bounds, patience)
  round = drive(streets, hops, plan, range_m)
  has_stops = [round.from, round.to].all(at => not hops.route[at].stops.is_empty())
  is_within = bounds.first <= round.from < round.to < bounds.until
  if not (has_stops and is_within and round.battery_use() <= bounds.battery_m) {
    panic("a plan goes from one stop to a later one, and keeps to its bounds")
  }

  round
}

spec fn keeps_to(bounds: Bounds, round: Round) -> Bool {
  bounds.first <= round.from
    and round.to < bounds.until
    and round_rules.battery_use(round_rules.legs_of(round)) <= bounds.battery_m
}

// A round is one drive from its first stop to its last, and another back, and the table has both.
proof fn round_is_a_pair(spans: [Span], hops: Hops, bounds: Bounds, range_m: Range, round: Round) {
  require hops.are_on(spans) and bounds.battery_m <= hops.battery_m
  require round_rules.is_round(spans, hops.route, range_m, round) and keeps_to(bounds, round)
  claim not planning.has_no_pair(hops, bounds)

  spec legs = round_rules.legs_of(round)
  spec last = round.steps.size - 1
  spec start = Visit { at: round.from, poles: :up }
  spec end = Visit { at: round.to, poles: legs[last].poles }
  round_rules.battery_only_falls(spans, Drive { legs })
  hops.has_hop(spans, start, end, Drive { legs: legs[..last + 1] })
  hops.has_hop(spans, end, start, Drive { legs: legs[last..] + [round_rules.first_again(legs)] })
}

fn drive(streets: Streets, hops: Hops, plan: Plan, range_m: Range) -> Round {
  require every index in 1..plan.visits.size { plan.visits[index - 1].at < plan.visits[index].at }
  require plan.visits[0].poles == :up
  claim round_rules.serves(hops.route, result.from, result.to, result.steps)
  claim round_rules.is_circuit(streets.spans, range_m, round_rules.legs_of(result))

  (start, end) = (plan.visits[0], plan.visits[plan.visits.size - 1])
  first = Leg { span: hops.route[start.at].span, poles: :up, battery_m: range_m }
  var steps: List<Step> = [Step { leg: first, stretch: start.at }]
  for index in 1..plan.visits.size {
    // The steps so far are a drive that serves the route as far as the last visit.
    invariant round_rules.serves(hops.route, start.at, plan.visits[index - 1].at, steps)
    invariant Drive { legs: steps.map(step => step.leg) }.keeps_the_rules(streets.spans)
    invariant steps[0].leg == first

    visit = plan.visits[index]
    legs = hop(streets, hops, steps[steps.size - 1].leg, plan.visits[index - 1], visit)
    steps.append(List.filled_by(legs.size, at => Step {
      leg: legs[at],
      stretch: if at == legs.size - 1 { visit.at } else { none },
    }))
  }

  back = hop(streets, hops, steps[steps.size - 1].leg, end, start)
  Round {
    from: start.at,
    to: end.at,
    steps,
    way_back: back[..back.size - 1],
    is_best: plan.is_best,
  }
}

fn hop(streets: Streets, hops: Hops, arrived: Leg, from: Visit, to: Visit) -> List<Leg> {
  cost = hops.cost(from, to) else panic("a plan takes only known hops")
  streets.drive(arrived, to.arrival(hops.route), cost)
}
