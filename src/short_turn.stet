// Finds the rounds that a bus can drive again and again along parts of a route.
import ./approach { Streets }
import ./diversion { Step }
import ./driving { Leg, Range }
import ./hops { Hops }
import ./planning { Bounds, Plan }

// How many rounds one battery has to last.
pub type MinRounds = Int where 1 <= it <= 100

// A short turn's first round, from a full battery. `steps` serve the stretches `from` to `to`.
pub data Round { from: Size, to: Size, steps: List<Step>, way_back: List<Leg>, is_best: Bool }

pub fn Round.legs(self) -> List<Leg> { @steps.map(step => step.leg) + @way_back }

// Its first leg has the poles up, and so ends with all of the battery.
pub fn Round.battery_use(self) -> Int {
  legs = @legs()
  legs[0].battery_m - legs[legs.size - 1].battery_m
}

// The best short turn, the best wholly before it and the best wholly after it, in the route's
// order. The three searches share this patience, and most of it goes to the first.
pub fn find_all(
  streets: Streets,
  hops: Hops,
  range_m: Range,
  min_rounds: MinRounds,
  patience: Size,
) -> List<Round> {
  whole = Bounds { first: 0, until: hops.route.size, battery_m: range_m / min_rounds }
  best = find(streets, hops, whole, range_m, patience / 6 * 4) else return []
  before = find(streets, hops, Bounds { ..whole, until: best.from }, range_m, patience / 6)
  after = find(streets, hops, Bounds { ..whole, first: best.to + 1 }, range_m, patience / 6)

  var found = List<Round>()
  if before is some(earlier) { found.push(earlier) }
  found.push(best)
  if after is some(later) { found.push(later) }
  found
}

fn find(streets: Streets, hops: Hops, bounds: Bounds, range_m: Range, patience: Size) -> Round? {
  drive(streets, hops, try planning.best_plan(streets.spans, hops, bounds, patience), range_m)
}

fn drive(streets: Streets, hops: Hops, plan: Plan, range_m: Range) -> Round {
  (start, end) = (plan.visits[0], plan.visits[plan.visits.size - 1])
  first = Leg { span: hops.route[start.at].span, poles: :up, battery_m: range_m }
  var steps: List<Step> = [Step { leg: first, stretch: start.at }]
  for index in 1..plan.visits.size {
    visit = plan.visits[index]
    cost = hops.cost(plan.visits[index - 1], visit) else panic("a plan takes only known hops")
    legs = streets.drive(steps[steps.size - 1].leg, visit.arrival(hops.route), cost)
    for leg in legs[..legs.size - 1] { steps.push(Step { leg, stretch: none }) }
    steps.push(Step { leg: legs[legs.size - 1], stretch: visit.at })
  }

  cost = hops.cost(end, start) else panic("a plan takes only known hops")
  back = streets.drive(steps[steps.size - 1].leg, start.arrival(hops.route), cost)
  Round {
    from: start.at,
    to: end.at,
    steps,
    way_back: back[..back.size - 1],
    is_best: plan.is_best,
  }
}
