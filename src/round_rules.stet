// The rules that every short turn keeps, for claims to use. They're written from the ticket, in the
// terms of safety.stet.
import ./diversion { Step, Stretch }
import ./driving { Leg, Span }
import ./safety { Drive }
import ./short_turn { Round }

// A type has up to three short turns, and each lies wholly before the next. It has none only if
// there's none.
pub spec fn are_offered(
  spans: [Span],
  route: [Stretch],
  range_m: Int,
  min_rounds: Int,
  rounds: [Round],
) -> Bool {
  rounds.size <= 3
    and (every round in rounds { is_short_turn(spans, route, range_m, min_rounds, round) })
    and (every at in 1..rounds.size { rounds[at - 1].to < rounds[at].from })
    and (rounds.size > 0
      or every round: Round { not is_short_turn(spans, route, range_m, min_rounds, round) })
}

pub spec fn is_short_turn(
  spans: [Span],
  route: [Stretch],
  range_m: Int,
  min_rounds: Int,
  round: Round,
) -> Bool {
  is_round(spans, route, range_m, round) and min_rounds * battery_use(legs_of(round)) <= range_m
}

// It goes from one stretch with a stop to a later one, and back.
pub spec fn is_round(spans: [Span], route: [Stretch], range_m: Int, round: Round) -> Bool {
  round.from < round.to < route.size
    and route[round.from].stops.size > 0
    and route[round.to].stops.size > 0
    and serves(route, round.from, round.to, round.steps)
    and is_circuit(spans, range_m, legs_of(round))
}

// The steps begin and end on these stretches, and serve the route in order on the way.
pub spec fn serves(route: [Stretch], from: Size, to: Size, steps: [Step]) -> Bool {
  steps.size > 0
    and steps[0].stretch == some(from)
    and steps[steps.size - 1].stretch == some(to)
    and (every step in steps { safety.serves_what_it_drives(route, step) })
    and safety.serves_in_order(steps)
}

// A bus begins these legs with its poles up and its whole range, and can then begin them again.
pub spec fn is_circuit(spans: [Span], range_m: Int, legs: [Leg]) -> Bool {
  Drive { legs }.keeps_the_rules(spans)
    and legs[0].poles == :up
    and safety.is_sound(spans, range_m, legs[0])
    and safety.follows(spans, legs[legs.size - 1], first_again(legs))
}

pub spec fn legs_of(round: Round) -> [Leg] { round.steps.map(step => step.leg) + round.way_back }

pub spec fn first_again(legs: [Leg]) -> Leg {
  last = legs.last() else return Leg { span: 0, poles: :up, battery_m: 0 }
  Leg { ..legs[0], battery_m: last.battery_m }
}

pub spec fn battery_use(legs: [Leg]) -> Int {
  last = legs.last() else return 0
  legs[0].battery_m - last.battery_m
}

// ## Round after round

// One drive, on one battery, goes this many times over these spans with the poles the same way, and
// is then on the first of them again.
pub spec fn can_repeat(spans: [Span], legs: [Leg], count: Int) -> Bool {
  any drive: Drive { repeats(spans, legs, count, drive) }
}

spec fn repeats(spans: [Span], legs: [Leg], count: Int, drive: Drive) -> Bool {
  legs.size > 0
    and drive.keeps_the_rules(spans)
    and drive.legs.size == count * legs.size + 1
    and drive.legs[0] == legs[0]
    and every at, leg in drive.legs {
      is_same_way(leg, if at < legs.size { legs[at] } else { drive.legs[at - legs.size] })
    }
}

spec fn is_same_way(first: Leg, second: Leg) -> Bool {
  first.span == second.span and first.poles == second.poles
}

pub proof fn circuit_repeats(spans: [Span], range_m: Int, legs: [Leg], count: Int) {
  require is_circuit(spans, range_m, legs) and count >= 0 and count * battery_use(legs) <= range_m
  claim can_repeat(spans, legs, count)

  laps_repeat(spans, range_m, legs, count)
}

// The later laps are like the earlier ones, but with a lap's battery less.
spec fn laps(legs: [Leg], count: Int) -> [Leg] {
  if count <= 0 { return legs.first_items(1) }
  legs + laps(legs, count - 1).map(leg => drained(leg, battery_use(legs)))
}

spec fn drained(leg: Leg, used_m: Int) -> Leg {
  if 0 <= used_m <= leg.battery_m { Leg { ..leg, battery_m: leg.battery_m - used_m } } else { leg }
}

proof fn laps_repeat(spans: [Span], range_m: Int, legs: [Leg], count: Int) {
  require is_circuit(spans, range_m, legs) and count >= 0 and count * battery_use(legs) <= range_m
  decreases count
  claim repeats(spans, legs, count, Drive { legs: laps(legs, count) })
  claim every leg in laps(legs, count) { leg.battery_m >= range_m - count * battery_use(legs) }

  battery_only_falls(spans, Drive { legs })
  if count > 0 {
    laps_repeat(spans, range_m, legs, count - 1)
    spec earlier = laps(legs, count - 1)
    spec later = earlier.map(leg => drained(leg, battery_use(legs)))
    prove Drive { legs: later }.keeps_the_rules(spans)

    // The bus joins the later laps just where the first one leaves it.
    prove later[0] == first_again(legs)
    prove Drive { legs: legs + later }.keeps_the_rules(spans)
  }
}

pub proof fn battery_only_falls(spans: [Span], drive: Drive) {
  require drive.keeps_the_rules(spans)
  claim every leg in drive.legs {
    drive.legs[drive.legs.size - 1].battery_m <= leg.battery_m <= drive.legs[0].battery_m
  }

  prove every at in 0..drive.legs.size { drive.legs[at].battery_m <= drive.legs[0].battery_m }
}
