const live = Span { length_m: 100, is_live: true }
const dead = Span { length_m: 100, is_live: false }

fn enter(
  span: Span,
  before: Poles,
  after: Poles,
  battery_m: Range = 500,
  is_wired: Bool = true,
) -> Leg? {
  last = Leg { span: 0, poles: before, battery_m }
  next_leg([live, span], last, Turn { to: 1, is_wired }, after)
}

test "a live wire costs no battery" {
  expect enter(live, :up, :up, battery_m: 0) == Leg { span: 1, poles: :up, battery_m: 0 }
}

test "a dead span takes a battery that lasts to its end" {
  expect enter(dead, :up, :up) is none
  expect enter(dead, :up, :down, battery_m: 100) == Leg { span: 1, poles: :down, battery_m: 0 }
  expect enter(dead, :up, :down, battery_m: 99) is none
}

test "lowered poles stay down under a live wire, until a marked place" {
  expect enter(live, :down, :up) is none
  expect enter(live, :down, :down)?.battery_m == 400
  expect enter(Span { ..live, can_raise_poles: true }, :down, :up)?.battery_m == 500
  expect enter(Span { ..dead, can_raise_poles: true }, :down, :up) is none
}

test "poles can't follow an unwired turn, even to a marked place" {
  span = Span { ..live, can_raise_poles: each(false, true) }
  expect enter(span, :up, :up, is_wired: false) is none
  expect enter(span, :up, :down, is_wired: false) is not none
}

test "a closed span stops every bus" {
  closed = Span { ..live, is_closed: true, can_raise_poles: true }
  expect enter(closed, each(Poles.all), each(Poles.all)) is none
  expect first_legs([closed], 0, each(Poles.all), 500).is_empty()
}

test "a bus lowers its poles on a dead span, and can't raise them partway along a live one" {
  lowered = Leg { span: 0, poles: :down, battery_m: 400 }
  expect first_legs([dead], 0, :up, 500) == [lowered]
  expect first_legs([dead], 0, :up, 0).is_empty()
  expect first_legs([Span { ..live, can_raise_poles: true }], 0, :down, 500) == [lowered]
}

test "a bus may lower its poles on a live first span, if its battery lasts for all of it" {
  expect first_legs([live], 0, :up, 100).map(leg => leg.poles) == [:up, :down]
  expect first_legs([live], 0, :up, 99).map(leg => leg.poles) == [:up]
}
