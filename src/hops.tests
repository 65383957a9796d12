import ./driving { Span, Turn }

// A wired ring of four spans, each 100 m and marked for raising poles. Span 2 may be dead.
fn hops_on_ring(is_live: Bool, route: [Stretch], battery_m: Range) -> Hops {
  spans = List.filled_by(4, at => Span {
    length_m: 100,
    is_live: is_live or at != 2,
    can_raise_poles: true,
    turns: [Turn { to: (at + 1) % 4, is_wired: true }],
  })

  Hops.of(Streets.of(spans), route, battery_m)
}

fn up(at: Size) -> Visit { Visit { at, poles: :up } }

test "a hop to an earlier stretch or the same span goes round, if the battery allows" {
  route = [0, 1, 2, 3, 0].map(span => Stretch { span })
  hops = hops_on_ring(false, route, 100)
  expect hops.cost(up(0), up(1)) == Cost { battery_m: 0, length_m: 100 }
  expect hops.cost(up(1), up(0)) == Cost { battery_m: 100, length_m: 300 }
  expect hops.cost(up(0), up(4)) == Cost { battery_m: 100, length_m: 400 }
  expect hops.cost(up(1), up(2)) is none
  expect hops_on_ring(false, route, 99).cost(up(1), up(0)) is none
}

test "it's worth hopping past a stretch that has no stop, but not past a stop on the way" {
  route = [0, 1, 2, 3].map(span => Stretch { span, stops: if span == 2 { [] } else { ["stop"] } })
  expect hops_on_ring(true, route, 0).sources_of(up(3)).map(from => from / 2) == [2, 2, 1, 1]
}
