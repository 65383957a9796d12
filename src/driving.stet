// What a bus may do from one span to the next. Both searches take their moves from here.
//
// A bus drives each span with its poles either up or down. With them down it runs on its battery,
// which pays a meter of range for each meter and is never recharged.
import json { Json }
import sql { Row }

pub type Length = Int where 1 <= it <= 100_000
pub type Range = Int where 0 <= it <= 1_000_000

pub type Poles = up | down
pub Poles is Json
pub Poles is Row

// A way from the end of one span to the start of another. Poles can only follow one that's wired.
pub data Turn { to: Size, is_wired: Bool }

// A one-way stretch of street, as today's disruptions leave it. It's known by its place in a list.
pub data Span {
  length_m: Length,
  is_closed: Bool = false,
  is_live: Bool,                  // It has a wire, and the wire has power.
  can_raise_poles: Bool = false,  // Its start is marked as a place to put the poles back up.
  ends_at_depot: Bool = false,    // Its end is the junction of some depot.
  turns: List<Turn> = [],
}

// A span that a bus has driven, and the range that it has left at the span's end.
pub data Leg { span: Size, poles: Poles, battery_m: Range }

pub fn Span.allows(self, poles: Poles) -> Bool { not @is_closed and (poles == :down or @is_live) }

pub fn Span.battery_use(self, poles: Poles) -> Int {
  if poles == :down { @length_m } else { 0 }
}

table can_set_poles(before: Poles, after: Poles, is_wired: Bool, is_marked: Bool) -> Bool {
  _     | :down | _    | _    => true
  :up   | :up   | true | _    => true
  :down | :up   | _    | true => true
  _     | _     | _    | _    => false
}

// Whether a bus may take the turn and drive the span beyond it, if its battery lasts.
pub fn can_take(spans: [Span], turn: Turn, before: Poles, after: Poles) -> Bool {
  span = spans[turn.to]
  span.allows(after) and can_set_poles(before, after, turn.is_wired, span.can_raise_poles)
}

// The ways to drive the span that a bus is already on. It can't raise its poles there, but it may
// lower them even under a live wire, since the turn at the span's end may be unwired.
pub fn first_legs(spans: [Span], span: Size, poles: Poles, battery_m: Range) -> List<Leg> {
  var legs = List<Leg>()
  if poles == :up and drive(spans, span, :up, battery_m) is some(leg) { legs.push(leg) }
  if drive(spans, span, :down, battery_m) is some(leg) { legs.push(leg) }
  legs
}

pub fn next_leg(spans: [Span], last: Leg, turn: Turn, poles: Poles) -> Leg? {
  if not can_take(spans, turn, last.poles, poles) { return none }
  drive(spans, turn.to, poles, last.battery_m)
}

fn drive(spans: [Span], span: Size, poles: Poles, battery_m: Range) -> Leg? {
  if not spans[span].allows(poles) { return none }
  Leg { span, poles, battery_m: try Range.of(battery_m - spans[span].battery_use(poles)) }
}
