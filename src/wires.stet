// Turns the engineers' records and the outages into the numbered spans that the searches use.
import ./disruptions { Outage }
import ./driving { Turn }
import ./names { Name }
import ./network { Connection, SpanFields }

// `spans` and `records` are in the same order.
pub type Wires {
  pub readonly spans: List<driving.Span>,
  pub readonly records: List<network.Span>,
  indexes: Map<Name, Size>,
}
  claim @spans.size == @records.size and is_index(@indexes, @records)

// It finds each record by its name, and so no two have the same one.
spec fn is_index(indexes: Map<Name, Size>, records: [network.Span]) -> Bool {
  (every name, at in indexes { at < records.size and records[at].name == name })
    and (every at, record in records { indexes.get(record.name) is some(found) and found == at })
}

// The spans and turns are just those that were recorded, as the outages leave them.
pub spec fn Wires.are_of(
  self,
  records: [network.Span],
  connections: [Connection],
  depot_junctions: [Name],
  outages: [Outage],
) -> Bool {
  @records == records
    and @spans.size == records.size
    and (every index, span in @spans {
      is_as_recorded(span, records[index], depot_junctions, outages)
    })
    and (every index, span in @spans {
      every turn in span.turns {
        any connection in connections { is_turn_for(connection, index, turn, records) }
      }
    })
    and (every connection in connections {
      any index, span in @spans {
        any turn in span.turns { is_turn_for(connection, index, turn, records) }
      }
    })
}

pub fn Wires.of(
  records: [network.Span],
  connections: [Connection],
  depot_junctions: [Name],
  outages: [Outage],
) -> Wires {
  claim result.are_of(records, connections, depot_junctions, outages)

  var indexes = Map<Name, Size>(), turns = List.filled(records.size, List<Turn>())
  for index, record in records {
    invariant is_index(indexes, records[..index])

    if indexes.has(record.name) { panic("a span's name is its primary key") }
    indexes[record.name] = index
  }

  for done, connection in connections {
    invariant every from, onward in turns {
      every turn in onward {
        any recorded in connections { is_turn_for(recorded, from, turn, records) }
      }
    }

    invariant every recorded in connections[..done] {
      indexes.get(recorded.from_span) is some(from)
        and any turn in turns[from] { is_turn_for(recorded, from, turn, records) }
    }

    turn = Turn { to: indexes[connection.to_span], is_wired: connection.is_wired }
    turns[indexes[connection.from_span]].push(turn)
  }

  losses = Losses.of(outages)
  gates = Set.of(depot_junctions)
  var spans = List<driving.Span>()
  for index, record in records {
    invariant spans.size == index
    invariant every at, span in spans {
      is_as_recorded(span, records[at], depot_junctions, outages) and span.turns == turns[at]
    }

    proof losses_close_the_same(losses, outages, record)
    fields = record.fields.value
    spans.push(driving.Span {
      length_m: fields.length_m,
      is_closed: losses.close(record),
      is_live: fields.section is some(section) and not losses.dead_sections.has(section),
      can_raise_poles: fields.can_raise_poles,
      ends_at_depot: gates.has(fields.to_junction),
      turns: turns[index],
    })
  }

  Wires { spans, records, indexes }
}

spec fn is_as_recorded(
  span: driving.Span,
  record: network.Span,
  depot_junctions: [Name],
  outages: [Outage],
) -> Bool {
  fields = record.fields.value
  span.length_m == fields.length_m
    and span.can_raise_poles == fields.can_raise_poles
    and span.ends_at_depot == depot_junctions.has(fields.to_junction)
    and span.is_closed == (any outage in outages { closes(outage, record) })
    and span.is_live
      == (fields.section is some(section)
        and every outage in outages { not outage.dead_sections.has(section) })
}

// An exception only counts against the streets that its own outage closes.
pub spec fn closes(outage: Outage, record: network.Span) -> Bool {
  outage.closed_spans.has(record.name)
    or (outage.closed_streets.has(record.fields.value.street)
      and not outage.except_spans.has(record.name))
}

pub spec fn cuts_power(outage: Outage, record: network.Span) -> Bool {
  record.fields.value.section is some(section) and outage.dead_sections.has(section)
}

// Whatever one more outage excepts, a bus isn't let into someone else's roadwork or shutdown.
pub proof fn one_more_outage_opens_nothing(
  before: Wires,
  after: Wires,
  connections: [Connection],
  depot_junctions: [Name],
  outages: [Outage],
  added: Outage,
) {
  require before.are_of(before.records, connections, depot_junctions, outages)
  require after.are_of(before.records, connections, depot_junctions, outages + [added])
  claim every index, span in before.spans {
    (if span.is_closed { after.spans[index].is_closed })
      and (if not span.is_live { not after.spans[index].is_live })
  }
}

spec fn is_turn_for(
  connection: Connection,
  from: Int,
  turn: Turn,
  records: [network.Span],
) -> Bool {
  0 <= from < records.size
    and turn.to < records.size
    and connection.from_span == records[from].name
    and connection.to_span == records[turn.to].name
    and connection.is_wired == turn.is_wired
}

pub fn Wires.index_of(self, span: Name) -> Size {
  claim result < @records.size
  claim every index, record in @records { (record.name == span) == (index == result) }

  @indexes.get(span) else panic("a foreign key keeps each span that a record names")
}

// Whether an outage has closed the span with this name, or cut its power.
pub spec fn Wires.has_lost(self, span: Name) -> Bool {
  any index, record in @records {
    record.name == span
      and index < @spans.size
      and (@spans[index].is_closed
        or (record.fields.value.section is not none and not @spans[index].is_live))
  }
}

// Every wire has its power.
pub spec fn Wires.are_all_live(self) -> Bool {
  every index, span in @spans {
    index < @records.size and span.is_live == (@records[index].fields.value.section is not none)
  }
}

pub fn Wires.is_disrupted(self, span: Name) -> Bool {
  claim result == @has_lost(span)

  index = @index_of(span)
  is_wired = @records[index].fields.value.section is not none
  @spans[index].is_closed or (is_wired and not @spans[index].is_live)
}

// ## What the outages take away

// An outage goes by its place in the list. There may be thousands, so a span is only compared with
// the `closers` of its street, and only until one has no exception for it.
data Losses {
  closers: Map<Name, Set<Size>>,
  exceptions: List<Set<Name>>,
  closed_spans: Set<Name>,
  dead_sections: Set<Name>,
}

fn Losses.of(outages: [Outage]) -> Losses {
  claim result.are_of(outages)

  var closed_spans = Set<Name>(), dead_sections = Set<Name>()
  for at, outage in outages {
    invariant every name: Name {
      closed_spans.has(name) == any earlier in outages[..at] { earlier.closed_spans.has(name) }
    }

    invariant every name: Name {
      dead_sections.has(name) == any earlier in outages[..at] { earlier.dead_sections.has(name) }
    }

    closed_spans.extend(outage.closed_spans)
    dead_sections.extend(outage.dead_sections)
  }

  exceptions = outages.map(outage => Set.of(outage.except_spans))
  Losses { closers: closers_of(outages), exceptions, closed_spans, dead_sections }
}

fn closers_of(outages: [Outage]) -> Map<Name, Set<Size>> {
  claim are_closers(result, outages)

  var closers = Map<Name, Set<Size>>()
  for at, outage in outages {
    for done, closed in outage.closed_streets {
      invariant every street: Name {
        every other: Size {
          is_closer(closers, street, other)
            == ((other < at and outages[other].closed_streets.has(street))
              or (other == at and outage.closed_streets[..done].has(street)))
        }
      }

      closers.get_or_insert(closed, Set()).add(at)
    }
  }

  closers
}

fn Losses.close(self, record: network.Span) -> Bool {
  if @closed_spans.has(record.name) { return true }
  closers = @closers.get(record.fields.value.street) else return false
  closers.any(at => not @exceptions[at].has(record.name))
}

proof fn losses_close_the_same(losses: Losses, outages: [Outage], record: network.Span) {
  require losses.are_of(outages)
  claim if losses.close(record) returns is_closed {
    is_closed == any outage in outages { closes(outage, record) }
  }

  prove every at, outage in outages {
    is_closer(losses.closers, record.fields.value.street, at)
      == outage.closed_streets.has(record.fields.value.street)
  }

  prove every at, outage in outages {
    losses.exceptions[at].has(record.name) == outage.except_spans.has(record.name)
  }
}

spec fn Losses.are_of(self, outages: [Outage]) -> Bool {
  are_closers(@closers, outages) and @exceptions.size == outages.size and every name: Name {
    (every at, outage in outages { @exceptions[at].has(name) == outage.except_spans.has(name) })
      and @closed_spans.has(name) == (any outage in outages { outage.closed_spans.has(name) })
      and @dead_sections.has(name) == (any outage in outages { outage.dead_sections.has(name) })
  }
}

spec fn are_closers(closers: Map<Name, Set<Size>>, outages: [Outage]) -> Bool {
  every street: Name {
    every at: Size {
      is_closer(closers, street, at)
        == (at < outages.size and outages[at].closed_streets.has(street))
    }
  }
}

spec fn is_closer(closers: Map<Name, Set<Size>>, street: Name, at: Size) -> Bool {
  closers.get(street) is some(places) and places.has(at)
}
