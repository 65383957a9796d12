// Turns the engineers' records and an outage into the numbered spans that the searches use.
import ./disruptions { Outage }
import ./driving { Turn }
import ./names { Name }
import ./network { Connection, SpanFields }

// `spans` and `records` are in the same order.
pub type Wires {
  pub readonly spans: List<driving.Span>,
  pub readonly records: List<network.Span>,
  indexes: Map<Name, Size>,
}

pub fn Wires.of(records: [network.Span], connections: [Connection], outage: Outage) -> Wires {
  var indexes = Map<Name, Size>(), turns = List.filled(records.size, List<Turn>())
  for index, record in records { indexes[record.name] = index }
  for connection in connections {
    turn = Turn { to: indexes[connection.to_span], is_wired: connection.is_wired }
    turns[indexes[connection.from_span]].push(turn)
  }

  closed_streets = Set.of(outage.closed_streets)
  closed_spans = Set.of(outage.closed_spans)
  dead_sections = Set.of(outage.dead_sections)
  var spans = List<driving.Span>()
  for index, record in records {
    fields = record.fields.value
    spans.push(driving.Span {
      length_m: fields.length_m,
      is_closed: closed_streets.has(fields.street) or closed_spans.has(record.name),
      is_live: fields.section is some(section) and not dead_sections.has(section),
      can_raise_poles: fields.can_raise_poles,
      turns: turns[index],
    })
  }

  Wires { spans, records, indexes }
}

pub fn Wires.index_of(self, span: Name) -> Size {
  @indexes.get(span) else panic("a foreign key keeps each span that a record names")
}

// Whether the outage has closed the span or cut its power.
pub fn Wires.is_disrupted(self, index: Size) -> Bool {
  is_wired = @records[index].fields.value.section is not none
  @spans[index].is_closed or (is_wired and not @spans[index].is_live)
}
