// Carries out a carrier's command, and words the reply.
import ./airport { Airport }
import ./protocol { Command }

pub fn run(airport: Airport, carrier: Str, command: Command) -> Text {
  match command {
    :list_slots => listing(slot_lines(airport, carrier))
  }
}

fn listing(lines: [Text]) -> Text {
  var reply = "OK {lines.size}"
  for line in lines { reply.add("\n{line}") }
  reply
}

fn slot_lines(airport: Airport, carrier: Str) -> List<Text> {
  var lines = List<Text>()
  for name, slot in airport.slots {
    if slot.carrier == carrier {
      lines.push("{name} {slot.hour} {slot.kind.name} {slot.terminal}")
    }
  }

  lines
}
