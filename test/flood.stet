// Floods the built server with more rejected connections than it has room for.
import net
import settings
import tasks
import ./support/rig { as_carrier, Schedule, token, with_server }

// Goes on sending whatever the replies, and connects again whenever it's closed.
fn pester(port: net.Port, first_line: Str) {
  while not tasks.is_canceled() {
    socket = net.connect("127.0.0.1", port) catch _ { continue }
    _ = Net.write(socket, "{first_line}\n")
    while tasks.sleep(50ms) is :woke and Net.write(socket, "MATCHES\n") is :sent {}
  }
}

fn main() {
  port = settings.port("PORT") else panic("PORT isn't set")
  schedule = Schedule { runway: List.filled(24, 0), terminals: Map(), slots: Map() }
  for i, flood_token in [token("C2"), "wrong"] {
    with_server(port, "flood_{i}", schedule, carriers: 4, max_files: 1_024, () => {
      tasks.cancel_when(
        () => for _ in 0..60 {
          _ = tasks.sleep(50ms)
          as_carrier(port, "C0", _ => {})
        },
        () => {
          _ = tasks.map_index(900, _ => pester(port, "LOGIN {flood_token}"))
        },
      )
    })
  }
}
