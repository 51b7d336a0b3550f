// Limits the connections that aren't signed in, so that they can't keep a carrier out.
//
// A full listener evicts a client that's late with its first line. If there's none, it evicts the
// newest or turns the next away, and either may be a carrier. So this keeps the listener from
// filling up with clients that have only just come, or that are being closed but still send.
import net
import tasks

// A client that takes longer over its first line may be evicted. The longer this is, the longer a
// carrier waits behind a flood of silent clients.
pub const time_to_sign_in = 500ms

pub shared port Lobby = Places { has_room, enter, sign_in, leave }

pub type Places {
  max_newcomers: Int,
  max_leavers: Int,
  newcomers: Map<net.ConnId, MonotonicTime> = Map(),
  leavers: Deque<net.ConnId> = Deque(),  // Oldest first. Most have already closed.
}

// `spare` is how many of the listener's places the signed-in carriers don't need. Newcomers get
// most of them, since the more can wait at once, the sooner a carrier gets past a silent flood.
// A leaver only needs its place until its last reply has arrived, so a quarter does for them.
pub fn Places.new(spare: Int) -> Places {
  Places { max_newcomers: max(spare - spare / 4, 1), max_leavers: max(spare / 4, 1) }
}

fn Places.has_room(edit self, now: MonotonicTime) -> Bool {
  if @newcomers.size >= @max_newcomers {
    @newcomers.retain((_, came) => now - came <= time_to_sign_in)
  }

  @newcomers.size < @max_newcomers
}

fn Places.enter(edit self, client: net.ConnId, now: MonotonicTime) { @newcomers[client] = now }

fn Places.sign_in(edit self, client: net.ConnId) { @newcomers.swap_remove(client) }

// Returns the client that has to give up its place, if there is one.
fn Places.leave(edit self, client: net.ConnId) -> net.ConnId? {
  @newcomers.swap_remove(client)
  @leavers.push_back(client)
  if @leavers.size > @max_leavers { @leavers.pop_front() } else { none }
}

// Until there's room, clients wait their turn in the system's queue.
pub fn accept(socket: net.Conn) -> Net.accept {
  while not Lobby.has_room(Clock.monotonic()) and tasks.sleep(1ms) is :woke {}
  accepted = Net.accept(socket)
  if accepted is :ok(client) { Lobby.enter(client.id(), Clock.monotonic()) }
  accepted
}

// Call this when a connection ends. The listener goes on reading it for a few seconds, since a
// reset could lose the last reply. A flood cuts this short, for those that have had the longest.
pub fn see_out(client: net.ConnId) {
  if Lobby.leave(client) is some(oldest) { Net.close(oldest) }
}
