// Runs the built server on real sockets, with pairs.
import settings
import ./support/pair_days
import ./support/rig { check }

fn main() {
  port = settings.port("PORT") else panic("PORT isn't set")
  pair_days.busy_day_of_pairs(port)

  // The offer and the commit make the same search. The faster is judged, since the machine may be
  // busy.
  times = pair_days.short_of_ground_time(port, pairs: 200, singles: 198, size: 1_300)
  check(min(times.offer, times.commit) < 100ms, "400 offers were searched in a tenth of a second")
  check(pair_days.all_leaving_later(port) <= pair_days.accepted_time, "no request was too slow")
}
