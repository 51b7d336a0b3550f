// Times the slowest requests with thousands of pairs. After `stet build`, run this in an empty
// folder, with PROGRAM set to the server's path and PORT to a free port.
import settings
import ../test/support/pair_days
import ../test/support/rig { check, slot_count }

fn main() {
  port = settings.port("PORT") else panic("PORT isn't set")
  short = pair_days.short_of_ground_time(port, pairs: 2_950, singles: 98, size: slot_count)
  var times: List<Duration> = [short.offer, short.commit, short.amendment]
  for seed in 0..12 { times.push(pair_days.one_way_day(port, seed)) }
  check(times.all(time => time <= pair_days.accepted_time), "no request was too slow")
}
