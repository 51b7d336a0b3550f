// A trading session: the exchange, and the folder that keeps its trades through a restart.
//
// The folder has one file, which each save replaces whole. So a crash leaves the old snapshot or
// the new one, and there's no torn end that would have to be told apart from damage.
import error
import io
import settings
import tasks
import ./commands
import ./exchange { Exchange, is_after, stays_after }
import ./protocol { Command }
import ./schedule { Schedule }
import ./snapshot { as_saved, Snapshot }

const file_name = "session"

// Each save sets this many match ids aside, so that a new match seldom has to wait for the disk.
// A restart skips those that are left.
const spare_ids = 1_000

pub type Session {
  pub readonly exchange: Exchange,
  pub readonly saved: Snapshot,
  path: Path,
  folder: io.Folder,
  lock: io.Lock,  // Keeps other servers out of the folder.
}
  // Every trade has been saved, and a restart would begin above every id that has been used.
  claim @saved.cycles == as_saved(@exchange.trades)
  claim @saved.highest_id >= @exchange.last_match_id

  // What's saved says who holds each slot, and what the limits are.
  claim is_after(@saved.schedule.slots, @exchange.trades, @exchange.airport)
  claim @saved.schedule.sets_limits_of(@exchange.airport)

// Resumes the folder's session, or begins one if `is_new`.
pub fn Session.open(path: Path, schedule: Schedule, is_new: Bool) -> Session {
  claim if succeeds { result.saved.schedule == schedule }

  // **A session only begins if that was asked for, and never takes another's place.**
  claim before save(_, _, _) { last load returned found and (found is none) == is_new }
  claim if not is_new { io.Folder.open_or_create never called }

  // It goes on from just what was saved, with no offers or matches, and above every earlier id.
  claim if succeeds {
    last load returned found and identical(result.saved, found else new_snapshot(schedule))
  }

  claim if succeeds {
    result.exchange.last_match_id == result.saved.highest_id
      and result.exchange.offers.is_empty()
      and result.exchange.matches.is_empty()
      and result.exchange.is_settled()
  }

  // A start loses nothing, since it only writes what it found, and only once it has the lock.
  claim before save(_, _, written) {
    io.Folder.lock returned _
      and last load returned found
      and identical(written, found else new_snapshot(schedule))
  }

  claim if succeeds { save returned _ }

  // A bad schedule mustn't become a new folder's.
  _ = schedule.to_airport()

  folder = if is_new {
    io.Folder.open_or_create(path)
  } else {
    io.Folder.open_to_edit(path) catch io.Error { reason: :missing | :not_folder, .. } {
      fail no_session(path)
    }
  }

  // A session counts even if it's damaged, or another server is using it.
  check_start(path, is_new, has_session: folder.exists(file_name))
  lock = folder.lock(0s) catch io.Error { reason: :busy, .. } {
    fail error.other("another server is using {folder.name}")
  }

  // Another server may have begun one before this had the lock.
  loaded = load(folder)
  check_start(path, is_new, has_session: loaded is not none)
  saved = loaded else new_snapshot(schedule)
  if saved.schedule != schedule {
    fail settings.invalid("--schedule", "the session in {folder.name} began with a different one")
  }

  start = saved.schedule.to_airport()
  exchange = Exchange.resume(start, saved.trades(), saved.highest_id) else fail unreadable(folder)

  // The last run may have ended partway through a save, which a power cut could still undo.
  save(path, folder, saved)
  Session { exchange, saved, path, folder, lock }
}

// Carries out a command, and returns its reply once that would stay true after a power cut.
pub fn Session.run(edit self, carrier: Str, command: Command) -> Text {
  // **No reply comes before its save.**
  claim identical(@saved, old @saved)
    or last save(_, _, written) returned _ and identical(written, @saved)

  // No save drops or changes a trade, or the schedule.
  claim before save(_, _, written) {
    written.cycles.starts_with(old @saved.cycles)
      and identical(written.schedule, old @saved.schedule)
  }

  // A new match has an id that's above all earlier ones.
  claim @exchange.last_match_id >= old @exchange.last_match_id
  claim every id, _ in @exchange.matches {
    (old @exchange.matches).has(id) or id > old @exchange.last_match_id
  }

  earlier_trades = @exchange.trades.size
  reply = commands.run(edit @exchange, carrier, command)
  if command is :confirm(id) {
    proof stays_after(@saved.schedule.slots, old @exchange, @exchange, id)
  }

  new_trade = @exchange.trades.get(earlier_trades)
  if new_trade is none and @exchange.last_match_id <= @saved.highest_id { return reply }

  if new_trade is some(trade) { @saved.add(trade) }
  @saved.highest_id = @exchange.last_match_id.checked_add(spare_ids) else panic("no ids are left")
  save(@path, @folder, @saved) catch e {
    // Nobody knows whether it was saved, so no reply could be trusted until a restart.
    Log.line("error: the session can't be saved: {e}")
    tasks.quit(1)
  }

  reply
}

fn new_snapshot(schedule: Schedule) -> Snapshot { Snapshot { schedule, cycles: [], highest_id: 0 } }

// Returns none if nothing has been saved in the folder.
fn load(folder: io.Folder) -> Snapshot? {
  // A file that can't be read is never taken for a new session.
  claim if succeeds and result is none { io.Folder.read failed io.Error { reason: :missing, .. } }
  claim if succeeds and result is some(found) {
    any io.Folder.read(_, name, _) returned contents {
      name == file_name and snapshot.decode(contents) == found
    }
  }

  contents = folder.read(file_name) catch io.Error { reason: :missing, .. } { return none }
  snapshot.decode(contents) else fail unreadable(folder)
}

fn save(path: Path, folder: io.Folder, saved: Snapshot) {
  claim if succeeds {
    any io.Folder.save(_, name, contents, _, is_durable) returned _ {
      name == file_name and contents == snapshot.encode(saved) and is_durable
    }
  }

  // A save only counts if a restart would find it.
  claim if succeeds {
    after io.Folder.save(_, _, _, _, _) returned _ { check_path returned _ }
  }

  check_path(path, folder)
  folder.save(file_name, snapshot.encode(saved))
  check_path(path, folder)
}

// An open folder can still be written after it has been moved, but a restart goes by its path.
fn check_path(path: Path, folder: io.Folder) {
  if io.stat(path) is some(named) and folder.stat() is some(held) and named.is_same_file(held) {
    return
  }

  fail error.other("{path} no longer leads to the folder in use")
}

fn check_start(path: Path, is_new: Bool, has_session: Bool) {
  if is_new and has_session {
    fail settings.invalid("--new", "{path} already holds a session")
  }

  if not is_new and not has_session { fail no_session(path) }
}

fn no_session(path: Path) -> settings.Invalid {
  settings.invalid("--data", "there's no session in {path}, and only --new begins one")
}

fn unreadable(folder: io.Folder) -> error.Error {
  error.other("the session that's saved in {folder.name} can't be read")
}
