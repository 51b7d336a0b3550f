// The airport's hourly limits, and the check that a list of moves keeps within them.
import ./slot { Hour, Kind, Name }

// A runway limit counts all of an hour's flights, and a terminal's counts one kind of its own.
pub type Limit = runway | terminal(Name, Kind)

pub fn Limit.covers(self, terminal: Str, kind: Kind) -> Bool {
  match self {
    :runway => true
    :terminal(limited_terminal, limited_kind) =>
      terminal == limited_terminal and kind == limited_kind
  }
}

// How many flights one limit covers in one hour, and how many it allows.
pub data Count { hour: Hour, limit: Limit, used: Size, allowed: Size }

// A flight that changes its hour.
pub data Move { terminal: Name, kind: Kind, from: Hour, to: Hour }

// A limit that would be broken in an hour.
pub data Breach { hour: Hour, limit: Limit }

pub Breach is Shown {
  fn text(self) -> Text {
    match @limit {
      :runway => "{@hour} runway"
      :terminal(terminal, kind) => "{@hour} {terminal} {kind.name}"
    }
  }
}

// Returns what the count would be once all of the moves have been made.
pub fn Count.used_after(self, moves: [Move]) -> Int {
  entering = moves.count(move => move.to == @hour and @limit.covers(move.terminal, move.kind))
  leaving = moves.count(move => move.from == @hour and @limit.covers(move.terminal, move.kind))
  @used + entering - leaving
}

// Returns the earliest hour that would be over a limit once all of the moves have been made. If
// it would be over several, this names the one that comes first in `counts`.
pub fn first_breach(counts: [Count], moves: [Move]) -> Breach? {
  claim (result is none) == every count in counts { count.used_after(moves) <= count.allowed }
  claim if result is some(breach) {
    any count in counts {
      count.hour == breach.hour
        and count.limit == breach.limit
        and count.used_after(moves) > count.allowed
    }
  }

  claim if result is some(breach) {
    every count in counts {
      if count.hour < breach.hour { count.used_after(moves) <= count.allowed }
    }
  }

  broken = counts.filter(count => count.used_after(moves) > count.allowed)
  first = try broken.min_by(count => count.hour)
  Breach { hour: first.hour, limit: first.limit }
}
