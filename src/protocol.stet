// Parses the lines that carriers send. README.md lists the commands.
import ./exchange { MatchId }
import ./offer { Pair, PairTerms, Window }
import ./rejection { Rejection }
import ./slot { Hour, Name }

pub type Command =
  | list_slots
  | list_offers
  | list_matches
  | list_trades
  | post(slot: Name, window: Window)
  | post_pair(PairTerms)
  | amend(slot: Name, window: Window)
  | withdraw(slot: Name)
  | confirm(id: MatchId)
  | refuse(id: MatchId)
  | refuse_slot(slot: Name, unwanted: Name)

// Returns the token, or none if this isn't a LOGIN line.
pub fn parse_login(line: [u8]) -> Str? { (try line.utf8()).strip_prefix("LOGIN ") }

pub fn parse_command(line: [u8]) -> Command {
  text = line.utf8() else fail Rejection.unknown_command
  match text.words().list() {
    ["SLOTS"] => :list_slots
    ["OFFERS"] => :list_offers
    ["MATCHES"] => :list_matches
    ["TRADES"] => :list_trades
    ["OFFER", slot, first, last] => :post(parse_name(slot), parse_window(first, last))
    ["PAIR", arrival, first, last, departure, departure_first, departure_last, ground] =>
      :post_pair(PairTerms {
        pair: Pair {
          arrival: parse_name(arrival),
          departure: parse_name(departure),
          ground: parse_hour(ground),
        },
        arrival_window: parse_window(first, last),
        departure_window: parse_window(departure_first, departure_last),
      })
    ["AMEND", slot, first, last] => :amend(parse_name(slot), parse_window(first, last))
    ["WITHDRAW", slot] => :withdraw(parse_name(slot))
    ["CONFIRM", id] => :confirm(parse_number(id))
    ["REFUSE", id] => :refuse(parse_number(id))
    ["REFUSE", slot, unwanted] => :refuse_slot(parse_name(slot), parse_name(unwanted))
    [word, ..] if is_command(word) => fail Rejection.bad_arguments
    else => fail Rejection.unknown_command
  }
}

fn is_command(word: Str) -> Bool {
  word is "SLOTS" | "OFFERS" | "MATCHES" | "TRADES"
    or word is "OFFER" | "PAIR" | "AMEND" | "WITHDRAW" | "CONFIRM" | "REFUSE"
}

fn parse_name(word: Str) -> Name { Name.of(word) else fail Rejection.bad_arguments }

fn parse_number(word: Str) -> Int { word.parse_digits(10) else fail Rejection.bad_arguments }

fn parse_hour(word: Str) -> Hour {
  Hour.of(parse_number(word)) else fail Rejection.bad_arguments
}

fn parse_window(first_word: Str, last_word: Str) -> Window {
  (first, last) = (parse_hour(first_word), parse_hour(last_word))
  if first > last { fail Rejection.bad_arguments }
  Window { first, last }
}
