// Pairs are traded whole, through races and restarts.
import tasks
import server/scenarios { checkpoint, send_sigterm, write_file }
import ../client { send }
import ../main { restart_after, start_and_sign_in, Stop, with_turnarounds }

with scenarios

// Leaves match 1 waiting for only AF's confirmation.
fn with_two_pairs(scenario: fn()) {
  with_turnarounds(() => {
    expect send("AF", "PAIR A8 10 10 D9 11 11 1") == "OK"
    expect send("AF", "OFFERS") == "OK 1\nA8 10 10 D9 11 11 1"
    expect send("BA", "PAIR A10 8 8 D11 9 9 1") == "OK"
    expect_pairs_pending("waiting")
    expect send("BA", "CONFIRM 1") == "OK waiting"
    expect_pairs_pending("confirmed")
    scenario()
  })
}

fn expect_pairs_pending(ba_answer: Str) {
  for carrier in ["AF", "BA"] {
    expect send(carrier, "MATCHES") == """
      OK 4
      1 BA A10 A8 8 {ba_answer}
      1 AF A8 A10 10 waiting
      1 BA D11 D9 9 {ba_answer}
      1 AF D9 D11 11 waiting
      """
  }
}

// All four slots were traded, or none was. Returns whether they were.
fn are_pairs_traded() -> Bool {
  is_traded = send("AF", "TRADES") != "OK 0"
  (af, ba) = if is_traded { ((10, 11), (8, 9)) } else { ((8, 9), (10, 11)) }
  for (carrier, terminal, (lands, leaves)) in [("AF", "T1", af), ("BA", "T2", ba)] {
    expect send(carrier, "SLOTS")
      == "OK 2\nA{lands} {lands} arrival {terminal}\nD{leaves} {leaves} departure {terminal}"
    expect send(carrier, "TRADES")
      == if is_traded {
        "OK 4\n1 BA A10 A8 8\n1 AF A8 A10 10\n1 BA D11 D9 9\n1 AF D9 D11 11"
      } else {
        "OK 0"
      }
  }

  is_traded
}

test "two pairs are traded in one commit, which has one log line and outlasts a kill" {
  with_two_pairs(() => {
    since = checkpoint()
    expect send("AF", "CONFIRM 1") == "OK committed"
    expect since.log_lines()
      == [`committed "1 BA A10 A8 8, 1 AF A8 A10 10, 1 BA D11 D9 9, 1 AF D9 D11 11"`]
    restart_after(:kill)
    expect are_pairs_traded()
    expect send("KL", "TRADES") == "OK 0"
  })
}

test "each restart logs a saved match on one line, as standing" {
  with_two_pairs(() => {
    expect send("AF", "CONFIRM 1") == "OK committed"
    for _ in 0..2 {
      since = checkpoint()
      restart_after(:kill)
      expect since.log_lines().filter(line => not line.starts_with("warning:"))
        == [`standing "1 BA A10 A8 8, 1 AF A8 A10 10, 1 BA D11 D9 9, 1 AF D9 D11 11"`]
    }
  })
}

test "a rejected pair leaves the connection open, and an open pair ends at a restart" {
  with_two_pairs(() => {
    expect send("KL", "PAIR A12 10 10 D13 11 11") == "ERR bad_arguments"
    expect send("KL", "PAIR D13 10 10 A12 11 11 1") == "ERR wrong_kind"
    expect send("KL", "PAIR A12 10 10 D13 11 11 2") == "ERR no_ground_time"
    restart_after(each(Stop.all))
    for listing in ["OFFERS", "MATCHES"] { expect send("AF", listing) == "OK 0" }
    expect not are_pairs_traded()
  })
}

test "whatever fails during a commit, both slots of a pair are traded or neither is" {
  with_two_pairs(() => {
    (confirmation, trades) =
      simulate(() => tasks.all(() => send("AF", "CONFIRM 1"), () => send("BA", "TRADES")))

    restart_after(:power_loss)
    expect are_pairs_traded() or not (confirmation == "OK committed" or trades.contains("1 AF"))
  })
}

test "when a pair's withdrawal races the last confirmation, it's traded whole or not at all" {
  slot = each("A10", "D11")
  with_two_pairs(() => {
    replies = simulate(only: [], () => {
      tasks.all(() => send("BA", "WITHDRAW {slot}"), () => send("AF", "CONFIRM 1"))
    })

    expect replies
      == if are_pairs_traded() {
        ("ERR not_your_slot", "OK committed")
      } else {
        ("OK", "ERR no_such_match")
      }

    expect send("BA", "OFFERS") == "OK 0"
  })
}

test "a rejected amendment leaves the connection open, and an amended offer ends at a restart" {
  with_two_pairs(() => {
    expect send("AF", "AMEND A8 10") == "ERR bad_arguments"
    expect send("AF", "AMEND A8 11 12") == "ERR no_ground_time"
    expect send("AF", "AMEND D9 11 13") == "OK"
    expect_pairs_pending("confirmed")
    restart_after(each(Stop.all))
    for listing in ["OFFERS", "MATCHES"] { expect send("AF", listing) == "OK 0" }
    expect send("AF", "AMEND D9 11 13") == "ERR no_such_offer"
  })
}

test "when an amendment races the last confirmation, nobody is moved outside its window" {
  (window, includes_new_hour) = each(("7 9", true), ("10 12", false))
  with_two_pairs(() => {
    replies = simulate(only: [], () => {
      tasks.all(() => send("BA", "AMEND D11 {window}"), () => send("AF", "CONFIRM 1"))
    })

    was_amended = replies.0 == "OK"
    is_traded = includes_new_hour or not was_amended
    expect was_amended or replies.0 == "ERR not_your_slot"
    expect replies.1 == if is_traded { "OK committed" } else { "ERR no_such_match" }
    expect are_pairs_traded() == is_traded
  })
}

// ## Folders that earlier programs wrote

// The last program that had no pairs wrote this, once AF and BA had swapped A8 and A10.
const session_before_pairs: Str = embed "../testdata/session-before-pairs"

test "a folder from before pairs opens, with its trades" {
  with_turnarounds(() => {
    send_sigterm()
    write_file("data/session", session_before_pairs)
    start_and_sign_in()
    for carrier in ["AF", "BA"] {
      expect send(carrier, "TRADES") == "OK 2\n1 BA A10 A8 8\n1 AF A8 A10 10"
    }

    expect send("AF", "PAIR A10 8 8 D9 11 11 1") == "ERR already_traded"
  })
}

// And the last that had no --new wrote this, once their pairs had been traded.
const session_before_new: Str = embed "../testdata/session-before-new"

test "a folder from before --new opens, with its trades" {
  with_turnarounds(() => {
    send_sigterm()
    write_file("data/session", session_before_new)
    start_and_sign_in()
    expect are_pairs_traded()
  })
}
