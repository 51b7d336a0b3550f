// Carriers that trade over their connections, some of them at the same time.
import tasks
import server/scenarios { checkpoint, close }
import ../client { send, sign_in }
import ../main { begin_sale, with_sale_pending, with_server }

with scenarios

test "offers and confirmations outlast their connection, and a commit is logged" {
  with_sale_pending(() => {
    close("AF")
    since = checkpoint()
    expect send("BA", "CONFIRM 1") == "OK committed"
    expect since.was_logged("1 BA A9 A8 8, 1 AF A8 A9 9")

    sign_in("AF", "AF")
    expect send("AF", "TRADES") == "OK 2\n1 BA A9 A8 8\n1 AF A8 A9 9"
  })
}

// Tries all that KL can to learn about AF's and BA's slots and match. None of it changes anything.
fn pry_as_kl() -> List<Text> {
  var lines: List<Text> = ["SLOTS", "OFFERS", "MATCHES", "TRADES", "CONFIRM 1", "REFUSE 1"]
  for slot in ["A8", "A9"] {
    lines.append(["OFFER {slot} 8 8", "OFFER {slot} 9 9", "WITHDRAW {slot}"])
    lines.append(["AMEND {slot} 8 8", "AMEND {slot} 9 9", "REFUSE {slot} A9", "REFUSE B8 {slot}"])
  }

  lines.map(line => send("KL", line))
}

test "a carrier can't tell that two others have offered, matched or traded" {
  with_server(() => {
    before = pry_as_kl()
    begin_sale()
    expect pry_as_kl() == before
    expect send("BA", "CONFIRM 1") == "OK committed"
    expect pry_as_kl() == before
  })
}

test "when a withdrawal races the last confirmation, exactly one of them succeeds" {
  with_sale_pending(() => {
    (withdrawal, confirmation) = simulate(only: [], () => {
      tasks.all(() => send("AF", "WITHDRAW A8"), () => send("BA", "CONFIRM 1"))
    })

    if withdrawal == "OK" {
      expect confirmation == "ERR no_such_match"
      expect send("AF", "SLOTS") == "OK 2\nA8 8 arrival T1\nD9 9 departure T1"
    } else {
      expect withdrawal == "ERR not_your_slot" and confirmation == "OK committed"
      expect send("AF", "SLOTS") == "OK 2\nA9 9 arrival T1\nD9 9 departure T1"
    }
  })
}

test "when two cycles race for a terminal's last place, exactly one is committed" {
  with_sale_pending(() => {
    sign_in("BA again", "BA")
    expect send("KL", "OFFER B8 9 9") == "OK"
    expect send("BA", "OFFER B9 8 8") == "OK"
    expect send("KL", "CONFIRM 2") == "OK waiting"
    replies = simulate(only: [], () => {
      tasks.map(
        [("BA", 1), ("BA again", 2)],
        ((connection, id)) => send(connection, "CONFIRM {id}"),
      )
    })

    expect replies.sorted() == ["OK canceled 9 T1 arrival", "OK committed"]
  })
}
