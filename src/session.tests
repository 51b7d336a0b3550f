import system { FakeDisk }
import ./fixtures { example_schedule }
import ./offer { Window }

with Fs, Disk, FileInfo, FileControl = FakeDisk.new()

// Leaves AF's offer in a new match with BA's, and returns its id.
fn match_again(edit session: Session) -> Int {
  _ = session.run("BA", :post("A9", Window { first: 8, last: 8 }))
  _ = session.run("AF", :withdraw("A8"))
  expect session.run("AF", :post("A8", Window { first: 9, last: 9 })) == "OK"
  session.exchange.matches.keys().first() else panic("there's no match")
}

test "ids count from 1, and are never used again when the spare ones run out" {
  matches = each(1, spare_ids, spare_ids + 1, spare_ids + 2, 2 * spare_ids + 3)
  var session = Session.open("data", example_schedule(), is_new: true)
  for id in 1..=matches { expect match_again(edit session) == id }
  _ = take session

  var resumed = Session.open("data", example_schedule(), is_new: false)
  expect match_again(edit resumed) > matches
}

test "requests that commit nothing seldom wait for the disk" {
  var session = Session.open("data", example_schedule(), is_new: true)
  var waits = 0
  for _ in 0..2_000 {
    changes = Disk.changes_tried
    id = match_again(edit session)
    for command in [Command.confirm(id), :list_matches, :refuse(id)] {
      expect session.run("AF", command).starts_with("OK")
    }

    if Disk.changes_tried > changes { waits += 1 }
  }

  expect waits == 2
}
