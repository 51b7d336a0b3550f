// Runs the real main on a simulated network and clock, for the tests in scenes/.
import json
import server/scenarios { close, kill, power_loss, send_sigterm, start }
import ./client { carriers, send, sign_in, tokens_setting }
import ./fixtures { example_json }

pub const arguments = "--listen 127.0.0.1:8090 --schedule schedule.json --data data"

// Begins a session, and signs in each carrier on a connection of the same name.
pub fn with_server(schedule: Str = example_json, scenario: fn()) {
  scenarios.run(
    main,
    settings: arguments.words().list() + ["--new", tokens_setting(carriers)],
    files: [("schedule.json", schedule)],
    () => {
      start_with(arguments)  // A simulation repeats the latest start, which mustn't have --new.
      sign_everyone_in()
      scenario()
    },
  )
}

pub fn with_turnarounds(scenario: fn()) {
  with_server(json.encode(fixtures.turnaround_schedule()), scenario)
}

fn sign_everyone_in() {
  for carrier in carriers { sign_in(carrier, carrier) }
}

// Signs nobody in, so it suits a start that may be refused.
pub fn start_with(command_line: Str) { start(command_line.words().map(word => Text(word))) }

// Starts the server on its saved session, and gives each carrier a new connection.
pub fn start_and_sign_in() {
  for carrier in carriers { close(carrier) }
  start_with(arguments)
  sign_everyone_in()
}

pub type Stop = kill | power_loss | sigterm

pub fn restart_after(stop: Stop) {
  match stop {
    :kill => kill()
    :power_loss => power_loss()
    :sigterm => send_sigterm()
  }

  start_and_sign_in()
}

// ## The stock sale, in which AF trades A8 for BA's A9

// Leaves match 1 waiting for only BA's confirmation.
pub fn begin_sale() {
  expect send("AF", "OFFER A8 9 9") == "OK"
  expect send("BA", "OFFER A9 8 8") == "OK"
  expect send("AF", "CONFIRM 1") == "OK waiting"
}

pub fn with_sale_pending(scenario: fn()) {
  with_server(() => {
    begin_sale()
    scenario()
  })
}

pub fn with_sale_made(scenario: fn()) {
  with_sale_pending(() => {
    expect send("BA", "CONFIRM 1") == "OK committed"
    scenario()
  })
}

pub fn expect_sale_made() {
  expect send("AF", "SLOTS") == "OK 2\nA9 9 arrival T1\nD9 9 departure T1"
  expect send("BA", "SLOTS") == "OK 2\nA8 8 arrival T2\nB9 9 arrival T2"
  for carrier in ["AF", "BA"] {
    expect send(carrier, "TRADES") == "OK 2\n1 BA A9 A8 8\n1 AF A8 A9 9"
  }

  expect send("KL", "TRADES") == "OK 0"
}

// The sale is wholly there or wholly absent. Returns whether it's there.
pub fn is_sale_made() -> Bool {
  if send("AF", "TRADES") != "OK 0" {
    expect_sale_made()
    return true
  }

  expect send("AF", "SLOTS") == "OK 2\nA8 8 arrival T1\nD9 9 departure T1"
  expect send("BA", "SLOTS") == "OK 2\nA9 9 arrival T2\nB9 9 arrival T2"
  expect send("BA", "TRADES") == "OK 0"
  false
}
