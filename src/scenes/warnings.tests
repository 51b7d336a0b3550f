// Tokens that don't fit the schedule.
import server/scenarios { checkpoint, close }
import ../client { carriers, sign_in, tokens_setting }
import ../main { arguments, start_with, with_server }

with scenarios

// Starts the server with a token for each name, and returns its warnings.
fn warnings_with_tokens_for(names: [Text]) -> List<Text> {
  since = checkpoint()
  start_with("{arguments} {tokens_setting(names)}")
  sign_in("newcomer", names[0])
  close("newcomer")
  expect not since.was_logged("secret")
  since.log_lines().filter(line => line.starts_with("warning:"))
}

test "a mistyped carrier gets two warnings, and the server still starts" {
  with_server(() => {
    warnings = warnings_with_tokens_for(["Af", "BA", "KL"])
    expect warnings is [first, second] and first.contains(" Af ") and second.contains(" AF ")
    expect warnings_with_tokens_for(["AF", "BA", "KL"]).is_empty()
  })
}

test "each name that has only a token or only slots gets one warning, and no other does" {
  names: List<Text> = ["AF", "BA", "KL", "Af", "LH"]
  with_token = names.filter(_ => each(true, false))
  if with_token.is_empty() { return }
  with_server(() => {
    warnings = warnings_with_tokens_for(with_token)
    strays = names.filter(name => with_token.has(name) != carriers.has(name))
    expect warnings.size == strays.size
    for name in strays {
      expect warnings.count(line => line.contains(" {name} ")) == 1
    }
  })
}
