// Reading the mail that a breeder gets, for the scenes.
import server/scenarios { Checkpoint, last_as_reply, wait }

// Gives the lines of the one mail that they've had, or nothing if they've had none.
pub fn only_mail_to(name: Str, since: Checkpoint) -> List<Text> {
  wait(2m)
  calls = since.outgoing_calls("MAIL {name}@example.com")
  if calls.is_empty() { return [] }
  expect calls.size == 1
  last_as_reply(calls).body.lines().filter(line => not line.is_blank()).map(line => Text(line))
}
