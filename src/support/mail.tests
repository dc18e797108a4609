// Reads the mail that reaches a scene's relay.
import server/scenarios { Checkpoint, becomes_true, last_as_reply, set_peer, wait }

// Each mail's recipient and subject, once any that's on its way has come.
pub fn mails(since: Checkpoint) -> List<Text> {
  wait(5s)
  since.outgoing_calls("MAIL ")
    .map(it => "{it.text["MAIL ".size..].cut('@').0}: {it.header("subject")}")
    .sorted()
}

// What `mails` gives for a reminder to each of them.
pub fn reminded(names: [Text], month: Str = "February 2027") -> List<Text> {
  names.map(name => "{name}: A reminder about your return for {month}")
}

// Returns the code in the newest mail to them, which starts with a link that ends in it.
pub fn mailed_code(name: Str, since: Checkpoint) -> Text {
  to_them: Text = "MAIL {name.lower_ascii()}@example.com"
  expect becomes_true(20s, () => not since.outgoing_calls(to_them).is_empty())
  line = copy last_as_reply(since.outgoing_calls(to_them)).body.lines()[0]
  Text(line.cut('#').1 else panic("it has no link"))
}

// The tries of a held-up mail are at most ten minutes apart.
pub fn bring_back_the_relay() {
  set_peer("smtp", :ok)
  wait(15m)
}
