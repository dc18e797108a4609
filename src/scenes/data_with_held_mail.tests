// Opens the data of a release that was stopped while its relay was down.
//
// Ann has handed in February, and Ben hasn't. Cy, a clerk, has just questioned Ann's Visits and
// chased them both.
import server/scenarios { Checkpoint, last_as_reply, wait }
import ../support/mail { mails, reminded }
import ../support/old_data { play_on_data, with_held_mail }

test "the mail that an earlier release queued is sent" with scenarios {
  play_on_data(with_held_mail, () => {
    since_start = Checkpoint {}
    wait(15m)
    expect mails(since_start)
      == ["ann: A question about your return for February 2027"] + reminded(["ann", "ben"])

    asked = since_start.outgoing_calls("MAIL ann@").filter(it => it.contains("A question"))
    expect last_as_reply(asked).body.trim().lines() == [
      "https://app.example/returns/2027-02",
      "",
      "The ward office has a question about one of your totals for February 2027. Open that link to see it.",
    ]
  })
}
