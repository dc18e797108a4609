import test_tabs
import server/scenarios { checkpoint, move_clock, wait }
import ../account { signed_in }
import ../chasing { chased }
import ../diary { march }
import ../main { play }
import ../people { id_of }
import ../returns { hand_in_month }
import ../review { question_month }
import ../support/mail { mails, reminded }
import ../support/samples { open_ward }
import ../support/screens { dates_on, rows_of, send_reminders, told, totals_on }

test "a clerk cancels, and then chases two, whose dates another clerk sees"
    with scenarios, test_tabs {
  play(() => {
    (tab, other) = (open_ward().open_tab("/ward"), signed_in("admin").open_tab("/ward"))
    since = checkpoint()
    tab.click("Send reminders")
    expect tab.is_visible("Send reminders for February 2027?")
    tab.click("Cancel")
    expect mails(since) == [] and dates_on(tab) == ["", "", "", ""]

    expect send_reminders(tab) == "2 commissioners were chased."
    expect mails(since) == reminded(["ann", "ben"])
    expect rows_of(other) == [
      "ann Not handed in Mar 1, 2027",
      "ben Questioned 1 0 1 Mar 1, 2027",
      "cho Waiting 1 0 1",
      "dai Accepted 1 0 1",
    ]
    expect totals_on(other) == ["1", "0", "1"]

    hand_in_month(signed_in("ann"))
    wait(5s)
    expect rows_of(other)[0] == "ann Waiting 1 0 1 Mar 1, 2027"
  })
}

test "a clerk whose reply is lost chases again, and nobody gets a second mail"
    with scenarios, test_tabs {
  play(() => {
    clerk = open_ward()
    (tab, since) = (clerk.open_tab("/ward"), checkpoint())
    tab.click("Send reminders")
    tab.set_network(:lost_reply(1), only: "/_calls/chasing/chase")
    tab.click("Send the reminders")
    wait(3s)
    expect told(tab) == "2 commissioners were chased."
    expect send_reminders(tab) == "There was nobody to chase."
    expect mails(since) == reminded(["ann", "ben"])

    question_month(clerk, id_of(clerk, "cho"), :visits)
    expect send_reminders(tab) == "1 commissioner was chased."
  })
}

test "the button is only on a month that has ended, and chases the one that's shown"
    with scenarios, test_tabs {
  play(() => {
    clerk = open_ward()
    tab = clerk.open_tab("/ward?month=2027-03")
    expect not tab.is_visible("Send reminders")
    tab.visit("/ward?month=2027-01")
    expect send_reminders(tab) == "There was nobody to chase." and chased(clerk) == []
  })
}

test "the month that was asked about is chased, even if the screen has turned to the next"
    with scenarios, test_tabs {
  play(() => {
    _ = open_ward()
    move_clock(24h * 30 + 13h + 59m)
    admin = signed_in("admin")
    tab = admin.open_tab("/ward")
    tab.click("Send reminders")
    wait(2m)
    expect tab.title() == "Returns for March 2027"
    tab.click("Send the reminders")
    expect chased(admin) == ["ann 2027-04-01", "ben 2027-04-01"] and chased(admin, march) == []
  })
}

test "chasing changes neither spreadsheet" with scenarios, test_tabs {
  play(() => {
    clerk = open_ward()
    (desk, tab) = (clerk.open_tab("/ward"), clerk.open_tab(each("/ward", "/figures")))
    tab.click("Spreadsheet")
    _ = send_reminders(desk)
    tab.reload()
    tab.click("Spreadsheet")
    [before, after] = tab.downloads() else panic("there are two")
    expect after == before and not after.text().contains("chased")
  })
}
