import test_tabs
import time { YearMonth }
import server/scenarios { TestClient, checkpoint }
import ../../share/entries { Entry }
import ../account { signed_in }
import ../diary { correct, entries_of, entry_on, erase, february, january, write }
import ../main { play }
import ../people { appointed, invited }
import ../progress
import ../returns { hand_in_month }
import ../review { accept_month, question_month }
import ../support/screens { correct_february, reminders_on }
import ../ward

const january_is_due = "Your return for January 2027 is due"

fn consultations_this_year(clerk: TestClient) -> Int {
  clerk.send(Server.ward.year(none)).totals.consultations
}

test "moving an entry out of an accepted month brings a reminder to correct that month"
    with scenarios, test_tabs {
  play(() => {
    ((ann, ann_id), admin) = (appointed("ann"), signed_in("admin"))
    write(ann, entry_on("2027-02-03", :consultation, :housing))
    hand_in_month(ann)
    accept_month(admin, ann_id)
    since = checkpoint()
    correct(ann, entries_of(ann)[0], entry_on("2027-01-31", :consultation, :housing))
    hand_in_month(ann, january)
    accept_month(admin, ann_id, january)
    screen = each("/diary", "/returns")
    tab = ann.open_tab(screen)
    expect reminders_on(tab) == [correct_february] and consultations_this_year(admin) == 2

    tab.click(correct_february)
    expect tab.address() == "/returns/2027-02"
    tab.click("Hand in a correction")
    tab.click("Send the totals")
    tab.visit(screen)
    expect reminders_on(tab) == [] and consultations_this_year(admin) == 2
    accept_month(admin, ann_id)
    expect consultations_this_year(admin) == 1 and since.outgoing_calls("MAIL").is_empty()
  })
}

test "a correction is asked for just while the totals differ, and the clerk can't tell"
    with scenarios, test_tabs {
  play(() => {
    ((ann, ann_id), admin) = (appointed("ann"), signed_in("admin"))
    write(ann, entry_on("2027-02-03"))
    hand_in_month(ann)
    office =
      ["/ward", "/ward/2027-02/{ann_id}", "/figures", "/people"].map(it => admin.open_tab(it))
    (tab, shown) = (ann.open_tab("/diary"), office.map(it => it.screen()))

    correct(ann, entries_of(ann)[0], Entry { ..entry_on("2027-02-03"), note: "She was out." })
    expect reminders_on(tab) == [january_is_due] and office.map(it => it.screen()) == shown
    write(ann, entry_on("2027-02-20"))
    expect reminders_on(tab) == [correct_february, january_is_due]
    expect office.map(it => it.screen()) == shown
    erase(ann, entries_of(ann)[0])
    expect reminders_on(tab) == [january_is_due] and office.map(it => it.screen()) == shown
  })
}

test "questions come first, then corrections and then missing returns, each oldest first"
    with scenarios, test_tabs {
  play(() => {
    months = YearMonth { year: 2026, month: 9 }.through(february)
    ((ann, ann_id), admin) = (invited("ann", first_month: months[0]), signed_in("admin"))
    for month in months[2..].reversed() {
      hand_in_month(ann, month)
      write(ann, entry_on("{month.first_day()}"))
    }

    accept_month(admin, ann_id, months[2])
    for month in [february, months[3]] { question_month(admin, ann_id, :visits, month) }
    expect ann.send(Server.progress.to_do()).map(it => "{it.month} {it.status.name}") == [
      "2026-12 questioned",
      "2027-02 questioned",
      "2026-11 accepted",
      "2027-01 waiting",
      "2026-09 not_handed_in",
      "2026-10 not_handed_in",
    ]
  })
}
