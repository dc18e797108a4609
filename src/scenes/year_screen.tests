import calls { Edit }
import test_tabs { css }
import time { YearMonth }
import server/scenarios { move_clock }
import ../account { joined, signed_in }
import ../diary { entry_on, february, january, write }
import ../main { play }
import ../people { Details, invited }
import ../returns { hand_in_month }
import ../review { accept_month, question_month }
import ../support/samples { write_february }
import ../support/screens { rows_of, totals_on }

test "a commissioner's year has what they handed in, or else their diary"
    with scenarios, test_tabs {
  play(() => {
    ann = joined("ann")
    write_february(ann)
    hand_in_month(ann)
    write(ann, entry_on("2027-02-20"))
    tab = ann.open_tab("/returns")
    expect rows_of(tab) == [
      "March 2027 In progress 1 0 1",
      "February 2027 Waiting diary changed since 5 4 6",
      "January 2027 Not handed in 1 1 1",
    ]
    expect totals_on(tab) == ["7", "5", "8"] and tab.texts(css(".bars b")) == ["3", "1", "1"]

    tab.visit("/diary?month=2027-02")
    expect tab.has_text(css(".return-card"), "Waiting")
      and tab.has_text(css(".return-card"), "still has")
    tab.click("Open the return")
    expect tab.address() == "/returns/2027-02"
  })
}

test "the diary reminds a commissioner of questions first, and then of what's due"
    with scenarios, test_tabs {
  play(() => {
    ((ann, ann_id), admin) = (invited("ann"), signed_in("admin"))
    tab = ann.open_tab("/diary")
    expect tab.texts(css(".reminder")) == ["Your return for February 2027 is due"]
    hand_in_month(ann)
    tab.reload()
    expect tab.count(css(".reminder")) == 0

    question_month(admin, ann_id, :visits)
    was = Details { name: "ann", first_month: february }
    november = YearMonth { year: 2026, month: 11 }
    _ = admin.send(Server.people.update(ann_id, Edit.of(was, Details {
      ..was,
      first_month: november,
    })))

    hand_in_month(ann, january)
    tab.reload()
    expect tab.texts(css(".reminder")) == [
      "The ward office has a question about February 2027",
      "Your return for November 2026 is due",
    ]
    expect joined("bo").open_tab("/diary").texts(css(".reminder"))
      == ["Your return for February 2027 is due"]
    expect tab.is_visible("After these, you have 1 more return to do.")
    tab.visit("/returns")
    expect rows_of(tab).size == 5 and rows_of(tab)[4] == "November 2026 Not handed in 0 0 0"
  })
}

test "nothing is due from a commissioner until their first month has ended"
    with scenarios, test_tabs {
  play(() => {
    ann = joined("ann")
    move_clock(-48h)
    expect ann.open_tab("/diary").count(css(".reminder")) == 0
  })
}

test "each screen goes by a return's latest version" with scenarios, test_tabs {
  play(() => {
    ((ann, ann_id), admin) = (invited("ann"), signed_in("admin"))
    for date in ["2027-01-05", "2027-01-06", "2027-01-07"] {
      write(ann, entry_on(date))
      hand_in_month(ann, january)
      if date == "2027-01-06" { accept_month(admin, ann_id, january) }
    }

    tab = ann.open_tab("/returns")
    expect rows_of(tab)[2] == "January 2027 Waiting 3 0 3"
    tab.visit("/diary?month=2027-01")
    expect tab.texts(css(".return-card .badge")) == ["Waiting"]
    expect tab.is_visible("What you handed in matches your diary.")

    hand_in_month(ann)
    expect rows_of(admin.open_tab("/ward/2027-02/{ann_id}"))[0] == "Visits 0 3"
  })
}
