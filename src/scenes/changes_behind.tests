// A form's dialog stays open with all that was put in it, whatever changes behind it.
import test_tabs { BrowserTab, css, role }
import time { YearMonth }
import server/scenarios { TestClient, move_clock, wait }
import ../account { joined, signed_in }
import ../diary { correct, entries_of, entry_on, erase, march, write }
import ../main { play }
import ../people { Details, invited }
import ../returns { hand_in_month, main_figures, return_of }
import ../review { question_month }
import ./forms { invite }

fn begin_consultation(tab: BrowserTab, opener: Str = "Edit Abe on Wed, Feb 10") {
  tab.click(opener)
  tab.click("Visit with consultation")
  tab.type("Topic", "Housing")
}

fn has_consultation(tab: BrowserTab) -> Bool {
  tab.is_checked(role(:radio, "Visit with consultation")) and tab.value("Topic") == "housing"
}

fn diary_with_abe() -> (TestClient, BrowserTab) {
  ann = joined("ann")
  write(ann, entry_on("2027-02-10", who: "Abe"))
  tab = ann.open_tab("/diary?month=2027-02")
  (ann, tab)
}

test "an edit on a return outlasts a question about another total" with scenarios, test_tabs {
  play(() => {
    (ann, ann_id) = invited("ann")
    write(ann, entry_on("2027-02-10", who: "Abe"))
    hand_in_month(ann)
    tab = ann.open_tab("/returns/2027-02")
    begin_consultation(tab)
    question_month(signed_in("admin"), ann_id, :consultations)
    wait(10s)
    expect has_consultation(tab)
    tab.click("Save")
    expect tab.count(css("dialog")) == 0 and main_figures(return_of(ann).offer.totals) == [1, 1, 1]
    expect return_of(ann).versions.map(it => main_figures(it.totals)) == [[1, 0, 1]]
  })
}

test "an edit outlasts another device's move of its entry, and both are saved"
    with scenarios, test_tabs {
  play(() => {
    ((ann, tab), date) = (diary_with_abe(), each("2027-02-11", "2027-03-01"))
    begin_consultation(tab)
    correct(ann, entries_of(ann)[0], entry_on(date, who: "Abe"))
    wait(10s)
    expect has_consultation(tab) and tab.value("Date") == date

    // The first press points out the other device's change.
    tab.click("Save")
    expect tab.screen().contains("changed while you were editing")
    tab.click("Save")
    expect (entries_of(ann) + entries_of(ann, march)).map(it => it.entry)
      == [entry_on(date, :visit_with_consultation, :housing, "Abe")]
  })
}

test "an edit of a deleted entry stays and says so, and Save brings nothing back"
    with scenarios, test_tabs {
  play(() => {
    (ann, tab) = diary_with_abe()
    begin_consultation(tab)
    erase(ann, entries_of(ann)[0])
    wait(10s)
    expect has_consultation(tab) and tab.has_text(css("dialog"), "This entry has been deleted")
    tab.click("Save")
    expect has_consultation(tab) and entries_of(ann).is_empty()
  })
}

test "an edit outlasts the turn of the month" with scenarios, test_tabs {
  play(() => {
    _ = joined("ann")
    move_clock(24h * 30 + 5h + 58m)  // 23:58 on 31 March
    ann = signed_in("ann")
    write(ann, entry_on("2027-03-31", who: "Abe"))
    tab = ann.open_tab("/diary")
    begin_consultation(tab, "Edit Abe on Wed, Mar 31")
    wait(4m)
    expect tab.title() == "Diary, April 2027" and has_consultation(tab)
    tab.click("Save")
    expect entries_of(ann, march).map(it => it.entry)
      == [entry_on("2027-03-31", :visit_with_consultation, :housing, "Abe")]
  })
}

fn everyones_details() -> List<Details> {
  signed_in("admin").send(Server.people.list()).map(it => it.details).sorted_by(it => Text(it.name))
}

test "Edit details outlasts its row's move to the next page" with scenarios, test_tabs {
  play(() => {
    for number in 1..=23 { invite("c{number}") }
    invite("zen")
    tab = signed_in("admin").open_tab("/people")
    tab.click("Manage zen@example.com")
    tab.click("Edit details")
    tab.type("Last month to report", "June 2027")
    invite("bo")
    wait(10s)
    expect not tab.has_text(css("tbody"), "zen@example.com")

    var expected = everyones_details()
    expected[25].last_month = YearMonth { year: 2027, month: 6 }
    tab.click("Save")
    expect expected[25].name == "zen" and everyones_details() == expected
  })
}

test "the heading and labels of Edit details begin at the left" with scenarios, test_tabs {
  play(() => {
    invite("zen")
    tab = signed_in("admin").open_tab("/people")
    tab.click("Manage zen@example.com")
    tab.click("Edit details")

    // They would take a cell's alignment, and nothing else here aligns text to the right.
    expect tab.count(css("dialog")) == 1 and tab.count(css("td dialog")) == 0
  })
}
