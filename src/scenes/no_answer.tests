// The "No answer" mark on a visit.
import test_tabs { css }
import server/scenarios { wait }
import ../../share/activity { Kind }
import ../account { joined }
import ../diary { correct, entries_of, entry_on, no_answer_on, write }
import ../main { play }
import ../returns { hand_in_month }
import ../support/screens { reminders_on, totals_on }

test "a visit with no answer still counts, and the next entry isn't marked"
    with scenarios, test_tabs {
  play(() => {
    tab = joined("ann").open_tab("/diary")
    tab.click("New entry")
    tab.type("Who or where", "Abe")
    tab.click("No answer")
    tab.click("Save and add another")
    expect not tab.is_checked(css("[type=checkbox]"))
    tab.click("Cancel")
    expect tab.texts(css(".entry-title")) == ["Abe Visit No answer"]
    expect totals_on(tab) == ["1", "0", "1"]
  })
}

test "the mark shows wherever its entry does, and leaves a return as it was"
    with scenarios, test_tabs {
  play(() => {
    ann = joined("ann")
    write(ann, entry_on("2027-02-10", who: "Abe"))
    is_handed_in = each(true, false)
    if is_handed_in { hand_in_month(ann) }
    tab = ann.open_tab("/diary?month=2027-02")
    tab.click("Edit Abe on Wed, Feb 10")
    tab.click("No answer")
    tab.click("Save")
    expect tab.texts(css(".entry-title")) == ["Abe Visit No answer"]
    expect reminders_on(tab).is_empty() == is_handed_in

    tab.click("Open the return")
    expect tab.texts(css(".making-up .entry")) == ["Abe Visit No answer"]
    tab.click("Search")
    tab.type("Words to find", "abe")
    expect tab.texts(css(".entry-title")) == ["Abe Visit No answer"]
    tab.type("Words to find", "answer")
    expect tab.is_visible("0 entries found")
  })
}

test "changing the kind drops the mark, even if it's changed back" with scenarios, test_tabs {
  play(() => {
    (ann, kind) = (joined("ann"), each(Kind.all))
    write(ann, no_answer_on("2027-02-10", "Abe"))
    tab = ann.open_tab("/diary?month=2027-02")
    tab.click("Edit Abe on Wed, Feb 10")
    expect tab.is_checked(css("[type=checkbox]"))
    tab.click("Meeting")
    tab.click(css("label", text: kind.label))
    expect (tab.count(css("[type=checkbox]")) == 1) == (kind is :visit)
    if kind.is_consultation { tab.type("Topic", "Work") }
    tab.click("Save")
    expect entries_of(ann).map(it => (it.entry.activity.kind, it.entry.no_answer))
      == [(kind, false)]
  })
}

test "a mark from another device doesn't stop a change of kind" with scenarios, test_tabs {
  play(() => {
    ann = joined("ann")
    write(ann, entry_on("2027-02-10", who: "Abe"))
    tab = ann.open_tab("/diary?month=2027-02")
    tab.click("Edit Abe on Wed, Feb 10")
    tab.click("Meeting")
    correct(ann, entries_of(ann)[0], no_answer_on("2027-02-10", "Abe"))
    wait(2s)
    tab.click("Save")
    expect tab.screen().contains("No answer: This changed while you were editing.")
    tab.click("Keep mine")
    tab.click("Save")
    expect entries_of(ann).map(it => it.entry) == [entry_on("2027-02-10", :meeting, who: "Abe")]
  })
}
