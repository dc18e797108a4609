import test_tabs { BrowserTab, css }
import server/scenarios { wait }
import ../account { joined, signed_in }
import ../diary { entries_of, entry_on, february, march, write }
import ../main { play }
import ../people { invited }
import ../returns { hand_in_month, main_figures, return_of }
import ../review { accept_month }
import ../support/samples { list_three, write_998 }
import ../support/screens { box_for, correct_february, reminders_on, rows_of, totals_on }
import ../ward
import ../watch_list { listed_as, rename, unlist, watch }

fn begin_round(tab: BrowserTab, names: [Str]) {
  tab.click("Write a round")
  for name in names { tab.click(box_for(name)) }
}

fn refusal_on(tab: BrowserTab) -> List<Text> { tab.texts(css(".form-error, .field-error")) }

test "a round is written once, though its reply is lost and it's saved again"
    with scenarios, test_tabs {
  play(() => {
    ann = joined("ann")
    for name in ["Abe", "Kato", "Noda", "Ueda"] { watch(ann, name) }
    tab = ann.open_tab("/watch")
    begin_round(tab, ["Abe", "Kato", "Noda"])
    expect tab.value("Date") == "2027-03-01" and tab.is_visible("3 ticked")
    tab.type("Date", "2027-02-28")
    tab.type("Visit to Kato", "Seen with a consultation")
    tab.type("Topic for Kato", "Housing")
    tab.type("Visit to Noda", "No answer")
    tab.type("Note for Noda", "Post piling up.")

    // The page tries again by itself, and gives up if every reply is lost.
    lost = each(1, 100)
    tab.set_network(:lost_reply(lost), only: "/_calls/diary/add_round")
    for _ in 0..2 { tab.click("Save") }
    wait(1m)
    if lost > 1 {
      expect refusal_on(tab) == ["This may or may not have been saved. Please check."]
      tab.set_network(:ok)
      tab.click("Save")
    }

    expect tab.count(css("dialog")) == 0
      and rows_of(tab) == [
        "Noda Never seen 1 unanswered Due now",
        "Ueda Never seen Due now",
        "Abe Feb 28, 2027 Mar 30, 2027",
        "Kato Feb 28, 2027 Mar 30, 2027",
      ]

    tab.visit("/diary?month=2027-02")
    expect tab.texts(css(".entry-title"))
      == ["Noda Visit No answer", "Kato Visit with consultation Housing", "Abe Visit"]
    expect tab.texts(css(".note")) == ["Post piling up."]
    expect totals_on(tab) == ["3", "1", "1"]
    expect tab.is_visible("2 households are due a visit")
  })
}

test "a round over the day's limit keeps its ticks and notes" with scenarios, test_tabs {
  set_time_limit(3m)
  play(() => {
    ann = joined("ann")
    write_998(ann, list_three(ann))
    (tab, names) = (ann.open_tab("/watch"), ["Abe", "Kato", "Noda"])
    begin_round(tab, names)
    for name in names { tab.type("Note for {name}", "{name} is well.") }
    tab.click("Save")
    expect refusal_on(tab)
      == ["Your diary can take only 2 more new entries today. Untick some, or go on tomorrow."]
    expect entries_of(ann, march).is_empty()
    for name in names {
      expect tab.is_checked(box_for(name)) and tab.value("Note for {name}") == "{name} is well."
    }

    tab.click(box_for("Kato"))
    tab.click("Save")
    expect entries_of(ann, march).map(it => it.entry.note) == ["Noda is well.", "Abe is well."]
  })
}

test "the form says why a round is refused, and asks nothing of an unticked row"
    with scenarios, test_tabs {
  play(() => {
    ben = joined("ben")
    _ = list_three(ben)
    tab = ben.open_tab("/watch")
    begin_round(tab, [])
    tab.click("Save")
    expect refusal_on(tab) == ["Tick at least one household."]

    for name in ["Abe", "Kato"] { tab.click(box_for(name)) }
    tab.type("Date", "2027-03-02")
    tab.click("Save")
    expect refusal_on(tab) == ["That day hasn't come yet."] and tab.is_focused("Date")

    tab.type("Date", "2027-03-01")
    tab.type("Visit to Kato", "Seen with a consultation")
    tab.click("Save")
    expect refusal_on(tab).size == 1 and tab.is_focused("Topic for Kato")
    expect entries_of(ben, march).is_empty()

    tab.click(box_for("Kato"))
    tab.click("Save")
    expect entries_of(ben, march).map(it => it.entry) == [entry_on("2027-03-01", who: "Abe")]
  })
}

test "a round is refused for a household that has changed, whether or not the page has heard"
    with scenarios, test_tabs {
  play(() => {
    ben = joined("ben")
    _ = list_three(ben)
    tab = ben.open_tab("/watch")
    begin_round(tab, ["Abe", "Kato", "Noda"])
    tab.type("Note for Kato", "Well.")
    if each(true, false) { tab.set_network(:lost_request(100), only: "/_calls/live") }

    rename(ben, "Kato", "Kato Jiro")
    wait(2s)
    tab.click("Save")
    expect refusal_on(tab)
      == ["Kato has been renamed Kato Jiro. Nothing was written. Please check the round."]
    expect tab.is_visible("3 ticked") and tab.value("Note for Kato Jiro") == "Well."

    unlist(ben, listed_as(ben, "Abe"))
    wait(2s)
    tab.click("Save")
    expect refusal_on(tab)
      == ["Abe has been removed from your list. Nothing was written. Please check the round."]
    expect tab.is_visible("3 ticked") and tab.count(css(".doors .remark")) == 1
    expect entries_of(ben, march).is_empty()

    tab.click(box_for("Abe"))
    tab.click("Save")
    expect entries_of(ben, march).map(it => "{it.entry.who}:{it.entry.note}")
      == ["Noda:", "Kato Jiro:Well."]
  })
}

test "ticks stay with their households while another device reorders the list"
    with scenarios, test_tabs {
  play(() => {
    ann = joined("ann")
    _ = list_three(ann)
    tab = ann.open_tab("/watch")
    begin_round(tab, ["Abe"])
    write(ann, entry_on("2027-02-01", who: "Abe"))
    rename(ann, "Kato", "Kato Jiro")
    wait(2s)
    tab.click(box_for("Noda"))
    tab.click("Save")
    expect entries_of(ann, march).map(it => it.entry.who) == ["Noda", "Abe"]
  })
}

test "a round in an accepted month brings a reminder, and a mark doesn't"
    with scenarios, test_tabs {
  play(() => {
    ((ann, ann_id), admin) = (invited("ann"), signed_in("admin"))
    write(ann, entry_on("2027-02-10", who: "Abe"))
    hand_in_month(ann)
    accept_month(admin, ann_id)
    for name in ["Abe", "Kato"] { watch(ann, name) }
    tab = ann.open_tab("/diary?month=2027-02")
    tab.click("Edit Abe on Wed, Feb 10")
    tab.click("No answer")
    tab.click("Save")
    expect reminders_on(tab) == []

    tab.click("Watch list")
    begin_round(tab, ["Abe", "Kato"])
    tab.type("Date", "2027-02-10")
    tab.click("Save")
    expect rows_of(tab)[0] == "Abe Feb 10, 2027 Mar 12, 2027"
    tab.visit("/diary?month=2027-02")
    expect totals_on(tab) == ["3", "0", "1"] and reminders_on(tab) == [correct_february]
    expect return_of(ann).versions.map(it => main_figures(it.totals)) == [[1, 0, 1]]
    expect admin.send(Server.ward.month(february)).totals.visits == 1

    tab.click(css(".entry:has(.badge) [data-tip=Edit]"))
    tab.click("Consultation")
    tab.type("Topic", "Work")
    tab.click("Save")
    expect tab.texts(css(".entry-title")) == ["Kato Visit", "Abe Visit", "Abe Consultation Work"]
  })
}
