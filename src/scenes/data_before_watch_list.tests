// Opens the data of the last release without a watch list.
//
// Ann reports from February. That month was accepted by the admin, with a visit to Abe on the 10th.
import test_tabs { css }
import server/scenarios
import ../../share/traces
import ../account { signed_in }
import ../diary { entries_of, entry_on, march }
import ../last_seen { standings_of }
import ../returns { main_figures, return_of }
import ../support/old_data { before_watch_list, play_on_data, with_new_key }
import ../support/screens { box_for, reminders_on }
import ../watch_list { watch }

test "an entry and its accepted return are as the last release left them"
    with scenarios, test_tabs {
  play_on_data(before_watch_list, () => {
    (ann, visit) = (signed_in("ann"), entry_on("2027-02-10", who: "Abe"))
    expect entries_of(ann).map(it => it.entry) == [visit]
    expect standings_of(ann) == []
    own = return_of(ann)
    expect own.versions.map(it => (it.status, main_figures(it.totals))) == [(:accepted, [1, 0, 1])]
    expect traces.counted_under(own.traces, :visits).map(it => (it.counted, it.current))
      == [(some(visit.activity), some(visit))]

    tab = ann.open_tab("/diary?month=2027-02")
    expect tab.texts(css(".entry-title")) == ["Abe Visit"] and reminders_on(tab) == []
  })
}

test "an earlier visit counts for a new household, and a round can be written"
    with scenarios, test_tabs {
  play_on_data(before_watch_list, () => {
    ann = signed_in("ann")
    watch(with_new_key(ann), "Abe")
    expect standings_of(ann) == ["Abe 2027-02-10 2027-03-12 0"]

    watch(with_new_key(ann), "Kato")
    tab = ann.open_tab("/watch")
    expect tab.texts(css(".households .link")) == ["Kato", "Abe"]
    tab.click("Write a round")
    for name in ["Kato", "Abe"] { tab.click(box_for(name)) }
    tab.click("Save")
    expect entries_of(ann, march).reversed().map(it => it.entry.who) == ["Kato", "Abe"]
  })
}
