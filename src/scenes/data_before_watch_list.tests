// Opens a data folder that the last release without a watch list wrote, in a scene on 1 March 2027.
// That release's types are those of saved/0005. Never write the folder again with a later one.
//
// Ann reports from February. That month was accepted by the admin, with a visit to Abe on the 10th.
import test_tabs { css }
import server/scenarios
import ../../share/traces
import ../account { signed_in }
import ../diary { entries_of, entry_on, march }
import ../last_seen { standings_of }
import ../main { play_on }
import ../returns { main_figures, return_of }
import ../support/screens { box_for, reminders_on }
import ../watch_list { watch }

const data_folder: [(Str, [u8])] = [
  ("data/state.0", state_0),
  ("data/state.1", state_1),
  ("data/state.end", state_end),
  ("data/state.repeats", state_repeats),
]

const state_0: [u8] = embed "../../test/data_before_watch_list/state.0"
const state_1: [u8] = embed "../../test/data_before_watch_list/state.1"
const state_end: [u8] = embed "../../test/data_before_watch_list/state.end"
const state_repeats: [u8] = embed "../../test/data_before_watch_list/state.repeats"

test "an entry and its accepted return are as the last release left them"
    with scenarios, test_tabs {
  play_on(data_folder, () => {
    (ann, visit) = (signed_in("ann"), entry_on("2027-02-10", who: "Abe"))
    expect entries_of(ann).map(it => it.entry) == [visit]
    expect standings_of(ann) == []
    own = return_of(ann)
    expect own.versions.map(it => (it.status, main_figures(it.totals))) == [(:accepted, [1, 0, 1])]
    expect traces.counted_under(own.traces, :visits).map(it => (it.counted, it.current))
      == [(some(visit.activity), some(visit))]

    tab = ann.open_tab("/diary?month=2027-02")
    expect tab.texts(css(".entry-title")) == ["Abe Visit"] and reminders_on(tab) == []
  })
}

test "an earlier visit counts for a new household, and a round of 30 fits a phone"
    with scenarios, test_tabs {
  set_time_limit(2m)
  play_on(data_folder, () => {
    ann = signed_in("ann")
    var names = List.filled_by(28, i => "Flat {i + 1}") + ["W".repeat(100)]

    // Every scene makes up the same keys, and the folder remembers those of the one that wrote it.
    watch(ann.with_header("idempotency-key", "after-the-upgrade"), "Abe")
    expect standings_of(ann) == ["Abe 2027-02-10 2027-03-12 0"]
    for i, name in names {
      watch(ann.with_header("idempotency-key", "after-the-upgrade-{i}"), name)
    }

    names.push("Abe")

    tab = ann.open_tab("/watch")
    tab.resize(390, 800)
    expect tab.texts(css(".households .link")) == names
    expect not tab.overflows_horizontally(
      css("html, .households, .households td, .households .link")
    )
    for box in tab.bounding_boxes(css(".households button, .households .badge")) {
      expect 0.0 <= box.x and box.x + box.width <= 390.0
    }

    tab.click(names[28])
    expect not tab.overflows_horizontally(css("html, .household, .household h2"))
    tab.click("Close")

    tab.click("Write a round")
    for name in names { tab.click(box_for(name)) }
    tab.type("Visit to {names[28]}", "Seen with a consultation")
    tab.type("Topic for {names[28]}", "Long-term care insurance")
    expect tab.texts(css(".door span:first-of-type")) == names
    expect not tab.overflows_horizontally(css("html, .round, .door, .door span, .visit"))
    tab.click("Save")
    expect tab.is_visible("30 entries written for Mon, Mar 1.")
    expect entries_of(ann, march).reversed().map(it => Text(it.entry.who)) == names
  })
}
