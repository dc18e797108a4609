// Opens a data folder that the last release without a watch list wrote, in a scene on 1 March 2027.
// That release's types are those of saved/0005. Never write the folder again with a later one.
//
// Ann reports from February. That month was accepted by the admin, with a visit to Abe on the 10th.
import test_tabs { css }
import server/scenarios
import ../../share/traces
import ../account { signed_in }
import ../diary { entries_of, entry_on }
import ../main { play }
import ../returns { main_figures, return_of }
import ./reminders { reminders_on }

const data_folder: [(Str, [u8])] = [
  ("data/state.0", state_0),
  ("data/state.1", state_1),
  ("data/state.end", state_end),
  ("data/state.repeats", state_repeats),
]

const state_0: [u8] = embed "../../test/data_before_watch_list/state.0"
const state_1: [u8] = embed "../../test/data_before_watch_list/state.1"
const state_end: [u8] = embed "../../test/data_before_watch_list/state.end"
const state_repeats: [u8] = embed "../../test/data_before_watch_list/state.repeats"

test "an entry and its accepted return are as the last release left them"
    with scenarios, test_tabs {
  play(files: data_folder, () => {
    (ann, visit) = (signed_in("ann"), entry_on("2027-02-10", who: "Abe"))
    expect entries_of(ann).map(it => it.entry) == [visit]
    own = return_of(ann)
    expect own.versions.map(it => (it.status, main_figures(it.totals))) == [(:accepted, [1, 0, 1])]
    expect traces.counted_under(own.traces, :visits).map(it => (it.counted, it.current))
      == [(some(visit.activity), some(visit))]

    tab = ann.open_tab("/diary?month=2027-02")
    expect tab.texts(css(".entry-title")) == ["Abe Visit"] and reminders_on(tab) == []
  })
}
