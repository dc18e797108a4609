// Opens a data folder that the last release without chasing wrote, in a scene at 10:00 on 1 March
// 2027 in Japan. That release's types are those of saved/0006. Never write the folder again with a
// later one.
//
// For February, Ann has handed in nothing, Ben's one visit is questioned, Cho's zeros are waiting
// and Dai's are accepted. Kei is a clerk, and Ann has Mori on her watch list.
import test_tabs { css }
import server/scenarios { checkpoint }
import ../account { signed_in }
import ../last_seen { standings_of }
import ../main { play_on }
import ../support/mail { mails, reminded }
import ../support/screens { dates_on, rows_of, send_reminders }

const data_folder: [(Str, [u8])] = [
  ("data/state.0", state_0),
  ("data/state.1", state_1),
  ("data/state.end", state_end),
  ("data/state.repeats", state_repeats),
]

const state_0: [u8] = embed "../../test/data_before_chasing/state.0"
const state_1: [u8] = embed "../../test/data_before_chasing/state.1"
const state_end: [u8] = embed "../../test/data_before_chasing/state.end"
const state_repeats: [u8] = embed "../../test/data_before_chasing/state.repeats"

test "the ward's month and a watch list are as the last release left them"
    with scenarios, test_tabs {
  play_on(data_folder, () => {
    expect rows_of(signed_in("kei").open_tab("/ward"))
      == ["ann Not handed in", "ben Questioned 1 0 1", "cho Waiting 0 0 0", "dai Accepted 0 0 0"]
    expect standings_of(signed_in("ann")) == ["Mori - - 0"]
  })
}

test "nobody has been chased, and a clerk can chase and read the dates on a phone"
    with scenarios, test_tabs {
  play_on(data_folder, () => {
    (tab, since) = (signed_in("kei").open_tab("/ward"), checkpoint())
    tab.resize(390, 800)
    expect dates_on(tab) == []
    expect send_reminders(tab) == "2 commissioners were chased."
    expect mails(since) == reminded(["ann", "ben"])
    expect dates_on(tab) == ["Mar 1, 2027", "Mar 1, 2027"]
    expect not tab.overflows_horizontally(css("html, main > header, .card, .card table, .card td"))
    for box in tab.bounding_boxes(css("main > header > *, [data-label='Last chased']")) {
      expect 0.0 <= box.x and box.x + box.width <= 390.0
    }
  })
}
