// Opens a data folder that an earlier release wrote, in a scene on 1 March 2027. That release's
// types are those of saved/0002. Never write the folder again with a later one: add another.
//
// Ann, Ben and Cho report from January. Ann's February was accepted by the admin, with visits to Mr
// Ito on the 3rd and Mrs Abe on the 10th, and she then deleted the second. Ben's February has
// visits on the 1st, 2nd and 3rd, and was questioned by Dai, a clerk. Cho handed in nothing, and
// was disabled.
import test_tabs { css }
import time
import server/scenarios
import ../../share/totals { all_lines }
import ../../share/traces
import ../../share/versions { Question, Review }
import ../account { signed_in }
import ../diary { february, january }
import ../main { play_on }
import ../people { id_of }
import ../returns { return_of }
import ../review { accept_month }
import ../support/screens { correct_february, reminders_on, rows_of }
import ../ward

const data_folder: [(Str, [u8])] = [
  ("data/state.0", state_0),
  ("data/state.1", state_1),
  ("data/state.end", state_end),
  ("data/state.repeats", state_repeats),
]

const state_0: [u8] = embed "../../test/earlier_data/state.0"
const state_1: [u8] = embed "../../test/earlier_data/state.1"
const state_end: [u8] = embed "../../test/earlier_data/state.end"
const state_repeats: [u8] = embed "../../test/earlier_data/state.repeats"

const bens_question = Review {
  clerk: "dai",
  at: time.parse("2027-03-01T09:00:00.713Z") else never,
  question: Question { line: :visits, message: "Were these all in February?" },
}

test "each total that an earlier release saved is made of the entries listed for it"
    with scenarios {
  play_on(data_folder, () => {
    (name, visits) = each(("ann", 2), ("ben", 3))
    own = return_of(signed_in(name))
    [version] = own.versions else never
    expect version.totals.visits == visits

    // Each entry has a date of its own, so this goes for active days too.
    for line in all_lines {
      expect traces.counted_under(own.traces, line).size == version.totals.on(line)
    }
  })
}

test "a return that an earlier release accepted still lists an entry that was deleted"
    with scenarios, test_tabs {
  play_on(data_folder, () => {
    tab = signed_in("ann").open_tab("/returns/2027-02")
    expect tab.is_visible("Visits: 2") and tab.texts(css("hgroup .badge")) == ["Accepted"]
    expect tab.texts(css(".making-up .day h3 b")) == ["3", "10"]
    expect tab.texts(css(".making-up .entry strong")) == ["Mr Ito", "Visit"]
    expect tab.texts(css(".remark")) == ["Deleted from your diary since."]
    tab.click("Diary")
    expect reminders_on(tab) == [correct_february, "Your return for January 2027 is due"]
  })
}

test "a question that an earlier release saved keeps its words, clerk and time" with scenarios {
  play_on(data_folder, () => {
    admin = signed_in("admin")
    shown = admin.send(Server.review.one(id_of(admin, "ben"), february)).versions
    expect shown.size == 1 and shown[0].status is :questioned and shown[0].review == bens_question
    expect return_of(signed_in("ben")).versions == shown
  })
}

test "a return that an earlier release questioned can be accepted after all"
    with scenarios, test_tabs {
  play_on(data_folder, () => {
    admin = signed_in("admin")

    // Every scene makes up the same keys, and the folder remembers those of the one that wrote it.
    accept_month(admin.with_header("idempotency-key", "after-the-upgrade"), id_of(admin, "ben"))
    expect admin.send(Server.ward.month(february)).totals.visits == 5
    expect signed_in("ben").open_tab("/returns/2027-02").texts(css(".history p"))[..2]
      == ["Admin accepted version 1", "dai questioned Visits: Were these all in February?"]
  })
}

test "someone who left under an earlier release is listed for no month" with scenarios, test_tabs {
  play_on(data_folder, () => {
    admin = signed_in("admin")
    expect admin.send(Server.people.list()).count(it => it.details.first_month == january) == 3
    expect admin.send(Server.people.list()).all(it => it.details.last_month is none)
    expect rows_of(admin.open_tab("/figures"))
      == ["January 2027 0 of 2 0 0 0", "February 2027 1 of 2 2 0 2"]
  })
}

test "a later change to such an account lists it for no month, until it serves again"
    with scenarios {
  play_on(data_folder, () => {
    admin = signed_in("admin")
    cho_id = id_of(admin, "cho")
    for key, (change, listed) in [
      (Server.people.set_disabled(cho_id, true), 2),
      (Server.people.set_role(cho_id, :clerk), 2),
      (Server.people.set_disabled(cho_id, false), 2),
      (Server.people.set_role(cho_id, :commissioner), 3),
      (Server.people.set_disabled(cho_id, true), 3),
    ] {
      admin.with_header("idempotency-key", "after-the-upgrade-{key}").send(change)
      expect admin.send(Server.ward.year(none)).months.map(it => it.listed) == [listed, listed]
    }
  })
}
