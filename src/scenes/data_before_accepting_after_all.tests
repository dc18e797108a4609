// Opens the data of the last release in which a questioned version couldn't be accepted.
//
// Ann, Ben and Cho report from January. Ann's February was accepted by the admin, with visits to Mr
// Ito on the 3rd and Mrs Abe on the 10th, and she then deleted the second. Ben's February has
// visits on the 1st, 2nd and 3rd, and was questioned by Dai, a clerk. Cho handed in nothing, and
// was disabled.
import test_tabs { css }
import time
import server/scenarios
import ../../share/totals { all_lines }
import ../../share/traces
import ../../share/versions { Question, Review }
import ../account { signed_in }
import ../diary { february, january }
import ../people { id_of }
import ../returns { return_of }
import ../review { accept_month }
import ../support/old_data { before_accepting_after_all, play_on_data, with_new_key }
import ../support/screens { correct_february, reminders_on, rows_of }
import ../ward

const bens_question = Review {
  clerk: "dai",
  at: time.parse("2027-03-01T09:00:00.713Z") else never,
  question: Question { line: :visits, message: "Were these all in February?" },
}

test "each total that an earlier release saved is made of the entries listed for it"
    with scenarios {
  play_on_data(before_accepting_after_all, () => {
    (name, visits) = each(("ann", 2), ("ben", 3))
    own = return_of(signed_in(name))
    [version] = own.versions else never
    expect version.totals.visits == visits

    // Each entry has a date of its own, so this goes for active days too.
    for line in all_lines {
      expect traces.counted_under(own.traces, line).size == version.totals.on(line)
    }
  })
}

test "a return that an earlier release accepted still lists an entry that was deleted"
    with scenarios, test_tabs {
  play_on_data(before_accepting_after_all, () => {
    tab = signed_in("ann").open_tab("/returns/2027-02")
    expect tab.is_visible("Visits: 2") and tab.texts(css("hgroup .badge")) == ["Accepted"]
    expect tab.texts(css(".making-up .day h3 b")) == ["3", "10"]
    expect tab.texts(css(".making-up .entry strong")) == ["Mr Ito", "Visit"]
    expect tab.texts(css(".remark")) == ["Deleted from your diary since."]
    tab.click("Diary")
    expect reminders_on(tab) == [correct_february, "Your return for January 2027 is due"]
  })
}

test "a question that an earlier release saved keeps its words, clerk and time" with scenarios {
  play_on_data(before_accepting_after_all, () => {
    admin = signed_in("admin")
    shown = admin.send(Server.review.one(id_of(admin, "ben"), february)).versions
    expect shown.size == 1 and shown[0].status is :questioned and shown[0].review == bens_question
    expect return_of(signed_in("ben")).versions == shown
  })
}

test "a return that an earlier release questioned can be accepted after all"
    with scenarios, test_tabs {
  play_on_data(before_accepting_after_all, () => {
    admin = signed_in("admin")
    accept_month(with_new_key(admin), id_of(admin, "ben"))
    expect admin.send(Server.ward.month(february)).totals.visits == 5
    expect signed_in("ben").open_tab("/returns/2027-02").texts(css(".history p"))[..2]
      == ["Admin accepted version 1", "dai questioned Visits: Were these all in February?"]
  })
}

test "someone who left under an earlier release is listed for no month" with scenarios, test_tabs {
  play_on_data(before_accepting_after_all, () => {
    admin = signed_in("admin")
    expect admin.send(Server.people.list()).count(it => it.details.first_month == january) == 3
    expect admin.send(Server.people.list()).all(it => it.details.last_month is none)
    expect rows_of(admin.open_tab("/figures"))
      == ["January 2027 0 of 2 0 0 0", "February 2027 1 of 2 2 0 2"]
  })
}

test "a later change to such an account lists it for no month, until it serves again"
    with scenarios {
  play_on_data(before_accepting_after_all, () => {
    admin = signed_in("admin")
    cho_id = id_of(admin, "cho")
    for (change, listed) in [
      (Server.people.set_disabled(cho_id, true), 2),
      (Server.people.set_role(cho_id, :clerk), 2),
      (Server.people.set_disabled(cho_id, false), 2),
      (Server.people.set_role(cho_id, :commissioner), 3),
      (Server.people.set_disabled(cho_id, true), 3),
    ] {
      with_new_key(admin).send(change)
      expect admin.send(Server.ward.year(none)).months.map(it => it.listed) == [listed, listed]
    }
  })
}
