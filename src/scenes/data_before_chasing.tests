// Opens the data of the last release without chasing, which it wrote at 10:00 in Japan.
//
// For February, Ann has handed in nothing, Ben's one visit is questioned, Cho's zeros are waiting
// and Dai's are accepted. Kei is a clerk, and Ann has Mori on her watch list.
import test_tabs
import server/scenarios { checkpoint }
import ../account { signed_in }
import ../last_seen { standings_of }
import ../support/mail { mails, reminded }
import ../support/old_data { before_chasing, play_on_data }
import ../support/screens { dates_on, rows_of, send_reminders }

test "the ward's month and a watch list are as the last release left them"
    with scenarios, test_tabs {
  play_on_data(before_chasing, () => {
    expect rows_of(signed_in("kei").open_tab("/ward"))
      == ["ann Not handed in", "ben Questioned 1 0 1", "cho Waiting 0 0 0", "dai Accepted 0 0 0"]
    expect standings_of(signed_in("ann")) == ["Mori - - 0"]
  })
}

test "nobody has been chased, and a clerk can chase" with scenarios, test_tabs {
  play_on_data(before_chasing, () => {
    (tab, since) = (signed_in("kei").open_tab("/ward"), checkpoint())
    expect dates_on(tab) == ["", "", "", ""]
    expect send_reminders(tab) == "2 commissioners were chased."
    expect mails(since) == reminded(["ann", "ben"])
    expect dates_on(tab) == ["Mar 1, 2027", "Mar 1, 2027", "", ""]
  })
}
