import server/scenarios { TestClient, move_clock }
import ./account { joined }
import ./diary { correct, entries_of, entry_on, erase, no_answer_on, write }
import ./main { play }
import ./support/samples { list_four }
import ./watch_list { edit_household, listed_as, rename, watch }

// Each row's name, when it was last seen, when it's due, and its unanswered visits.
pub fn standings_of(commissioner: TestClient) -> List<Text> {
  commissioner.send(Server.watch_list.list()).rows.map(row => {
    dates = [row.last_seen, row.due].map(date => date.map(it => "{it}") else "-")
    "{row.household.name} {dates.join(" ")} {row.unanswered}"
  })
}

pub fn due_count_of(commissioner: TestClient) -> Int {
  commissioner.send(Server.watch_list.due_count())
}

test "those never seen come first, and then the earliest due" with scenarios {
  play(() => {
    ann = joined("ann")
    expect standings_of(ann) == [] and due_count_of(ann) == 0
    list_four(ann)
    expect standings_of(ann) == [
      "Ōno - - 0",
      "Ito - - 0",
      "田中 花子 2027-02-15 2027-03-01 0",
      "Saito 2027-02-27 2027-03-06 0",
    ]
    expect due_count_of(ann) == 3

    // They now tie, and Saito was added first.
    edit_household(ann, listed_as(ann, "Saito"), it => { it.interval = 2 })
    expect standings_of(ann)[2..]
      == ["Saito 2027-02-27 2027-03-01 0", "田中 花子 2027-02-15 2027-03-01 0"]
  })
}

test "the last-seen date follows the diary as it's corrected" with scenarios {
  play(() => {
    ann = joined("ann")
    watch(ann, "Mori", 7)
    for date in ["2027-02-10", "2027-02-23"] { write(ann, entry_on(date, who: "Mori")) }
    move_clock(5h + 59m)
    expect standings_of(ann) == ["Mori 2027-02-23 2027-03-02 0"] and due_count_of(ann) == 0
    move_clock(1m)  // midnight in Japan
    expect due_count_of(ann) == 1

    correct(ann, entries_of(ann)[0], entry_on("2027-02-05", who: "Mori"))
    expect standings_of(ann) == ["Mori 2027-02-10 2027-02-17 0"]
    correct(ann, entries_of(ann)[0], no_answer_on("2027-02-10", "Mori"))
    expect standings_of(ann) == ["Mori 2027-02-05 2027-02-12 1"]
    erase(ann, entries_of(ann)[1])
    expect standings_of(ann) == ["Mori - - 1"]
  })
}

test "a household goes by its present names, in its own commissioner's diary" with scenarios {
  play(() => {
    (ann, ben) = (joined("ann"), joined("ben"))
    write(ann, entry_on("2027-02-03", who: "佐藤"))
    write(ann, entry_on("2027-02-09", who: "sato"))
    watch(ann, "Sato", spellings: ["佐藤"])
    watch(ben, "Sato")
    expect standings_of(ann) == ["Sato 2027-02-09 2027-03-11 0"]
    expect standings_of(ben) == ["Sato - - 0"]
    rename(ann, "Sato", "Sato Jiro")
    expect standings_of(ann) == ["Sato Jiro 2027-02-03 2027-03-05 0"]
  })
}

test "each unanswered visit counts once, if its date is after the last one seen" with scenarios {
  play(() => {
    ann = joined("ann")
    watch(ann, "Abe", 365, ["ABE", "阿部"])
    write(ann, entry_on("2026-12-31", :visit_with_consultation, :work, "阿部"))
    write(ann, entry_on("2027-02-01", :service_contact, who: "Abe"))
    for date in ["2026-12-30", "2026-12-31", "2027-01-01", "2027-01-01"] {
      write(ann, no_answer_on(date, "Abe"))
    }

    write(ann, no_answer_on("2027-02-02", "阿部"))
    expect standings_of(ann) == ["Abe 2026-12-31 2027-12-31 3"]
  })
}
