// Saving again, after a try that was saved though its every reply was lost.
import tasks
import test_tabs { BrowserTab, css }
import server/scenarios { TestClient, kill, start, wait }
import ../account { joined }
import ../diary { correct, entries_of, entry_on, erase, march, round_on }
import ../main { play }
import ../support/samples { list_three }
import ../support/screens { box_for, totals_on }
import ../watch_list { listed_as, rename, unlist }

fn save_unheard(tab: BrowserTab, button: Str = "Save") {
  tab.set_network(:lost_reply(1000), only: "/_calls/diary/add")
  tab.click(button)
  wait(1m)
  expect tab.has_text(css(".form-error"), "may or may not have been saved")
  tab.set_network(:ok)
}

fn save_up_to(tab: BrowserTab, presses: Int) {
  for _ in 0..presses {
    if tab.count(css("dialog")) > 0 { tab.click("Save") }
  }
}

// The oldest is first.
fn names_and_notes(ann: TestClient) -> List<Text> {
  entries_of(ann, march).reversed().map(it => "{it.entry.who}:{it.entry.note}")
}

fn unheard_round() -> (TestClient, BrowserTab) {
  ann = joined("ann")
  _ = list_three(ann)
  tab = ann.open_tab("/watch")
  tab.click("Write a round")
  for name in ["Abe", "Kato"] { tab.click(box_for(name)) }
  save_unheard(tab)
  (ann, tab)
}

test "a round's written households are shown so, and only the rest are written"
    with scenarios, test_tabs {
  play(() => {
    (ann, tab) = unheard_round()
    tab.click(box_for("Noda"))
    tab.type("Note for Noda", "Well.")
    tab.click("Save")
    shown = tab.texts(css(".door"))
    save_up_to(tab, 3)
    expect names_and_notes(ann) == ["Abe:", "Kato:", "Noda:Well."]
    expect shown == ["Abe Written", "Kato Written", "Noda Due"] and tab.count(css("dialog")) == 0

    tab.click("Write a round")
    tab.click(box_for("Abe"))
    tab.click("Save")
    tab.visit("/diary")
    expect totals_on(tab) == ["4", "0", "1"]
  })
}

test "a new entry isn't written again with the note that was added to it"
    with scenarios, test_tabs {
  play(() => {
    ann = joined("ann")
    tab = ann.open_tab("/diary")
    tab.click("New entry")
    tab.type("Who or where", "Ueda")
    save_unheard(tab)
    tab.type("Private note", "Well.")
    save_up_to(tab, 3)
    expect names_and_notes(ann) == ["Ueda:"]
    expect tab.has_text(css("dialog"), "change wasn't saved")
      and tab.value("Private note") == "Well."
  })
}

test "an altered household is pointed out, and isn't written again" with scenarios, test_tabs {
  play(() => {
    (ann, tab) = unheard_round()
    match each("note", "outcome", "unticked", "date") {
      "note" => tab.type("Note for Abe", "Has a cough.")
      "outcome" => tab.type("Visit to Abe", "No answer")
      "unticked" => tab.click(box_for("Abe"))
      else => tab.type("Date", "2027-02-28")
    }

    expect tab.has_text(css(".doors li:first-child"), "Your later change wasn't saved.")
    tab.click("Save")
    expect tab.count(css("dialog")) == 0 and entries_of(ann).is_empty()
    expect entries_of(ann, march).map(it => it.entry)
      == ["Kato", "Abe"].map(name => entry_on("2027-03-01", who: name))
    wait(1m)
    expect tab.has_text(css("[data-kind=warning]"), "wasn't saved")
  })
}

test "what's done elsewhere to a written visit isn't undone, or taken for an alteration"
    with scenarios, test_tabs {
  play(() => {
    (ann, tab) = unheard_round()
    [kato, abe] = entries_of(ann, march) else never
    erase(ann, abe)
    correct(ann, kato, entry_on("2027-03-01", who: "Kato Jiro"))
    rename(ann, "Abe", "Abe Ichiro")
    unlist(ann, listed_as(ann, "Kato"))
    wait(5s)
    tab.click(box_for("Noda"))
    expect tab.count(css(".remark")) == 0
    save_up_to(tab, 2)
    expect names_and_notes(ann) == ["Kato Jiro:", "Noda:"]
    expect not tab.screen().contains("wasn't saved")
  })
}

test "the entry after an unheard one is written at its first press" with scenarios, test_tabs {
  play(() => {
    ann = joined("ann")
    tab = ann.open_tab("/diary")
    tab.click("New entry")
    tab.type("Who or where", "Ueda")
    save_unheard(tab, "Save and add another")
    expect tab.has_text(css("dialog"), "This entry has been written")
    tab.click("Save and add another")
    tab.type("Who or where", "Kato")
    tab.click("Save")
    expect names_and_notes(ann) == ["Ueda:", "Kato:"]
  })
}

test "the server writes a form's visit once, through a race, an edit and a restart" with scenarios {
  play(() => {
    (ann, ben) = (joined("ann"), joined("ben"))
    stops = list_three(ann)
    (round, ueda) = (round_on("2027-03-01", stops[..2]), entry_on("2027-03-01", who: "Ueda"))
    statuses = tasks.map_index(3, _ => {
      [
        ann.post_call(Server.diary.add_round(round, "round")).status(),
        ann.post_call(Server.diary.add(ueda, "entry")).status(),
      ]
    })

    expect statuses.flat_map(it => it).count(it => it == 400) == 4

    correct(
      ann,
      entries_of(ann, march).first_where(it => it.entry == ueda) else never,
      entry_on("2027-02-01"),
    )
    kill()
    start([])
    expect ann.send(Server.diary.add(ueda, "entry")) fails _
    expect ann.send(Server.diary.add_round(round_on("2027-02-28", stops[1..]), "round")) fails _
    ann.send(Server.diary.add_round(round_on("2027-03-01", stops[2..]), "round"))
    expect names_and_notes(ann) == ["Abe:", "Kato:", "Noda:"] and entries_of(ann).size == 1

    // A form's id means nothing in another diary.
    expect ben.send(Server.diary.written_by("entry")) == []
    _ = ben.send(Server.diary.add(ueda, "entry"))
  })
}

type Line = working | losing_replies | losing_requests

// Three tries, each with one more tick or word.
test "whichever tries are lost, each call is written once" with scenarios, test_tabs {
  set_time_limit(3m)
  play(() => {
    (ann, is_round) = (joined("ann"), each(true, false))
    _ = list_three(ann)
    tab = ann.open_tab(if is_round { "/watch" } else { "/diary" })
    tab.click(if is_round { "Write a round" } else { "New entry" })
    var called = List<Text>()
    for name in ["Abe", "Kato", "Noda"] {
      if tab.count(css("dialog")) == 0 { break }
      called.push(name)
      if is_round { tab.click(box_for(name)) } else { tab.type("Private note", name) }
      match each(Line.all) {
        :working => tab.set_network(:ok)
        :losing_replies =>
          tab.set_network(:lost_reply(1000), only: "/_calls/diary/add", optional: true)
        :losing_requests =>
          tab.set_network(:lost_request(1000), only: "/_calls/diary/add", optional: true)
      }

      for _ in 0..2 {
        save_up_to(tab, 1)
        wait(1m)
      }
    }

    tab.set_network(:ok)
    save_up_to(tab, 3)
    written = entries_of(ann, march).map(it => Text(it.entry.who)).sorted()
    expect written == if is_round { called } else { [""] }
  })
}
