import test_tabs { BrowserTab, css }
import server/scenarios { wait }
import ../../share/activity { Kind, Topic }
import ../../share/totals { Line }
import ../account { joined, signed_in }
import ../diary { correct, entries_of, entry_on, erase, write }
import ../main { play }
import ../people { invited }
import ../returns { hand_in_month, return_of }
import ../review { accept_month, question_month }
import ../support/samples { write_february }
import ../support/screens { sheet_of }

test "a commissioner checks a month's totals and hands them in" with scenarios, test_tabs {
  play(() => {
    ann = joined("ann")
    write_february(ann)
    tab = ann.open_tab("/returns/2027-02")
    expect sheet_of(tab) == [
      "Visits 5",
      "Consultations 4",
      "Health and medical care 2",
      "Living costs 1",
      "Housing 1",
      "Active days 6",
    ]

    tab.click("Hand in")
    expect tab.has_text(css("dialog"), "5 visits, 4 consultations and 6 active days")
    tab.set_network(:lost_reply(1), only: "/_calls/returns/hand_in")
    tab.click("Send the totals")
    wait(1m)
    expect tab.texts(css("hgroup .badge")) == ["Waiting"]
      and tab.count(css("main .primary:enabled")) == 0
    expect tab.texts(css(".history p"))
      == ["Version 1 was handed in: 5 visits, 4 consultations and 6 active days"]
  })
}

test "a month that isn't over can be looked at, but not handed in" with scenarios, test_tabs {
  play(() => {
    tab = joined("ann").open_tab("/returns/2027-03")
    expect sheet_of(tab) == ["Visits 0", "Consultations 0", "Active days 0"]
    expect tab.has_text(css(".standing"), "once its month is over")
      and not tab.is_visible("Hand in")
  })
}

test "an accepted return is shown beside a diary that has changed since" with scenarios, test_tabs {
  play(() => {
    (ann, ann_id) = invited("ann")
    write(ann, entry_on("2027-02-03"))
    hand_in_month(ann)
    accept_month(signed_in("admin"), ann_id)
    write(ann, entry_on("2027-02-03", :consultation, :work))
    tab = ann.open_tab("/returns/2027-02")
    expect tab.texts(css(".sheet thead th")) == ["Total", "Handed in", "Diary now"]
    expect sheet_of(tab) == ["Visits 1 1", "Consultations 0 1", "Work 0 1", "Active days 1 1"]
    expect tab.texts(css(".seal > *")) == ["Accepted", "Mar 1, 2027", "Admin"]
    expect tab.count(css(".differs")) == 2 and tab.is_visible("Hand in a correction")
    expect tab.has_text(css(".standing"), "still has the totals that you handed in")
  })
}

test "a question appears on an open screen, and is answered with the same totals"
    with scenarios, test_tabs {
  play(() => {
    (ann, ann_id) = invited("ann")
    hand_in_month(ann)
    tab = ann.open_tab("/returns/2027-02")
    question_month(signed_in("admin"), ann_id, :topic(:work))
    wait(2s)
    expect tab.is_visible("Admin has a question about Work") and sheet_of(tab).has("Work 0")
    tab.click("Hand in unchanged")
    tab.click("Send the totals")
    expect tab.texts(css("hgroup .badge")) == ["Waiting"] and tab.count(css(".history li")) == 3
  })
}

test "totals that change while the question is being asked aren't sent" with scenarios, test_tabs {
  play(() => {
    ann = joined("ann")
    tab = ann.open_tab("/returns/2027-02")
    tab.click("Hand in")
    write(ann, entry_on("2027-02-03"))
    wait(2s)
    tab.click("Send the totals")
    expect tab.has_text(css("body"), "changed since") and return_of(ann).versions.is_empty()
  })
}

fn titles_in(tab: BrowserTab, box: Str) -> Text { tab.texts(css("{box} .entry strong")).join(", ") }

test "each total lists just the entries that make it up" with scenarios, test_tabs {
  play(() => {
    ann = joined("ann")
    write_february(ann)
    if each(true, false) { hand_in_month(ann) }
    tab = ann.open_tab("/returns/2027-02")
    expect titles_in(tab, ".breakdown") == "Mrs Tanaka, Mr Ito, Mr Ogawa, Mrs Abe, Mr Noda"
    tab.click("Consultations")
    expect titles_in(tab, ".breakdown") == "Mr Ogawa, Ms Mori, The Kato family, Mrs Abe"
    tab.click("Housing")
    expect titles_in(tab, ".breakdown") == "Ms Mori" and tab.is_visible("Housing: 1")
    tab.click("Active days")
    expect tab.texts(css(".day h3 b")) == ["1", "2", "9", "13", "18", "28"]
    expect tab.is_visible("Active days: 6") and tab.count(css(".entry")) == 9
  })
}

test "an entry of each kind and topic is listed under its totals, and no others"
    with scenarios, test_tabs {
  play(() => {
    ann = joined("ann")
    for i, kind in Kind.all {
      if kind.is_consultation { continue }
      write(ann, entry_on("2027-02-0{i + 1}", kind, who: kind.name))
    }

    for i, topic in Topic.all {
      kind = if topic is :work { Kind.visit_with_consultation } else { :consultation }
      write(ann, entry_on("2027-02-{10 + i / 2}", kind, topic, topic.name))
    }

    if each(true, false) { hand_in_month(ann) }
    tab = ann.open_tab("/returns/2027-02")
    expect titles_in(tab, ".making-up") == "visit, work" and tab.is_visible("Visits: 2")
    for topic in Topic.all {
      tab.click(css(".sheet button", text: topic.label))
      expect titles_in(tab, ".making-up") == topic.name and tab.is_visible("{topic.label}: 1")
    }

    topics = Topic.all.map(it => Text(it.name)).join(", ")
    tab.click("Consultations")
    expect titles_in(tab, ".making-up") == topics and tab.is_visible("Consultations: 14")
    tab.click("Active days")
    expect titles_in(tab, ".making-up")
      == "visit, service_contact, meeting, training, community_work, {topics}"
    expect tab.is_visible("Active days: 12") and tab.count(css(".making-up .day")) == 12
  })
}

test "a questioned total is corrected in place, and handed in again" with scenarios, test_tabs {
  play(() => {
    (ann, ann_id) = invited("ann")
    write_february(ann)
    hand_in_month(ann)
    question_month(signed_in("admin"), ann_id, :topic(:health))
    tab = ann.open_tab("/returns/2027-02")
    expect titles_in(tab, ".breakdown") == "Mr Ogawa, Mrs Abe"

    tab.click("Edit Mrs Abe on Thu, Feb 18")
    tab.type("Topic", "Housing")
    tab.click("Save")
    expect titles_in(tab, ".making-up") == "Mr Ogawa, Mrs Abe"
    expect tab.texts(css(".remark")) == [
      "Changed since to Visit with consultation (Housing) on Thu, Feb 18. It no longer counts here.",
    ]
    expect sheet_of(tab).has("Health and medical care 2 1") and sheet_of(tab).has("Housing 1 2")

    expect tab.is_visible("Health and medical care: 2") and tab.count(css(".seal")) == 0

    tab.click("Hand in again")
    tab.click("Send the totals")
    tab.click("Housing")
    expect titles_in(tab, ".making-up") == "Ms Mori, Mrs Abe" and tab.count(css(".remark")) == 0
  })
}

test "what was counted is still listed after it's deleted or moved" with scenarios, test_tabs {
  play(() => {
    ann = joined("ann")
    for name in ["Abe", "Ito", "Ota"] { write(ann, entry_on("2027-02-03", who: name)) }
    write(ann, entry_on("2027-02-04", :meeting, who: "Ueda"))
    hand_in_month(ann)
    [ueda, ota, ito, abe] = entries_of(ann) else never
    erase(ann, abe)
    correct(ann, ito, entry_on("2027-01-03", who: "Ito"))
    correct(ann, ota, entry_on("2027-02-05", who: "Ota"))
    correct(ann, ueda, entry_on("2027-02-04", who: "Ueda"))
    write(ann, entry_on("2027-02-01", who: "Wada"))

    tab = ann.open_tab("/returns/2027-02")
    expect tab.is_visible("Visits: 3") and titles_in(tab, ".making-up") == "Visit, Ito, Ota"
    expect tab.texts(css(".making-up .day h3 b")) == ["3"]
    expect tab.texts(css(".remark")) == [
      "Deleted from your diary since.",
      "Changed since to Visit on Sun, Jan 3. It no longer counts here.",
      "Changed since to Visit on Fri, Feb 5. It still counts here.",
    ]
    expect titles_in(tab, ".added") == "Wada, Ueda"
    expect not tab.received_text().contains("Abe")
  })
}

test "a question about Visits doesn't send the commissioner to the entries for Housing"
    with scenarios, test_tabs {
  play(() => {
    (ann, ann_id) = invited("ann")
    write_february(ann)
    tab = ann.open_tab("/returns/2027-02")
    tab.click("Housing")
    tab.click("Hand in")
    tab.click("Send the totals")
    question_month(signed_in("admin"), ann_id, :visits)
    tab.reload()
    expect titles_in(tab, ".making-up") == "Ms Mori"
    expect not tab.has_text(css(".standing"), "the entries below")

    tab.click("Show the entries behind Visits")
    expect titles_in(tab, ".making-up") == "Mrs Tanaka, Mr Ito, Mr Ogawa, Mrs Abe, Mr Noda"
    expect tab.has_text(css(".standing"), "the entries below")
  })
}

test "following a question leads to its total's entries, whichever were being shown"
    with scenarios, test_tabs {
  play(() => {
    (ann, ann_id) = invited("ann")
    write(ann, entry_on("2027-02-03", who: "Abe"))
    write(ann, entry_on("2027-02-04", :consultation, :work, "Ito"))
    hand_in_month(ann)
    tab = ann.open_tab("/returns/2027-02?total={each("", "visits", "work", "active_days")}")
    (line, names) = each(
      (Line.visits, "Abe"),
      (Line.active_days, "Abe, Ito"),
      (Line.topic(:work), "Ito"),
      (Line.topic(:health), ""),
    )

    question_month(signed_in("admin"), ann_id, line)
    wait(2s)
    if not tab.has_text(css(".standing"), "the entries below") {
      tab.click(css(".standing button"))
    }

    expect titles_in(tab, ".making-up") == names
  })
}
