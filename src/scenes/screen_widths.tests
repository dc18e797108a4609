// How the screens fit phones, tablets and desktops. These need a layout, so they run in Chromium.
import test_tabs { BrowserTab, css }
import time { YearMonth }
import server/scenarios { checkpoint }
import ../../share/activity { Topic }
import ../account { signed_in }
import ../chasing { chase_month }
import ../diary { entries_of, entry_on, march, no_answer_on, write }
import ../main { play }
import ../people { appointed, edit_details, id_of }
import ../returns { hand_in_month }
import ../review { accept_month, question_month }
import ../support/mail { mails, reminded }
import ../support/samples { open_ward }
import ../support/screens { box_for, dates_on, send_reminders, sheet_of }
import ../watch_list { watch }

// Nothing in the sheet is cut short or has to be scrolled to.
fn check_readable(tab: BrowserTab, width: Int) {
  tab.resize(width, 800)
  expect not tab.overflows_horizontally(css("html, .sheet, .sheet *"))
  card = tab.bounding_box(css(".card:has(.sheet)"))
  for box in tab.bounding_boxes(css(".sheet td span")) {
    expect box.width > 0.0 and card.x <= box.x and box.x + box.width <= card.x + card.width
  }
}

test "on a phone, a clerk can read three versions and a commissioner both columns"
    with scenarios, test_tabs {
  play(() => {
    ((ann, ann_id), admin) = (appointed("ann"), signed_in("admin"))
    write(ann, entry_on("2027-02-03", :consultation, :care_insurance))
    hand_in_month(ann)
    accept_month(admin, ann_id)
    write(ann, entry_on("2027-02-04"))
    hand_in_month(ann)
    question_month(admin, ann_id, :topic(:care_insurance))
    write(ann, entry_on("2027-02-04"))
    hand_in_month(ann)
    write(ann, entry_on("2027-02-05"))

    if each(true, false) {
      office = admin.open_tab("/ward/2027-02/{ann_id}")
      check_readable(office, 390)
      expect office.texts(css(".sheet thead th"))
        == ["Total", "Handed in", "Version 2", "Version 1"]
      expect sheet_of(office) == [
        "Visits 2 1 0",
        "Consultations 1 1 1",
        "Long-term care insurance 1 1 1",
        "Active days 2 2 1",
      ]
    } else {
      own = ann.open_tab("/returns/2027-02")
      check_readable(own, 390)
      expect own.texts(css(".sheet thead th")) == ["Total", "Handed in", "Diary now"]
      expect sheet_of(own)
        == ["Visits 2 3", "Consultations 1 1", "Long-term care insurance 1 1", "Active days 2 3"]
    }
  })
}

test "no sheet is cut off, whatever its topics, its columns and the screen's width"
    with scenarios, test_tabs {
  set_time_limit(2m)
  play(() => {
    ((ann, ann_id), admin) = (appointed("ann"), signed_in("admin"))

    // September has the longest name, and is October's month before.
    (september, october) = (YearMonth { year: 2026, month: 9 }, YearMonth { year: 2026, month: 10 })
    for topic in Topic.all {
      write(ann, entry_on("2026-10-01", :visit_with_consultation, topic))
    }

    (own, office) = (ann.open_tab("/returns/{october}"), admin.open_tab("/ward/{october}/{ann_id}"))
    hand_in_month(ann, october)
    check_every_width(office, 1)
    check_every_width(own, 1)

    hand_in_month(ann, september)
    accept_month(admin, ann_id, october)
    check_every_width(office, 2)
    write(ann, entry_on("2026-10-02"))
    hand_in_month(ann, october)
    question_month(admin, ann_id, :consultations, october)
    write(ann, entry_on("2026-10-03"))
    check_every_width(office, 3)
    check_every_width(own, 2)

    hand_in_month(ann, october)
    question_month(admin, ann_id, :topic(:child_community), october)
    check_every_width(office, 4)
  })
}

// These are phones, and each side of where the layout changes.
fn check_every_width(tab: BrowserTab, columns: Int) {
  tab.reload()
  expect tab.count(css(".sheet thead th")) == 1 + columns
  for width in [360, 390, 412, 440, 481, 600, 680, 896, 897, 1100, 1280] {
    check_readable(tab, width)
  }
}

test "the bars show every topic's whole name on a phone" with scenarios, test_tabs {
  play(() => {
    ((ann, ann_id), admin) = (appointed("ann"), signed_in("admin"))
    for topic in Topic.all { write(ann, entry_on("2027-02-01", :consultation, topic)) }
    hand_in_month(ann)
    accept_month(admin, ann_id)
    for tab in [ann.open_tab("/returns"), admin.open_tab("/ward"), admin.open_tab("/figures")] {
      tab.resize(390, 800)
      expect tab.count(css(".bars .topic")) == 14
      expect not tab.overflows_horizontally(css("html, .bars, .bars .topic"))
    }
  })
}

test "a commissioner's links and Sign out fit at any width" with scenarios, test_tabs {
  play(() => {
    tab = appointed("ann").0.open_tab("/watch")
    for width in [360, 390, 600, 700, 720, 740, 768, 769, 820, 900, 1024, 1057, 1280] {
      tab.resize(width, 800)
      expect not tab.overflows_horizontally(css("html, .shell > header, .shell nav"))
    }
  })
}

test "on a phone, a due household says Due once, and its count is no larger than its date"
    with scenarios, test_tabs {
  play(() => {
    (ann, _) = appointed("ann")
    for name in ["Ueda", "Mori", "Abe"] { watch(ann, name, 7) }
    write(ann, no_answer_on("2027-02-03", "Ueda"))
    write(ann, entry_on("2027-02-03", who: "Mori"))
    write(ann, entry_on("2027-02-28", who: "Abe"))
    tab = ann.open_tab("/watch")
    tab.resize(769, 800)
    expect tab.texts(css(".due")) == ["Due now", "Due Feb 10, 2027"]

    // A card draws each cell's `data-label` before it. Both lines' heights go by their type's size.
    for width in [768, 390] {
      tab.resize(width, 800)
      expect tab.texts(css("td[data-label=Due]")) == ["now", "Feb 10, 2027", "Mar 7, 2027"]
      expect tab.bounding_box(css("small", text: "1 unanswered")).height
        <= tab.bounding_box(css(".two-lines span", text: "Never seen")).height
    }
  })
}

test "a watch list and a round of 30 fit a phone, with the longest name" with scenarios, test_tabs {
  set_time_limit(2m)
  play(() => {
    (ann, _) = appointed("ann")
    write(ann, entry_on("2027-02-10", who: "Abe"))
    longest = "W".repeat(100)
    names = List.filled_by(28, i => "Flat {i + 1}") + [longest, "Abe"]
    for name in names { watch(ann, name) }

    tab = ann.open_tab("/watch")
    tab.resize(390, 800)
    expect tab.texts(css(".households .link")) == names
    expect not tab.overflows_horizontally(
      css("html, .households, .households td, .households .link")
    )
    check_on_phone(tab, ".households button, .households .badge")

    tab.click(longest)
    expect not tab.overflows_horizontally(css("html, .household, .household h2"))
    tab.click("Close")

    tab.click("Write a round")
    for name in names { tab.click(box_for(name)) }
    tab.type("Visit to {longest}", "Seen with a consultation")
    tab.type("Topic for {longest}", "Long-term care insurance")
    expect tab.texts(css(".door span:first-of-type")) == names
    expect not tab.overflows_horizontally(css("html, .round, .door, .door span, .visit"))
    tab.click("Save")
    expect tab.is_visible("30 entries written for Mon, Mar 1.")
    expect entries_of(ann, march).reversed().map(it => Text(it.entry.who)) == names
  })
}

test "a clerk can chase and read the dates on a phone" with scenarios, test_tabs {
  play(() => {
    (tab, since) = (open_ward().open_tab("/ward"), checkpoint())
    tab.resize(390, 800)
    expect dates_on(tab) == []
    expect send_reminders(tab) == "2 commissioners were chased."
    expect mails(since) == reminded(["ann", "ben"])
    expect dates_on(tab) == ["Mar 1, 2027", "Mar 1, 2027"]
    expect not tab.overflows_horizontally(css("html, main > header, .card, .card table, .card td"))
    check_on_phone(tab, "main > header > *, [data-label='Last chased']")
  })
}

// None of these boxes sticks out of a screen that's 390 px wide.
fn check_on_phone(tab: BrowserTab, boxes: Str) {
  for box in tab.bounding_boxes(css(boxes)) { expect 0.0 <= box.x and box.x + box.width <= 390.0 }
}

// Each of these boxes lies inside the other.
fn check_inside(tab: BrowserTab, inner: Str, outer: Str) {
  frame = tab.bounding_box(css(outer))
  for box in tab.bounding_boxes(css(inner)) {
    expect frame.x <= box.x and box.x + box.width <= frame.x + frame.width + 0.5
    expect frame.y <= box.y and box.y + box.height <= frame.y + frame.height + 0.5
  }
}

fn check_top_bar(tab: BrowserTab) {
  expect not tab.overflows_horizontally(css("html, .shell > header, .shell nav"))
  check_inside(
    tab,
    ".shell > header > :is(.brand, .row), .shell > header button",
    ".shell > header",
  )
  expect tab.bounding_box(css(".shell .brand")).height < 40.0  // one line
}

test "a clerk's month fits a tablet, with the date when each was chased" with scenarios, test_tabs {
  play(() => {
    (_, admin) = (appointed("ann"), signed_in("admin"))
    _ = chase_month(admin)
    tab = admin.open_tab("/ward")
    for width in [390, 768, 780, 800, 1024, 1280] {
      tab.resize(width, 800)
      check_top_bar(tab)
      expect dates_on(tab) == ["Mar 1, 2027"]
      check_inside(tab, "[data-label='Last chased']", ".card:has(table)")
    }
  })
}

test "both top bars and the month's table fit at any width, with the longest names"
    with scenarios, test_tabs {
  set_time_limit(2m)
  play(() => {
    ((ann, ann_id), admin) = (appointed("ann"), signed_in("admin"))
    long_name = each("Watanabe-Hashimoto Michiko", "W".repeat(100))
    for id in [ann_id, id_of(admin, "admin")] {
      edit_details(admin, id, it => {
        (it.name, it.district) = (long_name, long_name.first_bytes(60))
      })
    }

    // A questioned correction has the widest status.
    for day in ["2027-02-03", "2027-02-04"] {
      if day == "2027-02-04" { accept_month(admin, ann_id) }
      write(ann, entry_on(day))
      hand_in_month(ann)
    }

    question_month(admin, ann_id, :visits)
    _ = (appointed("ben"), chase_month(admin))
    (office, own) = (admin.open_tab("/ward"), ann.open_tab("/watch"))
    for width in [360, 390, 600, 768, 769, 780, 800, 850, 900, 1024, 1056, 1057, 1100, 1280] {
      for tab in [office, own] {
        tab.resize(width, 800)
        check_top_bar(tab)
      }

      check_inside(office, "[data-label='Last chased']", ".card:has(table)")
    }
  })
}
