import test_tabs { css, open_tab }
import server/scenarios { wait }
import ../account { joined, sign_in_by_form, signed_in }
import ../diary { entries_of, entry_on, march, write }
import ../main { play }
import ../support/samples { write_february }
import ../support/screens { totals_on }

test "a month shows its entries and totals, newest first" with scenarios, test_tabs {
  play(() => {
    ann = joined("ann")
    write_february(ann)
    tab = ann.open_tab("/")
    expect tab.texts(css("h1")) == ["March 2027"]
    expect tab.attribute("Next month", "href") is none

    tab.click("Previous month")
    expect tab.texts(css(".stats dt")) == ["Visits", "Consultations", "Active days"]
    expect totals_on(tab) == ["5", "4", "6"]
    expect tab.texts(css(".day h3")) == ["28 Sun", "18 Thu", "13 Sat", "9 Tue", "2 Tue", "1 Mon"]
    expect tab.texts(css(`[aria-label="February 1, 2027"] .entry-title`)) == [
      "Mr Ogawa Visit with consultation Health and medical care",
      "Mr Ito Visit",
      "Mrs Tanaka Visit",
    ]
  })
}

test "an empty month says so, and a clerk is told why there's no diary" with scenarios, test_tabs {
  play(() => {
    tab = joined("ann").open_tab("/diary")
    expect tab.is_visible("Nothing is written for March yet.")
    expect totals_on(tab) == ["0", "0", "0"]
    expect signed_in("admin")
      .open_tab("/diary")
      .has_text(css("h1"), "Only commissioners keep a diary")
  })
}

test "the calendar circles the active days, and begins on the right weekday"
    with scenarios, test_tabs {
  play(() => {
    ann = joined("ann")
    write_february(ann)
    tab = ann.open_tab("/diary?month=2027-02")
    expect tab.texts(css(".calendar .active")) == ["1", "2", "9", "13", "18", "28"]
    expect tab.is_visible("Feb 1, 3 entries") and tab.count(css(".calendar .blank")) == 1
    tab.visit("/diary?month=2026-11")
    expect tab.count(css(".calendar .blank")) == 0 and tab.count(css(".calendar button")) == 30
    tab.visit("/diary")
    expect tab.is_disabled("Mar 2, 0 entries") and not tab.is_disabled("Mar 1, 1 entry")
  })
}

test "two visits are written in one sitting, and make one active day" with scenarios, test_tabs {
  play(() => {
    tab = joined("ann").open_tab("/diary")
    tab.click("New entry")
    tab.type("Date", "2027-02-20")
    tab.type("Who or where", "Mr Ito")
    tab.click("Save and add another")
    expect tab.value("Date") == "2027-02-20" and tab.value("Who or where") == ""

    tab.click("Visit with consultation")
    tab.type("Topic", "Housing")
    tab.click("Save")
    expect tab.address() == "/diary?month=2027-02"
    expect tab.texts(css(".entry-title")) == ["Visit with consultation Housing", "Mr Ito Visit"]
    expect totals_on(tab) == ["2", "1", "1"]
  })
}

test "the form asks for a topic, and refuses a day that hasn't come" with scenarios, test_tabs {
  play(() => {
    ann = joined("ann")
    tab = ann.open_tab("/diary")
    tab.click("Mar 1, 0 entries")
    tab.click("Consultation")
    tab.click("Save")
    expect tab.count(css(".field-error")) == 1
    tab.type("Topic", "Work")
    tab.type("Date", "2027-03-02")
    tab.click("Save")
    expect tab.texts(css(".field-error")) == ["That day hasn't come yet."]
    expect entries_of(ann, march).is_empty()
  })
}

test "a consultation that's changed to a visit loses its topic, and can be deleted"
    with scenarios, test_tabs {
  play(() => {
    ann = joined("ann")
    write(ann, entry_on("2027-03-01", :consultation, :work, "Ms Mori"))
    tab = ann.open_tab("/diary")
    tab.click("Edit Ms Mori on Mon, Mar 1")
    tab.click("Visit")
    tab.click("Save")
    expect entries_of(ann, march).map(it => it.entry) == [entry_on("2027-03-01", who: "Ms Mori")]

    tab.click("Delete Ms Mori on Mon, Mar 1")
    tab.click("Delete")
    expect tab.is_visible("Nothing is written for March yet.")
  })
}

test "an entry whose reply is lost is saved once" with scenarios, test_tabs {
  play(() => {
    ann = joined("ann")
    tab = ann.open_tab("/diary")
    tab.click("New entry")
    tab.set_network(:lost_reply(1), only: "/_calls/diary/add")
    tab.click("Save")
    wait(1m)
    expect totals_on(tab) == ["1", "0", "1"] and tab.count(css("dialog")) == 0
  })
}

test "a search lists a resident's entries under their months" with scenarios, test_tabs {
  play(() => {
    ann = joined("ann")
    write_february(ann)
    tab = ann.open_tab("/search")
    tab.type("Words to find", "tanaka")
    expect tab.is_visible("2 entries found") and tab.address() == "/search"
    expect tab.texts(css("main h2")) == ["March 2027", "February 2027"]
    expect tab.texts(css(".entry-title")) == ["Mrs Tanaka Visit", "Mrs Tanaka Visit"]
    tab.type("Words to find", "tanaka clinic")
    expect tab.is_visible("0 entries found")
  })
}

test "an entry is moved to another date while a second device writes" with scenarios, test_tabs {
  play(() => {
    ann = joined("ann")
    write(ann, entry_on("2027-02-10", who: "Mr Ito"))
    tab = ann.open_tab("/diary?month=2027-02")
    tab.click("Edit Mr Ito on Wed, Feb 10")
    tab.type("Date", "2027-02-12")
    write(ann, entry_on("2027-02-12", who: "Ms Mori"))
    wait(2s)
    expect totals_on(tab) == ["2", "0", "2"]
    tab.click("Save")
    expect totals_on(tab) == ["2", "0", "1"] and tab.texts(css(".day h3 b")) == ["12"]
    expect tab.count(css("dialog")) == 0 and tab.is_visible("Your diary has been changed.")
    expect tab.texts(css("#notices")).all(it => it.is_blank())
  })
}

test "a sign-out clears the diary from every tab" with scenarios, test_tabs {
  play(() => {
    write(joined("ann"), entry_on("2027-03-01", who: "Mr Ito"))
    tab = open_tab("/")
    sign_in_by_form(tab, "ann", "a-password")
    expect tab.is_visible("Mr Ito")
    open_tab("/").click("Sign out")
    expect tab.is_visible("Sign in") and not tab.is_visible("Mr Ito")
  })
}

test "the form suggests names from one's own diary, and refuses one that's too long"
    with scenarios, test_tabs {
  play(() => {
    ann = joined("ann")
    write_february(ann)
    write(joined("bo"), entry_on("2027-02-01", who: "Mrs Takagi"))
    tab = ann.open_tab("/diary")
    tab.click("New entry")
    tab.type("Who or where", "x".repeat(101))
    tab.click("Save")
    expect tab.is_visible("Keep this to 100 characters.")

    tab.type("Who or where", "mrs")
    expect tab.texts(css("[role=option]")) == ["Mrs Tanaka", "Mrs Abe"]
    tab.click(css("[role=option]", text: "Mrs Abe"))
    tab.click("Save")
    expect entries_of(ann, march)[0].entry.who == "Mrs Abe"
  })
}

// One name in wide, half-width and decomposed kana, with a narrow space, a wide one or none.
const spellings: [Str] = [
  "ヤマダハナコ",
  "ヤマダ\u{3000}ハナコ",
  "ﾔﾏﾀﾞ ﾊﾅｺ",
  "ヤマタ\u{3099} ハナコ",
]

test "each way of typing a name finds the others, in a search and in the form"
    with scenarios, test_tabs {
  play(() => {
    (ann, typed) = (joined("ann"), each(spellings))
    others = spellings.filter(it => it != typed)
    for name in others { write(ann, entry_on("2027-02-03", who: name)) }
    for stranger in ["ヤマタハナコ", "ﾔﾏﾀﾞ ﾀﾛｳ"] {
      write(ann, entry_on("2027-02-04", who: stranger))
    }

    tab = ann.open_tab("/search")
    tab.type("Words to find", typed)
    expect tab.is_visible("3 entries found") and tab.texts(css(".day h3 b")) == ["3"]

    tab.visit("/diary")
    tab.click("New entry")
    tab.type("Who or where", typed)
    expect tab.count(css("[role=option]")) == 3
    expect others.all(name => tab.is_visible(css("[role=option]", text: name)))
  })
}
