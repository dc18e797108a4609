import test_tabs { css }
import server/scenarios { checkpoint, wait }
import ../../share/households { Household }
import ../account { joined, signed_in }
import ../diary { entry_on, no_answer_on, write }
import ../main { play }
import ../support/samples { list_four }
import ../support/screens { reminders_on, rows_of }
import ../watch_list { edit_household, listed_as, listed_by, unlist, watch }

test "the list shows when each household was seen, and those that are due stand out"
    with scenarios, test_tabs {
  play(() => {
    ann = joined("ann")
    tab = ann.open_tab("/")
    tab.click("Watch list")
    expect tab.has_text(css(".empty"), "Add the households")

    list_four(ann)
    for who in ["Ito", "Saito", "Saito"] { write(ann, no_answer_on("2027-02-28", who)) }
    wait(2s)
    expect rows_of(tab) == [
      "Ōno Never seen Due now",
      "Ito Never seen 1 unanswered Due now",
      "田中 花子 Feb 15, 2027 Due Mar 1, 2027",
      "Saito Feb 27, 2027 2 unanswered Mar 6, 2027",
    ]
    expect tab.count(css(".due")) == 3
    expect signed_in("admin").open_tab("/watch").has_text(css("h1"), "Only commissioners")
  })
}

test "a household is added with another spelling, renamed and removed" with scenarios, test_tabs {
  play(() => {
    ann = joined("ann")
    write(ann, entry_on("2027-02-03", who: "佐藤"))
    write(ann, entry_on("2027-02-09", who: "sato"))
    tab = ann.open_tab("/watch")
    tab.click("Add a household")
    tab.type("Name", "Sato")
    tab.click("Add another spelling")
    expect tab.is_focused("Other spelling 1")
    tab.type("Other spelling 1", "佐藤")
    tab.type("Private note", "Knock twice.")
    tab.click("Save")
    expect rows_of(tab) == ["Sato Feb 9, 2027 Mar 11, 2027"]
    expect listed_by(ann)[0].household
      == Household { name: "Sato", spellings: ["佐藤"], interval: 30, note: "Knock twice." }

    tab.click("Edit Sato")
    tab.type("Name", "Sato Jiro")
    tab.type("Days between visits", "7")
    tab.click("Save")
    expect rows_of(tab) == ["Sato Jiro Feb 3, 2027 Due Feb 10, 2027"]
    tab.click("Remove Sato Jiro")
    tab.click("Remove")
    expect tab.count(css(".empty")) == 1 and listed_by(ann).is_empty()
  })
}

test "the form says what's wrong with a household, at its field" with scenarios, test_tabs {
  play(() => {
    ann = joined("ann")
    watch(ann, "Sato", spellings: ["佐藤"])
    tab = ann.open_tab("/watch")
    tab.click("Add a household")
    tab.type("Name", "Ito")
    tab.click("Add another spelling")
    tab.type("Other spelling 1", "伊藤")
    (field, typed, message) = each(
      ("Name", "ＳＡ ＴＯ", "That matches Sato, who is already listed."),
      ("Other spelling 1", "佐 藤", "That matches Sato, who is already listed."),
      ("Name", "\u{3000}", "Enter a name of up to 100 characters."),
      ("Other spelling 1", "", "Enter a name of up to 100 characters."),
      ("Days between visits", "0", "Enter from 1 to 365 days."),
      ("Days between visits", "366", "Enter from 1 to 365 days."),
    )

    tab.type(field, typed)
    tab.click("Save")
    expect tab.texts(css(".field-error")) == [message] and tab.is_focused(field)
    expect listed_by(ann).size == 1
  })
}

test "the form offers five other spellings, and removes one at a time" with scenarios, test_tabs {
  play(() => {
    ann = joined("ann")
    watch(ann, "Sato", spellings: ["a", "b", "c", "d", "e"])
    tab = ann.open_tab("/watch")
    tab.click("Edit Sato")
    expect not tab.is_visible("Add another spelling")
    tab.double_click("Remove spelling 2")
    expect tab.is_visible("Add another spelling")
    tab.click("Save")
    expect listed_by(ann)[0].household.spellings == ["a", "c", "d", "e"]
  })
}

test "opening a household shows all its entries, newest first" with scenarios, test_tabs {
  play(() => {
    ann = joined("ann")
    list_four(ann)
    write(joined("ben"), entry_on("2027-02-26", who: "Ito"))
    tab = ann.open_tab("/watch")
    tab.click("田中 花子")
    expect tab.texts(css(".day h3 b")) == ["25", "15"]
    expect tab.texts(css(".entry-title .muted")) == ["Consultation", "Visit"]
    expect tab.address() == "/watch" and tab.title() == "Watch list"

    // Saito's visit isn't Ito's.
    tab.click("Close")
    tab.click("Ito")
    expect tab.is_visible("No entry in your diary has this name.")
    for _ in 0..101 { write(ann, entry_on("2026-12-01", :meeting, who: "伊藤")) }
    write(ann, no_answer_on("2027-01-05", "ITO"))
    edit_household(ann, listed_as(ann, "Ito"), it => {
      (it.spellings, it.note) = (["伊藤"], "Knock twice.")
    })

    wait(2s)
    expect tab.is_visible("Also written 伊藤") and tab.is_visible("Knock twice.")
    expect tab.texts(css(".household h2")) == ["Ito", "January 2027", "December 2026"]
    expect tab.texts(css(".entry-title"))[0] == "ITO Visit No answer"
    expect tab.count(css(".entry")) == 102
  })
}

test "an entry that's corrected under its household moves the list" with scenarios, test_tabs {
  play(() => {
    ann = joined("ann")
    watch(ann, "Mori", 7)
    for date in ["2027-02-10", "2027-02-23"] { write(ann, entry_on(date, who: "Mori")) }
    tab = ann.open_tab("/watch")
    tab.click("Mori")
    tab.click("Edit Mori on Tue, Feb 23")
    tab.type("Date", "2027-02-05")
    tab.click("Save")
    expect rows_of(tab) == ["Mori Feb 10, 2027 Due Feb 17, 2027"]
    tab.click("Edit Mori on Wed, Feb 10")
    tab.click("No answer")
    tab.click("Save")
    expect rows_of(tab) == ["Mori Feb 5, 2027 1 unanswered Due Feb 12, 2027"]
    tab.click("Delete Mori on Fri, Feb 5")
    tab.click("Delete")
    expect rows_of(tab) == ["Mori Never seen 1 unanswered Due now"]
  })
}

test "an open household closes if it's removed on another device" with scenarios, test_tabs {
  play(() => {
    ann = joined("ann")
    for name in ["Abe", "Mori"] { watch(ann, name) }
    tab = ann.open_tab("/watch")
    tab.click("Mori")
    unlist(ann, listed_as(ann, "Mori"))
    wait(3s)
    expect tab.count(css("dialog")) == 0 and rows_of(tab) == ["Abe Never seen Due now"]
    expect tab.texts(css("#notices")).all(it => it.is_blank())
  })
}

test "the diary says how many are due, if any, and links to the list" with scenarios, test_tabs {
  play(() => {
    (ann, since) = (joined("ann"), checkpoint())
    tab = ann.open_tab("/diary")
    expect tab.count(css(".households-due")) == 0
    list_four(ann)
    expect reminders_on(tab) == ["Your return for February 2027 is due"]
    tab.click("3 households are due a visit")
    expect tab.address() == "/watch"
    wait(1h)
    expect since.outgoing_calls("MAIL").is_empty()
  })
}

test "the entry form suggests one's own households first, and each name once"
    with scenarios, test_tabs {
  play(() => {
    ann = joined("ann")
    for who in ["Sato", "Mr Satomi"] { write(ann, entry_on("2027-02-03", who: who)) }
    for name in ["Sato", "Satō Jiro", "Abe"] { watch(ann, name) }
    watch(joined("ben"), "Satoyama")
    tab = ann.open_tab("/diary")
    tab.click("New entry")
    tab.type("Who or where", "sat")
    expect tab.texts(css("[role=option]")) == ["Sato", "Satō Jiro", "Mr Satomi"]
  })
}

test "the entry form suggests six names, with the diary's latest first" with scenarios, test_tabs {
  play(() => {
    ann = joined("ann")
    for day in 1..=7 { write(ann, entry_on("2027-02-0{day}", who: "Sato {day}")) }
    watch(ann, "Sato Jiro")
    tab = ann.open_tab("/diary")
    tab.click("New entry")
    tab.type("Who or where", "sato")
    expect tab.texts(css("[role=option]"))
      == ["Sato Jiro", "Sato 7", "Sato 6", "Sato 5", "Sato 4", "Sato 3"]
  })
}
