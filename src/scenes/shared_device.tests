// A commissioner's family may share their device, so no resident's name may be left on it.
import test_tabs { BrowserTab, TabStorageArea, css, open_tab }
import server/scenarios { move_clock, wait }
import ../account { joined, sign_in_by_form, signed_in }
import ../diary { entry_on, write }
import ../main { play }
import ../people { invited }
import ../support/forms { Form, open_form }
import ../support/screens { box_for }
import ../watch_list { watch }

// Whether the browser's storage has this text. A page stores its typing when it's hidden.
fn is_on_device(tab: BrowserTab, text: Str) -> Bool {
  wait(5s)
  tab.hide()
  is_found = TabStorageArea.all.any(area => {
    tab.stored_keys(area).any(key => "{key} {tab.stored(area, key) else ""}".contains(text))
  })

  tab.show()
  is_found
}

fn signed_in_tab(name: Str, address: Str) -> BrowserTab {
  tab = open_tab(address)
  sign_in_by_form(tab, name, "a-password")
  tab
}

test "what's typed in an entry is never stored, and a reload loses it" with scenarios, test_tabs {
  play(() => {
    write(joined("ann"), entry_on("2027-03-01", who: "Mr Ito"))
    tab = signed_in_tab("ann", each("/diary", "/returns/2027-03"))
    opener = each("New entry", "Edit Mr Ito on Mon, Mar 1")
    tab.click(opener)
    tab.type("Private note", "Mrs Hashimoto has fallen again.")
    tab.type("Who or where", "Mrs Hashimoto")
    expect not is_on_device(tab, "Hashimoto") and not is_on_device(tab, "Mr Ito")

    tab.reload()
    tab.click(opener)
    expect not tab.screen().contains("Hashimoto")
  })
}

test "what's typed in a household or a round is never stored" with scenarios, test_tabs {
  play(() => {
    watch(joined("ann"), "Mr Ito", spellings: ["Itou"])
    tab = signed_in_tab("ann", "/watch")
    (opener, field) = each(
      ("Add a household", "Name"),
      ("Edit Mr Ito", "Other spelling 1"),
      ("Edit Mr Ito", "Private note"),
      ("Write a round", "Note for Mr Ito"),
    )

    tab.click(opener)
    if opener == "Write a round" { tab.click(box_for("Mr Ito")) }
    tab.type(field, "Hashimoto")
    expect tab.attribute(css("form"), "autocomplete") == "off"
    expect tab.attribute(field, "autocomplete") is none  // so it goes by its form's
    expect not is_on_device(tab, "Hashimoto") and not is_on_device(tab, "Mr Ito")

    tab.reload()
    tab.click(opener)
    expect not tab.screen().contains("Hashimoto")
  })
}

test "a sign-out leaves no sign of a household" with scenarios, test_tabs {
  play(() => {
    _ = joined("ann")
    tab = signed_in_tab("ann", "/watch")
    tab.click("Add a household")
    tab.type("Name", "Hashimoto")
    tab.click("Save")
    tab.click("Write a round")
    tab.click(box_for("Hashimoto"))
    tab.click("Save")
    tab.click("Hashimoto")
    tab.click("Close")
    tab.click("Account")
    tab.click("Sign out")
    tab.back()
    expect tab.is_visible("Sign in") and not tab.screen().contains("Hashimoto")
    for sign in ["Hashimoto", "watch_list", "round"] { expect not is_on_device(tab, sign) }
  })
}

test "a search is never stored, or put in the address or the title" with scenarios, test_tabs {
  play(() => {
    write(joined("ann"), entry_on("2027-03-01", who: "Mrs Hashimoto"))
    tab = signed_in_tab("ann", "/search")
    tab.type("Words to find", "Hashimoto")
    expect tab.is_visible("1 entry found") and not is_on_device(tab, "Hashimoto")
    expect tab.address() == "/search" and tab.title() == "Search"

    tab.reload()
    expect tab.value("Words to find") == ""
  })
}

test "the browser isn't asked to remember a name" with scenarios, test_tabs {
  play(() => {
    tab = joined("ann").open_tab("/search")
    expect tab.attribute("Words to find", "autocomplete") == "off"
    tab.visit("/diary")
    tab.click("New entry")
    expect tab.attribute("Who or where", "autocomplete") == "off"
  })
}

// Chromium saves every field that could be autocompleted, even a date, a tick or a choice.
test "neither the browser nor the page may keep any field that's about a resident"
    with scenarios, test_tabs {
  play(() => {
    form = each(Form.all.filter(it => it is not :invitation | :details))
    tab = open_form(form)
    tab.type(form.field, "Hashimoto")
    expect tab.count(
      css(":is(input, select, textarea):not([autocomplete=off], [autocomplete=off] *)")
    ) == 0
    expect not is_on_device(tab, "Hashimoto")
  })
}

test "Back doesn't bring up a diary after a sign-out" with scenarios, test_tabs {
  play(() => {
    write(joined("ann"), entry_on("2027-03-01", who: "Mrs Hashimoto"))
    tab = signed_in_tab("ann", "/diary")
    expect tab.is_visible("Mrs Hashimoto")
    tab.click("Search")
    tab.type("Words to find", "Hashimoto")
    tab.click("Account")
    tab.click("Sign out")
    for _ in 0..2 {
      tab.back()
      expect tab.is_visible("Sign in") and not tab.screen().contains("Hashimoto")
    }
  })
}

// An invitation is kept while it's typed, which also shows that `is_on_device` can find one.
test "typing that was stored is erased once its session is over" with scenarios, test_tabs {
  play(() => {
    tab = signed_in_tab("admin", "/people")
    tab.click("Invite someone")
    tab.type("Their name", "Mrs Hashimoto")
    expect is_on_device(tab, "Hashimoto")

    move_clock(24h * 31)
    tab.reload()
    expect tab.is_visible("Sign in") and not is_on_device(tab, "Hashimoto")
  })
}

// Nothing is saved as a draft today. This is for the day that something is.
test "a sign-out erases unsent work" with scenarios, test_tabs {
  play(() => {
    _ = joined("ann")
    tab = signed_in_tab("ann", "/diary")
    tab.store(:unsent, "draft", "Mrs Hashimoto")
    expect is_on_device(tab, "Hashimoto")
    tab.click("Sign out")
    sign_in_by_form(tab, "ann", "a-password")
    expect tab.count(css(".diary")) == 1 and not is_on_device(tab, "Hashimoto")
  })
}

test "the next person to sign in isn't offered a half-written entry" with scenarios, test_tabs {
  play(() => {
    ((_, ann_id), _) = (invited("ann"), joined("bo"))
    tab = signed_in_tab("ann", "/diary")
    tab.click("New entry")
    tab.type("Private note", "Mrs Hashimoto has fallen again.")
    signed_in("admin").send(Server.people.set_disabled(ann_id, true))
    wait(40s)
    sign_in_by_form(tab, "bo", "a-password")
    expect tab.is_visible("bo") and tab.browser_messages().is_empty()
    expect not tab.screen().contains("Hashimoto") and not is_on_device(tab, "Hashimoto")
  })
}
