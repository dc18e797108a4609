// What's typed in a dialog mustn't be lost to a slip of the hand.
import test_tabs { BrowserTab, css }
import server/scenarios
import ../account { joined, signed_in }
import ../diary { entry_on, write }
import ../main { play }
import ../support/screens { box_for }
import ../watch_list { watch }

test "Escape doesn't throw away a note that's half written" with scenarios, test_tabs {
  play(() => {
    tab = joined("ann").open_tab("/diary")
    tab.click("New entry")
    tab.type("Private note", "She has fallen again.")
    tab.press("escape")
    expect tab.count(css(".entry-dialog")) == 1
    tab.click("Keep writing")
    tab.click("Save")
    expect tab.texts(css(".note")) == ["She has fallen again."]
  })
}

table Form     | opener: Str                 | field: Str     | saver: Str {
  new_entry    | "New entry"                 | "Private note" | "Save"
  edit_entry   | "Edit Mr Ito on Mon, Mar 1" | "Who or where" | "Save"
  invitation   | "Invite someone"            | "Their name"   | "Invite"
  edit_details | "Edit details"              | "Their name"   | "Save"
}

fn open_form(form: Form) -> BrowserTab {
  ann = joined("ann")
  write(ann, entry_on("2027-03-01", who: "Mr Ito"))
  is_in_diary = form is :new_entry | :edit_entry
  tab = (if is_in_diary { ann } else { signed_in("admin") }).open_tab("/account")
  tab.click(if is_in_diary { "Diary" } else { "People" })
  if form is :edit_details { tab.click("Manage ann@example.com") }
  tab.click(form.opener)
  tab
}

test "each form asks before Escape, Back or a reload loses what was typed"
    with scenarios, test_tabs {
  play(() => {
    form = each(Form.all)
    tab = open_form(form)
    tab.type(form.field, "Hashimoto")
    for _ in 0..4 { tab.press("escape") }
    expect tab.is_visible(form.saver) and tab.value(form.field) == "Hashimoto"
    tab.back()
    expect tab.value(form.field) == "Hashimoto"
    tab.reload()
    expect tab.browser_messages() == ["Discard what you've typed?", "Leave site?"]
  })
}

test "each form lets go once it's untouched, saved, canceled or discarded"
    with scenarios, test_tabs {
  play(() => {
    (form, ending) = (each(Form.all), each("untouched", "saved", "canceled", "discarded"))
    tab = open_form(form)
    if ending != "untouched" {
      tab.type(form.field, "Hashimoto")
      if form is :invitation { tab.type("Their email", "bo@example.com") }
    }

    match ending {
      "saved" => tab.click(form.saver)
      "canceled" => tab.click("Cancel")
      else => tab.press("escape")
    }

    if ending == "discarded" { tab.click("Discard") }
    expect tab.count(css("dialog")) == 0
    tab.reload()
    expect tab.browser_messages().is_empty()
    expect tab.screen().contains("Hashimoto") == (ending == "saved")
  })
}

test "an entry that was saved with another to follow isn't asked about" with scenarios, test_tabs {
  play(() => {
    tab = open_form(:new_entry)
    tab.type("Date", "2027-02-20")
    tab.type("Private note", "Well.")
    tab.click("Save and add another")
    tab.press("escape")
    expect tab.count(css("dialog")) == 0
  })
}

test "a household or a round asks before Escape only once it's begun" with scenarios, test_tabs {
  play(() => {
    ann = joined("ann")
    watch(ann, "Abe")
    (tab, opener) = (ann.open_tab("/watch"), each("Add a household", "Edit Abe", "Write a round"))
    tab.click(opener)
    tab.press("escape")
    expect tab.count(css("dialog")) == 0

    tab.click(opener)
    if opener == "Write a round" { tab.click(box_for("Abe")) } else { tab.type("Name", "Ito") }
    tab.press("escape")
    tab.click("Keep writing")
    tab.click("Save")
    expect tab.count(css("dialog")) == 0
  })
}
