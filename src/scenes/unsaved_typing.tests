// What's typed in a dialog mustn't be lost to a slip of the hand.
import test_tabs { BrowserTab, css }
import server/scenarios { stored_rows }
import ../account { joined }
import ../main { play }
import ../support/forms { Form, open_form }
import ../support/screens { box_for }
import ../watch_list { watch }

test "Escape doesn't throw away a note that's half written" with scenarios, test_tabs {
  play(() => {
    tab = joined("ann").open_tab("/diary")
    tab.click("New entry")
    tab.type("Private note", "She has fallen again.")
    tab.press("escape")
    expect tab.count(css(".entry-dialog")) == 1
    tab.click("Keep writing")
    tab.click("Save")
    expect tab.texts(css(".note")) == ["She has fallen again."]
  })
}

// A question isn't in a dialog.
const in_dialogs = Form.all.filter(it => it is not :question)

// A household's own sheet stays open behind the edit of one of its entries.
fn has_no_dialog(tab: BrowserTab) -> Bool { tab.count(css("dialog:not(.household)")) == 0 }

test "each form asks before Escape, Back or a reload loses what was typed"
    with scenarios, test_tabs {
  set_time_limit(2m)
  play(() => {
    form = each(in_dialogs)
    (tab, field) = (open_form(form), each(form.field, form.name_field else form.field))
    tab.type(field, "Hashimoto")
    for _ in 0..4 { tab.press("escape") }
    expect tab.is_visible(form.saver) and tab.value(field) == "Hashimoto"
    tab.back()
    expect tab.value(field) == "Hashimoto"
    tab.reload()
    expect tab.browser_messages() == ["Discard what you've typed?", "Leave site?"]
  })
}

test "each form lets go once it's untouched, saved, canceled or discarded"
    with scenarios, test_tabs {
  set_time_limit(2m)
  play(() => {
    (form, ending) = (each(in_dialogs), each("untouched", "saved", "canceled", "discarded"))
    tab = open_form(form)
    if ending != "untouched" {
      tab.type(form.name_field else form.field, "Hashimoto")
      if form is :invitation { tab.type("Their email", "bo@example.com") }
    } else if form is :round {
      tab.click(box_for("Abe"))  // to undo the tick that `open_form` made
    }

    match ending {
      "saved" => tab.click(form.saver)
      "canceled" => tab.click("Cancel")
      else => tab.press("escape")
    }

    if ending == "discarded" { tab.click("Discard") }
    expect has_no_dialog(tab)
    tab.reload()
    expect tab.browser_messages().is_empty()
    expect stored_rows().any(row => row.value.contains("Hashimoto")) == (ending == "saved")

    // After a reload, these three screens list no entries.
    is_listed = form is not :entry_in_search | :entry_in_household | :round
    expect tab.screen().contains("Hashimoto") == (ending == "saved" and is_listed)
  })
}

test "an entry that was saved with another to follow isn't asked about" with scenarios, test_tabs {
  play(() => {
    tab = open_form(:new_entry)
    tab.type("Date", "2027-02-20")
    tab.type("Private note", "Well.")
    tab.click("Save and add another")
    tab.press("escape")
    expect tab.count(css("dialog")) == 0
  })
}

test "a household or a round asks before Escape only once it's begun" with scenarios, test_tabs {
  play(() => {
    ann = joined("ann")
    watch(ann, "Abe")
    (tab, opener) = (ann.open_tab("/watch"), each("Add a household", "Edit Abe", "Write a round"))
    tab.click(opener)
    tab.press("escape")
    expect tab.count(css("dialog")) == 0

    tab.click(opener)
    if opener == "Write a round" { tab.click(box_for("Abe")) } else { tab.type("Name", "Ito") }
    tab.press("escape")
    tab.click("Keep writing")
    tab.click("Save")
    expect tab.count(css("dialog")) == 0
  })
}
