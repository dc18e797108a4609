// Every form that can name a resident or a commissioner, for the tests that hold of them all. Add a
// row for each new one.
import test_tabs { BrowserTab }
import ../account { signed_in }
import ../diary { entry_on, write }
import ../people { invite_all, invited }
import ../returns { hand_in_month }
import ../support/screens { box_for }
import ../watch_list { watch }

// `field` is one that takes any text.
pub table Form        | user: Str | address: Href          | opener: Str               | field: Str {
  new_entry           | "ann"     | "/diary"               | "New entry"               | "Private note"
  new_entry_on_return | "ann"     | "/returns/2027-02"     | "New entry"               | "Private note"
  entry_in_diary      | "ann"     | "/diary?month=2027-02" | "Edit Abe on Wed, Feb 10" | "Private note"
  entry_on_return     | "ann"     | "/returns/2027-02"     | "Edit Abe on Wed, Feb 10" | "Private note"
  entry_in_search     | "ann"     | "/search"              | "Edit Abe on Wed, Feb 10" | "Private note"
  entry_in_household  | "ann"     | "/watch"               | "Edit Abe on Wed, Feb 10" | "Private note"
  new_household       | "ann"     | "/watch"               | "Add a household"         | "Private note"
  household           | "ann"     | "/watch"               | "Edit Abe"                | "Private note"
  round               | "ann"     | "/watch"               | "Write a round"           | "Note for Abe"
  question            | "admin"   | "/ward"                | "Question a total"        | "Your question"
  invitation          | "admin"   | "/people"              | "Invite someone"          | "Their district"
  details             | "admin"   | "/people"              | "Edit details"            | "Their district"
}

// Ann has Abe on her list, and has handed in February with a visit to him. Zen has been invited.
pub fn open_form(form: Form) -> BrowserTab {
  (ann, _) = invited("ann")
  watch(ann, "Abe")
  write(ann, entry_on("2027-02-10", who: "Abe"))
  hand_in_month(ann)
  invite_all(["zen"])

  tab = signed_in(form.user).open_tab(form.address)
  match form {
    :entry_in_search => tab.type("Words to find", "abe")
    :entry_in_household => tab.click("Abe")
    :question => tab.click("Start reviewing")
    :details => tab.click("Manage zen@example.com")
    else => {}
  }

  tab.click(form.opener)
  if form is :round { tab.click(box_for("Abe")) }
  tab
}
