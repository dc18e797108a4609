// Every form that can name a resident or a commissioner, for the tests that hold of them all. Add a
// row for each new one.
import test_tabs { BrowserTab }
import ../account { signed_in }
import ../diary { entry_on, write }
import ../people { invite_all, invited }
import ../returns { hand_in_month }
import ../watch_list { watch }
import ./screens { box_for }

const edit_entry = "Edit Abe on Wed, Feb 10"

// `field` is one that takes any text, and `name_field` is where the form takes a name, if it does.
pub table Form        | user: Str | opener: Str        | field: Str       | name_field: Str? | saver: Str {
  new_entry           | "ann"     | "New entry"        | "Private note"   | "Who or where"   | "Save"
  new_entry_on_return | "ann"     | "New entry"        | "Private note"   | "Who or where"   | "Save"
  entry_in_diary      | "ann"     | edit_entry         | "Private note"   | "Who or where"   | "Save"
  entry_on_return     | "ann"     | edit_entry         | "Private note"   | "Who or where"   | "Save"
  entry_in_search     | "ann"     | edit_entry         | "Private note"   | "Who or where"   | "Save"
  entry_in_household  | "ann"     | edit_entry         | "Private note"   | "Who or where"   | "Save"
  new_household       | "ann"     | "Add a household"  | "Private note"   | "Name"           | "Save"
  household           | "ann"     | "Edit Abe"         | "Private note"   | "Name"           | "Save"
  round               | "ann"     | "Write a round"    | "Note for Abe"   | none             | "Save"
  question            | "admin"   | "Question a total" | "Your question"  | none             | "Send question"
  invitation          | "admin"   | "Invite someone"   | "Their district" | "Their name"     | "Invite"
  details             | "admin"   | "Edit details"     | "Their district" | "Their name"     | "Save"
}

// What's pressed on the way to the form's opener.
table way_to(form: Form) -> [Str] {
  :new_entry                               => ["Diary"]
  :entry_in_diary                          => ["Diary", "Previous month"]
  :new_entry_on_return or :entry_on_return => ["Diary", "Previous month", "Open the return"]
  :entry_in_search                         => ["Search"]
  :entry_in_household                      => ["Watch list", "Abe"]
  :new_household or :household or :round   => ["Watch list"]
  :question                                => ["Returns", "Start reviewing"]
  :invitation                              => ["People"]
  :details                                 => ["People", "Manage zen@example.com"]
}

// Ann has Abe on her list, and has handed in February with a visit to him. Zen has been invited.
// The tab comes to the form by links, so that Back has a screen to go to.
pub fn open_form(form: Form) -> BrowserTab {
  (ann, _) = invited("ann")
  watch(ann, "Abe")
  write(ann, entry_on("2027-02-10", who: "Abe"))
  hand_in_month(ann)
  invite_all(["zen"])

  tab = signed_in(form.user).open_tab("/account")
  for target in way_to(form) { tab.click(target) }
  if form is :entry_in_search { tab.type("Words to find", "abe") }
  tab.click(form.opener)
  if form is :round { tab.click(box_for("Abe")) }  // which brings up its field
  tab
}
