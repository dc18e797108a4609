// A form's dialog stays open with all that was put in it, whatever changes behind it.
import test_tabs { BrowserTab, css, role }
import time { YearMonth }
import server/scenarios { TestClient, move_clock, wait }
import ../account { joined, sign_in_by_form, signed_in }
import ../diary { correct, entries_of, entry_on, erase, march, no_answer_on, write }
import ../main { play }
import ../people { Details, edit_details, id_of, invite_all, invited }
import ../returns { hand_in_month, main_figures, return_of }
import ../review { accept_month, question_month }
import ../support/forms { Form, open_form }
import ../watch_list { listed_as, rename, unlist }

fn begin_consultation(tab: BrowserTab, opener: Str = "Edit Abe on Wed, Feb 10") {
  tab.click(opener)
  tab.click("Visit with consultation")
  tab.type("Topic", "Housing")
}

fn has_consultation(tab: BrowserTab) -> Bool {
  tab.is_checked(role(:radio, "Visit with consultation")) and tab.value("Topic") == "housing"
}

fn diary_with_abe() -> (TestClient, BrowserTab) {
  ann = joined("ann")
  write(ann, entry_on("2027-02-10", who: "Abe"))
  tab = ann.open_tab("/diary?month=2027-02")
  (ann, tab)
}

test "an edit on a return outlasts a question about another total" with scenarios, test_tabs {
  play(() => {
    (ann, ann_id) = invited("ann")
    write(ann, entry_on("2027-02-10", who: "Abe"))
    hand_in_month(ann)
    tab = ann.open_tab("/returns/2027-02")
    begin_consultation(tab)
    question_month(signed_in("admin"), ann_id, :consultations)
    wait(10s)
    expect has_consultation(tab)
    tab.click("Save")
    expect tab.count(css("dialog")) == 0 and main_figures(return_of(ann).offer.totals) == [1, 1, 1]
    expect return_of(ann).versions.map(it => main_figures(it.totals)) == [[1, 0, 1]]
  })
}

test "an edit outlasts another device's move of its entry, and both are saved"
    with scenarios, test_tabs {
  play(() => {
    ((ann, tab), date) = (diary_with_abe(), each("2027-02-11", "2027-03-01"))
    begin_consultation(tab)
    correct(ann, entries_of(ann)[0], entry_on(date, who: "Abe"))
    wait(10s)
    expect has_consultation(tab) and tab.value("Date") == date

    // The first press points out the other device's change.
    tab.click("Save")
    expect tab.screen().contains("changed while you were editing")
    tab.click("Save")
    expect (entries_of(ann) + entries_of(ann, march)).map(it => it.entry)
      == [entry_on(date, :visit_with_consultation, :housing, "Abe")]
  })
}

test "an edit of a deleted entry stays and says so, and Save brings nothing back"
    with scenarios, test_tabs {
  play(() => {
    (ann, tab) = diary_with_abe()
    begin_consultation(tab)
    erase(ann, entries_of(ann)[0])
    wait(10s)
    expect has_consultation(tab) and tab.has_text(css("dialog"), "This entry has been deleted")
    tab.click("Save")
    expect has_consultation(tab) and entries_of(ann).is_empty()
  })
}

test "an edit outlasts the turn of the month" with scenarios, test_tabs {
  play(() => {
    _ = joined("ann")
    move_clock(24h * 30 + 5h + 58m)  // 23:58 on 31 March
    ann = signed_in("ann")
    write(ann, entry_on("2027-03-31", who: "Abe"))
    tab = ann.open_tab("/diary")
    begin_consultation(tab, "Edit Abe on Wed, Mar 31")
    wait(4m)
    expect tab.title() == "Diary, April 2027" and has_consultation(tab)
    tab.click("Save")
    expect entries_of(ann, march).map(it => it.entry)
      == [entry_on("2027-03-31", :visit_with_consultation, :housing, "Abe")]
  })
}

fn everyones_details() -> List<Details> {
  signed_in("admin").send(Server.people.list()).map(it => it.details).sorted_by(it => Text(it.name))
}

test "Edit details outlasts its row's move to the next page" with scenarios, test_tabs {
  play(() => {
    invite_all(List.filled_by(23, number => "c{number}") + ["zen"])
    tab = signed_in("admin").open_tab("/people")
    tab.click("Manage zen@example.com")
    tab.click("Edit details")
    tab.type("Last month to report", "June 2027")
    invite_all(["bo"])
    wait(10s)
    expect not tab.has_text(css("tbody"), "zen@example.com")

    var expected = everyones_details()
    expected[25].last_month = YearMonth { year: 2027, month: 6 }
    tab.click("Save")
    expect expected[25].name == "zen" and everyones_details() == expected
  })
}

test "the heading and labels of Edit details begin at the left" with scenarios, test_tabs {
  play(() => {
    invite_all(["zen"])
    tab = signed_in("admin").open_tab("/people")
    tab.click("Manage zen@example.com")
    tab.click("Edit details")

    // They would take a cell's alignment, and nothing else here aligns text to the right.
    expect tab.count(css("dialog")) == 1 and tab.count(css("td dialog")) == 0
  })
}

type Change =
  | entry_moved
  | entry_renamed
  | entry_made_a_meeting
  | entry_deleted
  | household_renamed
  | household_removed
  | return_questioned
  | return_accepted
  | people_invited
  | person_made_a_clerk
  | person_withdrawn

// These go by what `open_form` has set up.
fn make_change(change: Change) {
  (ann, admin) = (signed_in("ann"), signed_in("admin"))
  row = copy entries_of(ann)[0]
  match change {
    :entry_moved => correct(ann, row, entry_on("2027-01-05", who: "Abe"))
    :entry_renamed => correct(ann, row, entry_on("2027-02-10", who: "Ito"))
    :entry_made_a_meeting => correct(ann, row, entry_on("2027-02-10", :meeting, who: "Abe"))
    :entry_deleted => erase(ann, row)
    :household_renamed => rename(ann, "Abe", "Ito")
    :household_removed => unlist(ann, listed_as(ann, "Abe"))
    :return_questioned => question_month(admin, id_of(admin, "ann"), :consultations)
    :return_accepted => accept_month(admin, id_of(admin, "ann"))
    :people_invited => invite_all(List.filled_by(23, number => "c{number}"))
    :person_made_a_clerk => admin.send(Server.people.set_role(id_of(admin, "zen"), :clerk))
    :person_withdrawn => admin.send(Server.people.withdraw(id_of(admin, "zen")))
  }
}

table removes(change: Change, form: Form) -> Bool {
  :entry_deleted     | :entry_in_diary or :entry_on_return or :entry_in_search or :entry_in_household => true
  :household_removed | :household or :round => true
  :person_withdrawn  | :details             => true
  _                  | _                    => false
}

test "no change from elsewhere loses what's in a form, and the form says if its record has gone"
    with scenarios, test_tabs {
  set_time_limit(5m)
  play(() => {
    (form, change) = (each(Form.all), each(Change.all))
    tab = open_form(form)
    tab.type(form.field, "Hashimoto")
    make_change(change)
    wait(10s)

    // A question isn't in a dialog, and can't be sent once a clerk has decided.
    if form is :question and change is :return_questioned | :return_accepted {
      expect tab.has_text(css("#notices"), "“Hashimoto”")
      return
    }

    expect tab.value(form.field) == "Hashimoto"
    expect tab.is_visible(css("dialog .alert, dialog .doors .remark")) == removes(change, form)
    if removes(change, form) {
      tab.click("Save")
      expect tab.is_visible(css(".form-error")) and tab.value(form.field) == "Hashimoto"
    }
  })
}

test "a topic or a mark stays in sight when another device changes the kind"
    with scenarios, test_tabs {
  play(() => {
    (ann, is_mark) = (joined("ann"), each(true, false))
    was = if is_mark {
      entry_on("2027-02-10")
    } else {
      entry_on("2027-02-10", :consultation, :housing)
    }

    write(ann, was)
    tab = ann.open_tab("/diary?month=2027-02")
    tab.click(css("[data-tip=Edit]"))
    if is_mark { tab.click("No answer") } else { tab.type("Topic", "Work") }
    correct(ann, entries_of(ann)[0], entry_on("2027-02-10", :meeting))
    wait(10s)
    expect if is_mark { tab.is_checked(role(:checkbox)) } else { tab.value("Topic") == "work" }
    expect tab.has_text(css("dialog"), "changed on another device")

    tab.click(role(:radio, was.activity.kind.label))
    tab.click("Save")
    tab.click(css("fieldset button", text: "Keep mine"))
    if not is_mark { tab.click("Keep mine") }
    tab.click("Save")
    expect entries_of(ann).map(it => it.entry) == [
      if is_mark {
        no_answer_on("2027-02-10", "")
      } else {
        entry_on("2027-02-10", :consultation, :work)
      },
    ]
  })
}

test "a chosen month or role stays when it would no longer be offered" with scenarios, test_tabs {
  play(() => {
    ((cy, cy_id), admin) = (invited("cy", :admin), signed_in("admin"))
    (_, ann_id) = invited("ann", first_month: YearMonth { year: 2020, month: 4 })
    (editing, inviting) = (cy.open_tab("/people"), cy.open_tab("/people"))
    editing.click("Manage ann@example.com")
    editing.click("Edit details")
    editing.type("Last month to report", "May 2020")
    inviting.click("Invite someone")
    inviting.type("Their role", "clerk")

    edit_details(admin, ann_id, it => { it.first_month = march })
    admin.send(Server.people.set_role(cy_id, :clerk))
    wait(10s)
    expect editing.value("Last month to report") == "2020-05"
      and inviting.value("Their role") == "clerk"
  })
}

test "an ended session or a changed role hides every form of a diary's" with scenarios, test_tabs {
  set_time_limit(2m)
  play(() => {
    form = each(Form.all.filter(it => it.user == "ann"))
    (tab, admin) = (open_form(form), signed_in("admin"))
    ann_id = id_of(admin, "ann")
    if each(true, false) {
      admin.send(Server.people.set_disabled(ann_id, true))
    } else {
      admin.send(Server.people.set_role(ann_id, :clerk))
    }

    wait(40s)
    expect not tab.is_visible(form.field) and not tab.screen().contains("Abe")
  })
}

test "an edit is still there after signing in again, and goes with its screen"
    with scenarios, test_tabs {
  play(() => {
    ((ann, ann_id), admin) = (invited("ann"), signed_in("admin"))
    write(ann, entry_on("2027-02-10", who: "Abe"))
    tab = ann.open_tab("/diary")
    tab.click("Previous month")
    begin_consultation(tab)
    for is_disabled in [true, false] {
      admin.send(Server.people.set_disabled(ann_id, is_disabled))
      wait(40s)
    }

    sign_in_by_form(tab, "ann", "a-password")
    expect has_consultation(tab)
    tab.set_allowed(:dialogs, true)
    tab.back()
    expect tab.address() == "/diary" and tab.count(css("dialog")) == 0
  })
}
