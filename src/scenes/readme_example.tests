// The example in README.md, step by step. Change the two together.
import test_tabs { BrowserTab, css, open_tab, role }
import server/scenarios { checkpoint }
import ../account { sign_in_by_form }
import ../main { play }
import ../support/mail { mailed_code }
import ../support/screens { rows_of, totals_on }

fn change_to(tab: BrowserTab, name: Str) {
  tab.click("Sign out")
  sign_in_by_form(tab, name, "a-password")
}

fn fill_entry(tab: BrowserTab, day: Str, who: Str, kind: Str, topic: Str? = none) {
  tab.type("Date", "2027-02-{day}")
  tab.type("Who or where", who)
  tab.click(role(:radio, kind))
  if topic is some(label) { tab.type("Topic", label) }
}

test "README.md's example goes from an empty server to an accepted return"
    with scenarios, test_tabs {
  play(() => {
    (tab, since) = (open_tab("/"), checkpoint())
    sign_in_by_form(tab, "admin", "a-password")
    tab.click("People")
    tab.click("Invite someone")
    tab.type("Their name", "Ann")
    tab.type("Their email", "ann@example.com")
    tab.type("First month to report", "February 2027")
    tab.click("Invite")

    tab.visit("/reset#{mailed_code("ann", since)}")
    tab.type("Password", "a-password")
    tab.click("Set password")
    tab.click("Sign in with it")
    sign_in_by_form(tab, "ann", "a-password")

    tab.click("Previous month")
    tab.click("New entry")
    fill_entry(tab, "03", "Mr Ito", "Visit")
    tab.click("Save and add another")
    fill_entry(tab, "03", "Mrs Abe", "Visit with consultation", "Health and medical care")
    tab.click("Save and add another")
    fill_entry(tab, "10", "Ms Mori", "Consultation", "Housing")
    tab.click("Save and add another")
    fill_entry(tab, "17", "Town hall", "Visit")
    tab.click("Save")
    expect totals_on(tab) == ["3", "2", "3"]

    for target in ["Open the return", "Hand in", "Send the totals"] { tab.click(target) }

    change_to(tab, "admin")
    tab.click("Start reviewing")
    expect not tab.screen().contains("Town hall")
    tab.click("Question a total")
    tab.type("Which total?", "Visits: 3")
    tab.type("Your question", "Were there three?")
    tab.click("Send question")

    change_to(tab, "ann")
    tab.click(css(".reminder"))
    expect tab.texts(css(".making-up .entry strong")) == ["Mr Ito", "Mrs Abe", "Town hall"]
    tab.click("Edit Town hall on Wed, Feb 17")
    for target in ["Meeting", "Save", "Hand in again", "Send the totals"] { tab.click(target) }

    change_to(tab, "admin")
    for target in ["Start reviewing", "Accept", "Accept the totals", "Returns"] {
      tab.click(target)
    }

    expect rows_of(tab) == ["Ann Accepted 2 2 3"] and totals_on(tab) == ["2", "2", "3"]
  })
}
