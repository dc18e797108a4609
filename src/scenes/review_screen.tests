import test_tabs { css }
import server/scenarios { move_clock, wait }
import ../account { signed_in }
import ../diary { entry_on, february, january, write }
import ../main { play }
import ../people { appointed, invited }
import ../returns { hand_in_month, return_of }
import ../review { accept_month, question_month }
import ../roles { Role }
import ../support/samples { write_february }
import ../support/screens { sheet_of }
import ../ward

test "a clerk questions a total, sees the correction and accepts it" with scenarios, test_tabs {
  play(() => {
    ((ann, ann_id), (cy, _)) = (invited("ann"), invited("cy", :clerk))
    write_february(ann)
    hand_in_month(ann, january)
    hand_in_month(ann)
    tab = cy.open_tab("/ward/2027-02/{ann_id}")
    tab.click("Question a total")
    tab.type("Which total?", "Housing: 1")
    tab.type("Your question", " ")
    tab.click("Send question")
    expect tab.is_visible("Write your question, in up to 500 characters.")
    tab.type("Your question", "Only one?")
    tab.click("Send question")
    expect tab.texts(css("hgroup .badge")) == ["Questioned"]
    expect tab.texts(css(".decision button")) == ["Accept after all"]
    expect return_of(ann).offer.latest?.review?.question?.line == :topic(:housing)

    write(ann, entry_on("2027-02-20", :consultation, :housing, "Mr Ueda"))
    hand_in_month(ann)
    wait(2s)
    expect tab.is_visible("Housing was questioned, and has been changed from 1 to 2.")
    expect tab.texts(css(".sheet thead th")) == ["Total", "Handed in", "Version 1", "January"]
    expect sheet_of(tab) == [
      "Visits 5 5 1",
      "Consultations 5 4 1",
      "Health and medical care 2 2 1",
      "Living costs 1 1 0",
      "Housing 2 1 0",
      "Active days 7 6 1",
    ]
    expect tab.texts(css(".differs")) == ["4", "1", "6"]

    tab.click("Accept")
    tab.click("Accept the totals")
    expect tab.texts(css("hgroup .badge")) == ["Accepted"]
    for private in ["Ueda", "Tanaka", "tablets", "2027-02-18"] {
      expect not tab.received_text().contains(private)
    }
  })
}

test "a clerk is told when a questioned total comes back unchanged" with scenarios, test_tabs {
  play(() => {
    ((ann, ann_id), admin) = (invited("ann"), signed_in("admin"))
    tab = admin.open_tab("/ward/2027-02/{ann_id}")
    expect tab.is_visible("ann hasn't handed in this month's return.")
    hand_in_month(ann)
    question_month(admin, ann_id, :visits)
    hand_in_month(ann)
    wait(2s)
    expect tab.is_visible("Visits was questioned, and has been handed in unchanged, as 0.")
  })
}

test "a version that arrives as a clerk is accepting isn't accepted unseen"
    with scenarios, test_tabs {
  play(() => {
    (ann, ann_id) = invited("ann")
    hand_in_month(ann)
    tab = signed_in("admin").open_tab("/ward/2027-02/{ann_id}")
    tab.click("Accept")
    write(ann, entry_on("2027-02-20"))
    hand_in_month(ann)
    wait(2s)
    tab.click("Accept the totals")
    expect tab.has_text(css("body"), "changed since") and sheet_of(tab).has("Visits 1")
    expect return_of(ann).offer.latest?.status == :waiting
  })
}

test "a clerk is told if a colleague has decided first" with scenarios, test_tabs {
  play(() => {
    ((ann, ann_id), (cy, _)) = (invited("ann"), invited("cy", :clerk))
    hand_in_month(ann)
    tab = cy.open_tab("/ward/2027-02/{ann_id}")
    tab.click("Question a total")
    tab.type("Which total?", "Visits: 0")
    tab.type("Your question", "None at all?")
    tab.set_network(:late_request(5s), only: "/_calls/review/question")
    tab.click("Send question")
    accept_month(signed_in("admin"), ann_id)
    wait(10s)
    expect tab.has_text(css("body"), "A clerk has already decided on this version.")
    expect tab.texts(css("hgroup .badge")) == ["Accepted"]
  })
}

test "a correction that was questioned is still shown as replacing the accepted return"
    with scenarios, test_tabs {
  play(() => {
    ((ann, ann_id), admin) = (invited("ann"), signed_in("admin"))
    write(ann, entry_on("2027-02-03"))
    hand_in_month(ann)
    accept_month(admin, ann_id)
    write(ann, entry_on("2027-02-04", :consultation, :work))
    hand_in_month(ann)
    question_month(admin, ann_id, :visits)
    hand_in_month(ann)

    tab = admin.open_tab("/ward/2027-02/{ann_id}")
    expect tab.texts(css(".sheet thead th")) == ["Total", "Handed in", "Version 2", "Version 1"]
    expect sheet_of(tab)
      == ["Visits 1 1 1", "Consultations 1 1 0", "Work 1 1 0", "Active days 2 2 1"]
    expect tab.texts(css(".standing p")) == [
      "Visits was questioned, and has been handed in unchanged, as 1.",
      "This corrects version 1, which was accepted.",
    ]
  })
}

test "whatever a return's history, its clerk is shown the totals that accepting would replace"
    with scenarios, test_tabs {
  play(() => {
    ((ann, ann_id), admin) = (invited("ann"), signed_in("admin"))

    // Each version has as many visits as its number.
    for number in 1..=4 {
      write(ann, entry_on("2027-02-03"))
      hand_in_month(ann)
      if number == 4 { break }
      fate = each("accepted", "questioned", "replaced")
      if fate == "accepted" { accept_month(admin, ann_id) }
      if fate == "questioned" { question_month(admin, ann_id, :active_days) }
    }

    counted = admin.send(Server.ward.month(none)).totals.visits
    tab = admin.open_tab("/ward/2027-02/{ann_id}")
    expect tab.texts(css(".differs")).has("{counted}") == (counted > 0)
    expect tab.is_visible("This corrects version {counted}, which was accepted.") == (counted > 0)
    expect tab.has_text(css("main"), "This corrects") == (counted > 0)

    // The same goes for accepting it after all.
    question_month(admin, ann_id, :active_days)
    wait(2s)
    expect tab.is_visible("Accept after all")
    expect tab.texts(css(".differs")).has("{counted}") == (counted > 0)
    expect tab.is_visible("This corrects version {counted}, which was accepted.") == (counted > 0)
  })
}

test "a questioned return is accepted after all, once its commissioner has been disabled"
    with scenarios, test_tabs {
  play(() => {
    ((ben, ben_id), (dai, _)) = (appointed("ben"), invited("dai", :clerk))
    for day in 1..=3 { write(ben, entry_on("2027-02-0{day}")) }
    hand_in_month(ben)
    hand_in_month(ben, january)
    question_month(dai, ben_id, :visits)
    dai.send(Server.people.set_disabled(ben_id, true))
    move_clock(24h)

    admin = signed_in("admin")
    tab = admin.open_tab("/ward/2027-02/{ben_id}")
    expect not tab.is_visible("Question a total")
    tab.click("Accept after all")
    tab.click("Accept the totals")
    expect tab.texts(css("hgroup .badge")) == ["Accepted"] and tab.count(css(".decision")) == 0
    expect tab.texts(css(".seal > *")) == ["Accepted", "Mar 2, 2027", "Admin"]
    history: List<Text> = [
      "Admin accepted version 1",
      "Mar 2, 2027",
      "dai questioned Visits: Could you check this one?",
      "Mar 1, 2027",
      "Version 1 was handed in: 3 visits, 0 consultations and 3 active days",
      "Mar 1, 2027",
    ]
    expect tab.texts(css(".history li > *")) == history
    expect admin.send(Server.ward.month(none)).totals.visits == 3
    expect accept_month(dai, ben_id) fails e and e.kind is :invalid
    expect question_month(dai, ben_id, :visits) fails e and e.kind is :invalid

    dai.send(Server.people.set_disabled(ben_id, false))
    back = signed_in("ben")
    expect back.open_tab("/diary").count(css(".reminder")) == 0
    expect hand_in_month(back) fails e and e.message == "You've already handed in these totals."
    own = back.open_tab("/returns/2027-02")
    expect own.texts(css(".history li > *")) == history
    expect own.count(css(".standing, .questioned")) == 0
  })
}

test "a clerk can't accept past a question that they haven't seen, or past a newer version"
    with scenarios, test_tabs {
  play(() => {
    ((ann, ann_id), (dai, _)) = (appointed("ann"), invited("dai", :clerk))
    write(ann, entry_on("2027-02-03"))
    hand_in_month(ann)
    tab = signed_in("admin").open_tab("/ward/2027-02/{ann_id}")
    tab.set_network(:late_request(5s), only: "/_calls/review/accept")
    tab.click("Accept")
    tab.click("Accept the totals")
    question_month(dai, ann_id, :visits)
    wait(10s)
    expect tab.has_text(css("body"), "This version has just been questioned.")
    expect tab.has_text(css(".history"), "dai questioned Visits")

    tab.set_network(:late_request(5s), only: "/_calls/review/accept")
    tab.click("Accept after all")
    tab.click("Accept the totals")
    hand_in_month(ann)
    wait(10s)
    expect tab.has_text(css("body"), "A newer version has been handed in.")
    expect return_of(ann).versions.map(it => it.status.name) == ["questioned", "waiting"]
    expect dai.send(Server.ward.month(none)).totals.visits == 0
  })
}

test "a question that arrives as a clerk is confirming isn't accepted unseen"
    with scenarios, test_tabs {
  play(() => {
    ((ann, ann_id), (dai, _)) = (invited("ann"), invited("dai", :clerk))
    hand_in_month(ann)
    tab = signed_in("admin").open_tab("/ward/2027-02/{ann_id}")
    tab.click("Accept")
    question_month(dai, ann_id, :visits)
    wait(2s)
    expect not tab.is_visible("Accept the totals")
    tab.click("Accept after all")
    tab.click("Accept the totals")
    expect return_of(ann).offer.latest?.status == :accepted
  })
}

test "a clerk is warned before a question just when its commissioner can't open it"
    with scenarios, test_tabs {
  play(() => {
    ((ann, ann_id), admin) = (invited("ann"), signed_in("admin"))
    hand_in_month(ann)
    tab = admin.open_tab("/ward/2027-02/{ann_id}")
    tab.click("Question a total")
    admin.send(Server.people.set_role(ann_id, each(Role.all)))
    if each(true, false) { admin.send(Server.people.set_disabled(ann_id, true)) }
    wait(3s)
    opens = ann.post_call(Server.returns.month(february)).status() == 200
    expect tab.has_text(css(".decision"), "can't answer") != opens

    tab.type("Which total?", "Visits: 0")
    tab.type("Your question", "None at all?")
    tab.click("Send question")
    expect tab.texts(css("hgroup .badge")) == ["Questioned"]
  })
}
