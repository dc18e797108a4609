// Who is listed for a month, as people leave and come back.
import test_tabs { BrowserTab, css }
import time { YearMonth }
import server/scenarios { TestClient, move_clock }
import ../../share/versions { ReturnMonth }
import ../account { signed_in }
import ../diary { february, january, march }
import ../main { play }
import ../people { appointed, edit_details, invited }
import ../progress
import ../returns { hand_in_month }
import ../review { accept_month }
import ../roles { Role }
import ../ward

// What the ward's year says of each month's returns, from January.
fn returns_accepted(clerk: TestClient) -> List<Text> {
  tab = clerk.open_tab("/figures")
  shown = tab.texts(css("tbody td:nth-child(2)"))
  tab.close()
  shown
}

test "those who leave are still listed for the months that had ended" with scenarios, test_tabs {
  play(() => {
    ((ann, ann_id), (_, ben_id), (_, cho_id)) =
      (appointed("ann"), appointed("ben"), appointed("cho"))
    admin = signed_in("admin")
    hand_in_month(ann, january)
    accept_month(admin, ann_id, january)
    expect returns_accepted(admin) == ["1 of 3", "0 of 3"]
    admin.send(Server.people.set_disabled(ben_id, true))
    admin.send(Server.people.set_role(cho_id, :clerk))
    expect returns_accepted(admin) == ["1 of 3", "0 of 3"]

    move_clock(24h * 31)
    in_april = signed_in("admin")
    expect returns_accepted(in_april) == ["1 of 3", "0 of 3", "0 of 1"]
    in_april.send(Server.people.set_disabled(ben_id, false))
    expect returns_accepted(in_april) == ["1 of 3", "0 of 3", "0 of 2"]
  })
}

test "a month is excused until the minute that it ends in Japan" with scenarios, test_tabs {
  play(() => {
    ((_, ann_id), (_, ben_id), _) = (appointed("ann"), appointed("ben"), appointed("cho"))
    move_clock(24h * 30 + 5h + 59m)
    admin = signed_in("admin")
    admin.send(Server.people.set_disabled(ann_id, true))
    move_clock(1m)
    admin.send(Server.people.set_disabled(ben_id, true))
    expect returns_accepted(admin) == ["0 of 3", "0 of 3", "0 of 2"]
  })
}

// ## The last month

fn set_last_month(office: BrowserTab, name: Str, month: Str) {
  office.click("Manage {name}@example.com")
  office.click("Edit details")
  office.type("Last month to report", month)
  office.click("Save")
}

test "nothing is due after a last month, but it can still be handed in" with scenarios, test_tabs {
  play(() => {
    (_, (_, ben_id), (cho, cho_id)) = (appointed("ann"), appointed("ben"), appointed("cho"))
    (dai, _) = invited("dai", :clerk)
    dai.send(Server.people.set_disabled(ben_id, true))
    office = dai.open_tab("/people")
    for name in ["ben", "cho"] { set_last_month(office, name, "January 2027") }
    expect office.texts(css("tbody td:nth-child(5)"))
      == ["", "", "January 2027", "January 2027", ""]
    expect returns_accepted(dai) == ["0 of 3", "0 of 1"]
    expect cho.open_tab("/diary").texts(css(".reminder")) == ["Your return for January 2027 is due"]

    hand_in_month(cho)
    expect returns_accepted(dai) == ["0 of 3", "0 of 2"]
    is_disabled = each(false, true)
    if is_disabled { dai.send(Server.people.set_disabled(cho_id, true)) }
    office.visit("/ward/2027-02/{cho_id}")
    office.click("Question a total")
    expect office.has_text(css(".decision"), "can't answer") == is_disabled
    office.type("Which total?", "Visits: 0")
    office.type("Your question", "None at all?")
    office.click("Send question")
    expect office.texts(css("hgroup .badge")) == ["Questioned"]
  })
}

test "a last month can be set and cleared, even once its commissioner is a clerk"
    with scenarios, test_tabs {
  play(() => {
    ((ann, ann_id), _, admin) = (appointed("ann"), appointed("ben"), signed_in("admin"))
    admin.send(Server.people.set_role(ann_id, :clerk))
    office = (if each(true, false) { copy admin } else { ann }).open_tab("/people")
    set_last_month(office, "ann", "January 2027")
    expect returns_accepted(admin) == ["0 of 2", "0 of 1"]
    set_last_month(office, "ann", "December 2026")
    expect returns_accepted(admin) == ["0 of 1", "0 of 1"]
    set_last_month(office, "ann", "No last month")
    expect returns_accepted(admin) == ["0 of 2", "0 of 2"]
  })
}

test "the last month can be any since the first, however long ago that was"
    with scenarios, test_tabs {
  play(() => {
    (ann, _) = invited("ann", first_month: YearMonth { year: 2023, month: 12 })
    set_last_month(signed_in("admin").open_tab("/people"), "ann", "January 2024")
    expect ann.send(Server.progress.to_do()).map(it => "{it.month}") == ["2023-12", "2024-01"]
  })
}

test "a commissioner is reminded of just the missing returns that the ward lists them for"
    with scenarios {
  play(() => {
    ((ann, ann_id), admin) = (appointed("ann"), signed_in("admin"))
    december = YearMonth { year: 2026, month: 12 }
    (last, due): (ReturnMonth?, List<YearMonth>) = each(
      (december, []),
      (january, [january]),
      (february, [january, february]),
      (march, [january, february]),
      (none, [january, february]),
    )
    edit_details(admin, ann_id, it => { it.last_month = last })
    expect ann.send(Server.progress.to_do()).map(it => it.month) == due
    expect admin.send(Server.ward.year(none)).months.map(it => it.month) == due
  })
}

// ## Any history of an account

type Change = disable | enable | give(Role) | rename | next_month
type Changes = List<Change> where it.size <= 8

// Ann's account, and the months from January that she'd be chased for, kept on paper.
data Record {
  role: Role = :commissioner,
  is_disabled: Bool = false,
  owes: List<Bool> = [true, true, true],
}

fn Record.serves(self) -> Bool { @role is :commissioner and not @is_disabled }

fn Record.apply(edit self, change: Change) {
  match change {
    :disable => @is_disabled = true
    :enable => @is_disabled = false
    :give(role) => @role = role
    :rename => {}
    :next_month => @owes.push(false)
  }

  // The last of these months hasn't ended.
  if @serves() { @owes.fill(true) } else { @owes[@owes.size - 1] = false }
}

fn send_change(admin: TestClient, id: Str, change: Change) {
  match change {
    :disable => admin.send(Server.people.set_disabled(id, true))
    :enable => admin.send(Server.people.set_disabled(id, false))
    :give(role) => admin.send(Server.people.set_role(id, role))
    :rename => edit_details(admin, id, it => { it.name = "{it.name}e" })
    :next_month => move_clock(24h * 31)
  }
}

fn is_listed_from_january(admin: TestClient) -> List<Bool> {
  months = january.through(admin.send(Server.ward.month(none)).this_month)
  months.map(month => not admin.send(Server.ward.month(month)).standings.is_empty())
}

fn check_history(changes: [Change]) {
  play(() => {
    var record = Record {}
    (_, ann_id) = appointed("ann")
    for change in changes {
      send_change(signed_in("admin"), ann_id, change)
      record.apply(change)
      expect is_listed_from_january(signed_in("admin")) == record.owes
    }
  })
}

test "whatever happens to an account, only the months since it stopped serving are excused" (
  changes: Changes,
) with scenarios {
  set_time_limit(5m)
  check_history(changes)
}

test "a second change to an account, a month later, doesn't move the date when it stopped serving"
    with scenarios {
  changes: List<Change> = [:disable, :enable, :give(:commissioner), :give(:clerk), :rename]
  check_history([
    each(Change.disable, Change.give(:clerk), Change.give(:admin)),
    :next_month,
    each(changes),
    :next_month,
    :disable,
  ])
}
