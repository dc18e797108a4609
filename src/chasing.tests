import server/scenarios { TestClient, anonymous, checkpoint, move_clock, wait }
import ./account { signed_in }
import ./diary { entries_of, entry_on, february, january, march, write }
import ./main { play }
import ./people { Details, edit_details, id_of, invited }
import ./progress
import ./returns { hand_in_month, return_of }
import ./review { question_month }
import ./support/mail { mails, reminded }
import ./support/samples { ann_and_ben, open_ward }
import ./ward

pub fn chase_month(clerk: TestClient, month: YearMonth = february) -> Int {
  clerk.send(Server.chasing.chase(month))
}

// Those in the month's list who have a date.
pub fn chased(clerk: TestClient, month: YearMonth = february) -> List<Text> {
  standings = clerk.send(Server.ward.month(month)).standings
  standings.filter_map(it => it.chased_on.map(date => "{it.name} {date}"))
}

test "a missing return and a questioned one are chased, and nothing else changes" with scenarios {
  play(() => {
    (clerk, admin) = (open_ward(), signed_in("admin"))
    commissioners = ["ann", "ben", "cho", "dai"].map(name => signed_in(name))
    own = commissioners.map(it => (entries_of(it), return_of(it)))
    (month, year) = (admin.send(Server.ward.month(none)), admin.send(Server.ward.year(none)))

    expect chased(admin) == [] and chase_month(clerk) == 2 and chased(admin) == ann_and_ben
    expect commissioners.map(it => (entries_of(it), return_of(it))) == own
    expect admin.send(Server.ward.year(none)) == year
    var now = admin.send(Server.ward.month(none))
    for edit standing in now.standings { standing.chased_on = none }
    expect now == month
  })
}

test "someone is chased once a day, by Japan's date" with scenarios {
  play(() => {
    (clerk, admin) = (open_ward(), signed_in("admin"))
    expect chase_month(clerk) == 2 and chase_month(admin) == 0
    move_clock(2h)
    question_month(clerk, id_of(clerk, "cho"), :visits)
    expect chased(admin) == ann_and_ben and chase_month(clerk) == 1
    move_clock(11h + 59m)
    expect chase_month(clerk) == 0
    move_clock(1m)
    expect chase_month(clerk) == 3
    expect chased(admin) == ["ann 2027-03-02", "ben 2027-03-02", "cho 2027-03-02"]

    // Setting the clock back doesn't give 1 March a second chase.
    move_clock(-2h)
    expect chase_month(clerk) == 0
  })
}

test "each month is chased by itself" with scenarios {
  play(() => {
    clerk = open_ward()
    edit_details(clerk, id_of(clerk, "ann"), it => { it.first_month = january })
    expect chase_month(clerk, january) == 1
    expect chased(clerk, january) == ["ann 2027-03-01"] and chased(clerk) == []
    expect chase_month(clerk) == 2 and chased(clerk) == ann_and_ben
  })
}

test "only the ward office can chase, and only once the month is over in Japan" with scenarios {
  play(() => {
    clerk = open_ward()
    expect chase_month(signed_in("cho")) fails e and e.kind is :forbidden
    expect chase_month(anonymous()) fails e and e.kind is :signed_out
    expect chase_month(clerk, march) fails e and e.kind is :invalid
    expect chased(clerk) == [] and chased(clerk, march) == []

    move_clock(24h * 30 + 13h + 59m)
    admin = signed_in("admin")
    expect chase_month(admin, march) fails e and e.kind is :invalid
    move_clock(1m)
    expect chase_month(admin, march) == 4
  })
}

test "nobody is chased who doesn't serve, or doesn't owe the month" with scenarios {
  play(() => {
    (clerk, admin) = (open_ward(), signed_in("admin"))
    admin.send(Server.people.set_disabled(id_of(admin, "ann"), true))
    admin.send(Server.people.set_role(id_of(admin, "ben"), :clerk))
    admin.send(Server.people.invite(:commissioner, "emi@example.com", Details {
      name: "emi",
      first_month: february,
    }))

    (_, fumi_id) = invited("fumi", first_month: january)
    edit_details(clerk, fumi_id, it => { it.last_month = january })
    expect clerk.send(Server.ward.month(february)).standings.map(it => Text(it.name))
      == ["ann", "ben", "cho", "dai"]
    wait(2s)  // for Emi's invitation
    since = checkpoint()
    expect chase_month(clerk) == 0 and chased(clerk) == [] and mails(since) == []
  })
}

test "a question is chased even about a month that wasn't due" with scenarios {
  play(() => {
    ((ann, ann_id), admin) = (invited("ann"), signed_in("admin"))
    hand_in_month(ann, january)
    question_month(admin, ann_id, :visits, january)
    expect chase_month(admin, january) == 1
  })
}

// The count or the date would tell the clerk that the diary has changed.
test "someone whose only reminder is to correct a return isn't chased" with scenarios {
  play(() => {
    clerk = open_ward()
    for commissioner in [signed_in("cho"), signed_in("dai")] {
      write(commissioner, entry_on("2027-02-20"))
      expect commissioner.send(Server.progress.to_do()).map(it => it.month) == [february]
    }

    since = checkpoint()
    expect chase_month(clerk) == 2 and chased(clerk) == ann_and_ben
    expect mails(since) == reminded(["ann", "ben"])
  })
}
