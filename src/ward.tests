import server/scenarios { TestClient }
import ./account { signed_in }
import ./diary { entry_on, february, january, march, write }
import ./main { play }
import ./people { Details, id_of, invited }
import ./returns { hand_in_month, main_figures }
import ./review { accept_month, question_month }
import ./support/samples { fill_ward }

fn listed(clerk: TestClient, shown: YearMonth) -> List<Text> {
  clerk.send(Server.ward.month(shown)).standings.map(it => "{it.name} {it.status.name}").sorted()
}

test "the ward's figures count only what was accepted, and each commissioner once" with scenarios {
  play(() => {
    ((ann, ann_id), admin) = (fill_ward(), signed_in("admin"))
    expect main_figures(admin.send(Server.ward.month(none)).totals) == [6, 5, 7]

    write(ann, entry_on("2027-02-20"))
    hand_in_month(ann)
    question_month(admin, ann_id, :visits)
    hand_in_month(ann)
    expect main_figures(admin.send(Server.ward.month(none)).totals) == [6, 5, 7]
    accept_month(admin, ann_id)
    expect main_figures(admin.send(Server.ward.month(none)).totals) == [7, 5, 8]
  })
}

test "a month lists those who owe a return, and anyone else who has handed one in" with scenarios {
  play(() => {
    ((ann, ann_id), (_, bo_id), _, admin) =
      (invited("ann"), invited("bo"), invited("cy"), signed_in("admin"))
    admin.send(Server.people.invite(:commissioner, "di@example.com", Details {
      name: "di",
      first_month: january,
    }))

    hand_in_month(ann, january)
    expect listed(admin, january) == ["ann waiting"]
    expect listed(admin, february) == ["ann not_handed_in", "bo not_handed_in", "cy not_handed_in"]

    admin.send(Server.people.set_disabled(ann_id, true))
    admin.send(Server.people.set_role(bo_id, :clerk))
    admin.send(Server.people.set_disabled(id_of(admin, "di"), true))
    expect listed(admin, january) == ["ann waiting"]
    expect listed(admin, february) == ["ann not_handed_in", "bo not_handed_in", "cy not_handed_in"]
    expect listed(admin, march) == ["cy not_handed_in"]
  })
}

test "each waiting return is in the queue once, whatever its month" with scenarios {
  play(() => {
    (ann, _) = fill_ward()
    write(ann, entry_on("2027-01-20"))
    hand_in_month(ann, january)
    expect signed_in("admin").send(Server.ward.waiting()).map(it => it.month) == [january, february]
    expect ann.send(Server.ward.waiting()) fails e and e.kind is :forbidden
  })
}

test "the ward's year has each of its twelve months once, even from someone who has left"
    with scenarios {
  play(() => {
    ((ann, ann_id), admin) = (invited("ann"), signed_in("admin"))
    for shown in YearMonth { year: 2025, month: 3 }.through(YearMonth { year: 2026, month: 4 }) {
      write(ann, entry_on("{shown.last_day()}"))
      hand_in_month(ann, shown)
      accept_month(admin, ann_id, shown)
    }

    admin.send(
      each(Server.people.set_disabled(ann_id, true), Server.people.set_role(ann_id, :clerk))
    )
    figures = admin.send(Server.ward.year(2025))
    expect figures.months.map(it => Int(it.month.month)) == [4, 5, 6, 7, 8, 9, 10, 11, 12, 1, 2, 3]
    expect figures.months.all(it => it.listed == 1 and it.accepted == 1)
    expect main_figures(figures.totals) == [12, 0, 12]
    expect main_figures(admin.send(Server.ward.month(YearMonth { year: 2026, month: 3 })).totals)
      == [1, 0, 1]
  })
}
