import tasks
import server/scenarios { TestClient }
import ./account { joined, signed_in }
import ./diary { entry_on, february, write }
import ./main { play }
import ./people { invited }
import ./support/samples { write_february }
import ./ward
import ./roles { Role }
import ./returns { hand_in_month, main_figures, return_of }

// The latest version of someone's return, as a clerk's screen would show it now.
pub fn case_of(clerk: TestClient, id: Str, month: YearMonth = february) -> Seen<Case> {
  shown = clerk.send(Server.review.one(id, month)).versions
  is_questioned = versions.status_of(shown) is :questioned
  Seen.of(Case { commissioner_id: id, month, number: shown.size, is_questioned })
}

pub fn accept_month(clerk: TestClient, id: Str, month: YearMonth = february) {
  clerk.send(Server.review.accept(case_of(clerk, id, month)))
}

pub fn question_month(clerk: TestClient, id: Str, line: Line, month: YearMonth = february) {
  clerk.send(Server.review.question(case_of(clerk, id, month), line, "Could you check this one?"))
}

fn statuses(commissioner: TestClient) -> Text {
  return_of(commissioner).versions.map(it => Text(it.status.name)).join(" ")
}

test "a questioned return is corrected, handed in again and accepted" with scenarios {
  play(() => {
    ((ann, ann_id), (cy, _)) = (invited("ann"), invited("cy", :clerk))
    write_february(ann)
    hand_in_month(ann)
    question_month(cy, ann_id, :topic(:health))
    review = copy return_of(ann).versions[0].review else never
    expect review.clerk == "cy" and review.question?.line == :topic(:health)

    write(ann, entry_on("2027-02-20", :consultation, :health))
    hand_in_month(ann)
    accept_month(cy, ann_id)
    expect statuses(ann) == "questioned accepted"
    expect cy.send(Server.review.one(ann_id, february)).versions.map(it => main_figures(it.totals))
      == [[5, 4, 6], [5, 5, 7]]
  })
}

test "the same totals can answer a question, but an accepted return takes only a correction"
    with scenarios {
  play(() => {
    ((ann, ann_id), cy) = (invited("ann"), signed_in("admin"))
    hand_in_month(ann)
    question_month(cy, ann_id, :visits)
    hand_in_month(ann)
    accept_month(cy, ann_id)
    expect hand_in_month(ann) fails e and e.message == "You've already handed in these totals."
    write(ann, entry_on("2027-02-20"))
    hand_in_month(ann)
    expect statuses(ann) == "questioned accepted waiting"
  })
}

test "a clerk can't decide on a version that has been replaced, or was never handed in"
    with scenarios {
  play(() => {
    ((ann, ann_id), cy) = (invited("ann"), signed_in("admin"))
    expect accept_month(cy, ann_id) fails e and e.message == "That return hasn't been handed in."
    hand_in_month(ann)
    seen = case_of(cy, ann_id)
    write(ann, entry_on("2027-02-20"))
    hand_in_month(ann)
    expect cy.send(Server.review.accept(seen)) fails e and e.message.contains("A newer version")
    expect statuses(ann) == "replaced waiting"
  })
}

test "a commissioner can't answer a question that they haven't seen" with scenarios {
  play(() => {
    (ann, ann_id) = invited("ann")
    hand_in_month(ann)
    write(ann, entry_on("2027-02-20"))
    seen = Seen.of(return_of(ann).offer)
    question_month(signed_in("admin"), ann_id, :visits)
    expect ann.send(Server.returns.hand_in(seen)) fails e and e.code == "changed_elsewhere"
  })
}

test "of two clerks and a commissioner who act at once, just one succeeds" with scenarios {
  play(() => {
    ((ann, ann_id), (cy, _), admin) = (invited("ann"), invited("cy", :clerk), signed_in("admin"))
    hand_in_month(ann)
    write(ann, entry_on("2027-02-20"))
    seen = case_of(cy, ann_id)
    requests = [
      cy.new_call(Server.review.accept(seen)),
      admin.new_call(Server.review.question(seen, :visits, "None at all?")),
      ann.new_call(Server.returns.hand_in(Seen.of(return_of(ann).offer))),
    ]

    simulate(only: [], () => {
      worked = tasks.map_index(3, i => requests[i].send().status() < 300)
      expect worked.count(it => it) == 1
      expect statuses(ann)
        == ["accepted", "questioned", "replaced waiting"][worked.find(true) else never]
    })
  })
}

test "a commissioner can't review a return, even their own once they're a clerk" with scenarios {
  play(() => {
    ((ann, ann_id), bo, admin) = (invited("ann"), joined("bo"), signed_in("admin"))
    hand_in_month(ann)
    accepting = Server.review.accept(case_of(admin, ann_id))
    expect bo.send(Server.review.one(ann_id, february)) fails e and e.kind is :forbidden
    expect bo.send(accepting) fails e and e.kind is :forbidden
    expect ann.send(accepting) fails e and e.kind is :forbidden

    admin.send(Server.people.set_role(ann_id, :clerk))
    expect ann.send(accepting) fails e
      and e.message == "Another clerk has to decide on your own return."
  })
}

test "a clerk can get any return counted, whatever its history and whatever became of its author"
    with scenarios {
  play(() => {
    ((ann, ann_id), admin) = (invited("ann"), signed_in("admin"))
    for _ in 0..2 {
      write(ann, entry_on("2027-02-03"))
      hand_in_month(ann)
      if each(true, false) { question_month(admin, ann_id, :visits) }
    }

    admin.send(Server.people.set_role(ann_id, each(Role.all)))
    if each(true, false) { admin.send(Server.people.set_disabled(ann_id, true)) }
    accept_month(admin, ann_id)
    expect admin.send(Server.ward.month(february)).totals.visits == 2
  })
}

test "of two clerks who accept after all and a commissioner who answers, just one succeeds"
    with scenarios {
  play(() => {
    ((ann, ann_id), (cy, _), admin) = (invited("ann"), invited("cy", :clerk), signed_in("admin"))
    hand_in_month(ann)
    question_month(cy, ann_id, :visits)
    accepting = Server.review.accept(case_of(cy, ann_id))
    requests = [
      cy.new_call(accepting),
      admin.new_call(accepting),
      ann.new_call(Server.returns.hand_in(Seen.of(return_of(ann).offer))),
    ]

    simulate(only: [], () => {
      worked = tasks.map_index(3, i => requests[i].send().status() < 300)
      expect worked.count(it => it) == 1
      expect statuses(ann) == if worked[2] { "questioned waiting" } else { "accepted" }
    })
  })
}

test "a version isn't questioned twice, or accepted after all by its own author" with scenarios {
  play(() => {
    ((ann, ann_id), admin) = (invited("ann"), signed_in("admin"))
    hand_in_month(ann)
    question_month(admin, ann_id, :visits)
    expect question_month(admin, ann_id, :active_days) fails e and e.kind is :invalid
    admin.send(Server.people.set_role(ann_id, :clerk))
    expect accept_month(ann, ann_id) fails e and e.kind is :forbidden
  })
}
