import calls { Edit, Seen }
import server/access_test { Customer }
import server/scenarios { TestClient, anonymous, checkpoint, move_clock, stored_rows, wait }
import server/two_worlds
import ../share/entries { DiaryEntry }
import ../share/households { Household }
import ../share/rounds { Stop }
import ../share/totals
import ./account { joined, signed_in }
import ./chasing { chase_month }
import ./diary {
  correct, entries_of, entry_on, erase, february, no_answer_on, round_on, stop_at, write,
  write_round,
}
import ./main { play }
import ./people { Details, id_of, invited }
import ./progress
import ./returns { Offer, hand_in_month }
import ./review { accept_month, question_month }
import ./watch_list { listed_as, rename, unlist, watch }

// This fails if a commissioner can see or change what's another's, or use what's only for the ward
// office. It finds each export by itself.
test "each route keeps users apart" with scenarios {
  set_time_limit(5m)
  access_test.run(play, set_up_users, [
    :shared("/_calls/account/join"),
    :shared("/_calls/reset/*"),
  ])
}

// These play a scene twice, changing only a secret, and fail if any route then sends an outsider
// something different.
test "nobody can tell what a commissioner has done to their diary since handing in" with scenarios {
  set_time_limit(5m)
  two_worlds.run(play, worlds => {
    ((ann, ann_id), (bo, _), admin) = (invited("ann"), invited("bo"), signed_in("admin"))
    for who in ["Mr Ito", "Ms Mori"] { write(ann, entry_on("2027-02-03", who: who)) }
    hand_in_month(ann)
    [kept, deleted] = entries_of(ann) else never
    _ = worlds.secretly(owner: ann, outsiders: [admin, bo, anonymous()], () => {
      erase(ann, deleted)
      correct(ann, kept, entry_on("2027-01-09", :consultation, :health, "Ms Mori"))
      ann.post_call(Server.diary.add(entry_on("2027-03-01", who: "Mrs Abe")))
    })

    try_own_writes([admin, bo, anonymous()], kept)
    use_the_office(admin, ann_id)
  })
}

test "nobody can tell that a commissioner has a watch list, a mark or a round" with scenarios {
  set_time_limit(5m)
  two_worlds.run(play, worlds => {
    ((ann, ann_id), (ben, _)) = (invited("ann"), invited("ben"))
    ((clerk, _), admin) = (invited("cy", :clerk), signed_in("admin"))
    for who in ["Abe", "Mori"] { write(ann, entry_on("2027-02-03", who: who)) }
    hand_in_month(ann)
    row = copy entries_of(ann)[0]
    _ = worlds.secretly(owner: ann, outsiders: [clerk, admin, ben, anonymous()], () => {
      watch(ann, "Abe")
      correct(ann, row, no_answer_on("2027-02-03", "Mori"))
      ann.post_call(Server.diary.add_round(round_on("2027-03-01", [stop_at(ann, "Abe")])))
    })

    // Ben lists the same name here, and his ids mustn't count Ann's.
    try_own_writes([clerk, admin, ben, anonymous()], row)
    use_the_office(admin, ann_id)
  })
}

test "two diaries with the same totals look the same to everyone else" with scenarios {
  set_time_limit(5m)
  two_worlds.run(play, worlds => {
    ((ann, ann_id), admin) = (invited("ann"), signed_in("admin"))
    write(ann, entry_on("2027-02-01", :meeting))
    row = copy entries_of(ann)[0]
    _ = worlds.secretly_either(
      owner: ann,
      outsiders: [admin],
      () => ann.post_call(Server.diary.add(entry_on("2027-02-03", who: "Mr Ito"))),
      () => ann.post_call(Server.diary.add(entry_on("2027-02-27", who: "Ms Mori"))),
    )

    hand_in_month(ann)
    try_own_writes([admin], row)
    use_the_office(admin, ann_id)
    hand_in_month(ann)
    accept_month(admin, ann_id)
  })
}

test "no other commissioner can tell that a return was handed in and questioned" with scenarios {
  set_time_limit(5m)
  two_worlds.run(play, worlds => {
    ((ann, ann_id), (bo, bo_id), admin) = (invited("ann"), invited("bo"), signed_in("admin"))
    write(bo, entry_on("2027-02-03"))
    hand_in_month(bo)
    question_month(admin, bo_id, :visits)
    _ = worlds.secretly(owner: ann, outsiders: [bo, anonymous()], () => {
      hand_in_month(ann)
      question_month(admin, ann_id, :visits)
      ann.post_call(Server.progress.to_do())
    })

    try_own_writes([bo, anonymous()], entries_of(bo)[0])
  })
}

// The outsiders send the writes that two_worlds can't make up by itself.
fn try_own_writes(outsiders: [TestClient], row: DiaryEntry) {
  offer = Offer { month: february, totals: totals.tally([]), latest: none }
  (abe, ito) = (Household { name: "Abe" }, Household { name: "Ito" })
  for outsider in outsiders {
    is_listed = outsider.post_call(Server.watch_list.add(abe)).status() == 200
    id = if is_listed { listed_as(outsider, "Abe").id } else { row.id }
    round = round_on("2027-03-01", [Stop { household_id: id, name: "Abe" }])
    _ = outsider.post_call(Server.diary.add_round(round))
    _ = outsider.post_call(Server.watch_list.update(row.id, Edit.of(abe, ito)))
    _ = outsider.post_call(Server.diary.update(row.id, Edit.of(row.entry, entry_on("2027-02-10"))))
    _ = outsider.post_call(Server.returns.hand_in(Seen.of(offer)))
  }
}

// A new account's id would give the secret away if it counted the changes before it.
fn use_the_office(admin: TestClient, commissioner_id: Str) {
  _ = chase_month(admin)
  question_month(admin, commissioner_id, :visits)
  _ = chase_month(admin)
  admin.send(Server.people.invite(:commissioner, "di@example.com", Details { name: "di" }))
  admin.send(Server.people.withdraw(id_of(admin, "di")))
}

test "a deleted entry's words aren't kept with its return, or written to the log" with scenarios {
  play(() => {
    (ann, since) = (joined("ann"), checkpoint())
    write(ann, entry_on("2027-02-03", who: "Mrs Hashimoto"))
    hand_in_month(ann)
    expect stored_rows().any(row => row.value.contains("Hashimoto"))
    _ = ann.send(Server.diary.search("Hashimoto"))
    erase(ann, entries_of(ann)[0])
    expect not stored_rows().any(row => row.value.contains("Hashimoto"))
    expect since.places_reached("Hashimoto").is_empty()
  })
}

test "a household's words aren't logged, and leave the store within a day of its removal"
    with scenarios {
  play(() => {
    (ann, since) = (joined("ann"), checkpoint())
    watch(ann, "Hashimoto")
    stop = stop_at(ann, "Hashimoto")
    expect watch(ann, "HASHIMOTO") fails _
    rename(ann, "Hashimoto", "Mrs Hashimoto")
    expect write_round(ann, "2027-03-01", [stop]) fails _
    unlist(ann, listed_as(ann, "Mrs Hashimoto"))
    move_clock(24h)
    wait(1h)
    expect not stored_rows().any(row => row.value.contains("Hashimoto"))
    expect since.places_reached("Hashimoto").is_empty()
  })
}

// Stet keeps an edit's reply for a day, in case the page has to ask for it again.
test "an entry that was edited and then deleted is gone from the store after a day" with scenarios {
  play(() => {
    ann = joined("ann")
    write(ann, entry_on("2027-02-03"))
    correct(ann, entries_of(ann)[0], entry_on("2027-02-03", who: "Mrs Hashimoto"))
    erase(ann, entries_of(ann)[0])
    move_clock(24h)
    wait(1h)
    expect not stored_rows().any(row => row.value.contains("Hashimoto"))
  })
}

test "only the ward office can tell what someone's email address is" with scenarios {
  set_time_limit(5m)
  two_worlds.run(play, worlds => {
    (admin, (bo, _)) = (signed_in("admin"), invited("bo"))
    _ = worlds.secretly_either(
      owner: admin,
      outsiders: [bo, anonymous()],
      () => admin.post_call(Server.people.invite(:commissioner, "ann@example.com", Details {
        name: "Ann",
      })),
      () => admin.post_call(Server.people.invite(:commissioner, "amy@example.com", Details {
        name: "Ann",
      })),
    )

    write(bo, entry_on("2027-02-03"))
    try_own_writes([bo, anonymous()], entries_of(bo)[0])
  })
}

// List what a lower role may use after `except`, so that a route that's added later is refused too.
const only_for_admins = """
  /_calls/people/* except /_calls/people/list /_calls/people/invite /_calls/people/withdraw
  /_calls/people/set_disabled /_calls/people/update
  """

// This is called for each of two users, on one server. If the test can't make an export work, it
// prints a line to add here, and a release waits for that.
fn set_up_users(name: Str) -> Customer {
  (user, signed_out, admin) = (joined(name), joined("old-{name}"), signed_in("admin"))
  expect signed_out.post("/_calls/sign_out", "").status() == 204
  ((clerk, _), (leaver, leaver_id)) = (invited("clerk-{name}", :clerk), invited("left-{name}"))
  for commissioner in [copy user, copy leaver] {
    friend = entry_on("2027-03-01", :consultation, :health, "A friend of {name}")
    _ = commissioner.send(Server.diary.add(friend, "form-{name}"))
    _ = commissioner.send(Server.diary.written_by("form-{name}"))
    write(
      commissioner,
      entry_on("2027-02-01", :visit_with_consultation, :work, "{name}'s neighbor"),
    )
    hand_in_month(commissioner)
    for listed in ["{name}'s neighbor", "{name}'s cousin"] { watch(commissioner, listed) }
    unlist(commissioner, listed_as(commissioner, "{name}'s cousin"))
    write_round(commissioner, "2027-03-01", [stop_at(commissioner, "{name}'s neighbor")])
  }

  // No read has a whole Case, so the test needs these to copy.
  question_month(clerk, leaver_id, :visits)
  accept_month(clerk, leaver_id)

  Customer {
    people: [user],
    staff: [copy admin, copy clerk],
    staff_only: ["/_calls/chasing/*", "/_calls/people/*", "/_calls/review/*", "/_calls/ward/*"],
    refused: [(signed_out, "/_calls/account/me"), (clerk, only_for_admins)],
    leavers: [(leaver, admin.new_call(Server.people.set_disabled(leaver_id, true)))],
  }
}
