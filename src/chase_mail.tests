import tasks
import server/scenarios { checkpoint, kill, move_clock, set_peer, start, wait }
import ./account { signed_in }
import ./chasing { chase_month, chased }
import ./diary { february, january }
import ./main { play }
import ./people { edit_details, id_of }
import ./returns { hand_in_month }
import ./review { accept_month, question_month }
import ./support/mail { bring_back_the_relay, mails, reminded }
import ./support/samples { ann_and_ben, open_ward }

test "each gets one mail, which has only the month and a link to their return" with scenarios {
  play(() => {
    (clerk, since) = (open_ward(), checkpoint())
    wait(1h)
    expect mails(since) == []
    expect chase_month(clerk) == 2 and mails(since) == reminded(["ann", "ben"])
    for sent in since.outgoing_calls("MAIL") {
      expect sent.body.trim().lines() == [
        "https://app.example/returns/2027-02",
        "",
        "The ward office is waiting for your return for February 2027. Open that link to see what's left to do.",
      ]
    }

    wait(48h)
    expect mails(since).size == 2
  })
}

test "a question's mail isn't a chase, and comes beside a reminder" with scenarios {
  play(() => {
    clerk = open_ward()
    _ = chase_month(clerk)
    wait(2h)
    since = checkpoint()
    question_month(clerk, id_of(clerk, "cho"), :visits)
    expect chase_month(clerk) == 1
    expect mails(since)
      == ["cho: A question about your return for February 2027"] + reminded(["cho"])

    move_clock(12h)
    next_day = checkpoint()
    expect chase_month(clerk) == 3 and mails(next_day) == reminded(["ann", "ben", "cho"])
  })
}

test "someone who is chased about two months gets a mail about each" with scenarios {
  play(() => {
    (clerk, since) = (open_ward(), checkpoint())
    edit_details(clerk, id_of(clerk, "ann"), it => { it.first_month = january })
    expect chase_month(clerk, january) == 1 and chase_month(clerk) == 2
    expect mails(since) == (reminded(["ann"], "January 2027") + reminded(["ann", "ben"])).sorted()
    expect since.outgoing_calls("MAIL ann@").map(it => Text(it.body.lines()[0])).sorted()
      == ["https://app.example/returns/2027-01", "https://app.example/returns/2027-02"]
  })
}

test "when two clerks chase at once, each commissioner gets one reminder" with scenarios {
  play(() => {
    (clerks, since) = ([open_ward(), signed_in("admin")], checkpoint())
    simulate(only: [], () => {
      expect tasks.map_index(2, i => chase_month(clerks[i])).sorted() == [0, 2]
    })

    expect mails(since) == reminded(["ann", "ben"]) and chased(clerks[0]) == ann_and_ben
  })
}

test "a crash never saves a chase without its mail" with scenarios {
  play(() => {
    (clerk, since) = (open_ward(), checkpoint())
    set_peer("smtp", :down)
    _ = simulate(() => clerk.post_call(Server.chasing.chase(february)))
    _ = chase_month(clerk)
    bring_back_the_relay()
    expect mails(since) == reminded(["ann", "ben"]) and chased(clerk) == ann_and_ben
  })
}

test "a held-up reminder is sent after a restart, unless they've handed in" with scenarios {
  play(() => {
    (clerk, since) = (open_ward(), checkpoint())
    set_peer("smtp", :down)
    expect chase_month(clerk) == 2
    hand_in_month(signed_in("ann"))
    wait(10s)
    kill()
    start([])
    bring_back_the_relay()
    expect mails(since) == reminded(["ben"])
    expect chased(clerk) == ann_and_ben and chase_month(clerk) == 0
  })
}

test "a held-up reminder is dropped once they have nothing to do, or don't serve" with scenarios {
  play(() => {
    (clerk, admin, since) = (open_ward(), signed_in("admin"), checkpoint())
    (ann_id, ben_id) = (id_of(admin, "ann"), id_of(admin, "ben"))
    set_peer("smtp", :down)
    expect chase_month(clerk) == 2
    meanwhile = each("answers", "accepted", "disabled", "made a clerk", "excused")
    match meanwhile {
      "answers" => hand_in_month(signed_in("ben"))
      "accepted" => accept_month(clerk, ben_id)
      "disabled" => admin.send(Server.people.set_disabled(ben_id, true))
      "made a clerk" => admin.send(Server.people.set_role(ben_id, :clerk))
      else => edit_details(clerk, ann_id, it => { it.last_month = january })
    }

    bring_back_the_relay()
    expect mails(since) == reminded([if meanwhile == "excused" { "ben" } else { "ann" }])
  })
}

test "a reminder outlasts a week's outage, and keeps the date of its chase" with scenarios {
  play(() => {
    (clerk, since) = (open_ward(), checkpoint())
    set_peer("smtp", :down)
    expect chase_month(clerk) == 2
    wait(24h * 7, jumps: 20)
    bring_back_the_relay()
    expect mails(since) == reminded(["ann", "ben"]) and chased(signed_in("kei")) == ann_and_ben
  })
}
