import server/scenarios { becomes_true, checkpoint, kill, last_as_reply, set_peer, start, wait }
import ./account { signed_in }
import ./chasing { chase_month }
import ./diary { february }
import ./main { play }
import ./people { invited }
import ./returns { hand_in_month }
import ./review { question_month }
import ./roles { Role }
import ./support/mail { bring_back_the_relay, mails, reminded }

test "a question is mailed to its commissioner, even after an outage and a restart" with scenarios {
  play(() => {
    (ann, ann_id) = invited("ann")
    hand_in_month(ann)
    set_peer("smtp", :down)
    question_month(signed_in("admin"), ann_id, :visits)
    wait(10s)
    kill()
    set_peer("smtp", :ok)
    since = checkpoint()
    start([])
    expect becomes_true(15m, () => not since.outgoing_calls("MAIL ann@example.com").is_empty())
    sent = last_as_reply(since.outgoing_calls("MAIL ann@example.com"))
    expect sent.body.lines()[0] == "https://app.example/returns/2027-02"
    expect sent.contains("February 2027") and not sent.contains("Could you check")
  })
}

test "a question that has been answered meanwhile isn't mailed" with scenarios {
  play(() => {
    (ann, ann_id) = invited("ann")
    hand_in_month(ann)
    set_peer("smtp", :down)
    question_month(signed_in("admin"), ann_id, :visits)
    wait(10s)
    hand_in_month(ann)
    since = checkpoint()
    set_peer("smtp", :ok)
    wait(5m)
    expect since.outgoing_calls("MAIL").is_empty()
  })
}

test "a question isn't mailed to someone who has been made a clerk" with scenarios {
  play(() => {
    ((ann, ann_id), admin) = (invited("ann"), signed_in("admin"))
    hand_in_month(ann)
    admin.send(Server.people.set_role(ann_id, :clerk))
    since = checkpoint()
    question_month(admin, ann_id, :visits)
    wait(1m)
    expect since.outgoing_calls("MAIL").is_empty()
  })
}

test "a question is mailed just when its link would open" with scenarios {
  play(() => {
    ((ann, ann_id), admin) = (invited("ann"), signed_in("admin"))
    hand_in_month(ann)
    admin.send(Server.people.set_role(ann_id, each(Role.all)))
    if each(true, false) { admin.send(Server.people.set_disabled(ann_id, true)) }
    since = checkpoint()
    question_month(admin, ann_id, :visits)
    wait(1m)
    opens = ann.post_call(Server.returns.month(february)).status() == 200
    expect since.outgoing_calls("MAIL").size == if opens { 1 } else { 0 }
  })
}

test "a question's mail is lost in a week's outage, though a reminder isn't" with scenarios {
  play(() => {
    ((ann, ann_id), _, (clerk, _)) = (invited("ann"), invited("ben"), invited("cy", :clerk))
    hand_in_month(ann)
    since = checkpoint()
    set_peer("smtp", :down)
    question_month(clerk, ann_id, :visits)
    expect chase_month(clerk) == 2
    wait(24h * 7, jumps: 20)
    bring_back_the_relay()
    wait(24h, jumps: 20)
    expect mails(since) == reminded(["ann", "ben"])
  })
}
