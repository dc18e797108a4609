// Writing a round, by the call that the page makes.
import tasks
import server/scenarios { kill, move_clock, start }
import ../../share/entries { Entry }
import ../../share/rounds { Stop }
import ../account { joined, signed_in }
import ../diary {
  correct, entries_of, entry_on, erase, march, no_answer_on, round_on, write, write_round,
}
import ../last_seen { standings_of }
import ../main { play }
import ../support/samples { list_three, write_998 }
import ../watch_list { edit_household, listed_as, rename, unlist, watch }

test "a round writes an ordinary entry for each household, once" with scenarios {
  play(() => {
    ann = joined("ann")
    var stops = list_three(ann)
    (stops[1].outcome, stops[1].note) = (:consulted(:housing), "The roof leaks.")
    stops[2].outcome = :no_answer
    same_call = ann.with_header("idempotency-key", "k1")
    write_round(same_call, "2027-02-28", stops)
    kill()
    start([])
    write_round(same_call, "2027-02-28", stops)
    kato = entry_on("2027-02-28", :visit_with_consultation, :housing, "Kato")
    expect entries_of(ann).reversed().map(it => it.entry) == [
      entry_on("2027-02-28", who: "Abe"),
      Entry { ..kato, note: "The roof leaks." },
      no_answer_on("2027-02-28", "Noda"),
    ]

    erase(ann, entries_of(ann)[1])
    correct(ann, entries_of(ann)[0], entry_on("2027-02-27", who: "Noda"))
    expect standings_of(ann)
      == ["Kato - - 0", "Noda 2027-02-27 2027-03-29 0", "Abe 2027-02-28 2027-03-30 0"]
  })
}

test "a household may be visited twice on one date, but is ticked once" with scenarios {
  play(() => {
    ann = joined("ann")
    [abe, kato, _] = list_three(ann) else never
    expect write_round(ann, "2027-02-28", [abe, kato, abe]) fails e and e.kind is :invalid
    for _ in 0..2 { write_round(ann, "2027-02-28", [abe]) }
    expect entries_of(ann).map(it => it.entry.who) == ["Abe", "Abe"]
  })
}

test "a round is refused whole if it's empty, or if an entry would be" with scenarios {
  play(() => {
    ben = joined("ben")
    stops = list_three(ben)
    expect write_round(ben, "2027-03-02", stops) fails e
      and e.message == "That day hasn't come yet."
    expect write_round(ben, "2027-03-01", []) fails e
      and e.message == "Tick at least one household."
    expect write_round(signed_in("admin"), "2027-03-01", stops) fails e and e.kind is :forbidden

    sent = ben.new_call(Server.diary.add_round(round_on("2027-03-01", [
      stops[0],
      Stop { ..stops[1], outcome: :consulted(:work), note: "NOTE" },
    ]))).body

    for (part, slip) in [("2027", "1999"), (`"work"`, "null"), ("NOTE", "x".repeat(2_001))] {
      expect ben.post("/_calls/diary/add_round", sent.replace(part, slip)).status() == 400
    }

    expect entries_of(ben, march).is_empty()
    expect ben.post("/_calls/diary/add_round", sent).status() == 200
  })
}

test "a round is refused whole if a ticked household was removed or renamed" with scenarios {
  play(() => {
    (ann, ben) = (joined("ann"), joined("ben"))
    (anns, stops) = (list_three(ann), list_three(ben))
    rename(ben, "Kato", "KATO")
    unlist(ben, listed_as(ben, "Noda"))
    watch(ben, "Noda")
    expect write_round(ben, "2027-03-01", stops) fails e
      and e.message.starts_with("Kato has been renamed KATO. Noda has been removed from your list.")
    for stale in [stops[1], stops[2], anns[1]] {
      expect write_round(ben, "2027-03-01", [stops[0], stale]) fails e and e.kind is :invalid
    }

    expect entries_of(ben, march).is_empty()

    // No other change to a household matters.
    edit_household(ben, listed_as(ben, "Abe"), it => {
      (it.spellings, it.interval, it.note) = (["阿部"], 7, "Knock twice.")
    })

    write_round(ben, "2027-03-01", stops[..1])
    expect entries_of(ben, march).size == 1
  })
}

test "rounds and single entries share the day's limit, from any device" with scenarios {
  set_time_limit(3m)
  play(() => {
    ann = joined("ann")
    stops = list_three(ann)
    write_998(ann, stops)
    expect write_round(ann, "2027-02-28", stops) fails e and e.message.contains("only 2 more")
    expect entries_of(ann).is_empty()

    devices = [copy ann, signed_in("ann"), signed_in("ann")]
    pair = Server.diary.add_round(round_on("2027-02-28", stops[..2]))
    expect tasks.map_index(3, i => devices[i].post_call(pair).status()).count(it => it == 200) == 1
    expect entries_of(ann).size == 2
    expect write(ann, entry_on("2027-02-28")) fails e and e.message.contains("tomorrow")
    expect write_round(ann, "2027-02-28", stops[..1]) fails e and e.message.contains("tomorrow")
    move_clock(6h)  // midnight in Japan
    write_round(ann, "2027-02-28", stops)
  })
}
