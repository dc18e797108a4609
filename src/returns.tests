import tasks
import server/scenarios { TestClient, move_clock, power_loss, start }
import ../share/totals { main_lines }
import ./account { joined, signed_in }
import ./diary { correct, entries_of, entry_on, erase, february, march, write }
import ./main { play }
import ./support/samples { write_february }

pub fn return_of(commissioner: TestClient, shown: YearMonth = february) -> OwnReturn {
  commissioner.send(Server.returns.month(shown))
}

pub fn hand_in_month(commissioner: TestClient, shown: YearMonth = february) {
  commissioner.send(Server.returns.hand_in(Seen.of(return_of(commissioner, shown).offer)))
}

// The visits, consultations and active days.
pub fn main_figures(figures: Totals) -> List<Int> { main_lines.map(line => figures.on(line)) }

test "what's handed in stays as it was, whatever happens to the diary" with scenarios {
  play(() => {
    ann = joined("ann")
    write_february(ann)
    hand_in_month(ann)
    handed_in = copy return_of(ann).versions
    expect handed_in.size == 1 and main_figures(handed_in[0].totals) == [5, 4, 6]

    rows = entries_of(ann).reversed()
    erase(ann, rows[0])
    correct(ann, rows[1], entry_on("2027-01-15"))
    write(ann, entry_on("2027-02-20", :consultation, :work))
    power_loss()
    start([])
    expect return_of(ann).versions == handed_in
    expect main_figures(return_of(ann).offer.totals) == [3, 5, 7]
  })
}

test "handing in again replaces a waiting version, but only with new totals" with scenarios {
  play(() => {
    ann = joined("ann")
    hand_in_month(ann)
    expect hand_in_month(ann) fails e and e.message == "You've already handed in these totals."
    write(ann, entry_on("2027-02-20"))
    hand_in_month(ann)
    expect return_of(ann).versions.map(it => (it.number, it.status.name[..], Int(it.totals.visits)))
      == [(1, "replaced", 0), (2, "waiting", 1)]
  })
}

test "a month can be handed in once it has ended in Japan" with scenarios {
  play(() => {
    _ = joined("ann")
    move_clock(24h * 30 + 5h)
    ann = signed_in("ann")
    expect hand_in_month(ann, march) fails e and e.message.contains("once its month is over")
    expect hand_in_month(ann, YearMonth { year: 9999, month: 1 }) fails e and e.kind is :invalid
    move_clock(1h)
    hand_in_month(ann, march)
  })
}

test "totals that are out of date or made up aren't handed in" with scenarios {
  play(() => {
    ann = joined("ann")
    var offer = copy return_of(ann).offer
    write(ann, entry_on("2027-02-20"))
    offer.totals.visits = each(0, 50)
    expect ann.send(Server.returns.hand_in(Seen.of(offer))) fails e
      and e.code == "changed_elsewhere"
    expect signed_in("admin").send(Server.returns.hand_in(Seen.of(offer))) fails e
      and e.kind is :forbidden
    expect return_of(ann).versions.is_empty()
  })
}

test "two devices that hand in at once make one version" with scenarios {
  play(() => {
    ann = joined("ann")
    handing_in = Server.returns.hand_in(Seen.of(return_of(ann).offer))
    simulate(only: [], () => {
      statuses = tasks.map_index(2, _ => ann.post_call(handing_in).status())
      expect statuses.count(status => status < 300) == 1
    })

    expect return_of(ann).versions.size == 1
  })
}

test "a crash leaves a return handed in once, or not at all" with scenarios {
  play(() => {
    ann = joined("ann")
    write(ann, entry_on("2027-02-20"))
    handing_in = Server.returns.hand_in(Seen.of(return_of(ann).offer))
    same_call = ann.with_header("idempotency-key", "k1")
    _ = simulate(() => same_call.post_call(handing_in))
    same_call.send(handing_in)
    expect return_of(ann).versions.map(it => main_figures(it.totals)) == [[1, 0, 1]]
  })
}
