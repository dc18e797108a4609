// Who is listed for a month, as people leave and come back.
import test_tabs { css }
import server/scenarios { TestClient, move_clock }
import ../account { signed_in }
import ../diary { january }
import ../main { play }
import ../people { appointed }
import ../returns { hand_in_month }
import ../review { accept_month }
import ../ward

// What the ward's year says of each month's returns, from January.
fn returns_accepted(clerk: TestClient) -> List<Text> {
  tab = clerk.open_tab("/figures")
  shown = tab.texts(css("tbody td:nth-child(2)"))
  tab.close()
  shown
}

test "those who leave are still listed for the months that had ended" with scenarios, test_tabs {
  play(() => {
    ((ann, ann_id), (_, ben_id), (_, cho_id)) =
      (appointed("ann"), appointed("ben"), appointed("cho"))
    admin = signed_in("admin")
    hand_in_month(ann, january)
    accept_month(admin, ann_id, january)
    expect returns_accepted(admin) == ["1 of 3", "0 of 3"]
    admin.send(Server.people.set_disabled(ben_id, true))
    admin.send(Server.people.set_role(cho_id, :clerk))
    expect returns_accepted(admin) == ["1 of 3", "0 of 3"]

    move_clock(24h * 31)
    in_april = signed_in("admin")
    expect returns_accepted(in_april) == ["1 of 3", "0 of 3", "0 of 1"]
    in_april.send(Server.people.set_disabled(ben_id, false))
    expect returns_accepted(in_april) == ["1 of 3", "0 of 3", "0 of 2"]
  })
}

test "a month is excused until the minute that it ends in Japan" with scenarios, test_tabs {
  play(() => {
    ((_, ann_id), (_, ben_id), _) = (appointed("ann"), appointed("ben"), appointed("cho"))
    move_clock(24h * 30 + 5h + 59m)
    admin = signed_in("admin")
    admin.send(Server.people.set_disabled(ann_id, true))
    move_clock(1m)
    admin.send(Server.people.set_disabled(ben_id, true))
    expect returns_accepted(admin) == ["0 of 3", "0 of 3", "0 of 2"]
  })
}
