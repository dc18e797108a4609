import json
import tasks
import server/scenarios { TestClient, power_loss, start }
import ./account { joined, signed_in }
import ./diary { entries_of, entry_on, write }
import ./main { play }
import ./people { invited }

pub fn watch(commissioner: TestClient, name: Str, interval: Int = 30, spellings: List<Text> = []) {
  household = Household { name, interval, spellings: spellings.map(it => households.Name(it)) }
  commissioner.send(Server.watch_list.add(household))
}

pub fn listed_by(commissioner: TestClient) -> List<ListedHousehold> {
  commissioner.send(Server.watch_list.list()).rows.map(it => it.listed())
}

pub fn listed_as(commissioner: TestClient, name: Str) -> ListedHousehold {
  listed_by(commissioner).first_where(it => it.household.name == name) else panic("not listed")
}

pub fn edit_household(commissioner: TestClient, row: ListedHousehold, change: fn(edit Household)) {
  var typed = copy row.household
  change(edit typed)
  _ = commissioner.send(Server.watch_list.update(row.id, Edit.of(row.household, typed)))
}

pub fn rename(commissioner: TestClient, name: Str, new_name: Str) {
  edit_household(commissioner, listed_as(commissioner, name), it => { it.name = new_name })
}

pub fn unlist(commissioner: TestClient, row: ListedHousehold) {
  commissioner.send(Server.watch_list.remove(Seen.of(row)))
}

fn names_of(commissioner: TestClient) -> List<Text> {
  listed_by(commissioner).map(it => Text(it.household.name))
}

test "households are added, edited and removed, and no entry changes" with scenarios {
  play(() => {
    ann = joined("ann")
    write(ann, entry_on("2027-02-03", who: "佐藤"))
    write(ann, entry_on("2027-02-09", who: "sato"))
    written = entries_of(ann)
    watch(ann, "Sato", spellings: ["佐藤"])
    for name in ["ごとう", "ことう"] { watch(ann, name) }
    rename(ann, "Sato", "Sato Jiro")
    power_loss()
    start([])
    expect names_of(ann) == ["ごとう", "ことう", "Sato Jiro"] and entries_of(ann) == written

    unlist(ann, listed_as(ann, "Sato Jiro"))
    expect names_of(ann) == ["ごとう", "ことう"] and entries_of(ann) == written
  })
}

test "no name or spelling may match another household's on the same list" with scenarios {
  play(() => {
    (ann, ben) = (joined("ann"), joined("ben"))
    watch(ann, "Sato", spellings: ["佐藤"])
    watch(ann, "Abe")
    abe = listed_as(ann, "Abe")
    for taken in ["ＳＡ ＴＯ", "佐 藤"] {
      expect watch(ann, taken) fails e
        and e.field == "name"
        and e.message == "That matches Sato, who is already listed."
      expect watch(ann, "Ito", spellings: ["伊藤", taken]) fails e and e.field == "spellings[1]"
      expect rename(ann, "Abe", taken) fails e and e.field == "name"
      expect edit_household(ann, abe, it => { it.spellings = [taken] }) fails e
        and e.field == "spellings[0]"
    }

    // A household's own names may match, and so may another commissioner's.
    edit_household(ann, abe, it => { it.spellings = ["ABE"] })
    watch(ben, "Sato")
    expect names_of(ann) == ["Sato", "Abe"] and names_of(ben) == ["Sato"]
  })
}

test "each part of a household has its limits" with scenarios {
  play(() => {
    ann = joined("ann")
    for (name, rest, status) in [
      ("Abe", `"note": ""`, 200),
      ("\u{3000} ", `"interval": 30`, 400),
      ("田".repeat(100), `"interval": 1`, 200),
      ("田".repeat(101), `"interval": 1`, 400),
      ("Ito", `"interval": 0`, 400),
      ("Ito", `"interval": 366`, 400),
      ("Ito", `"spellings": ["a", "b", "c", "d", "e", "f"]`, 400),
      ("Ito", `"spellings": [" "]`, 400),
      ("Ito", `"spellings": ` + json.encode(["a".repeat(101)]), 400),
      ("Ito", `"note": ` + json.encode("田".repeat(2_001)), 400),
      ("Ito", `"interval": 365, "spellings": ["a", "b", "c", "d", "e"]`, 200),
      ("Mori", `"note": ` + json.encode("田".repeat(2_000)), 200),
    ] {
      body = `{"household": {"name": "` + name + `", ` + rest + "}}"
      expect ann.post("/_calls/watch_list/add", body).status() == status
    }

    expect listed_by(ann).map(it => Int(it.household.interval)) == [30, 1, 365, 30]
  })
}

test "a list takes 200 households, even from several devices at once" with scenarios {
  set_time_limit(3m)
  play(() => {
    (ann, ben) = (joined("ann"), joined("ben"))
    for number in 1..200 { watch(ann, "Flat {number}") }
    devices = [copy ann, signed_in("ann"), signed_in("ann")]
    _ = tasks.map_index(3, i => {
      devices[i].post_call(Server.watch_list.add(Household { name: "House {i}" })).status()
    })

    expect listed_by(ann).size == 200
    expect watch(ann, "Abe") fails e
      and e.message == "Your watch list is full, with 200 households."
    watch(ben, "Abe")
    rename(ann, "Flat 1", "Abe")
    unlist(ann, listed_as(ann, "Abe"))
    watch(ann, "Abe")
  })
}

test "two devices can't list one name at once" with scenarios {
  play(() => {
    devices = [joined("ann"), signed_in("ann")]
    _ = tasks.map_index(2, i => {
      name = if i == 0 { "Sato" } else { "SATO" }
      devices[i].post_call(Server.watch_list.add(Household { name })).status()
    })

    expect listed_by(devices[0]).size == 1
  })
}

test "a screen that's behind can't overwrite or remove a household" with scenarios {
  play(() => {
    ann = joined("ann")
    watch(ann, "Abe")
    as_it_was = listed_as(ann, "Abe")
    rename(ann, "Abe", "Abe Ken")
    expect edit_household(ann, as_it_was, it => { it.interval = 7 }) fails e
      and e.code == "changed_elsewhere"
    expect unlist(ann, as_it_was) fails e and e.code == "changed_elsewhere"

    unlist(ann, listed_as(ann, "Abe Ken"))
    expect edit_household(ann, as_it_was, it => { it.interval = 7 }) fails e
      and e.kind is :not_found
    expect listed_by(ann).is_empty()
  })
}

test "nobody else can change a household, even if they know its id" with scenarios {
  play(() => {
    (ann, ben, admin) = (joined("ann"), joined("ben"), signed_in("admin"))
    watch(ann, "Abe")
    row = listed_as(ann, "Abe")
    expect edit_household(ben, row, it => { it.interval = 7 }) fails e and e.kind is :not_found
    expect unlist(ben, row) fails e and e.kind is :not_found
    expect unlist(admin, row) fails e and e.kind is :forbidden
    expect watch(admin, "Abe") fails e and e.kind is :forbidden
    expect listed_by(ann) == [row] and listed_by(ben).is_empty()
  })
}

test "a list is shut while its commissioner is a clerk, and is all there afterwards"
    with scenarios {
  play(() => {
    ((ann, ann_id), admin) = (invited("ann"), signed_in("admin"))
    watch(ann, "Sato", 7, ["佐藤"])
    listed = listed_by(ann)
    admin.send(Server.people.set_role(ann_id, :clerk))
    expect listed_by(ann) fails e and e.kind is :forbidden
    admin.send(Server.people.set_role(ann_id, :commissioner))
    expect listed_by(ann) == listed
  })
}
