// The diaries, watch lists and wards that several tests begin with.
import server/scenarios { TestClient, move_clock, wait }
import ../../share/entries { Entry }
import ../../share/rounds { Stop }
import ../account { joined, signed_in }
import ../diary { entry_on, january, stop_at, write, write_round }
import ../people { id_of, invited }
import ../returns { hand_in_month }
import ../review { accept_month, question_month }
import ../watch_list { watch }

// ## Diaries

// This has 5 visits, 4 consultations (2 on health, 1 on housing and 1 on living costs) and 6 active
// days. The entries on either side of the month mustn't count.
pub fn write_february(commissioner: TestClient) {
  for entry in [
    entry_on("2027-01-31", :visit_with_consultation, :health, "Mr Ogawa"),
    Entry {
      ..entry_on("2027-02-01", who: "Mrs Tanaka"),
      note: "Well. Her daughter comes on Sundays.",
    },
    entry_on("2027-02-01", who: "Mr Ito"),
    Entry {
      ..entry_on("2027-02-01", :visit_with_consultation, :health, "Mr Ogawa"),
      note: "Dizzy since his tablets were changed. He'll let me ring the clinic.",
    },
    entry_on("2027-02-02", :service_contact, who: "Community support center"),
    entry_on("2027-02-09", :consultation, :housing, "Ms Mori"),
    entry_on("2027-02-09", :consultation, :living_costs, "The Kato family"),
    entry_on("2027-02-13", :meeting),
    entry_on("2027-02-18", :visit_with_consultation, :health, "Mrs Abe"),
    entry_on("2027-02-28", who: "Mr Noda"),
    entry_on("2027-03-01", who: "Mrs Tanaka"),
  ] {
    write(commissioner, entry)
  }
}

// Ann then has room for two more today.
pub fn write_998(ann: TestClient, stops: [Stop]) {
  for _ in 0..332 { write_round(ann, "2027-01-10", stops) }
  for _ in 0..2 { write(ann, entry_on("2027-01-11")) }
}

// ## Watch lists

// Lists Abe, Kato and Noda, and gives a stop for each.
pub fn list_three(commissioner: TestClient) -> List<Stop> {
  names = ["Abe", "Kato", "Noda"]
  for name in names { watch(commissioner, name) }
  names.map(name => stop_at(commissioner, name))
}

// Saito, 田中 花子, Ōno and Ito are listed after the entries were written.
pub fn list_four(ann: TestClient) {
  write(ann, entry_on("2027-02-15", who: "田中\u{3000}花子"))
  write(ann, entry_on("2027-02-20", who: "Ono"))
  write(ann, entry_on("2027-02-27", who: "SAITO"))
  write(ann, entry_on("2027-02-25", :consultation, :health, "田中花子"))
  for (name, interval) in [("Saito", 7), ("田中 花子", 14), ("Ōno", 30), ("Ito", 30)] {
    watch(ann, name, interval)
  }
}

// ## Wards

// In February, Ann's 5, 4 and 6 are accepted, and so are Bo's 1, 1 and 1. Cy's 2, 0 and 2 are
// waiting, Di's zeros are questioned, and Ed hasn't handed in. Ann's January is waiting too.
pub fn fill_ward() -> (TestClient, Text) {
  admin = signed_in("admin")
  ((ann, ann_id), (bo, bo_id), (cy, _), (di, di_id)) =
    (invited("ann"), invited("bo"), invited("cy"), invited("di"))
  write_february(ann)
  write(bo, entry_on("2027-02-01", :visit_with_consultation, :health))
  for date in ["2027-02-05", "2027-02-06"] { write(cy, entry_on(date)) }
  write(joined("ed"), entry_on("2027-02-07"))
  for commissioner in [copy ann, bo, cy, di] { hand_in_month(commissioner) }
  hand_in_month(ann, january)
  accept_month(admin, ann_id)
  accept_month(admin, bo_id)
  question_month(admin, di_id, :visits)
  (ann, ann_id)
}

// Starts at 10:00 on 1 March in Japan, and returns a clerk. For February, Ann has handed in
// nothing, Ben's return is questioned, Cho's is waiting and Dai's is accepted.
pub fn open_ward() -> TestClient {
  move_clock(-8h)
  (clerk, _) = invited("kei", :clerk)
  for name in ["ann", "ben", "cho", "dai"] {
    (commissioner, _) = invited(name)
    write(commissioner, entry_on("2027-02-10"))
    if name != "ann" { hand_in_month(commissioner) }
  }

  question_month(clerk, id_of(clerk, "ben"), :visits)
  accept_month(clerk, id_of(clerk, "dai"))
  wait(2s)  // for the question's mail
  clerk
}

// What `chased` gives once that ward's February has been chased.
pub const ann_and_ben: List<Text> = ["ann 2027-03-01", "ben 2027-03-01"]
