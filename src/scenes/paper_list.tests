// Plays generated steps on the server and on a watch list that's kept on paper, and compares what
// the commissioner is then sent.
import server/scenarios { TestClient, kill, start }
import ../../share/activity { Kind, Topic }
import ../../share/entries { Entry }
import ../../share/rounds { Outcome }
import ../account { joined }
import ../diary { correct, entries_of, entry_on, erase, stop_at, write, write_round }
import ../last_seen { due_count_of, standings_of }
import ../main { play }
import ../watch_list { edit_household, listed_as, listed_by, unlist, watch }

// Names match if they're in the same family.
table Name  | typed: Str  | family: Int {
  sato      | "Sato"      | 1
  wide_sato | "ＳＡ ＴＯ" | 1
  kanji     | "佐藤"      | 2
  ito       | "Ito"       | 3
  saito     | "Saito"     | 4
  accented  | "Satō"      | 5
}

table Day | number: Int {
  first   | 1
  tenth   | 10
  late    | 22
}

// From the 22nd of February, these fall due on either side of today, which is its 29th.
table Interval | days: Int {
  week         | 7
  eight        | 8
  long         | 19
}

table Deed   | kind: Kind               | topic: Topic? | is_seen: Bool | outcome: Outcome? {
  visit      | :visit                   | none          | true          | :seen
  no_answer  | :visit                   | none          | false         | :no_answer
  long_visit | :visit_with_consultation | :work         | true          | :consulted(:work)
  call       | :consultation            | :work         | false         | none
}

data Card { name: Name, spelling: Name?, interval: Interval }
data Jotting { name: Name, day: Day, deed: Deed }

type Step =
  | list(Card)
  | change_oldest_card(Card)
  | remove_oldest_card
  | write(Jotting)
  | change_oldest_entry(Jotting)
  | delete_oldest_entry
  | round(Day, Deed, skips_oldest: Bool)
  | crash

type Steps = List<Step> where it.size <= 14

// ## The model, which uses none of the app's matching or sorting

data Paper { cards: List<Card> = [], diary: List<Jotting> = [] }

fn Card.answers_to(self, name: Name?) -> Bool {
  name is some(given) and (@name.family == given.family or @spelling?.family == given.family)
}

fn Card.clashes_with(self, others: [Card]) -> Bool {
  others.any(it => it.answers_to(@name) or it.answers_to(@spelling))
}

// Takes a step, and returns whether it's allowed.
fn Paper.take_step(edit self, step: Step) -> Bool {
  match step {
    :list(card) => {
      if card.clashes_with(@cards) { return false }
      @cards.push(card)
    }
    :change_oldest_card(card) => if not @cards.is_empty() {
      if card.clashes_with(@cards[1..]) { return false }
      @cards[0] = card
    }
    :remove_oldest_card => if not @cards.is_empty() { _ = @cards.remove(0) }
    :write(jotting) => @diary.push(jotting)
    :change_oldest_entry(jotting) => if not @diary.is_empty() { @diary[0] = jotting }
    :delete_oldest_entry => if not @diary.is_empty() { _ = @diary.remove(0) }
    :round(day, deed, _) => {
      ticked = ticked_in(step, @cards)
      if ticked.is_empty() { return false }
      for card in ticked { @diary.push(Jotting { name: card.name, day, deed }) }
    }
    :crash => {}
  }

  true
}

fn ticked_in(step: Step, cards: [Card]) -> List<Card> {
  :round(_, deed, skips_oldest) = step else never
  if deed is :call {
    []
  } else {
    cards[min(cards.size, if skips_oldest { 1 } else { 0 })..]
  }
}

// These count days from the start of February, and 0 is never.
fn Paper.seen_on(self, card: Card) -> Int {
  @diary.filter(it => card.answers_to(it.name) and it.deed.is_seen).map(it => it.day.number).max()
    else 0
}

fn Paper.due_on(self, card: Card) -> Int {
  if @seen_on(card) == 0 { 0 } else { @seen_on(card) + card.interval.days }
}

fn date_of(day: Int) -> Text {
  if day == 0 { return "-" }
  if day <= 28 { "2027-02-{day.zero_pad(2)}" } else { "2027-03-{(day - 28).zero_pad(2)}" }
}

fn Paper.standings(self) -> List<Text> {
  var lines = List<Text>()
  for due in 0..50 {
    for card in @cards.filter(it => @due_on(it) == due) {
      seen = @seen_on(card)
      missed = @diary.count(
        it => card.answers_to(it.name) and it.deed is :no_answer and it.day.number > seen
      )
      lines.push("{card.name.typed} {date_of(seen)} {date_of(due)} {missed}")
    }
  }

  lines
}

fn Paper.entries_of(self, card: Card) -> List<Entry> {
  Day.all
    .flat_map(day => @diary.filter(it => it.day == day and card.answers_to(it.name)))
    .reversed()
    .map(it => it.entry())
}

// ## The server

fn Jotting.entry(self) -> Entry {
  entry = entry_on(date_of(@day.number), @deed.kind, @deed.topic, @name.typed)
  Entry { ..entry, no_answer: @deed is :no_answer }
}

fn Card.spellings(self) -> List<Text> {
  if @spelling is some(name) { [name.typed] } else { [] }
}

fn send_step(ann: TestClient, step: Step, cards: [Card]) -> Bool {
  (card_now, entry_now) =
    (listed_by(ann).min_by(it => it.id[..]), entries_of(ann).min_by(it => it.id[..]))
  {
    match step {
      :list(card) => watch(ann, card.name.typed, card.interval.days, card.spellings())
      :change_oldest_card(card) => if card_now is some(row) {
        edit_household(ann, row, it => {
          (it.name, it.interval) = (card.name.typed, card.interval.days)
          it.spellings = card.spellings().map(name => name)
        })
      }
      :remove_oldest_card => if card_now is some(row) { unlist(ann, row) }
      :write(jotting) => write(ann, jotting.entry())
      :change_oldest_entry(jotting) => if entry_now is some(row) {
        correct(ann, row, jotting.entry())
      }
      :delete_oldest_entry => if entry_now is some(row) { erase(ann, row) }
      :round(day, deed, _) => {
        stops =
          ticked_in(step, cards).map(it => stop_at(ann, it.name.typed, deed.outcome else never))
        write_round(ann, date_of(day.number), stops)
      }
      :crash => {
        kill()
        start([])
      }
    }
  } catch refusal {
    expect refusal.kind is :invalid
    return false
  }

  true
}

// So that a few more steps can reach a tie, or a visit under another spelling.
const opening: List<Step> = [
  :list(Card { name: :sato, spelling: :kanji, interval: :long }),
  :list(Card { name: :ito, spelling: none, interval: :week }),
  :write(Jotting { name: :kanji, day: :tenth, deed: :visit }),
  :write(Jotting { name: :wide_sato, day: :late, deed: :no_answer }),
]

test "the server agrees with a watch list that's kept on paper" (steps: Steps) with scenarios {
  set_time_limit(5m)
  play(() => {
    ann = joined("ann")
    var paper = Paper {}
    for step in opening + steps {
      is_saved = send_step(ann, step, paper.cards)
      expect is_saved == paper.take_step(step)
      expect standings_of(ann) == paper.standings()
    }

    expect due_count_of(ann) == paper.cards.count(it => paper.due_on(it) <= 29)
    expect entries_of(ann).sorted_by(it => it.id[..]).map(it => it.entry)
      == paper.diary.map(it => it.entry())
    for card in paper.cards {
      found = ann.send(Server.watch_list.entries_of(listed_as(ann, card.name.typed).id))
      expect found.map(it => it.entry) == paper.entries_of(card)
    }
  })
}
