// What follows "Save and add another".
import test_tabs { css, role }
import server/scenarios { wait }
import ../../share/entries { Entry }
import ../account { joined }
import ../diary { entries_of, entry_on, march }
import ../main { play }
import ../support/screens { totals_on }

test "Save just finishes if nothing has changed, and a nameless visit takes a new form"
    with scenarios, test_tabs {
  play(() => {
    ann = joined("ann")
    tab = ann.open_tab("/diary")
    tab.click("New entry")
    tab.type("Who or where", "Noda")
    tab.click("Save and add another")
    tab.click("Save")
    expect totals_on(tab) == ["1", "0", "1"] and tab.count(css("dialog")) == 0
    expect tab.is_visible("Nothing more was written.")

    tab.click("New entry")
    tab.click("Save")
    expect totals_on(tab) == ["2", "0", "1"]

    tab.click("New entry")
    tab.click("Save and add another")
    tab.click("Meeting")
    tab.click("Save")
    expect totals_on(tab) == ["3", "0", "1"] and entries_of(ann, march).size == 4
  })
}

test "the diary turns to the last entry's month only when Save finishes" with scenarios, test_tabs {
  play(() => {
    tab = joined("ann").open_tab("/diary")
    tab.click("New entry")
    tab.type("Date", "2027-02-20")
    tab.type("Who or where", "Mori")
    tab.click("Consultation")
    tab.type("Topic", "Work")
    tab.click("Save and add another")
    expect tab.title() == "Diary, March 2027"
    expect tab.value("Date") == "2027-02-20" and tab.value("Who or where") == ""
    expect tab.is_checked(role(:radio, "Visit"))

    tab.click("Save")
    expect tab.is_visible("Nothing more was written.")
    expect tab.title() == "Diary, February 2027" and totals_on(tab) == ["0", "1", "1"]
  })
}

test "the form plainly takes no typing until the reply comes, and then begins at the name"
    with scenarios, test_tabs {
  play(() => {
    tab = joined("ann").open_tab("/diary")
    tab.click("New entry")
    tab.set_network(:late_reply(1500ms), only: "/_calls/diary/add")
    tab.click("Save and add another")
    expect tab.is_visible("Saving. Please wait before typing.")
    expect tab.is_disabled("Who or where") and tab.is_disabled("Private note")
    wait(2s)
    expect tab.count(css(".saving")) == 0 and tab.is_focused("Who or where")

    tab.type("Who or where", "Kato")
    tab.double_click("Save and add another")
    wait(2s)
    expect totals_on(tab) == ["2", "0", "1"]

    tab.type("Date", "2027-03-02")
    tab.click("Save and add another")
    expect tab.is_visible("That day hasn't come yet.") and tab.is_focused("Date")
  })
}

type Step = name(Bool) | note(Bool) | meeting(Bool) | date(Bool) | mark | add_another | save | enter

const all_steps: List<Step> = [
  :name(true), :name(false), :note(true), :note(false), :meeting(true), :meeting(false),
  :date(true), :date(false), :mark, :add_another, :save, :enter,
]

fn sitting(first: Step, second: Step) -> List<Step> { [:add_another, first, second, :save] }

// This tries every two steps between "Save and add another" and Save.
// The model keeps what the form shows, and what it showed just after "Save and add another".
test "a sitting writes just the entries that were meant" with scenarios, test_tabs {
  set_time_limit(2m)
  play(() => {
    first = each(all_steps)
    steps = all_steps.flat_map(second => sitting(first, second))
    ann = joined("ann")
    (tab, blank) = (ann.open_tab("/returns/2027-03?total=housing"), entry_on("2027-03-01"))
    var meant = List<Entry>(), shown = blank
    var after_another: Entry? = none
    for step in steps {
      if tab.count(css("dialog")) == 0 {
        tab.click("New entry")
        (shown, after_another) = (blank, none)
      }

      match step {
        :name(is_given) => {
          shown.who = if is_given { "Noda" } else { "" }
          tab.type("Who or where", shown.who)
        }
        :note(is_given) => {
          shown.note = if is_given { "Well." } else { "" }
          tab.type("Private note", shown.note)
        }
        :meeting(is_meeting) => {
          shown.no_answer = shown.no_answer and not is_meeting
          shown.activity.kind = if is_meeting { :meeting } else { :visit }
          tab.click(role(:radio, shown.activity.kind.label))
        }
        :date(is_today) => {
          shown.activity.date =
            entry_on(if is_today { "2027-03-01" } else { "2027-02-20" }).activity.date
          tab.type("Date", "{shown.activity.date}")
        }
        :mark => if shown.activity.kind is :visit {
          shown.no_answer = not shown.no_answer
          tab.click(role(:checkbox))
        }
        :add_another => {
          meant.push(shown)
          shown = entry_on("{shown.activity.date}")
          after_another = shown
          tab.click("Save and add another")
        }
        :save | :enter => {
          if shown != after_another { meant.push(shown) }
          if step is :save { tab.click("Save") } else { tab.press_in("Who or where", "enter") }
          expect tab.count(css("dialog")) == 0
        }
      }

      wait(1s)
    }

    written = (entries_of(ann) + entries_of(ann, march)).sorted_by(it => Text(it.id))
    expect written.map(it => it.entry) == meant
  })
}
