// Reads what a screen shows, and works the controls that several scenes use.
import test_tabs { BrowserTab, css, role }
import server/scenarios { wait }

// ## Reading

// The visits, consultations and active days.
pub fn totals_on(tab: BrowserTab) -> List<Text> { tab.texts(css(".stats dd")) }

// Each row of the screen's table, with its cells joined by spaces.
pub fn rows_of(tab: BrowserTab) -> List<Text> {
  cells = tab.texts(css("tbody td"))
  cells.chunks(tab.count(css("thead th"))).map(row => row.filter(it => not it.is_blank()).join(" "))
}

// Each line of the return, as in "Visits 5".
pub fn sheet_of(tab: BrowserTab) -> List<Text> {
  cells = tab.texts(css(".sheet tbody td"))
  cells.chunks(tab.count(css(".sheet thead th"))).map(row => row.join(" "))
}

// A commissioner's reminders, once the screen has caught up.
pub fn reminders_on(tab: BrowserTab) -> List<Text> {
  wait(2s)
  tab.texts(css(".reminder"))
}

pub const correct_february = "Your diary has changed. Correct your return for February 2027"

// Each row's "Last chased", which is blank if they haven't been. A phone leaves out the blanks.
pub fn dates_on(tab: BrowserTab) -> List<Text> { tab.texts(css("[data-label='Last chased']")) }

// The newest toast's words, without its button.
pub fn told(tab: BrowserTab) -> Text {
  (tab.texts(css("[data-kind]")).first() else panic("there's no toast")).replace(" ×", "")
}

// ## Pressing

// A household's tick box in a round.
pub fn box_for(name: Str) -> Text { role(:checkbox, name) }

// Presses "Send reminders", confirms, and returns what the clerk is told.
pub fn send_reminders(tab: BrowserTab) -> Text {
  tab.click("Send reminders")
  tab.click("Send the reminders")
  told(tab)
}
