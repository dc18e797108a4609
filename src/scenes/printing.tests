// A printed return may be passed on, so it has its totals and history, and nothing from an entry.
import test_tabs { BrowserTab, css }
import server/scenarios { wait }
import ../account { signed_in }
import ../diary { entry_on, write }
import ../main { play }
import ../people { edit_details, invited }
import ../returns { hand_in_month }
import ../review { accept_month, question_month }
import ../support/samples { write_february }
import ../support/screens { sheet_of }

// The names, notes and dates of the visits below.
const private_words: [Str] = ["Tanaka", "Ito", "Ogawa", "Abe", "Noda", "Wada", "tablets", "Feb 18"]

fn private_words_in(tab: BrowserTab) -> List<Text> {
  shown = tab.screen()
  private_words.filter(word => shown.contains(word)).map(word => Text(word))
}

fn check_printout(tab: BrowserTab) {
  expect not private_words_in(tab).is_empty()
  tab.set_printing(true)
  expect private_words_in(tab) == [] and tab.texts(css(".day")) == []
  expect sheet_of(tab)[0].starts_with("Visits") and sheet_of(tab).size == 6
}

test "a return is printed without its entries, before and after it's handed in"
    with scenarios, test_tabs {
  play(() => {
    (ann, ann_id) = invited("ann")
    write_february(ann)
    tab = ann.open_tab("/returns/2027-02")
    check_printout(tab)

    tab.set_printing(false)
    hand_in_month(ann)
    question_month(signed_in("admin"), ann_id, :visits)
    write(ann, entry_on("2027-02-20", who: "Mr Wada"))
    wait(2s)
    expect tab.is_visible("Mr Wada")
    check_printout(tab)
    expect tab.texts(css(".history p")) == [
      "Admin questioned Visits: Could you check this one?",
      "Version 1 was handed in: 5 visits, 4 consultations and 6 active days",
    ]
  })
}

test "a dialog about an entry isn't printed with the return" with scenarios, test_tabs {
  play(() => {
    (ann, _) = invited("ann")
    write_february(ann)
    tab = ann.open_tab("/returns/2027-02")
    opener = each("Edit Mrs Abe on Thu, Feb 18", "Delete Mrs Abe on Thu, Feb 18", "New entry")
    tab.click(opener)
    if opener == "New entry" { tab.type("Who or where", "Mr Wada") }
    check_printout(tab)
  })
}

test "the notice that an entry was written isn't printed with the return"
    with scenarios, test_tabs {
  play(() => {
    (ann, _) = invited("ann")
    write_february(ann)
    tab = ann.open_tab("/returns/2027-02")
    tab.click("New entry")
    tab.type("Date", "2027-02-18")
    tab.click("Save")
    expect tab.is_visible("Written for Thu, Feb 18.")
    check_printout(tab)
  })
}

test "a printed return has its clerk's present name, and the diary's present totals"
    with scenarios, test_tabs {
  play(() => {
    ((ann, ann_id), (cy, cy_id)) = (invited("ann"), invited("cy", :clerk))
    write(ann, entry_on("2027-02-10", who: "Abe"))
    hand_in_month(ann)
    accept_month(cy, ann_id)
    edit_details(cy, cy_id, it => { it.name = "Chiyo" })
    write(ann, entry_on("2027-02-11", who: "Kato"))

    tab = ann.open_tab("/returns/2027-02")
    expect tab.is_visible("Kato")
    tab.set_printing(true)
    expect tab.is_visible("Chiyo accepted version 1") and tab.has_text(css(".seal"), "Chiyo")
    expect tab.texts(css(".sheet thead th")) == ["Total", "Handed in", "Diary now"]
    expect sheet_of(tab)[0] == "Visits 1 2"
    expect not tab.screen().contains("Abe") and not tab.screen().contains("Kato")
  })
}
