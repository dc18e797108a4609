import test_tabs { BrowserTab, css }
import server/scenarios
import ../account { joined, signed_in }
import ../diary { entry_on, january, write }
import ../main { play }
import ../returns { hand_in_month }
import ../review { accept_month }
import ../support/samples { fill_ward }
import ../support/screens { rows_of, totals_on }

test "the desk shows each return, and adds up those that were accepted" with scenarios, test_tabs {
  play(() => {
    _ = fill_ward()
    tab = signed_in("admin").open_tab("/")
    expect tab.texts(css("h1")) == ["Returns for February 2027"]
    expect rows_of(tab) == [
      "ann Accepted 5 4 6",
      "bo Accepted 1 1 1",
      "cy Waiting 2 0 2",
      "di Questioned 0 0 0",
      "ed Not handed in",
    ]
    expect tab.texts(css(".progress li"))
      == ["1 Waiting", "1 Questioned", "1 Not handed in", "2 Accepted"]
    for (status, share) in [("waiting", "1"), ("accepted", "2")] {
      expect (tab.attribute(css(".segments .is-{status}"), "style") else "").contains(share)
    }

    expect tab.is_visible("From 2 accepted returns, out of 5")
    expect totals_on(tab) == ["6", "5", "7"]
    expect tab.texts(css(".bars .topic")) == ["Health and medical care", "Living costs", "Housing"]
    expect tab.texts(css(".bars b")) == ["3", "1", "1"]
    expect (tab.attribute(css(".bars li:last-child .bar"), "style") else "").contains("33%")
  })
}

test "a clerk works through the queue, and into another month" with scenarios, test_tabs {
  play(() => {
    _ = fill_ward()
    tab = signed_in("admin").open_tab("/ward")
    expect tab.is_visible("January 2027 (1)")
    tab.click("Start reviewing")
    expect tab.texts(css("h1")) == ["cy"]
    tab.click("Accept")
    tab.click("Accept the totals")
    tab.click("Next waiting return")
    expect tab.texts(css("h1")) == ["ann"] and tab.has_text(css("hgroup"), "January 2027")
    expect not tab.is_visible("Next waiting return")
    tab.click("All returns for January 2027")
    tab.click("Next month")
    expect totals_on(tab) == ["8", "5", "9"] and not tab.is_visible("Start reviewing")
  })
}

test "a new ward is told how to begin" with scenarios, test_tabs {
  play(() => {
    expect signed_in("admin").open_tab("/").has_text(css(".empty"), "Invite commissioners")
  })
}

// The downloaded spreadsheet's first few columns, with each row's cells joined by commas.
fn downloaded(tab: BrowserTab, columns: Int) -> List<Text> {
  tab.click("Spreadsheet")
  text = (tab.downloads().last() else never).text()
  text.trim()
    .lines()
    .map(
      line => line.replace("\"", "").replace("\u{feff}", "").split(',').list()[..columns].join(",")
    )
}

test "a month's spreadsheet has only accepted totals" with scenarios, test_tabs {
  play(() => {
    _ = fill_ward()
    expect downloaded(signed_in("admin").open_tab("/ward"), 8) == [
      "Commissioner,District,Visits,Consultations,Active days,Care at home,Long-term care insurance,Health and medical care",
      "ann,,5,4,6,0,0,2",
      "bo,,1,1,1,0,0,1",
      "cy,,,,,,,",
      "di,,,,,,,",
      "ed,,,,,,,",
    ]
  })
}

test "the year adds up its months" with scenarios, test_tabs {
  play(() => {
    ((_, ann_id), admin) = (fill_ward(), signed_in("admin"))
    accept_month(admin, ann_id, january)
    tab = admin.open_tab("/figures")
    expect rows_of(tab) == ["January 2027 1 of 1 1 1 1", "February 2027 2 of 5 6 5 7"]
    expect totals_on(tab) == ["7", "6", "8"] and tab.texts(css(".bars b")) == ["4", "1", "1"]
    expect downloaded(tab, 5)[1..] == ["January 2027,1,1,1,1", "February 2027,2,6,5,7"]
    tab.click("Previous year")
    expect totals_on(tab) == ["0", "0", "0"]
      and tab.is_visible("There are no returns for this year.")
  })
}

test "a clerk who skips every return is shown each in turn" with scenarios, test_tabs {
  play(() => {
    for name in ["ann", "bo", "cy"] { hand_in_month(joined(name)) }
    tab = signed_in("admin").open_tab("/ward")
    tab.click("Start reviewing")
    for name in ["ann", "bo", "cy", "ann"] {
      expect tab.texts(css("h1")) == [name]
      tab.click("Next waiting return")
    }
  })
}

test "a correction is listed as one, and isn't counted until it's accepted"
    with scenarios, test_tabs {
  play(() => {
    (ann, _) = fill_ward()
    write(ann, entry_on("2027-02-20"))
    hand_in_month(ann)
    tab = signed_in("admin").open_tab("/ward")
    expect rows_of(tab)[0] == "ann Waiting correction 6 4 7"
    expect totals_on(tab) == ["6", "5", "7"] and downloaded(tab, 5)[1] == "ann,,5,4,6"
    tab.click("ann")
    expect tab.is_visible("This corrects version 1, which was accepted.")
  })
}
