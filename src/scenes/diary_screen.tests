import test_tabs { css }
import server/scenarios
import ../account { joined, signed_in }
import ../diary { write_february }
import ../main { play }

test "a month shows its entries and totals, newest first" with scenarios, test_tabs {
  play(() => {
    ann = joined("ann")
    write_february(ann)
    tab = ann.open_tab("/")
    expect tab.texts(css("h1")) == ["March 2027"]
    expect tab.attribute("Next month", "href") is none

    tab.click("Previous month")
    expect tab.texts(css(".stats dt")) == ["Visits", "Consultations", "Active days"]
    expect tab.texts(css(".stats dd")) == ["5", "4", "6"]
    expect tab.texts(css(".day h3")) == ["28 Sun", "18 Thu", "13 Sat", "9 Tue", "2 Tue", "1 Mon"]
    expect tab.texts(css(`[aria-label="February 1, 2027"] .entry-title`)) == [
      "Mr Ogawa Visit with consultation Health and medical care",
      "Mr Ito Visit",
      "Mrs Tanaka Visit",
    ]
  })
}

test "an empty month says so, and a clerk is told why there's no diary" with scenarios, test_tabs {
  play(() => {
    tab = joined("ann").open_tab("/diary")
    expect tab.is_visible("Nothing is written for March yet.")
    expect tab.texts(css(".stats dd")) == ["0", "0", "0"]
    expect signed_in("admin")
      .open_tab("/diary")
      .has_text(css("h1"), "Only commissioners keep a diary")
  })
}
