// What follows "Save and add another".
import test_tabs { BrowserTab, css }
import server/scenarios
import ../account { joined }
import ../diary { entries_of, march }
import ../main { play }

fn totals_on(tab: BrowserTab) -> List<Text> { tab.texts(css(".stats dd")) }

test "Save just finishes if nothing has changed, and a nameless visit takes a new form"
    with scenarios, test_tabs {
  play(() => {
    ann = joined("ann")
    tab = ann.open_tab("/diary")
    tab.click("New entry")
    tab.type("Who or where", "Noda")
    tab.click("Save and add another")
    tab.click("Save")
    expect totals_on(tab) == ["1", "0", "1"] and tab.count(css("dialog")) == 0
    expect tab.is_visible("Nothing more was written.")

    tab.click("New entry")
    tab.click("Save")
    expect totals_on(tab) == ["2", "0", "1"]

    tab.click("New entry")
    tab.click("Save and add another")
    tab.click("Meeting")
    tab.click("Save")
    expect totals_on(tab) == ["3", "0", "1"] and entries_of(ann, march).size == 4
  })
}
