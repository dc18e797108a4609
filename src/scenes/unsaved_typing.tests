// What's typed in a dialog mustn't be lost to a slip of the hand.
import test_tabs { css }
import server/scenarios
import ../account { joined }
import ../main { play }

test "Escape doesn't throw away a note that's half written" with scenarios, test_tabs {
  play(() => {
    tab = joined("ann").open_tab("/diary")
    tab.click("New entry")
    tab.type("Private note", "She has fallen again.")
    tab.press("escape")
    expect tab.count(css(".entry-dialog")) == 1
    tab.click("Keep writing")
    tab.click("Save")
    expect tab.texts(css(".note")) == ["She has fallen again."]
  })
}
