// Days and months are Japan's, wherever the device is. A scene begins at 18:00 on 1 March in Japan.
import test_tabs { BrowserTab, css, open_blank_tab }
import server/scenarios { move_clock, wait }
import ../account { joined, sign_in_by_form, signed_in }
import ../diary { entry_on, write }
import ../main { play }
import ../people { invited }
import ../returns { hand_in_month }
import ../review { accept_month, question_month }
import ../support/samples { open_ward }
import ../support/screens { dates_on, send_reminders }
import ../watch_list { watch }

// It tries a device that's behind Japan, and one that's ahead of it.
fn tab_abroad(name: Str, address: Str) -> BrowserTab {
  tab = open_blank_tab(browser: name)
  tab.set_time_zone(each("America/Los_Angeles", "Pacific/Kiritimati"))
  tab.visit(address)
  sign_in_by_form(tab, name, "a-password")
  tab
}

test "a return's history and its seal have Japan's dates" with scenarios, test_tabs {
  play(() => {
    ((ann, ann_id), admin) = (invited("ann"), signed_in("admin"))
    move_clock(5h + 59m)  // 23:59 on 1 March
    hand_in_month(ann)
    move_clock(1m)  // midnight, when it's still 1 March in UTC
    question_month(admin, ann_id, :visits)
    hand_in_month(ann)
    move_clock(24h)
    accept_month(admin, ann_id)
    write(ann, entry_on("2027-02-20"))

    (name, address) = each(("ann", "/returns/2027-02"), ("admin", "/ward/2027-02/{ann_id}"))
    tab = tab_abroad(name, address)
    expect tab.texts(css(".history small"))
      == ["Mar 3, 2027", "Mar 2, 2027", "Mar 2, 2027", "Mar 1, 2027"]
    expect tab.texts(css(".seal > *")) == ["Accepted", "Mar 3, 2027", "Admin"]
    if name == "ann" {
      expect tab.has_text(css(".standing"), "changed since Mar 2, 2027.")
    }
  })
}

test "a commissioner's screens turn to April at midnight in Japan" with scenarios, test_tabs {
  play(() => {
    _ = joined("ann")
    move_clock(24h * 30 + 5h + 59m)
    tab = tab_abroad("ann", "/diary")
    expect tab.texts(css("h1")) == ["March 2027"] and tab.count(css(".reminder")) == 1

    move_clock(1m)
    tab.reload()
    expect tab.texts(css("h1")) == ["April 2027"] and tab.count(css(".reminder")) == 2
    tab.click("New entry")
    expect tab.value("Date") == "2027-04-01"
    tab.visit("/returns/2027-03")
    expect tab.is_visible("Hand in")
    tab.visit("/returns")
    expect tab.texts(css("h1")) == ["Your returns, 2026"] and not tab.is_visible("In progress")
    tab.click("Next year")
    expect tab.is_visible("In progress")
  })
}

test "a clerk's screens turn to April at midnight in Japan" with scenarios, test_tabs {
  play(() => {
    _ = joined("ann")
    move_clock(24h * 30 + 5h + 59m)
    tab = tab_abroad("admin", "/ward")
    for (last_month, this_month) in [("February 2027", "2027-03"), ("March 2027", "2027-04")] {
      tab.visit("/ward")
      expect tab.texts(css("h1")) == ["Returns for {last_month}"]
      tab.visit("/figures")
      expect tab.texts(css("tbody a")).last() == last_month
      tab.visit("/people")
      tab.click("Invite someone")
      expect tab.value("First month to report") == this_month
      move_clock(1m)
    }
  })
}

test "a household falls due at midnight in Japan, on a screen that's left open"
    with scenarios, test_tabs {
  play(() => {
    ann = joined("ann")
    watch(ann, "Mori", 7)
    for date in ["2027-02-10", "2027-02-23"] { write(ann, entry_on(date, who: "Mori")) }
    move_clock(5h + 59m)
    (address, marker, words) = each(
      ("/diary", ".households-due", "1 household is due a visit"),
      ("/watch", ".due", "Due Mar 2, 2027"),
    )

    tab = tab_abroad("ann", address)
    expect tab.texts(css(marker)) == []
    wait(1m + 5s)
    expect tab.texts(css(marker)) == [words]
  })
}

test "a chase has Japan's date, and another can follow at midnight there"
    with scenarios, test_tabs {
  play(() => {
    _ = open_ward()
    move_clock(13h + 59m)
    tab = tab_abroad("kei", "/ward")
    for date in ["Mar 1, 2027", "Mar 2, 2027"] {
      expect send_reminders(tab) == "2 commissioners were chased."
      expect dates_on(tab) == [date, date, "", ""]
      expect send_reminders(tab) == "There was nobody to chase."
      move_clock(1m)
    }
  })
}
