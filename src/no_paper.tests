import test_tabs { css }
import server/scenarios { kill, start }
import ./account { signed_in }
import ./helpers { Paper, enter_day, march, remove_day, small_paper }
import ./main { play }

with scenarios

const rows = "[aria-label='Days with no paper'] li > div"

test "an editor enters each day once and with a name, and they outlast a restart" with test_tabs {
  play(() => {
    paper = small_paper()
    tab = paper.meera.open_tab("/bureaus")
    expect tab.is_visible("No such day has been entered.")
    for date in ["2027-03-09", "2027-03-04", "2027-03-04"] {
      tab.click("Enter a day")
      tab.type("Date", date)
      tab.type("Name, such as Holi", "Press holiday")
      tab.click("Enter it")
    }

    expect tab.has_text(css("dialog"), "4 Mar 2027 is already a day with no paper.")
    tab.type("Date", "2027-03-10")
    tab.type("Name, such as Holi", " ")
    tab.click("Enter it")
    expect tab.has_text(css("dialog"), "Enter a name, such as Holi.")
    tab.close()
    expect enter_day(paper.ravi, march(10)) fails e and e.kind is :forbidden
    expect remove_day(paper.ravi, march(4)) fails e and e.kind is :forbidden

    kill()
    start([])
    expect paper.meera.open_tab("/bureaus").texts(css(rows))
      == ["4 Mar 2027 Press holiday", "9 Mar 2027 Press holiday"]
  })
}

test "an admin enters any date, and removes the one that they were shown" with test_tabs {
  play(() => {
    admin = signed_in("admin")
    for date in ["9999-12-31", "2027-03-01", "0000-01-01"] {
      enter_day(admin, Date.parse(date) else never, "होली")
    }

    expect remove_day(admin, march(1), "Flood") fails e and e.message.contains("has changed since")
    tab = admin.open_tab("/bureaus")
    tab.click("Remove 1 Mar 2027")
    tab.click("Remove it")
    expect tab.texts(css(rows)) == ["1 Jan 0 होली", "31 Dec 9999 होली"]
    expect remove_day(admin, march(1), "होली") fails e
      and e.message == "Someone has already removed that day."
  })
}
