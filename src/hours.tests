import test_tabs
import server/scenarios
import ./account { signed_in }
import ./desk { editor, monday_at }
import ./handover
import ./main { play }
import ./schedule { Stint }

test "a chief sets the hours, and is told of mistakes" with scenarios, test_tabs {
  play(() => {
    chief = signed_in("chief")
    tab = chief.open_tab("/people")
    tab.type("Evening starts", "06:00")
    tab.click("Save hours")
    expect tab.is_visible("Each shift has to start at a different time.")

    tab.type("Evening starts", "15:00")
    tab.type("The desk's time zone", "Paris")
    tab.click("Save hours")
    expect tab.is_visible("Enter a zone such as UTC, Europe/London or America/New_York.")

    tab.type("The desk's time zone", "Europe/Paris")
    tab.click("Save hours")
    expect chief.send(Server.handover.day_ahead()).stints[0]
      == Stint { shift: :day, starts_at: monday_at(5), ends_at: monday_at(14) }
  })
}

test "an editor can't set the hours" with scenarios {
  play(() => {
    changing = Server.hours.change(Edit.of(Schedule {}, Schedule { zone_name: "Asia/Tokyo" }))
    expect editor("Dana", :day).send(changing) fails e and e.kind is :forbidden
  })
}
