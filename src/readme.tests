// The example under "Trying it" in README.md, step by step.
import test_tabs { BrowserTab, css, open_tab, role }
import server/scenarios { checkpoint }
import ./account { email_of, mailed_code, sign_in_by_form }
import ./desk { list_field, report_on }
import ./main { play }

fn change_to(tab: BrowserTab, name: Str) {
  tab.click("Sign out")
  sign_in_by_form(tab, name, "a-password")
}

test "a new desk's first ruling is posted, seen by a reporter and ratified"
    with scenarios, test_tabs {
  play(() => {
    (tab, since) = (open_tab("/"), checkpoint())
    sign_in_by_form(tab, "chief", "a-password")
    tab.click("People")
    tab.click("Job of Desk chief")
    tab.click(role(:menuitemradio, "Day editor"))
    jobs = [("Eve", "Evening editor"), ("Omar", "Overnight editor"), ("Rita", "Reporter")]
    for (name, job) in jobs {
      tab.type("Their name", name)
      tab.type("Their email", email_of(name))
      tab.type("Their job", job)
      tab.click("Invite")
    }

    tab.click("Wordings")
    tab.click("Post a ruling")
    tab.type("Term", "Capital of Ukraine")
    tab.type("Wording", "Kyiv")
    tab.type(list_field, "Kiev")
    tab.click("Post ruling")

    for (name, _) in jobs {
      tab.visit("/reset#{mailed_code(name, since)}")
      tab.type("Password", "a-password")
      tab.click("Set password")
    }

    tab.click("Sign in with it")
    sign_in_by_form(tab, "Rita", "a-password")
    expect tab.texts(css("td .wording")) == ["Kyiv"] and tab.is_visible("Not: Kiev")
    expect tab.texts(css("td .badge")) == ["Provisional"]
    tab.click("Check copy")
    expect report_on(tab, "Talks in Kiev ended.").advice == ["For “Kiev” (once), write Kyiv"]

    change_to(tab, "Eve")
    tab.click("Handover 1")
    tab.click("Support Kyiv")

    change_to(tab, "Omar")
    tab.click("Handover 1")
    expect tab.is_visible("Support and ratify")
    tab.click("Support Kyiv")
    tab.click("Ratify")

    change_to(tab, "Rita")
    expect tab.texts(css("td .badge")) == ["Ratified"]
  })
}
