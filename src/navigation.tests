// Getting from one screen to another.
import test_tabs { css }
import server/scenarios
import ./account { signed_in }
import ./busy_desk { busy_desk }
import ./desk { reporter }
import ./main { play }

with scenarios, test_tabs

test "the top bar leads back to the wordings" {
  play(() => {
    tab = reporter().open_tab("/changes")
    tab.click(css("nav a", text: "Wordings"))
    expect tab.texts(css("h1")) == ["Wordings in force"]
  })
}

test "each link in the top bar leads to its own screen, and is then marked as current" {
  play(() => {
    tab = signed_in("chief").open_tab("/account")
    for (link, heading) in [
      ("Wordings", "Wordings in force"),
      ("Handover", "Handover"),
      ("Changes", "Changes"),
      ("Check copy", "Check copy"),
      ("People", "People"),
    ] {
      tab.click(css("nav a", text: link))
      expect tab.texts(css("h1")) == [heading] and tab.texts(css("header [aria-current]")) == [link]
    }
  })
}

// A link whose address can't be built is drawn with none, and looks like any other.
test "every link on every screen has an address" {
  play(() => {
    busy = busy_desk()
    (tab, term) = (busy.eve.open_tab("/"), "/terms/{busy.blast}")
    screens: List<Text> = [
      "/", "/handover", "/changes", "/check", "/account", "/post", term, "{term}/replace",
      "/forgot-password", "/reset", "/nowhere",
    ]

    for screen in screens {
      tab.visit(screen)
      if screen == "/check" { tab.type("Your story", "A bombing.") }
      expect tab.count(css("a[href]")) > 0 and tab.texts(css("a:not([href])")).is_empty()
    }
  })
}
