// Getting from one screen to another.
import test_tabs { css }
import server/scenarios
import ./desk { reporter }
import ./main { play }

with scenarios, test_tabs

test "the top bar leads back to the wordings" {
  play(() => {
    tab = reporter().open_tab("/changes")
    tab.click(css("nav a", text: "Wordings"))
    expect tab.texts(css("h1")) == ["Wordings in force"]
  })
}
