// The list under the table on Wordings.
import test_tabs { BrowserTab, css }
import server/scenarios { becomes_true }
import ./account { signed_in }
import ./desk { commenting, editor, objecting, opening, replacing, reporter, wait_until }
import ./people { invited }
import ./main { play }
import ./port_desk { PortDesk, port_desk }

with scenarios, test_tabs

fn lines_in(tab: BrowserTab) -> List<Text> {
  (terms, wordings) = (tab.texts(css(".mentions .term")), tab.texts(css(".mentions .wording")))
  statuses = tab.texts(css(".mentions .badge"))
  List.filled_by(terms.size, i => "{terms[i]}: {wordings[i]}, {statuses[i]}")
}

// The list has to come within a second.
fn search_for(tab: BrowserTab, typed: Str) -> List<Text> {
  tab.type("Find a term or any spelling", typed)
  scenarios.wait(1s)
  lines = lines_in(tab)
  expect tab.is_visible("Mentioned in") == not lines.is_empty()
  expect_fair_verdict(tab)
  lines
}

// The page says that there are no results just when it shows none.
fn expect_fair_verdict(tab: BrowserTab) {
  (has_terms, has_lines) = (tab.count(css("td .term")) > 0, not lines_in(tab).is_empty())
  for words in ["No results", "Try other words"] {
    expect tab.screen().contains(words) == not (has_terms or has_lines)
  }

  expect tab.screen().contains("No term matches.") == (has_lines and not has_terms)
}

const zone = "Closed area: exclusion zone, Provisional"
const blast = "Event at the port: blast, Lapsed"
const bombing = "Event at the port: bombing, Provisional"
const explosion = "Event at the port: explosion, Provisional"
const director = "Port director: Ilse Maršík, Provisional"

test "an editor finds the rulings that rested on a source, and each leads to its term" {
  play(() => {
    PortDesk { dana, area, .. } = port_desk()
    tab = dana.open_tab("/")
    expect search_for(tab, "harbor master") == [zone, bombing]
    expect tab.count(css("td .term")) == 0 and tab.count(css(".more")) == 0
    tab.click(css(".mentions li:first-child a"))
    expect tab.address() == "/terms/{area}" and tab.texts(css("h1")) == ["Closed area"]
  })
}

test "a reporter finds guidance, even a lapsed ruling's or across lines, and no source" {
  play(() => {
    tab = port_desk().rita.open_tab("/")
    expect search_for(tab, "POLICE") == [explosion, blast]
    expect tab.count(css("td .term")) == 0
    expect search_for(tab, "cause until") == [explosion]
    expect search_for(tab, "harbor master").is_empty()
  })
}

test "the search takes three characters, in one run of one text" {
  play(() => {
    tab = port_desk().eve.open_tab("/")
    expect search_for(tab, " simon ") == [director]
    expect search_for(tab, "dep") == [director]
    for typed in ["de", "master harbor", "that the harbor", ""] {
      expect search_for(tab, typed).is_empty()
    }
  })
}

test "a wording is found by the table, and isn't a mention" {
  play(() => {
    tab = port_desk().dana.open_tab("/")
    expect search_for(tab, "bombing").is_empty()
    expect tab.texts(css("td .term")) == ["Event at the port"]
  })
}

test "the Status and Kind filters apply only to the table" {
  play(() => {
    PortDesk { dana, area, .. } = port_desk()
    _ = dana.send(opening("Top officer", "police chief", 22, kind: :person))
    dana.send(replacing(area, 1, "police cordon", 22))
    tab = dana.open_tab("/")
    expect search_for(tab, "police") == [explosion, blast]
    expect tab.texts(css("td .term")) == ["Closed area", "Top officer"]

    tab.click("Filter by Kind")
    tab.click("Person")
    tab.press("escape")
    expect tab.texts(css("td .term")) == ["Top officer"] and lines_in(tab) == [explosion, blast]
    tab.click("Filter by Status")
    tab.click("Ratified")
    expect tab.count(css("td .term")) == 0 and lines_in(tab) == [explosion, blast]
    expect_fair_verdict(tab)
  })
}

test "the list follows a comment and a lapse, with no more typing" {
  play(() => {
    PortDesk { dana, eve, port, .. } = port_desk()
    scenarios.wait(12h - 1m)
    tab = dana.open_tab("/")
    expect search_for(tab, "deputy") == [director]
    eve.send(commenting(port, 3, "The deputy mayor agrees."))
    expect becomes_true(5s, () => lines_in(tab) == [explosion, director])
    wait_until(22)
    expect becomes_true(5s, () => tab.texts(css(".mentions .badge")) == ["Lapsed", "Lapsed"])
  })
}

test "an editor who is taken off their shift loses the lines that came from the discussion" {
  play(() => {
    _ = port_desk()
    (omar, omar_id) = invited("Omar", :overnight)
    tab = omar.open_tab("/")
    expect search_for(tab, "harbor master") == [zone, bombing]
    signed_in("chief").send(Server.people.set_shift(omar_id, none))
    expect becomes_true(5s, () => not tab.is_visible("Mentioned in"))
    expect_fair_verdict(tab)
  })
}

test "the first 50 are listed, and the rest are counted" {
  play(() => {
    dana = port_desk().dana
    for n in reverse 1..=60 {
      _ = dana.send(opening("T{n.zero_pad(2)}", "w{n}", 22, "Attribute it."))
    }

    tab = dana.open_tab("/")
    expect search_for(tab, "attribute")
      == List.filled_by(50, i => "T{(i + 1).zero_pad(2)}: w{i + 1}, Provisional")
    expect tab.texts(css(".more")) == ["10 more rulings"]
  })
}

test "terms come in the table's order, whatever their capitals, accents and numbers" {
  play(() => {
    dana = port_desk().dana
    for name in ["Zone", "Pier 10", "École", "apron", "Pier 9", "“Quay”", "Ferry"] {
      _ = dana.send(opening(name, "{name} dock", 22, "Say dock."))
    }

    tab = dana.open_tab("/")
    _ = search_for(tab, "dock")
    expect tab.texts(css(".mentions .term"))
      == ["“Quay”", "apron", "École", "Ferry", "Pier 9", "Pier 10", "Zone"]
    expect tab.texts(css("td .term")) == tab.texts(css(".mentions .term"))
  })
}

test "a search that fails says so, and doesn't leave the last one's lines" {
  play(() => {
    tab = port_desk().dana.open_tab("/")
    expect search_for(tab, "deputy") == [director]
    tab.set_network(:offline)
    tab.type("Find a term or any spelling", "harbor master")
    scenarios.wait(1s)
    expect lines_in(tab).is_empty() and not tab.is_visible("Mentioned in")

    // Until there's an answer, it's too soon to say that there are none.
    expect not tab.screen().contains("No results")
    expect becomes_true(1m, () => tab.screen().contains("Mentions couldn't be searched."))
    tab.set_network(:ok)
    expect becomes_true(1m, () => lines_in(tab) == [zone, bombing])
    expect not tab.screen().contains("Mentions couldn't be searched.")
  })
}

test "on a phone, a search that only has mentions shows them, and doesn't say that it has none" {
  play(() => {
    wait_until(15)
    dana = editor("Dana", :day)
    town = dana.send(opening("Harbor town", "Varnek", 16))
    _ = dana.send(opening("Event at the port", "explosion", 16))
    editor("Eve", :evening).send(objecting(town, 1, "Only the harbor master says so."))
    tab = dana.open_tab("/")
    tab.resize(390, 800)
    expect search_for(tab, "harbor master") == ["Harbor town: Varnek, Provisional"]
    expect not (tab.screen().contains("No results") or tab.screen().contains("Try other words"))
    heading = tab.bounding_box(css(".mentions h2"))
    expect tab.bounding_box(css("h1")).y > 0.0
    expect heading.y + heading.height <= tab.bounding_box(css(".shell > header nav")).y

    rita = reporter().open_tab("/")
    screens = ["harbor master", "lighthouse keeper"].map(typed => {
      expect search_for(rita, typed).is_empty()
      rita.screen().replace(typed, "")
    })

    expect screens[0].contains("No results") and screens[0] == screens[1]
  })
}

test "what the page says of a search follows what it shows, from any search to any other" {
  set_time_limit(3m)
  searches: [Str] = ["", "lighthouse", "harbor master", "bombing", "port"]
  play(() => {
    PortDesk { dana, rita, .. } = port_desk()
    _ = dana.send(opening("The quay", "Port Quay", 22, "It's in the port."))
    tab = each(dana, rita).open_tab("/")
    for first in searches {
      for second in searches { _ = (search_for(tab, first), search_for(tab, second)) }
    }
  })
}
