import tasks
import test_tabs { css }
import server/scenarios { kill, start }
import ./desk {
  Form, editor, fill_form, list_field, open_harbor_town, opening, replacing, report_on, reporter,
  supporting, wait_until,
}
import ./main { play }
import ./stylebook

with scenarios, test_tabs

const remedy = "To change that, propose a replacement there and have it ratified."

test "a post that contradicts another term is told which, and the form keeps what was typed" {
  (wording, typed, reason) = each(
    ("VARNECK", "", "says not to write “VARNECK”."),
    ("Varnik", "Warnik\nVarnek", "says to write “Varnek”."),
  )

  play(() => {
    _ = open_harbor_town()
    eve = editor("Eve", :evening)
    tab = fill_form(eve, "Port city", Form { wording, list: typed })
    tab.click("Post ruling")
    expect tab.texts(css(".field-error")) == ["A ruling on “Harbor town” {reason} {remedy}"]
    expect (tab.value("Term"), tab.value("Wording")) == ("Port city", wording)
    expect tab.value(list_field) == typed
    expect eve.send(Server.stylebook.entries()).size == 1
  })
}

test "only a whole wording on another term is a contradiction" {
  play(() => {
    _ = open_harbor_town()
    eve = editor("Eve", :evening)
    town = eve.send(Server.stylebook.entries())[0].id
    mayor = eve.send(opening("Mayor", "Ana Varneck", 22, dont_write: "Warnek"))
    expect report_on(reporter().open_tab("/check"), "Ana Varneck left Varneck").marks == ["Varneck"]
    eve.send(replacing(town, 1, "Varneck", 22, dont_write: "Varnek"))

    form = eve.open_tab("/terms/{mayor}/replace")
    form.type("Wording", "Ana")
    form.type(list_field, "Varneck")
    form.click("Post ruling")
    expect form.has_text(css(".field-error"), "“Harbor town” says to write “Varneck”.")
    expect form.value("Wording") == "Ana" and form.value(list_field) == "Varneck"
  })
}

test "a wording and a spelling are compared as terms' names are" {
  (typed, is_same) = each(
    ("  st O‘NEIL–pőrt\u{200b}", true),
    ("St O'Neil-Po\u{30b}rt", true),
    ("St O'Neil-Port", false),
    ("St O'Neil Pőrt", false),
  )

  play(() => {
    dana = editor("Dana", :day)
    (first, second) = each(
      (opening("One", "St O'Neil-Pőrt", 22), opening("Two", "Orla", 22, dont_write: typed)),
      (opening("One", "Orla", 22, dont_write: "St O'Neil-Pőrt"), opening("Two", typed, 22)),
    )

    _ = dana.send(first)
    expect dana.post_call(second).status() == if is_same { 400 } else { 200 }
  })
}

test "a ruling that could yet return stops a post, until it lapses or a newer one is ratified" {
  play(() => {
    wait_until(15)
    (dana, eve, omar) = (editor("Dana", :day), editor("Eve", :evening), editor("Omar", :overnight))
    port = dana.send(opening("Event at the port", "blast", 16, dont_write: "bang"))
    dana.send(replacing(port, 1, "explosion", 22))
    quarry = each(
      opening("Quarry accident", "rockfall", 22, dont_write: "blast"),
      opening("Quarry accident", "bang", 22),
    )

    kill()
    start([])
    expect eve.send(quarry) fails e and e.message.contains("“Event at the port”")
    if each(false, true) {
      wait_until(16)
    } else {
      _ = (eve.send(supporting(port, 2)), omar.send(supporting(port, 2)))
    }

    _ = eve.send(quarry)
  })
}

test "a ratified ruling stops a post for good, even from under a newer one" {
  play(() => {
    dana = editor("Dana", :day)
    port = dana.send(opening("Event at the port", "blast", 10))
    for name in ["Eve", "Eli"] { _ = editor(name, :evening).send(supporting(port, 1)) }
    dana.send(replacing(port, 1, "explosion", 22))
    wait_until(11)
    expect dana.send(opening("Quarry accident", "rockfall", 12, dont_write: "blast")) fails e
      and e.message.contains("“blast”")
  })
}

test "of two editors who post contradictions at once, one does and the other is told" {
  play(() => {
    editors = [editor("Dana", :day), editor("Eve", :evening)]
    port = editors[0].send(opening("Event at the port", "explosion", 22))
    quarry = editors[1].send(opening("Quarry accident", "slide", 22))
    posts = [
      replacing(port, 1, "blast", 22),
      replacing(quarry, 1, "rockfall", 22, dont_write: "blast"),
    ]
    simulate(only: [], () => {
      replies = tasks.map_index(2, i => editors[i].post_call(posts[i]))
      expect replies.map(reply => reply.status()).sorted() == [200, 400]
      expect replies.count(reply => reply.contains("“blast”")) == 1
      wordings = editors[0].send(Server.stylebook.entries()).map(entry => entry.wording else "")
      expect wordings == ["blast", "slide"] or wordings == ["explosion", "rockfall"]
    })
  })
}
