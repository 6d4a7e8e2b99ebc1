import tasks
import server/scenarios { kill, start }
import ./desk { editor, opening, replacing, reporter, wait_until, wording_of }
import ./main { play }
import ./stylebook

with scenarios

test "a ruling takes effect at once, and lapses even while the server is down" {
  play(() => {
    (dana, rita) = (editor("Dana", :day), reporter())
    town = dana.send(opening("The town", "Varnek", 12))
    dana.send(replacing(town, 1, "  Old   Varnik ", 10))
    expect wording_of(rita, town) == "Old Varnik"
    kill()
    wait_until(10)
    start([])
    expect wording_of(rita, town) == "Varnek"
    wait_until(12)
    expect wording_of(rita, town) is none
  })
}

test "a reporter can't post" {
  play(() => {
    (town, rita) = (editor("Dana", :day).send(opening("The town", "Varnek", 12)), reporter())
    expect rita.send(opening("The river", "Orla", 12)) fails e and e.kind is :forbidden
    expect rita.send(replacing(town, 1, "Varnik", 12)) fails e and e.kind is :forbidden
  })
}

test "an expiry has to be in the next seven days" {
  play(() => {
    dana = editor("Dana", :day)
    expect dana.send(opening("The town", "Varnek", 9)) fails e
      and e.message == "That time has already passed. Choose a later one."
    expect dana.send(opening("The town", "Varnek", 7 * 24 + 10)) fails e
      and e.message == "Choose a time in the next 7 days."
    expect dana.send(Server.stylebook.entries()).is_empty()
    _ = dana.send(opening("The town", "Varnek", 7 * 24 + 9))
  })
}

test "a term can't be opened twice by changing its case or spacing" {
  play(() => {
    dana = editor("Dana", :day)
    _ = dana.send(opening("The town", "Varnek", 12))
    expect dana.send(opening(" the \u{a0}TOWN", "Varnik", 12)) fails e
      and e.message.contains("already has a ruling")
  })
}

test "of three editors who replace a wording at once, one does and the others are told" {
  play(() => {
    names = ["Dana", "Dev", "Dora"]
    editors = names.map(name => editor(name, :day))
    town = editors[0].send(opening("The town", "Varnek", 12))
    simulate(only: [], () => {
      replies = tasks.map_index(3, i => editors[i].post_call(replacing(town, 1, names[i], 12)))
      winner = replies.find_where(reply => reply.status() == 200) else panic("nobody won")
      expect replies.count(reply => reply.contains("Someone has just posted")) == 2
      expect wording_of(editors[0], town) == names[winner]
    })
  })
}
