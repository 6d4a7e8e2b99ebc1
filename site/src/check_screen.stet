// A reporter checks a story here before filing it. The story is never sent to the server.
import ../../src/stylebook { Entry }
import ./advice { WrongForm, about_to_change, advice_on }
import ./copy_check { Checker, forms_of }
import ./layout { Shell }
import ./marks { Mark }
import ./parts { GuidanceLines, day_and_time }

view CheckScreen() at "/check" in Shell {
  live entries = await Server.stylebook.entries()
  var story = ""

  // The entries change as their countdowns do, and this keeps that from remaking the checker.
  live forms = @entries.map(forms_of)
  live checker = Checker(@forms)
  live findings = @checker.check(@story)
  live marks = @findings.marks
  live changing = about_to_change(@findings, @entries)

  <title>"Check copy"</title>
  <header>
    <hgroup>
      <h1>"Check copy"</h1>
      <p>
        "Finds wordings that have lapsed, been replaced or been ruled out. Your story isn't sent anywhere."
      </p>
    </hgroup>
  </header>
  <div class="columns">
    <textarea aria-label="Your story" placeholder="Paste your story" value={edit @story}></textarea>
    <div class="stack">
      if @story.is_blank() {
        <p class="empty">"Anything that needs changing will be marked here."</p>
      } else if @marks.is_empty() {
        <div class="alert success" role="status">"No outdated wordings were found."</div>
      } else {
        <h2>"{@marks.size.with_noun("wording", "wordings")} to look at"</h2>
        <ul class="list">
          for piece in advice_on(@marks, @entries) {
            <TermAdvice forms={piece.forms} entry={@entries[piece.term]}/>
          }
        </ul>
      }
      if not @changing.is_empty() {
        <h2>"About to change"</h2>
        <ul class="list">
          for entry in @changing { <Warning entry={entry}/> }
        </ul>
      }
      if not @marks.is_empty() { <MarkedStory story={@story} marks={@marks}/> }
    </div>
  </div>
}

view TermAdvice(forms: List<WrongForm>, entry: Entry) {
  wrong = forms.map(it => "“{it.text}” ({how_often(it.count)})").join(", ")

  <li>
    <div>
      <div class="advice">
        if entry.wording is some(current) {
          "For {wrong}, write "
          <span class="wording">{current}</span>
        } else {
          "For {wrong}, ask the desk. This term has lapsed."
        }
      </div>
      if not entry.guidance.is_empty() { <small><GuidanceLines guidance={entry.guidance}/></small> }
    </div>
    <a href="/terms/{entry.id}">{entry.term}</a>
  </li>
}

table how_often(count: Size) -> Text {
  1    => "once"
  2    => "twice"
  else => "{count} times"
}

view Warning(entry: Entry) {
  (some(wording), some(change)) = (entry.wording, entry.change) else return
  when = day_and_time(change.deadline.at)

  <li>
    <div class="change">
      <span class="wording">{wording}</span>
      if change.returning is some(next) {
        " gives way to “{next}” at {when}."
      } else {
        " lapses at {when}, with nothing to follow."
      }
    </div>
    <a href="/terms/{entry.id}">{entry.term}</a>
  </li>
}

view MarkedStory(story: Str, marks: List<Mark>) {
  <div class="card proof">
    for i, mark in marks key i {
      {story[(marks.get(i - 1)?.span.end else 0)..mark.span.start]}
      <mark>{story[mark.span.start..mark.span.end]}</mark>
    }
    {story[(marks.last()?.span.end else 0)..]}
  </div>
}
