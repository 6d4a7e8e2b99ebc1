// A reporter checks a story here before filing it. The story is never sent to the server.
import ../../src/stylebook { Entry }
import ./advice { WrongForm, about_to_change, advice_on }
import ./copy_check { Mention, mentions_in, problems_among, wordings_of }
import ./layout { Shell }
import ./parts { GuidanceLines, day_and_time }
import ./lexicon { Lexicon }

view CheckScreen() at "/check" in Shell {
  live entries = await Server.stylebook.entries()
  var story = ""

  // The entries change as their countdowns do, and this keeps that from remaking the lexicon.
  live wordings = @entries.map(wordings_of)
  live lexicon = Lexicon(@wordings)
  live mentions = mentions_in(@story, @entries, @lexicon)
  live problems = problems_among(@mentions)
  live changing = about_to_change(@mentions, @problems, @entries)

  <title>"Check copy"</title>
  <header>
    <hgroup>
      <h1>"Check copy"</h1>
      <p>
        "Finds wordings that have lapsed, been replaced or been ruled out. Your story isn't sent anywhere."
      </p>
    </hgroup>
  </header>
  <div class="columns">
    <textarea aria-label="Your story" placeholder="Paste your story" value={edit @story}></textarea>
    <div class="stack">
      if @story.is_blank() {
        <p class="empty">"Anything that needs changing will be marked here."</p>
      } else if @problems.is_empty() {
        <div class="alert success" role="status">"No outdated wordings were found."</div>
      } else {
        <h2>"{@problems.size.with_noun("wording", "wordings")} to look at"</h2>
        <ul class="list">
          for piece in advice_on(@problems, @entries) {
            <TermAdvice forms={piece.forms} entry={@entries[piece.term]}/>
          }
        </ul>
      }
      if not @changing.is_empty() {
        <h2>"About to change"</h2>
        <ul class="list">
          for entry in @changing { <Warning entry={entry}/> }
        </ul>
      }
      if not @problems.is_empty() { <MarkedStory story={@story} problems={@problems}/> }
    </div>
  </div>
}

view TermAdvice(forms: List<WrongForm>, entry: Entry) {
  wrong = forms.map(it => "“{it.text}” ({how_often(it.count)})").join(", ")

  <li>
    <div>
      <div class="advice">
        if entry.wording is some(current) {
          "For {wrong}, write "
          <span class="wording">{current}</span>
        } else {
          "For {wrong}, ask the desk. This term has lapsed."
        }
      </div>
      if not entry.guidance.is_empty() { <small><GuidanceLines guidance={entry.guidance}/></small> }
    </div>
    <a href="/terms/{entry.id}">{entry.term}</a>
  </li>
}

table how_often(count: Size) -> Text {
  1    => "once"
  2    => "twice"
  else => "{count} times"
}

view Warning(entry: Entry) {
  (some(wording), some(change)) = (entry.wording, entry.change) else return
  when = day_and_time(change.deadline.at)

  <li>
    <div class="change">
      <span class="wording">{wording}</span>
      if change.returning is some(next) {
        " gives way to “{next}” at {when}."
      } else {
        " lapses at {when}, with nothing to follow."
      }
    </div>
    <a href="/terms/{entry.id}">{entry.term}</a>
  </li>
}

view MarkedStory(story: Str, problems: List<Mention>) {
  <div class="card proof">
    for i, problem in problems key i {
      {story[(problems.get(i - 1)?.span.end else 0)..problem.span.start]}
      <mark>{story[problem.span.start..problem.span.end]}</mark>
    }
    {story[(problems.last()?.span.end else 0)..]}
  </div>
}
