// The rulings whose guidance or discussion has what's in the search box.
import ../../src/mentions
import ./parts { StatusBadge }

pub view MentionedIn(typed: Text) {
  live answer = Server.mentions.search(typed)

  // Otherwise a search that failed would look like one that found nothing.
  if @answer.failure is some(failure) {
    <p class="alert danger" role="alert">"Mentions couldn't be searched. {failure.message}"</p>
  }

  found = @answer else return

  if found.lines.is_empty() { return }
  <section class="mentions">
    <h2>"Mentioned in"</h2>
    <ul>
      for line in found.lines {
        <li>
          <a href="/terms/{line.id.term_id}">
            <span class="term">{line.term}</span>
            <span class="wording">{line.wording}</span>
            <StatusBadge status={line.status}/>
          </a>
        </li>
      }
    </ul>
    if found.more > 0 {
      <p class="muted more">{found.more.with_noun("more ruling", "more rulings")}</p>
    }
  </section>
}
