// The rulings whose guidance or discussion has what's in the search box.
import ../../src/mentions
import ./parts { StatusBadge }

// `children` is the table of terms, which says "No results" if it has none.
pub view WithMentions(typed: Text, has_terms: Bool, children: view()) {
  live answer = Server.mentions.search(typed)

  // Until the answer has come, it's too soon to say that there are no results.
  live may_have_lines = if @answer is some(it) {
    not it.lines.is_empty()
  } else {
    @answer.failure is none
  }

  if @may_have_lines and not has_terms {
    <p class="muted" role="status">"No term matches."</p>
  } else {
    children()
  }

  // Otherwise a search that failed would look like one that found nothing.
  if @answer.failure is some(failure) {
    <p class="alert danger" role="alert">"Mentions couldn't be searched. {failure.message}"</p>
  }

  found = @answer else return

  if found.lines.is_empty() { return }
  <section class="mentions">
    <h2>"Mentioned in"</h2>
    <ul>
      for line in found.lines {
        <li>
          <a href="/terms/{line.id.term_id}">
            <span class="term">{line.term}</span>
            <span class="wording">{line.wording}</span>
            <StatusBadge status={line.status}/>
          </a>
        </li>
      }
    </ul>
    if found.more > 0 {
      <p class="muted more">{found.more.with_noun("more ruling", "more rulings")}</p>
    }
  </section>
}
