// The frames that go around the screens.
import avatar { Avatar }
import icons { Icon }
import router
import widgets/dialog
import widgets/toasts
import widgets/tooltips
import ../../share/shifts { job_title }
import ../../src/account
import ../../src/handover
import ./sign_in { SignInAgain }

const app_name = "Good Until Next Shift"

view Layout(children: view()) {
  <title>{app_name}</title>
  if Server.session_ended { <SignInAgain/> }

  // An invisible screen keeps its typing and its scroll position.
  <div class.signed-out={Server.session_ended}>children()</div>

  // The last title wins, and the screen's may be private.
  if Server.session_ended { <title>"Sign in again"</title> }
}

// This goes around the screens that a visitor can see.
pub view Entrance(children: view()) in Layout {
  <div class="entrance">
    <aside>
      <Icon name={icons.hourglass}/>
      <p class="masthead">{app_name}</p>
      <p>"A wording takes effect at once, and lapses unless another shift ratifies it."</p>
    </aside>
    <main class="stack">children()</main>
  </div>
}

// This goes around the screens that need an account.
pub view Shell(children: view()) in Layout {
  live me = await Server.account.me()
  live awaiting = await Server.handover.count_awaiting_me()

  task live { await Server.follow_changes() }

  <div class="shell">
    <header>
      <a class="brand" href="/" aria-label={app_name}>
        <Icon name={icons.hourglass}/><span>{app_name}</span>
      </a>
      <nav>
        <NavLink to="/"><Icon name={icons.book_open}/>"Wordings"</NavLink>
        <NavLink to="/handover">
          <Icon name={icons.vote}/>
          "Handover"
          if @awaiting > 0 {
            <span class="badge" data-tip="Waiting for your vote">{@awaiting}</span>
          }
        </NavLink>
        <NavLink to="/changes"><Icon name={icons.scroll_text}/>"Changes"</NavLink>
        <NavLink to="/check"><Icon name={icons.spell_check}/>"Check copy"</NavLink>
        if @me.is_chief {
          <NavLink to="/people"><Icon name={icons.users}/>"People"</NavLink>
        }
      </nav>
      <div class="row">
        <a class="me" href="/account" aria-label="Your account">
          <Avatar name={@me.name}/>
          <span class="who">{@me.name}<small>{job_title(@me.shift)}</small></span>
        </a>
        <button class="ghost icon" aria-label="Sign out" on.click={Server.sign_out("/")}>
          <Icon name={icons.log_out}/>
        </button>
      </div>
    </header>
    <main class="flow">children()</main>
  </div>
  <dialog.ConfirmDialog/>
  <toasts.ToastList/>
  <tooltips.Tooltips/>
}

view NavLink(to: Href, children: view()) {
  live is_current = to.text() == "/{router.segments().first() else ""}"

  <a href={to} aria-current={if @is_current { "page" }}>
    children()
  </a>
}

// An input and its label. If what's typed is refused, Stet puts the reason after the label, inside
// the div.
pub view Field(label: Str, ...input) {<div><label>{label} <input .../></label></div>}
