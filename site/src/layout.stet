// What the screens share.
import avatar { Avatar }
import icons { Icon }
import router
import widgets/dialog
import widgets/toasts
import widgets/tooltips
import ../../src/account
import ../../src/inbox
import ../../src/my_day
import ./sign_in { SignInAgain }

// Goes around every screen.
pub view Layout(children: view()) {
  <title>"A Hand With the Lift"</title>
  if Server.session_ended { <SignInAgain/> }

  // An invisible screen keeps its typing and its scroll position.
  <div class.signed-out={Server.session_ended}>children()</div>

  // The last title wins, and the screen's may be private.
  if Server.session_ended { <title>"Sign in again"</title> }
}

// Goes around the screens that a visitor can reach.
pub view Doorway(children: view()) in Layout {
  <main class="flow narrow">children()</main>
}

// Goes around the screens that need an account.
pub view Shell(children: view()) in Layout {
  live name = await Server.account.my_name()
  live is_dispatcher = await Server.account.is_dispatcher()
  live is_on_crew = await Server.my_day.is_on_crew()
  live mine = await Server.inbox.show()

  task live { await Server.follow_changes() }

  // What fits depends on the time too, which passes without anything being saved.
  task keep_up_with_the_clock {
    loop {
      await sleep(30s)
      Server.refresh()
    }
  }

  <div class="shell">
    <header>
      <a class="brand" href="/"><Icon name={icons.handshake}/>"A Hand With the Lift"</a>
      <nav>
        if @is_on_crew or not @is_dispatcher {
          <a href="/" aria-current={current("")}>
            <Icon name={icons.route}/>
            "My day"
            if not @mine.questions.is_empty() {
              <span class="badge primary count">"{@mine.questions.size}"</span>
            }
          </a>
        }
        if @is_dispatcher {
          <a href="/board" aria-current={current("board")}>
            <Icon name={icons.chart_gantt}/>"Board"
          </a>
          <a href="/districts" aria-current={current("districts")}>
            <Icon name={icons.map}/>"Districts"
          </a>
          <a href="/crew" aria-current={current("crew")}><Icon name={icons.users}/>"Crew"</a>
        }
      </nav>
      <div class="row">
        <a href="/account" aria-label="Your account"><Avatar name={@name}/></a>
        <button class="ghost small" on.click={Server.sign_out("/")}>"Sign out"</button>
      </div>
    </header>
    <main class="flow">children()</main>
  </div>
  <dialog.ConfirmDialog/>
  <toasts.ToastList/>
  <tooltips.Tooltips/>
}

fn current(section: Str) -> Literal? {
  if (router.segments().first() else "") == section { "page" } else { none }
}

// An input and its label. If what's typed is refused, Stet puts the reason after the label, inside
// the div.
pub view Field(label: Str, ...input) {<div><label>{label} <input .../></label></div>}
