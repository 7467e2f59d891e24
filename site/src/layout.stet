// The frames that go around the screens.
import avatar { Avatar }
import drafts
import icons { Icon }
import router
import widgets/dialog
import widgets/toasts
import widgets/tooltips
import ../../src/account
import ./sign_in { SignInAgain }

// Goes around every screen, including the sign-in form.
pub view Layout(children: view()) {
  <title>"Hearing Days"</title>
  if Server.session_ended { <SignInAgain/> }

  // An invisible screen keeps its typing and its scroll position.
  <div class.signed-out={Server.session_ended}>children()</div>

  // The last title wins, and the screen's may be private.
  if Server.session_ended { <title>"Sign in again"</title> }
}

// Goes around the screens that need no account.
pub view Plain(children: view()) in Layout { <main class="flow narrow">children()</main> }

// Goes around the screens that need an account.
pub view Shell(children: view()) in Layout {
  live me = await Server.account.me()
  live section = router.segments().first() else ""

  task live { await Server.follow_changes() }

  <div class="shell side">
    <header>
      <a class="brand" href="/"><Icon name={icons.landmark}/>"Hearing Days"</a>
      <nav>
        <a href="/" aria-current={if @section == "" { "page" }}>
          <Icon name={icons.layout_dashboard}/>"Overview"
        </a>
        <a href="/claims" aria-current={if @section is "claims" | "new-claim" { "page" }}>
          <Icon name={icons.receipt_text}/>"Claims"
        </a>
        <a href="/payments" aria-current={if @section == "payments" { "page" }}>
          <Icon name={icons.banknote}/>"Payments"
        </a>
        <a href="/timetable" aria-current={if @section == "timetable" { "page" }}>
          <Icon name={icons.calendar_clock}/>"Timetable"
        </a>
        if @me.is_registrar {
          <a href="/groups" aria-current={if @section == "groups" { "page" }}>
            <Icon name={icons.users}/>"Groups"
          </a>
        }
        if @me.group_id is some(group_id) {
          <a href="/groups/{group_id}" aria-current={if @section == "groups" { "page" }}>
            <Icon name={icons.users}/>"Our group"
          </a>
        }
        <a href="/hearing" aria-current={if @section == "hearing" { "page" }}>
          <Icon name={icons.scale}/>"Terms"
        </a>
        if @me.is_registrar {
          <a href="/people" aria-current={if @section == "people" { "page" }}>
            <Icon name={icons.key_round}/>"People"
          </a>
        }
      </nav>
      <div class="row whoami">
        <a href="/account" aria-label="Your account">
          <Avatar name={@me.name}/><span class="wide-only">{@me.name}</span>
        </a>
        <button
          class="ghost icon"
          aria-label="Sign out"
          title="Sign out"
          on.click={Server.sign_out("/")}
        >
          <Icon name={icons.log_out}/>
        </button>
      </div>
    </header>
    <main class="flow">children()<drafts.UnsavedDrafts/></main>
  </div>
  <dialog.ConfirmDialog/>
  <toasts.ToastList/>
  <tooltips.Tooltips/>
}

// An input and its label. If what's typed is refused, Stet puts the reason after the label, inside
// the div.
pub view Field(label: Str, ...input) {<div><label>{label} <input .../></label></div>}
