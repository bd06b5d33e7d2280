// What the screens share.
import avatar { Avatar }
import icons { Icon }
import router
import widgets/dialog
import widgets/toasts
import widgets/tooltips
import ../../src/account
import ../../src/desk
import ./sign_in { SignInAgain }

// Goes around every screen, including the sign-in form.
pub view Layout(children: view()) {
  <title>"Yes to the Same Wedding"</title>
  if Server.session_ended { <SignInAgain/> }

  // An invisible screen keeps its typing and its scroll position.
  <div class.signed-out={Server.session_ended}>
    children()
    <dialog.ConfirmDialog/>
    <toasts.ToastList/>
    <tooltips.Tooltips/>
  </div>

  // The last title wins, and the screen's may be private.
  if Server.session_ended { <title>"Sign in again"</title> }
}

// Goes around the screens that need an account.
pub view Shell(children: view()) in Layout {
  live name = await Server.account.my_name()
  live is_director = await Server.account.is_director()
  live counts = await Server.desk.counts()

  task live { await Server.follow_changes() }

  <div class="shell">
    <header>
      <a class="brand" href="/"><Icon name={icons.heart_handshake}/>"Yes to the Same Wedding"</a>
      <nav>
        <NavLink section="inquiries" href="/"><Icon name={icons.book_open}/>"Book"</NavLink>
        <NavLink section="to-ask" href="/to-ask" count={@counts.to_ask_now}>
          <Icon name={icons.phone}/>
          "To ask"
        </NavLink>
        if @is_director {
          <NavLink section="to-confirm" href="/to-confirm" count={@counts.to_confirm}>
            <Icon name={icons.stamp}/>
            "To confirm"
          </NavLink>
          <NavLink section="people" href="/people"><Icon name={icons.users}/>"Team"</NavLink>
        }
      </nav>
      <div class="row">
        <a class="row me" href="/account" aria-label="Your account">
          <Avatar name={@name}/>
          <span class="my-name">{@name}</span>
        </a>
        <button
          class="ghost icon"
          aria-label="Sign out"
          data-tip="Sign out"
          on.click={Server.sign_out("/")}
        >
          <Icon name={icons.log_out}/>
        </button>
      </div>
    </header>
    children()
  </div>
}

// `section` is how the paths of its screens begin. The book is also at "/".
view NavLink(section: Str, count: Int = 0, children: view(), ...a) {
  <a aria-current={if (router.segments().first() else "inquiries") == section { "page" }} ...>
    children()
    if count > 0 { <span class="count">{count}</span> }
  </a>
}

// Goes around the screens for choosing a password, which need no account.
pub view Doorway(children: view()) in Layout { <main class="flow narrow">children()</main> }

// An input and its label. If what's typed is refused, Stet puts the reason after the label, inside
// the div.
pub view Field(label: Str, ...input) {<div><label>{label} <input .../></label></div>}
