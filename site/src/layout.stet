// What the screens share.
import avatar { Avatar }
import icons { Icon }
import locale
import widgets/dialog
import widgets/toasts
import ../../share/money { Usd }
import ../../src/account
import ./links { CustomerLinks, YardmasterLinks }
import ./sign_in { SignInAgain }

// Goes around every screen, including the sign-in form.
pub view Layout(children: view()) {
  <title>"Storage Yard"</title>
  if Server.session_ended { <SignInAgain/> }

  // An invisible screen keeps its typing and its scroll position.
  <div class.signed-out={Server.session_ended}>children()</div>
  <dialog.ConfirmDialog/>
  <toasts.ToastList/>

  // The last title wins, and the screen's may be private.
  if Server.session_ended { <title>"Sign in again"</title> }
}

// Goes around the screens that need an account.
pub view Shell(children: view()) in Layout {
  live name = await Server.account.my_name()
  live standing = await Server.account.standing()

  task live { await Server.follow_changes() }

  <div class="shell">
    <header>
      <a class="brand" href="/"><Icon name={icons.train_track}/>"Storage Yard"</a>
      <nav>
        match @standing {
          :yardmaster => <YardmasterLinks/>
          :works_for(customer_id) => <CustomerLinks id={customer_id}/>
          :waiting => {}
        }
      </nav>
      <div class="row">
        <a class="account" href="/account" aria-label="Your account">
          <Avatar name={@name}/>
          <span class="wide-only">{@name}</span>
        </a>
        <button class="ghost small" on.click={Server.sign_out("/")}>"Sign out"</button>
      </div>
    </header>
    children()
  </div>
}

// One column, for a screen that's mostly a form. `Outside` is the same for a visitor.
pub view Narrow(children: view()) in Shell { <main class="flow narrow">children()</main> }
pub view Outside(children: view()) in Layout { <main class="flow narrow">children()</main> }

// An input and its label. If what's typed is refused, Stet puts the reason after the label, inside
// the div.
pub view Field(label: Str, ...input) {<div><label>{label} <input .../></label></div>}

// A dialog with a heading, for a short form.
pub view FormDialog(title: Str, on.close, children: view()) {
  <dialog.Dialog class="form-dialog" aria-label={title} on.close={on.close()}>
    <h2>{title}</h2>
    children()
  </dialog.Dialog>
}

pub view FormButtons(save: Str, on.cancel) {
  <footer>
    <button class="primary">{save}</button>
    <button type="button" on.click={on.cancel()}>"Cancel"</button>
  </footer>
}

// One figure in a <dl class="stats">.
pub view Stat(label: Str, value: Str) { <div><dt>{label}</dt><dd>{value}</dd></div> }

pub fn dollars(amount: Usd) -> Text { locale.money(amount, "USD") }
