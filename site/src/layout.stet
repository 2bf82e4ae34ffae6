// What the screens share, whether or not anyone is signed in.
import icons { Icon }
import widgets/dialog
import widgets/toasts
import widgets/tooltips
import ./sign_in { SignInAgain }

// Goes around every screen.
pub view Layout(children: view()) {
  <title>"New Branches Sequenced"</title>
  if Server.session_ended { <SignInAgain/> }

  // An invisible screen keeps its typing and its scroll position.
  <div class.signed-out={Server.session_ended}>children()</div>
  <dialog.ConfirmDialog/>
  <toasts.ToastList/>
  <tooltips.Tooltips/>

  // The last title wins, and the screen's may be private.
  if Server.session_ended { <title>"Sign in again"</title> }
}

pub view PublicLayout(children: view()) in Layout { <Doorway>children()</Doorway> }

// The frame for someone who isn't inside the app yet.
pub view Doorway(children: view()) {
  <div class="doorway">
    <aside>
      <Icon name={icons.sprout}/>
      <p class="doorway-title">"New Branches Sequenced"</p>
      <p>
        "Hand in the species that your lab has sequenced, and earn credit for how much of the tree of life each one newly covers."
      </p>
    </aside>
    <main class="stack">children()</main>
  </div>
}

// An input and its label. If what's typed is refused, Stet puts the reason after the label, inside
// the div.
pub view Field(label: Str, ...input) {<div><label>{label} <input .../></label></div>}

// A dialog around a form. Escape or a click outside asks before it throws away what was typed.
pub view FormDialog(label: Str, on.close, children: view()) {
  var has_typing = false

  <dialog.Dialog
    aria-label={label}
    on.input={@has_typing = true}
    on.close={if not @has_typing or await confirm_discard() { await on.close() }}
  >
    children()
  </dialog.Dialog>
}

fn confirm_discard() -> Bool {
  await dialog.confirm(
    "Discard what you've typed?",
    accept: "Discard",
    decline: "Keep it",
    is_destructive: true,
  )
}

// The end of a dialog's form.
pub view DialogButtons(submit: Str, disabled: Bool = false, on.cancel) {
  <footer>
    <button type="button" on.click={on.cancel()}>"Cancel"</button>
    <button class="primary" disabled={disabled}>{submit}</button>
  </footer>
}
