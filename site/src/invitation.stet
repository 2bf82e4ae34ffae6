// Inviting someone to a lab, or to be a curator.
import widgets/toasts
import ../../src/access { Seat }
import ../../src/account { UserName }
import ../../src/labs { Lab }
import ../../src/people
import ./layout { DialogButtons, Field, FormDialog }

pub view InvitationDialog(labs: [Lab], on.close) {
  action invite(name: UserName, email: Text, place: Text) {
    skip if running

    seat: Seat = if place == "curator" { :curator } else { :lab(place) }
    await Server.people.invite(name, email, seat)
    toasts.show("An invitation is on its way to {email}.", kind: :success)
    await on.close()
  }

  <FormDialog label="Invite someone" on.close={on.close()}>
    <form on.submit={invite(form)}>
      <h2>"Invite someone"</h2>
      <Field label="Their name" name="name" required autocomplete="off" autofocus/>
      <Field label="Their email" name="email" type="email" required autocomplete="off"/>
      <label>
        "Their place"
        <select name="place" required>
          <option value="">"Choose…"</option>
          for lab in labs { <option value={lab.id}>{lab.name}</option> }
          <option value="curator">"Curator"</option>
        </select>
      </label>
      <p class="muted">"A curator can demote or disable any other curator, including you."</p>
      <DialogButtons submit="Send invitation" on.cancel={on.close()}/>
    </form>
  </FormDialog>
}
