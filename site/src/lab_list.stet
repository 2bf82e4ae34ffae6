// The member labs, for a curator to add to and rename.
import editing { Draft }
import ../../src/labs { Lab }
import ./layout { DialogButtons, Field, FormDialog }

pub view LabList(labs: [Lab]) {
  <section class="stack">
    <h2>"Member labs"</h2>
    if labs.is_empty() {
      <p class="empty">"Add the first lab, and then invite its people."</p>
    }
    <ul class="list labs">
      for lab in labs { <LabRow lab={lab}/> }
    </ul>
    <form
      class="row"
      on.submit={
        _ = await Server.labs.add(form)
        form.reset()
      }
    >
      <div><input name="name" aria-label="New lab" placeholder="New lab's name" required/></div>
      <button>"Add lab"</button>
    </form>
  </section>
}

view LabRow(lab: Lab) {
  var is_renaming = false

  <li>
    <div class="lab-name">{lab.name}</div>
    <button class="ghost small" aria-label="Rename {lab.name}" on.click={@is_renaming = true}>
      "Rename"
    </button>
    if @is_renaming {
      <RenameDialog lab={lab} on.close={@is_renaming = false}/>
    }
  </li>
}

view RenameDialog(lab: Lab, on.close) {
  var draft = Draft.of(lab.name)

  <FormDialog label="Rename a lab" on.close={on.close()}>
    <form
      edits={edit @draft}
      key={lab.id}
      on.submit={
        await Server.labs.rename(lab.id, form)
        on.close()
      }
    >
      <h2>"Rename {lab.name}"</h2>
      <Field label="Lab's name" value={edit @draft} required autofocus/>
      <DialogButtons submit="Save" on.cancel={on.close()}/>
    </form>
  </FormDialog>
}
