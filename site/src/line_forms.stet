// Adding species to a list, and editing one.
import calls { Seen }
import editing { Draft }
import ../../share/quarter { Quarter }
import ../../src/lines { Line }
import ../../src/lists { Details }
import ./layout { DialogButtons, Field, FormDialog }

const example = "Lynx pardinus, GCA_900661375.1\nManis javanica"

pub view AddSpeciesDialog(lab_id: Text, quarter: Quarter, on.close) {
  <FormDialog label="Add species" on.close={on.close()}>
    <form
      on.submit={
        await Server.lists.add_drafts(lab_id, quarter, form)
        on.close()
      }
    >
      <h2>"Add species to {quarter.label()}"</h2>
      <div>
        <label>
          "Species, one to a line"
          <textarea
            name="text"
            class="pasted"
            placeholder={example}
            spellcheck="false"
            required
            autofocus
          ></textarea>
        </label>
      </div>
      <p class="muted">
        "Put the assembly's accession after a comma, or paste both columns from a spreadsheet."
      </p>
      <DialogButtons submit="Add as drafts" on.cancel={on.close()}/>
    </form>
  </FormDialog>
}

pub view LineEditor(line: Line, current: Text, on.close) {
  var draft = Draft.of(Details { species: line.species, assembly: line.assembly })

  // If a colleague hands the line in meanwhile, Save is refused, and doesn't quietly cost the line
  // its place. Once it's returned, the editor shows why and offers to resubmit it.
  var was_draft = line.status is :draft
  live is_draft = @was_draft and line.status is not :returned

  <FormDialog label="Edit a line" on.close={on.close()}>
    <form
      edits={edit @draft}
      key={line.id}
      on.submit={
        if @is_draft {
          await Server.lists.edit_draft(line.id, form)
        } else {
          // allow(unchecked-edit): The editor shows a return as soon as the page hears of it.
          await Server.lists.resubmit(Seen.of(line), form)
        }

        on.close()
      }
    >
      <h2>"Edit " <i>{line.species}</i></h2>
      if line.status is :returned {
        <p class="alert danger">"The curator returned it: {line.reason}"</p>
      }
      <Field label="Species" value={edit @draft.species} required autofocus/>
      if current != line.species {
        <p class="alert">
          "{line.species} already counts as {current}, so there's no need to correct it."
        </p>
      }
      <Field label="Assembly" value={edit @draft.assembly}/>
      if not @is_draft {
        <p class="alert warning">
          if line.status is :waiting {
            "A change gives this line a new time, behind everything handed in so far. Saving it unchanged doesn't."
          } else {
            "Resubmitting gives this line a new time, behind everything handed in so far."
          }
        </p>
      }
      <DialogButtons submit={if @is_draft { "Save" } else { "Resubmit" }} on.cancel={on.close()}/>
    </form>
  </FormDialog>
}
