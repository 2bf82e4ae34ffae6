// The dialogs in which a curator changes the synonyms. Each shows what the change would do to the
// credit before it offers to make it.
import calls { Seen }
import icons { Icon }
import widgets/toasts
import ../../src/synonym_edits { Typed }
import ../../src/synonym_uses { Uses }
import ../../src/synonyms { Synonym }
import ./layout { DialogButtons, Field, FormDialog }
import ./parts { LabName, StatusLabel }
import ./preview { Outcome, can_go_ahead }

// Goes on a line's row. Its table draws the dialog, so that it stays if the row moves.
pub view SynonymButton(written: Str, on.press) {
  <button
    class="ghost icon small"
    aria-label="Record a synonym for {written}"
    data-tip="Record a synonym"
    on.click={on.press()}
  >
    <Icon name={icons.arrow_right_left}/>
  </button>
}

// From a line, `name` is its current one, since no other can be given a synonym.
pub view SynonymDialog(name: Text = "", on.close) {
  var old_name = name
  var new_name = ""

  <RecordDialog
    title="Record a synonym"
    typed={:single(@old_name, @new_name)}
    on.close={on.close()}
  >
    <Field label="Old name" value={edit @old_name} required autofocus={name.is_empty()}/>
    <Field label="Stands for" value={edit @new_name} required autofocus={not name.is_empty()}/>
    <p class="muted">
      "Every lab's lines with the old name will count under the new, and keep their times."
    </p>
  </RecordDialog>
}

const example = "Felis concolor, Puma concolor\nMorus alba, Morus [plant] alba"

pub view PasteSynonymsDialog(on.close) {
  var text = ""

  <RecordDialog title="Paste synonyms" typed={:paste(@text)} on.close={on.close()}>
    <label>
      "The old name and then the new, a row to a line"
      <textarea
        value={edit @text}
        class="pasted"
        placeholder={example}
        spellcheck="false"
        required
        autofocus
      ></textarea>
    </label>
    <p class="muted">
      "You can paste from a spreadsheet. Rows that are already recorded are skipped."
    </p>
  </RecordDialog>
}

view RecordDialog(title: Str, typed: Typed, on.close, children: view()) {
  // Typing anything else takes the preview away, and its button with it.
  var previewed: Typed? = none

  <FormDialog label={title} on.close={on.close()}>
    <form on.submit={@previewed = typed}>
      <h2>{title}</h2>
      children()
      if @previewed == typed {
        <RecordPreview typed={typed} on.close={on.close()}/>
      } else {
        <DialogButtons submit="Preview" on.cancel={on.close()}/>
      }
    </form>
  </FormDialog>
}

view RecordPreview(typed: Typed, on.close) {
  live preview = Server.synonym_edits.preview_record(typed)

  <Outcome preview={@preview} failure={@preview.failure}>
    if @preview is some(:allowed(count, _)) {
      if count == 0 {
        <p>"That's all recorded already."</p>
      } else if typed is :paste(_) {
        <p>"It adds {count_new(count)}."</p>
      }
    }
  </Outcome>
  <footer>
    <button type="button" on.click={on.close()}>"Cancel"</button>
    <button
      type="button"
      class="primary"
      disabled={not can_go_ahead(@preview)}
      on.click={
        recorded = await Server.synonym_edits.record(typed)
        toasts.show("Recorded {count_new(recorded)}.", kind: :success)
        await on.close()
      }
    >
      "Record"
    </button>
  </footer>
}

fn count_new(count: Int) -> Text { count.with_noun("new synonym", "new synonyms") }

pub view RemoveSynonymDialog(synonym: Synonym, on.close) {
  live preview = Server.synonym_edits.preview_remove(synonym.id)
  live uses = Server.synonym_uses.lines(synonym.id)

  // The preview would mislead by itself, since it says nothing of lines that aren't accepted.
  live is_loading = @uses is none and @uses.failure is none

  <FormDialog label="Remove a synonym" on.close={on.close()}>
    <form
      on.submit={
        // allow(unchecked-edit): This is the synonym from when the dialog opened.
        await Server.synonym_edits.remove(Seen.of(synonym))
        on.close()
      }
    >
      <h2>"Remove a synonym"</h2>
      <p><i>{synonym.old_name}</i> " will no longer stand for " <i>{synonym.new_name}</i> "."</p>
      <Outcome preview={@preview} failure={@preview.failure}/>
      if @uses is some(found) {
        <LinesUsingIt uses={found}/>
      } else if @uses.failure is some(error) {
        <p class="alert danger">{error.message}</p>
      }
      <footer>
        <button type="button" on.click={on.close()}>"Cancel"</button>
        <button class="danger" disabled={@is_loading or not can_go_ahead(@preview)}>
          "Remove it"
        </button>
      </footer>
    </form>
  </FormDialog>
}

view LinesUsingIt(uses: Uses) {
  live more = uses.count - uses.named.size

  <div class="uses">
    <h3>
      match uses.count {
        0 => "No line uses it"
        1 => "1 line uses it"
        else => "{uses.count.with_commas()} lines use it"
      }
    </h3>
    if uses.count > 0 {
      <ul class="list">
        for i, line in uses.named key i {
          <li>
            <div>
              <i class="latin">{line.written}</i>
              <small><LabName lab={line.lab}/> " · {line.quarter.label()}"</small>
            </div>
            <StatusLabel status={line.status}/>
          </li>
        }
      </ul>
    }
    if @more > 0 { <p>"And {@more.with_commas()} more."</p> }
    <p class="muted">"This leaves out drafts, which only their own lab can see."</p>
  </div>
}
