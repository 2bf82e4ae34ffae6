// The dialogs in which a curator changes the tree.
import calls
import editing { Draft }
import widgets/toasts
import ../../src/coverage { Node }
import ../../src/tree { Branch }
import ../../src/tree_edits
import ./branch_picker { BranchPicker }
import ./layout { DialogButtons, Field, FormDialog }
import ./preview { Outcome, can_go_ahead }

const example = "Carnivora, Felidae, Lynx\nCarnivora, Ursidae\nSirenia"

pub view AddRowsDialog(on.close) {
  <FormDialog label="Add branches" on.close={on.close()}>
    <form
      on.submit={
        added = await Server.tree_edits.add_rows(form)
        toasts.show("Added {added.with_noun("new branch", "new branches")}.", kind: :success)
        on.close()
      }
    >
      <h2>"Add branches"</h2>
      <div>
        <label>
          "Order, family and genus, a row to a line"
          <textarea
            name="text"
            class="pasted"
            placeholder={example}
            spellcheck="false"
            required
            autofocus
          ></textarea>
        </label>
      </div>
      <p class="muted">
        "You can paste from a spreadsheet. If two genera have the same name, tag one, as in “Morus [plant]”."
      </p>
      <DialogButtons submit="Add to the tree" on.cancel={on.close()}/>
    </form>
  </FormDialog>
}

pub view AddChildDialog(parent: Branch, on.close) {
  <FormDialog label="Add to {parent.name}" on.close={on.close()}>
    <form
      on.submit={
        await Server.tree_edits.add_child(parent.id, form)
        on.close()
      }
    >
      <h2>"Add to {parent.name}"</h2>
      <Field label="Name" name="name" required autocomplete="off" autofocus/>
      <DialogButtons submit="Add" on.cancel={on.close()}/>
    </form>
  </FormDialog>
}

pub view RenameDialog(branch: Branch, on.close) {
  var draft = Draft.of(branch.name)

  <FormDialog label="Rename {branch.name}" on.close={on.close()}>
    <form
      edits={edit @draft}
      key={branch.id}
      on.submit={
        await Server.tree_edits.rename(branch.id, form)
        on.close()
      }
    >
      <h2>"Rename {branch.name}"</h2>
      <Field label="Name" value={edit @draft} required autofocus/>
      <DialogButtons submit="Save" on.cancel={on.close()}/>
    </form>
  </FormDialog>
}

const promise = "You'll see what this does to each lab's credit before you move it."

pub view MoveDialog(branch: Branch, nodes: [Node], on.close) {
  var typed = ""
  live decision = calls.deciding_on(branch)
  live homes = nodes
    .map(it => it.branch)
    .filter(it => it.rank.below() == branch.rank and branch.parent_id != it.id)

  live chosen = branch_picker.named(@homes, @typed)
  live label = if branch.rank is :genus { "Its new family" } else { "Its new order" }

  <FormDialog label="Move {branch.name}" on.close={on.close()}>
    <form
      on.submit={
        home = @chosen else fail calls.invalid("Pick its new place from the list.")
        await Server.tree_edits.move(@decision.seen, home.id)
        on.close()
      }
    >
      <h2>"Move {branch.name}"</h2>
      <label>
        {@label}
        <BranchPicker
          branches={@homes}
          text={@typed}
          autofocus
          on.input={@typed = value}
          on.pick={@typed = value.name}
        />
      </label>
      if @chosen is some(home) {
        <MovePreview id={branch.id} parent_id={home.id} on.cancel={on.close()}/>
      } else {
        <p class="muted">{promise}</p>
        <DialogButtons submit="Move it" on.cancel={on.close()}/>
      }
    </form>
  </FormDialog>
}

// Enter doesn't send a form whose button is disabled.
view MovePreview(id: Text, parent_id: Text, on.cancel) {
  live preview = Server.tree_edits.preview_move(id, parent_id)

  if @preview is none and @preview.failure is none { <p class="muted">{promise}</p> }
  <Outcome preview={@preview} failure={@preview.failure}/>
  <DialogButtons submit="Move it" disabled={not can_go_ahead(@preview)} on.cancel={on.cancel()}/>
}
