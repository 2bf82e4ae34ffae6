// The dialogs of the curator's queue.
import calls { Seen }
import ../../src/lines { Line }
import ../../src/review
import ../../src/tree { Branch }
import ../../src/tree_edits
import ./branch_picker { BranchPicker }
import ./layout { DialogButtons, FormDialog }
import ./parts { count_species }

pub view ReturnDialog(lines: List<Line>, on.close) {
  live subject = if lines.size == 1 { copy lines[0].species } else { count_species(lines.size) }

  <FormDialog label="Return to the lab" on.close={on.close()}>
    <form
      on.submit={
        // allow(unchecked-edit): These are the lines from when the dialog opened.
        await Server.review.send_back(Seen.of(lines), form)
        on.close()
      }
    >
      <h2>"Return {@subject}"</h2>
      <div>
        <label>
          "What should the lab correct?" <textarea name="reason" required autofocus></textarea>
        </label>
      </div>
      <p class="muted">
        "A line that the lab resubmits gets a new time, so returning it can cost them priority."
      </p>
      <DialogButtons submit="Return to the lab" on.cancel={on.close()}/>
    </form>
  </FormDialog>
}

pub view PlaceGenusDialog(genus: Text, on.close) {
  live loaded = Server.tree.orders_and_families()
  live known: List<Branch> = @loaded else []
  live families = @known.filter(it => it.rank is :family)
  var family = ""
  var order = ""

  // A family that's in the tree already has its order.
  fn fill_in_order() {
    chosen = branch_picker.named(@families, @family)
    if @known.first_where(it => chosen?.parent_id == it.id) is some(parent) { @order = parent.name }
  }

  <FormDialog label="Place a genus" on.close={on.close()}>
    <form
      on.submit={
        await Server.tree_edits.place_genus(genus, @order, @family)
        on.close()
      }
    >
      <h2>"Place " <i>{genus}</i> " in the tree"</h2>
      <NameField label="Family" known={@families} text={edit @family} on.enter={fill_in_order()}/>
      <NameField
        label="Order"
        known={@known.filter(it => it.rank is :order)}
        text={edit @order}
        on.enter={}
      />
      <DialogButtons submit="Add to the tree" on.cancel={on.close()}/>
    </form>
  </FormDialog>
}

// A name that may be one of `known`, or a new one.
view NameField(label: Str, known: [Branch], edit text: Text, on.enter) {
  live is_new = not @text.is_blank() and branch_picker.named(known, @text) is none

  fn enter(typed: Text) {
    @text = typed
    on.enter()
  }

  <label>
    {label}
    <BranchPicker
      aria-label={label}
      branches={known}
      text={@text}
      no_options=""
      required
      on.input={enter(value)}
      on.pick={enter(value.name)}
    />
    <small>
      if @is_new {
        "That name is new, so it will be added too."
      } else {
        "Pick one, or type a new name."
      }
    </small>
  </label>
}
