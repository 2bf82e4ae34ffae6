// The dialogs of the curator's queue.
import calls { Seen }
import text_search
import widgets/combobox
import ../../share/latin
import ../../src/lines { Line }
import ../../src/review
import ../../src/tree { Branch }
import ../../src/tree_edits
import ./layout { DialogButtons, FormDialog }
import ./parts { count_species }

pub view ReturnDialog(lines: List<Line>, on.close) {
  live subject = if lines.size == 1 { copy lines[0].species } else { count_species(lines.size) }

  <FormDialog label="Return to the lab" on.close={on.close()}>
    <form
      on.submit={
        // allow(unchecked-edit): These are the lines from when the dialog opened.
        await Server.review.send_back(Seen.of(lines), form)
        on.close()
      }
    >
      <h2>"Return {@subject}"</h2>
      <div>
        <label>
          "What should the lab correct?" <textarea name="reason" required autofocus></textarea>
        </label>
      </div>
      <p class="muted">
        "A line that the lab resubmits gets a new time, so returning it can cost them priority."
      </p>
      <DialogButtons submit="Return to the lab" on.cancel={on.close()}/>
    </form>
  </FormDialog>
}

pub view PlaceGenusDialog(genus: Text, on.close) {
  live loaded = Server.tree.orders_and_families()
  live known: List<Branch> = @loaded else []
  var family = ""
  var order = ""

  // A family that's in the tree already has its order.
  fn fill_in_order() {
    name = latin.drop_hyphens(@family)
    chosen =
      @known.first_where(it => it.rank is :family and text_search.equals_no_case(it.name, name))
    if @known.first_where(it => chosen?.parent_id == it.id) is some(parent) { @order = parent.name }
  }

  <FormDialog label="Place a genus" on.close={on.close()}>
    <form
      on.submit={
        await Server.tree_edits.place_genus(genus, @order, @family)
        on.close()
      }
    >
      <h2>"Place " <i>{genus}</i> " in the tree"</h2>
      <NameField
        label="Family"
        known={@known.filter(it => it.rank is :family)}
        text={edit @family}
        on.enter={fill_in_order()}
      />
      <NameField
        label="Order"
        known={@known.filter(it => it.rank is :order)}
        text={edit @order}
        on.enter={}
      />
      <DialogButtons submit="Add to the tree" on.cancel={on.close()}/>
    </form>
  </FormDialog>
}

const max_suggestions = 50

// A name that may be one of `known`, or a new one.
view NameField(label: Str, known: [Branch], edit text: Text, on.enter) {
  live sought = latin.drop_hyphens(@text)
  live matches = known.map(it => it.name).filter(name => text_search.contains(name, @sought))
  live is_new =
    not @text.is_blank() and not @matches.any(name => text_search.equals_no_case(name, @sought))

  fn enter(typed: Text) {
    @text = typed
    on.enter()
  }

  <label>
    {label}
    <combobox.Combobox
      aria-label={label}
      text={@text}
      options={@matches[..min(@matches.size, max_suggestions)]}
      no_options=""
      required
      on.input={enter(value)}
      on.pick={enter(value)}
    >
      view row(name) { "{name}" }
    </combobox.Combobox>
    <small>
      if @is_new {
        "That name is new, so it will be added too."
      } else {
        "Pick one, or type a new name."
      }
    </small>
  </label>
}
