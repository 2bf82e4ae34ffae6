// A lab's list for one quarter.
import calls { Seen }
import icons { Icon }
import router
import widgets/dialog
import widgets/toasts
import ../../share/quarter { Quarter }
import ../../src/lines { Line }
import ../../src/lists
import ../../src/sheets { Choice, Listed }
import ../../src/state { Status }
import ./line_forms { AddSpeciesDialog }
import ./list_table { ListTable }
import ./parts { Stat, count_species }
import ./shell { Shell }

view ListsScreen(quarter: Quarter? = none) at "/lists" in Shell {
  live sheet = await Server.sheets.sheet(quarter)
  live drafts = @sheet.rows.map(it => it.line).filter(line => line.status is :draft)

  // The lab and quarter that the dialog was opened for. The screen's may change while it's open.
  var adding_to: (Text, Quarter)? = none

  <title>"Our list for {@sheet.quarter.label()}"</title>
  <header class="list-header">
    <hgroup>
      <h1>"Our list for {@sheet.quarter.label()}"</h1>
      <p class="wide-only">"Other labs see a species only once it's accepted."</p>
    </hgroup>
    <QuarterPicker shown={@sheet.quarter} choices={@sheet.choices}/>
    <button
      class.primary={@drafts.is_empty()}
      on.click={@adding_to = (@sheet.lab_id, @sheet.quarter)}
    >
      <Icon name={icons.plus}/>
      "Add species"
    </button>
  </header>
  for other in @sheet.choices if other.unfinished > 0 and other.quarter != @sheet.quarter {
    <p class="alert warning">
      <a href="/lists?quarter={other.quarter}">
        "Your list for {other.quarter.label()} has {other.unfinished.with_noun("line", "lines")} to hand in or resubmit."
      </a>
    </p>
  }
  if @sheet.rows.is_empty() {
    <p class="empty">
      "There's nothing on this list yet. Add the species that you've finished, and see what each would earn before you hand it in."
    </p>
  } else {
    <Figures rows={@sheet.rows}/>
    if not @drafts.is_empty() { <HandInBar drafts={@drafts} key={@sheet.quarter}/> }
    <ListTable rows={@sheet.rows} key={@sheet.quarter}/>
  }
  if @adding_to is some((lab_id, opened_for)) {
    <AddSpeciesDialog lab_id={lab_id} quarter={opened_for} on.close={@adding_to = none}/>
  }
}

view QuarterPicker(shown: Quarter, choices: [Choice]) {
  <select aria-label="Quarter" value="{shown}" on.change={router.push("/lists?quarter={value}")}>
    for choice in choices {
      <option value="{choice.quarter}">{choice.quarter.label()}</option>
    }
  </select>
}

view Figures(rows: [Listed]) {
  <dl class="stats tally">
    for status in [Status.accepted, Status.waiting, Status.draft] {
      counted = rows.filter(it => it.line.status == status)
      points = counted.sum(it => it.novelty?.points else 0).with_commas()
      note = if status is :accepted {
        "{points} points"
      } else {
        "About {points} points if accepted"
      }
      <Stat label={status.label} figure={counted.size.with_commas()} note={note}/>
    }
    returned = rows.count(it => it.line.status is :returned)
    <Stat label="Returned" figure={returned.with_commas()} note="To correct and resubmit"/>
  </dl>
}

view HandInBar(drafts: List<Line>) {
  live amount = count_species(drafts.size)

  <div class="hand-in row">
    <p>
      <b>"Drafts hold no place in line."</b>
      <span class="wide-only">" Priority dates from the moment that you hand them in."</span>
    </p>
    <button
      class="ghost end"
      on.click={
        // allow(unchecked-edit): These are the drafts that the question counts.
        seen = Seen.of(drafts)
        if await dialog.confirm(
          "Discard the drafts of {@amount}?",
          accept: "Discard",
          is_destructive: true,
        ) {
          await Server.lists.remove(seen)
        }
      }
    >
      "Discard drafts"
    </button>
    <button
      class="primary"
      on.click={
        // allow(unchecked-edit): The drafts keep changing as the person works on them.
        await Server.lists.hand_in(Seen.of(drafts))
        toasts.show("Handed in. The curator can see them now.", kind: :success)
      }
    >
      "Hand in {@amount}"
    </button>
  </div>
}
