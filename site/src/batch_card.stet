// One lab's list in the curator's queue.
import calls { Seen }
import locale
import extra/data_table
import widgets/dialog
import ../../src/lines { Line }
import ../../src/queue { Batch, Submitted }
import ../../src/review
import ./parts { Earning, LabName, SpeciesName, When, count_species }
import ./review_forms { PlaceGenusDialog, ReturnDialog }
import ./synonym_forms { SynonymButton, SynonymDialog }

pub view BatchCard(batch: Batch) {
  live title = "{batch.lab.name}, {batch.quarter.label()}"
  live placed = batch.rows.filter(row => row.lineage is not none)
  live unplaced = batch.rows.size - @placed.size
  live columns = [
    data_table.column("current", "Species", cell_class: "wrap"),
    data_table.column("line.assembly", "Assembly", cell_class: "wrap"),
    data_table.column("line.handed_in", "Handed in", cell_class: "wrap"),
    data_table.column("novelty", "Would earn"),
    data_table.actions_column("Decide"),
  ]
  live table = data_table.table(batch.rows, row => row.line.id, @columns)

  // These hold what was shown when a dialog opened, and the server refuses if that has changed.
  var returning: List<Line>? = none
  var placing: Text? = none
  var renaming: Text? = none

  <article class="card stack batch" aria-label={@title}>
    <header class="row">
      <hgroup>
        <h2><LabName lab={batch.lab}/></h2>
        <p>
          "{batch.quarter.label()} · {count_species(batch.rows.size)}"
          if @unplaced > 0 { " · {@unplaced} not in the tree yet" }
        </p>
      </hgroup>
      <button
        class="ghost end"
        aria-label="Return all of {@title}"
        on.click={@returning = batch.rows.map(row => row.line)}
      >
        "Return all"
      </button>
      if not @placed.is_empty() {
        <button class="primary" aria-label="Accept {@title}" on.click={await accept_all(@placed)}>
          if @placed.size == batch.rows.size {
            "Accept all"
          } else {
            "Accept {@placed.size} of {batch.rows.size}"
          }
        </button>
      }
    </header>
    <data_table.Table table={@table} label={@title} class="in-pane">
      view cell(row, field) {
        match field {
          "current" => <SpeciesName
            name={row.current}
            written={row.line.species}
            lineage={row.lineage}
            namesakes={row.namesakes}
          />
          "line.assembly" => <Evidence line={row.line}/>
          "line.handed_in" => <When at={row.line.handed_in}/>
          "novelty" => if row.novelty is some(novelty) {
            <Earning novelty={novelty} is_forecast={true}/>
          } else {
            <span class="muted">"Not known"</span>
          }
          else => <Decision
            row={row}
            on.place={@placing = row.genus}
            on.rename={@renaming = row.current}
            on.send_back={@returning = [row.line]}
          />
        }
      }
    </data_table.Table>
    if @table.page_count > 1 { <data_table.Footer table={@table} label={@title}/> }
    if @returning is some(lines) {
      <ReturnDialog lines={lines} on.close={@returning = none}/>
    }
    if @placing is some(genus) {
      <PlaceGenusDialog genus={genus} on.close={@placing = none}/>
    }
    if @renaming is some(name) { <SynonymDialog name={name} on.close={@renaming = none}/> }
  </article>
}

fn both_names(row: Submitted) -> Text {
  written = row.line.species
  if written == row.current { written } else { "{row.current} (written as {written})" }
}

fn accept_all(take rows: List<Submitted>) {
  (lines, names) = (rows.map(row => row.line), locale.list(rows.map(both_names)))
  if await dialog.confirm(
    "Accept {count_species(lines.size)}?",
    detail: names,
    accept: "Accept them",
  ) {
    // allow(unchecked-edit): The question named these very lines, and a refresh can't change them.
    await Server.review.accept(Seen.of(lines))
  }
}

view Evidence(line: Line) {
  <div>
    if line.assembly.is_empty() {
      <span class="muted">"None given"</span>
    } else {
      "{line.assembly}"
    }
    if not line.reason.is_empty() {
      <small class="below reason">"Returned before: {line.reason}"</small>
    }
  </div>
}

view Decision(row: Submitted, on.place, on.rename, on.send_back) {
  live decision = calls.deciding_on(List.filled(1, row.line))
  live species = row.line.species

  <SynonymButton written={@species} on.press={on.rename()}/>
  <button class="ghost small" aria-label="Return {@species}" on.click={on.send_back()}>
    "Return"
  </button>
  if row.lineage is none {
    <button class="small go-ahead" aria-label="Place the genus of {@species}" on.click={on.place()}>
      "Place genus"
    </button>
  } else {
    <button
      class="small go-ahead"
      aria-label="Accept {@species}"
      on.click={await Server.review.accept(@decision.seen)}
    >
      "Accept"
    </button>
  }
}
