// The curator's queue.
import calls
import extra/data_table
import widgets/tabs
import ../../src/lines { Line }
import ../../src/queue { Submitted }
import ../../src/review
import ./batch_card { BatchCard }
import ./latin_table { LatinTable }
import ./parts { LabName, SpeciesName, When }
import ./shell { Shell }
import ./synonym_forms { SynonymButton, SynonymDialog }

type Pile = waiting | returned

view ReviewScreen(edit pile: Pile = :waiting) at "/review" in Shell {
  live batches = await Server.queue.waiting()
  live returned = await Server.queue.returned()

  <title>"Review"</title>
  <header>
    <hgroup>
      <h1>"Review"</h1>
      <p>"Check these in any order. Priority goes by when each line was handed in."</p>
    </hgroup>
  </header>
  <tabs.Tabs
    id="piles"
    aria-label="Lines"
    items={Pile.all}
    selected={@pile}
    on.select={@pile = value}
  >
    view label(tab) {
      match tab {
        :waiting => "Waiting ({@batches.sum(batch => batch.rows.size)})"
        :returned => "Returned ({@returned.size})"
      }
    }
  </tabs.Tabs>
  <tabs.Panel id="piles" class="stack">
    if @pile is :returned {
      <ReturnedTable rows={@returned}/>
    } else if @batches.is_empty() {
      <p class="empty">"Nothing is waiting. A list appears here as soon as a lab hands it in."</p>
    } else {
      for batch in @batches { <BatchCard batch={batch}/> }
      <p class="muted">
        "Each figure is what the line would earn if everything here were accepted."
      </p>
    }
  </tabs.Panel>
}

view ReturnedTable(rows: List<Submitted>) {
  live columns = [
    data_table.column("current", "Species"),
    data_table.column("lab.name", "Lab", filter: true),
    data_table.column("line.handed_in", "Handed in"),
    data_table.column("line.reason", "Reason", cell_class: "wrap"),
    data_table.actions_column("Change", width: 166),
  ]
  var renaming: Text? = none

  <LatinTable
    rows={rows}
    id_of={row => row.line.id}
    names_of={row => "{row.current} {row.line.species}"}
    columns={@columns}
    label="Returned lines"
    empty="No lines are with their labs to correct."
  >
    view cell(row, field) {
      match field {
        "current" => <SpeciesName
          name={row.current}
          written={row.line.species}
          lineage={row.lineage}
          namesakes={row.namesakes}
        />
        "lab.name" => <LabName lab={row.lab}/>
        "line.handed_in" => <When at={row.line.handed_in}/>
        "line.reason" => "{row.line.reason}"
        else => {
          <SynonymButton written={row.line.species} on.press={@renaming = row.current}/>
          <UndoReturn line={row.line}/>
        }
      }
    }
  </LatinTable>
  if @renaming is some(name) { <SynonymDialog name={name} on.close={@renaming = none}/> }
}

view UndoReturn(line: Line) {
  live decision = calls.deciding_on(line)

  <button
    class="ghost small"
    aria-label="Undo the return of {line.species}"
    on.click={await Server.review.reopen(@decision.seen)}
  >
    "Undo return"
  </button>
}
