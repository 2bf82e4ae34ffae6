// The lines of a lab's list, with the buttons to change them.
import calls
import icons { Icon }
import extra/data_table
import widgets/dialog
import ../../src/lines { Line }
import ../../src/lists
import ../../src/sheets { Listed }
import ./latin_table { LatinTable }
import ./line_forms { LineEditor }
import ./parts { Earning, SpeciesName, StatusLabel, When }

pub view ListTable(rows: List<Listed>) {
  live columns = [
    data_table.column("current", "Species"),
    data_table.column("line.assembly", "Assembly", cell_class: "wrap"),
    data_table.column("line.status", "Status", filter: true, cell_class: "wrap"),
    data_table.column("line.handed_in", "Handed in"),
    data_table.column("novelty", "Credit"),
    data_table.actions_column("Change", width: 96),
  ]

  // The editor is drawn outside the table, so that it stays if its row is filtered or paged away.
  var editing_id: Text? = none

  <LatinTable
    rows={rows}
    id_of={row => row.line.id}
    names_of={row => "{row.current} {row.line.species}"}
    columns={@columns}
    label="Lines"
    class="lines"
  >
    view cell(row, field) {
      line = row.line
      match field {
        "current" => <SpeciesName
          name={row.current}
          written={line.species}
          lineage={row.lineage}
          namesakes={row.namesakes}
        />
        "line.assembly" => "{line.assembly}"
        "line.status" => <LineStatus line={line}/>
        "line.handed_in" => <When at={line.handed_in}/>
        "novelty" => if row.novelty is some(novelty) {
          <Earning novelty={novelty} is_forecast={line.status is not :accepted}/>
        }
        else => if line.status is not :accepted {
          <LineButtons line={line} on.edit={@editing_id = line.id}/>
        }
      }
    }
  </LatinTable>
  <p class="muted">
    "A dashed figure is a forecast. Another lab may have handed in something earlier that hasn't been checked yet."
  </p>
  if rows.first_where(it => @editing_id == it.line.id) is some(row) {
    <LineEditor
      line={row.line}
      current={row.current}
      key={row.line.id}
      on.close={@editing_id = none}
    />
  }
}

view LineStatus(line: Line) {
  <div>
    <StatusLabel status={line.status}/>
    if line.status is :returned { <small class="below reason">{line.reason}</small> }
  </div>
}

view LineButtons(line: Line, on.edit) {
  live decision = calls.deciding_on(List.filled(1, line))
  live warning = if line.status is :waiting { "It will lose its place in line." } else { "" }

  <span class="buttons">
    <button class="ghost icon small" aria-label="Edit {line.species}" on.click={on.edit()}>
      <Icon name={icons.pencil}/>
    </button>
    <button
      class="ghost icon small"
      aria-label="Remove {line.species}"
      on.click={
        if await dialog.confirm(
          "Remove {line.species}?",
          detail: @warning,
          accept: "Remove",
          is_destructive: true,
        ) {
          await Server.lists.remove(@decision.seen)
        }
      }
    >
      <Icon name={icons.trash_2}/>
    </button>
  </span>
}
