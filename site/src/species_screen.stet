// Every accepted species, with its time and what it earns.
import browser
import calls
import icons { Icon }
import extra/data_table { FilterOption }
import widgets/dialog
import ../../share/novelty { Novelty }
import ../../src/account
import ../../src/lines { Line }
import ../../src/register { Accepted }
import ../../src/review
import ./parts { Earning, LabName, SpeciesName, When }
import ./shell { Shell }
import ./synonym_forms { SynonymButton, SynonymDialog }
import ./table_query

view SpeciesScreen(
  edit search: Text = "",
  edit filter: Text = "",
  edit sort: Text = "",
  edit page: Int = 1,
  edit page_size: Int = 25,
) at "/species" in Shell {
  live me = await Server.account.me()
  live found =
    await Server.register.list(table_query.of(@search, @filter, @sort, @page, @page_size))

  // The awaited call above can't use a live value, so it builds this query for itself.
  live query = table_query.of(@search, @filter, @sort, @page, @page_size)
  live table = data_table.table(
    @found.page.rows,
    row => row.id,
    columns(
      @found.labs.map(lab => FilterOption { value: lab.id, label: lab.name }),
      @me.is_curator,
    ),
    @query,
    default_sort: "-handed_in",
    server_total: @found.page.total,
    is_loading: @found.page.query != @query,
    on.query: (@search, @filter, @sort, @page, @page_size) = value.parts(),
  )

  var renaming: Text? = none

  <title>"Accepted species"</title>
  <header>
    <hgroup>
      <h1>"Accepted species"</h1>
      <p>"The time that counts is when each was handed in."</p>
    </hgroup>
    <button on.click={await download()}><Icon name={icons.download}/>"Download all"</button>
  </header>
  <data_table.DataTable
    table={@table}
    label="Accepted species"
    empty="Nothing has been accepted yet."
  >
    view cell(row, field) {
      <Cell row={row} field={field} on.rename={@renaming = row.species}/>
    }
  </data_table.DataTable>
  if @renaming is some(name) { <SynonymDialog name={name} on.close={@renaming = none}/> }
}

fn columns(labs: [FilterOption], is_curator: Bool) -> List<data_table.Column> {
  novelties = Novelty.all.map(it => FilterOption { value: it.name, label: it.label })
  var all: List<data_table.Column> = [
    data_table.column("species", "Species"),
    data_table.column("lab", "Lab", options: labs, cell_class: "wrap"),
    data_table.column("assembly", "Assembly", sortable: false, cell_class: "wrap"),
    data_table.column("handed_in", "Handed in"),
    data_table.column("novelty", "Credit", options: novelties),
  ]

  if is_curator { all.push(data_table.actions_column("Change", width: 96)) }
  all
}

view Cell(row: Accepted, field: Text, on.rename) {
  match field {
    "species" => <SpeciesName
      name={row.species}
      written={row.written}
      lineage={row.lineage}
      namesakes={[]}
    />
    "lab" => <div>
      <LabName lab={row.lab}/><small class="below">"List for {row.quarter.label()}"</small>
    </div>
    "assembly" => "{row.assembly}"
    "handed_in" => <When at={row.handed_in}/>
    "novelty" => <Earning novelty={row.novelty}/>
    else => if row.to_undo is some(line) {
      <span class="buttons">
        <SynonymButton written={row.written} on.press={on.rename()}/>
        <UndoAcceptance line={line}/>
      </span>
    }
  }
}

view UndoAcceptance(line: Line) {
  live decision = calls.deciding_on(line)
  live label = "Undo the acceptance of {line.species}"

  <button
    class="ghost icon small"
    aria-label={@label}
    data-tip={@label}
    on.click={
      detail = "It will wait for review again, with its time unchanged, and earn nothing meanwhile."
      if await dialog.confirm("{@label}?", detail: detail, accept: "Undo acceptance") {
        await Server.review.reopen(@decision.seen)
      }
    }
  >
    <Icon name={icons.undo_2}/>
  </button>
}

fn download() {
  text = await Server.register.as_csv()

  // Excel needs this mark to read the file as UTF-8.
  Files.download(File(["\u{feff}{text}"], "accepted-species.csv"))
}
