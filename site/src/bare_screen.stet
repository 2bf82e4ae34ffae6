// The branches that are still bare, and what each is worth.
import extra/data_table { FilterOption }
import ../../share/latin { Rank }
import ../../share/novelty { opening }
import ../../src/bare
import ./latin_search
import ./parts { Earning, Stat }
import ./shell { Shell }

view BareScreen() at "/bare" in Shell {
  live rows = await Server.bare.openings()
  live ranks = Rank.all.map(rank => FilterOption { value: rank.name, label: rank.title })
  live columns = [
    data_table.column("record.name", "Branch", also_shows: ["spellings"]),
    data_table.column("record.rank", "Rank", options: @ranks),
    data_table.column(
      "record.genera",
      "Genera that would open it",
      sortable: false,
      cell_class: "wrap",
    ),
    data_table.column("worth", "First species earns", has_data: false),
  ]
  live search = latin_search.searching(@rows, row => "{row.name} {row.within} {row.genera}")
  live table = data_table.table(
    @search.rows,
    it => it.record.id,
    @columns,
    @search.query,
    on.query: @search.show(value),
  )

  <title>"Bare branches"</title>
  <header>
    <hgroup>
      <h1>"Bare branches"</h1>
      <p>"No species has been accepted on these, though one may be waiting for the curator."</p>
    </hgroup>
  </header>
  <dl class="stats">
    for rank in Rank.all {
      count = @rows.count(row => row.rank == rank).with_commas()
      <Stat label={heading(rank)} figure={count} note="{opening(rank).points} points each"/>
    }
  </dl>
  <data_table.DataTable table={@table} label="Bare branches" empty="The tree has no bare branches.">
    view cell(spelled, field) {
      row = spelled.record
      match field {
        "record.name" => <div>
          <a href="/tree?branch={row.id}" class.latin={row.rank is :genus} class="branch-link">
            {row.name}
          </a>
          <small class="below">{row.within}</small>
        </div>
        "record.rank" => "{row.rank.title}"
        "record.genera" => <i class="latin clamped">
          {if row.rank is :genus { copy row.name } else { copy row.genera }}
        </i>
        else => <Earning novelty={opening(row.rank)}/>
      }
    }
  </data_table.DataTable>
}

table heading(rank: Rank) -> Str {
  :order  => "Bare orders"
  :family => "Bare families in reached orders"
  :genus  => "Bare genera in reached families"
}
