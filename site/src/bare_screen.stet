// The branches that are still bare, and what each is worth.
import extra/data_table { FilterOption }
import ../../share/latin { Rank }
import ../../share/novelty { opening }
import ../../src/bare
import ./latin_table { LatinTable }
import ./parts { Earning, Stat }
import ./shell { Shell }

view BareScreen() at "/bare" in Shell {
  live rows = await Server.bare.openings()
  live ranks = Rank.all.map(rank => FilterOption { value: rank.name, label: rank.title })
  live columns = [
    data_table.column("name", "Branch"),
    data_table.column("rank", "Rank", options: @ranks),
    data_table.column("genera", "Genera that would open it", sortable: false, cell_class: "wrap"),
    data_table.column("worth", "First species earns", has_data: false),
  ]

  <title>"Bare branches"</title>
  <header>
    <hgroup>
      <h1>"Bare branches"</h1>
      <p>"No species has been accepted on these, though one may be waiting for the curator."</p>
    </hgroup>
  </header>
  <dl class="stats">
    for rank in Rank.all {
      count = @rows.count(row => row.rank == rank).with_commas()
      <Stat label={heading(rank)} figure={count} note="{opening(rank).points} points each"/>
    }
  </dl>
  <LatinTable
    rows={@rows}
    id_of={row => row.id}
    names_of={row => "{row.name} {row.within} {row.genera}"}
    columns={@columns}
    label="Bare branches"
    empty="The tree has no bare branches."
  >
    view cell(row, field) {
      match field {
        "name" => <div>
          <a href="/tree?branch={row.id}" class.latin={row.rank is :genus} class="branch-link">
            {row.name}
          </a>
          <small class="below">{row.within}</small>
        </div>
        "rank" => "{row.rank.title}"
        "genera" => <i class="latin clamped">
          {if row.rank is :genus { copy row.name } else { copy row.genera }}
        </i>
        else => <Earning novelty={opening(row.rank)}/>
      }
    }
  </LatinTable>
}

table heading(rank: Rank) -> Str {
  :order  => "Bare orders"
  :family => "Bare families in reached orders"
  :genus  => "Bare genera in reached families"
}
