// The first screen: how much of the tree is covered, and each lab's credit.
import router
import extra/data_table
import ../../share/novelty { Novelty }
import ../../share/quarter { Quarter }
import ../../src/coverage { Tally }
import ../../src/credit { Standing }
import ./parts { Earning, Stat, color_number }
import ./shell { Shell }
import ./tree_drawing { TreeDrawing }

view OverviewScreen(quarter: Quarter? = none) at "/" in Shell {
  live summary = await Server.coverage.summary()
  live standings = await Server.credit.standings(quarter)

  <title>"New Branches Sequenced"</title>
  <h1>"The tree so far"</h1>
  <dl class="stats">
    for tally in @summary.tallies { <Reach tally={tally}/> }
    <Stat label="Species" figure={@summary.species.with_commas()} note="Accepted, without repeats"/>
  </dl>
  <div class="overview">
    <section class="stack">
      <header class="row">
        <h2>"Credit"</h2>
        <QuarterFilter shown={quarter} quarters={@standings.quarters}/>
      </header>
      <StandingsTable rows={@standings.rows}/>
      <Rules/>
    </section>
    if @summary.drawn.is_empty() {
      <p class="empty">
        "The tree is empty. The curator plants it on the " <a href="/tree">"Tree"</a> " screen."
      </p>
    } else {
      <figure>
        <TreeDrawing nodes={@summary.drawn}/>
        <figcaption>
          "Each branch has the color of the lab that opened it. Dotted ones are still bare."
        </figcaption>
      </figure>
    }
  </div>
}

view Reach(tally: Tally) {
  <div>
    <dt>"{tally.rank.plural} reached"</dt>
    <dd>
      "{tally.reached.with_commas()} " <span class="out-of">"of {tally.total.with_commas()}"</span>
    </dd>
    <dd>
      <progress
        aria-label="{tally.rank.plural} reached"
        value="{tally.reached}"
        max={max(1, tally.total)}
      ></progress>
    </dd>
  </div>
}

view QuarterFilter(shown: Quarter?, quarters: [Quarter]) {
  <select
    class="end"
    aria-label="Lists counted"
    value={if shown is some(chosen) { "{chosen}" } else { "" }}
    on.change={if value.is_empty() { router.push("/") } else { router.push("/?quarter={value}") }}
  >
    <option value="">"All quarters"</option>
    for choice in quarters key "{choice}" { <option value="{choice}">{choice.label()}</option> }
  </select>
}

view StandingsTable(rows: List<Standing>) {
  live columns = [
    data_table.column("lab.name", "Lab", cell_class: "wrap"),
    data_table.column("points", "Credit"),
  ]
  live table = data_table.table(rows, row => row.lab.id, @columns)
  live most = max(1, rows.first()?.points else 0)

  <data_table.Table
    table={@table}
    label="Credit"
    class="standings"
    cards={false}
    empty="There are no labs yet."
  >
    view cell(row, field) {
      if field == "points" {
        <b class="total">{row.points.with_commas()}</b>
      } else {
        <Contender row={row} most={@most}/>
      }
    }
  </data_table.Table>
  if @table.page_count > 1 { <data_table.Footer table={@table}/> }
}

// `most` is the leader's credit, whose bar is full.
view Contender(row: Standing, most: Int) {
  <div class="contender color-{color_number(row.lab.number)}">
    <span class="muted number">"{row.place} "</span>
    <span>
      <a href="/species?filter=lab:{row.lab.id}">{row.lab.name}</a>
      if row.is_mine { " " <span class="badge">"Us"</span> }
    </span>
    <span class="bar" style.width="{100 * row.points / most}%"></span>
    <small class="muted">{breakdown(row)}</small>
  </div>
}

fn breakdown(row: Standing) -> Text {
  parts = [
    (row.new_orders, "new order", "new orders"),
    (row.new_families, "new family", "new families"),
    (row.new_genera, "new genus", "new genera"),
    (row.familiar, "in a familiar genus", "in familiar genera"),
  ]

  earned = parts.filter(((count, _, _)) => count > 0)
  if earned.is_empty() { return "No credit yet" }
  earned.map(((count, one, many)) => count.with_noun(one, many)).join(" · ")
}

view Rules() {
  <div class="rules stack">
    <h3>"How credit is earned"</h3>
    <div class="row">
      for novelty in Novelty.all { <Earning novelty={novelty}/> }
    </div>
    <p class="muted">
      "Each accepted species earns once, for the largest branch that it was the first to reach. First means handed in first, so credit can pass to another lab when its earlier list is accepted."
    </p>
  </div>
}
