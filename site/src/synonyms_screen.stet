// The names that stand for others.
import icons { Icon }
import extra/data_table
import ../../src/account
import ../../src/synonyms { Synonym }
import ./shell { Shell }
import ./synonym_forms { PasteSynonymsDialog, RemoveSynonymDialog, SynonymDialog }
import ./table_query

type Tool = record | paste | remove(Synonym)

view SynonymsScreen(
  edit search: Text = "",
  edit filter: Text = "",
  edit sort: Text = "",
  edit page: Int = 1,
  edit page_size: Int = 25,
) at "/synonyms" in Shell {
  live me = await Server.account.me()
  live found =
    await Server.synonyms.list(table_query.of(@search, @filter, @sort, @page, @page_size))

  // The awaited call above can't use a live value, so it builds this query for itself.
  live query = table_query.of(@search, @filter, @sort, @page, @page_size)
  live table = data_table.table(
    @found.rows,
    row => row.synonym.id,
    columns(@me.is_curator),
    @query,
    default_sort: "old_name",
    server_total: @found.total,
    is_loading: @found.query != @query,
    on.query: (@search, @filter, @sort, @page, @page_size) = value.parts(),
  )

  var open: Tool? = none

  <title>"Synonyms"</title>
  <header>
    <hgroup>
      <h1>"Synonyms"</h1>
      <p>"A line counts under its current name, whichever name its lab wrote."</p>
    </hgroup>
    if @me.is_curator {
      <button on.click={@open = :paste}>"Paste synonyms"</button>
      <button class="primary" on.click={@open = :record}>"Record a synonym"</button>
    }
  </header>
  <data_table.DataTable table={@table} label="Synonyms" empty="No synonyms have been recorded.">
    view cell(row, field) {
      synonym = row.synonym
      match field {
        "old_name" => <i class="latin">{synonym.old_name}</i>
        "new_name" => <div>
          <i class="latin">{synonym.new_name}</i>
          if row.current != synonym.new_name {
            <small class="below">"which is now " <i>{row.current}</i></small>
          }
        </div>
        "lines" => "{row.lines.with_commas()}"
        else => <button
          class="ghost icon small"
          aria-label="Remove the synonym of {synonym.old_name}"
          on.click={@open = :remove(synonym)}
        >
          <Icon name={icons.trash_2}/>
        </button>
      }
    }
  </data_table.DataTable>
  <p class="muted">
    if @me.is_curator {
      "“Lines” leaves out drafts, which only their own lab can see."
    } else {
      "“Lines” counts your lab's own lines, and other labs' accepted ones."
    }
  </p>
  if @open is some(tool) {
    match tool {
      :record => <SynonymDialog on.close={@open = none}/>
      :paste => <PasteSynonymsDialog on.close={@open = none}/>
      :remove(synonym) => <RemoveSynonymDialog synonym={synonym} on.close={@open = none}/>
    }
  }
}

fn columns(is_curator: Bool) -> List<data_table.Column> {
  var all: List<data_table.Column> = [
    data_table.column("old_name", "Old name"),
    data_table.column("new_name", "Stands for"),
    data_table.column("lines", "Lines", numeric: true),
  ]
  if is_curator { all.push(data_table.actions_column("Remove")) }
  all
}
