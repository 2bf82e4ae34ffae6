// The tree, to browse a branch at a time.
import extra/tree_view
import extra/viewers/trees
import ../../src/account
import ../../src/coverage { Node }
import ../../src/tree { Branch }
import ./branch_detail { BranchDetail }
import ./branch_forms { AddRowsDialog }
import ./branch_picker { BranchPicker }
import ./parts { BranchDot, count_species }
import ./shell { Shell }

view TreeScreen(edit branch: Text = "") at "/tree" in Shell {
  live me = await Server.account.me()
  live nodes = await Server.coverage.outline()
  live by_id = Map.of(@nodes, node => (node.branch.id, node))
  live chosen = @by_id.get(@branch) else @nodes.first()
  var is_adding = false

  <title>"The tree"</title>
  <header>
    <hgroup>
      <h1>"The tree"</h1>
      <p>"Orders, families and genera, as the curator keeps them."</p>
    </hgroup>
    if @me.is_curator {
      <button class="primary" on.click={@is_adding = true}>"Add branches"</button>
    }
  </header>
  if @is_adding { <AddRowsDialog on.close={@is_adding = false}/> }
  if @chosen is some(node) {
    <div class="browser">
      <div class="stack">
        <Finder nodes={@nodes} on.find={@branch = value}/>
        <Outline
          nodes={@nodes}
          by_id={@by_id}
          selected={node.branch.id}
          on.select={@branch = value}
        />
      </div>
      <BranchDetail
        node={node}
        nodes={@nodes}
        by_id={@by_id}
        may_edit={@me.is_curator}
        key={node.branch.id}
      />
    </div>
  } else {
    <p class="empty">"The tree has no branches yet."</p>
  }
}

fn item_of(node: Node) -> trees.Item {
  detail = if node.species == 0 { "bare" } else { count_species(node.species) }
  trees.Item { id: node.branch.id, label: node.branch.name, detail }
}

view Outline(nodes: [Node], by_id: Map<Text, Node>, selected: Text, on.select: Text) {
  live content = trees.from_records(nodes, node => item_of(node), node => node.branch.parent_id)
  live tree = tree_view.tree(
    @content,
    selected: selected,
    selects_branches: true,
    on.select: on.select(value),
  )

  <tree_view.Rows tree={@tree} label="Branches" class="outline">
    view row(it) {
      <tree_view.TreeRow tree={@tree} row={it}>
        <BranchDot opened_by={by_id.get(it.id)?.opened_by}/>
        <tree_view.Label row={it}/>
      </tree_view.TreeRow>
    }
  </tree_view.Rows>
}

view Finder(nodes: [Node], on.find: Text) {
  var typed = ""
  live is_blank = @typed.is_blank()
  live branches: List<Branch> = if @is_blank { [] } else { nodes.map(it => it.branch) }

  <BranchPicker
    aria-label="Find a branch"
    placeholder="Find a branch"
    branches={@branches}
    text={@typed}
    limit={30}
    shows_rank
    mode={:auto_highlight}
    on.input={@typed = value}
    on.pick={
      @typed = ""
      on.find(value.id)
    }
  />
}
