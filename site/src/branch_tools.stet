// A curator's buttons for one branch.
import calls
import router
import widgets/dialog
import ../../src/coverage { Node }
import ../../src/tree { Branch }
import ../../src/tree_edits
import ./branch_forms { AddChildDialog, MoveDialog, RenameDialog }

type Tool = add | rename | move

pub view BranchTools(node: Node, nodes: [Node]) {
  live branch = node.branch
  var open: Tool? = none

  <div class="row end tools">
    if @branch.rank.below() is some(rank) {
      <button class="small" on.click={@open = :add}>"Add a {rank.name}"</button>
      <button class="small" on.click={@open = :rename}>"Rename"</button>
    }
    if @branch.rank is not :order {
      <button class="small" on.click={@open = :move}>"Move"</button>
    }
    if node.species == 0 {
      <RemoveButton branch={@branch} nodes={nodes}/>
    }
  </div>
  if @open == :add {
    <AddChildDialog parent={@branch} on.close={@open = none}/>
  }
  if @open == :rename { <RenameDialog branch={@branch} on.close={@open = none}/> }
  if @open == :move {
    <MoveDialog branch={@branch} nodes={nodes} on.close={@open = none}/>
  }
}

fn count_descendants(id: Str, nodes: [Node]) -> Int {
  children = Set.of(nodes.filter(it => it.branch.parent_id == id).map(it => it.branch.id))
  children.size + nodes.count(it => children.has(it.branch.parent_id else ""))
}

view RemoveButton(branch: Branch, nodes: [Node]) {
  live decision = calls.deciding_on(branch)

  fn remove() {
    inside = count_descendants(branch.id, nodes)
    detail = if inside == 0 {
      ""
    } else {
      "That also removes the {inside.with_noun("branch", "branches")} in it."
    }

    parent_id = branch.parent_id else ""
    if await dialog.confirm(
      "Remove {branch.name}?",
      detail: detail,
      accept: "Remove it",
      is_destructive: true,
    ) {
      await Server.tree_edits.remove(@decision.seen, inside + 1)
      router.replace("/tree?branch={parent_id}")
    }
  }

  <button class="small" on.click={await remove()}>"Remove"</button>
}
