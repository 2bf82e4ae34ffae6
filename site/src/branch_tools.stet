// A curator's buttons for one branch.
import calls
import router
import widgets/dialog
import ../../src/coverage { Node }
import ../../src/tree { Branch }
import ../../src/tree_edits
import ./branch_forms { AddChildDialog, MoveDialog, RenameDialog }

type Tool = add | rename | move

pub view BranchTools(node: Node, nodes: [Node]) {
  live branch = node.branch
  var open: Tool? = none

  <div class="row end tools">
    if @branch.rank.below() is some(rank) {
      <button class="small" on.click={@open = :add}>"Add a {rank.name}"</button>
      <button class="small" on.click={@open = :rename}>"Rename"</button>
    }
    if @branch.rank is not :order {
      <button class="small" on.click={@open = :move}>"Move"</button>
    }
    if node.species == 0 {
      <RemoveButton branch={@branch} nodes={nodes}/>
    }
  </div>
  if @open == :add {
    <AddChildDialog parent={@branch} on.close={@open = none}/>
  }
  if @open == :rename { <RenameDialog branch={@branch} on.close={@open = none}/> }
  if @open == :move {
    <MoveDialog branch={@branch} nodes={nodes} on.close={@open = none}/>
  }
}

// A branch and all that's in it, in order of id.
fn subtree(id: Str, branches: [Branch]) -> List<Branch> {
  upper = Set.of(branches.filter(it => it.id == id or it.parent_id == id).map(it => it.id))
  branches.filter(it => it.id == id or upper.has(it.parent_id else "")).sorted_by(it => it.id[..])
}

view RemoveButton(branch: Branch, nodes: [Node]) {
  live doomed = subtree(branch.id, nodes.map(it => it.branch))
  live decision = calls.deciding_on(@doomed)

  fn remove() {
    inside = @doomed.size - 1
    detail = if inside == 0 {
      ""
    } else {
      "That also removes the {inside.with_noun("branch", "branches")} in it."
    }

    parent_id = branch.parent_id else ""
    if await dialog.confirm(
      "Remove {branch.name}?",
      detail: detail,
      accept: "Remove it",
      is_destructive: true,
    ) {
      await Server.tree_edits.remove(branch.id, @decision.seen)
      router.replace("/tree?branch={parent_id}")
    }
  }

  <button class="small" on.click={await remove()}>"Remove"</button>
}
