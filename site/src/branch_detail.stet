// One branch: who opened it, what's in it, and the species that have been accepted there.
import locale
import ../../share/latin { Rank }
import ../../share/novelty { opening }
import ../../src/coverage { Node }
import ../../src/register
import ./branch_tools { BranchTools }
import ./parts { BothNames, BranchDot, Earning, LabName, count_species }

pub view BranchDetail(node: Node, nodes: [Node], by_id: Map<Text, Node>, may_edit: Bool) {
  live branch = node.branch
  live above = ancestors(node, by_id)
  live children = nodes.filter(it => it.branch.parent_id == @branch.id)

  <article class="card stack detail">
    <header class="row">
      <hgroup>
        <p class="path">
          for ancestor in @above key ancestor.branch.id {
            <a href="/tree?branch={ancestor.branch.id}">{ancestor.branch.name}</a>
            " › "
          }
          {@branch.rank.title}
        </p>
        <h2 class.genus={@branch.rank is :genus}>{@branch.name}</h2>
      </hgroup>
      if may_edit { <BranchTools node={node} nodes={nodes}/> }
    </header>
    if node.opened_by is some(lab) {
      <p class="verdict">
        "Opened by " <LabName lab={lab}/> ". It has {count_species(node.species)}."
      </p>
    } else {
      largest_bare = @above.first_where(it => it.species == 0) else node
      <p class="verdict">
        "Still bare. Its first species earns "
        <Earning novelty={opening(largest_bare.branch.rank)}/>
      </p>
    }
    if @branch.rank.below() is some(rank) { <Children rank={rank} nodes={@children}/> }
    if node.species > 0 { <EarliestSpecies id={@branch.id} name={@branch.name}/> }
  </article>
}

// From its order down.
fn ancestors(node: Node, by_id: Map<Text, Node>) -> List<Node> {
  parent = by_id.get(node.branch.parent_id else return []) else return []
  ancestors(parent, by_id) + [copy parent]
}

view Children(rank: Rank, nodes: [Node]) {
  <h3>"{rank.plural}: {nodes.count(it => it.species > 0)} of {nodes.size} reached"</h3>
  <ul class="twigs">
    for child in nodes key child.branch.id {
      <li>
        <a href="/tree?branch={child.branch.id}" class.bare={child.species == 0}>
          <BranchDot opened_by={child.opened_by}/>
          {child.branch.name}
        </a>
      </li>
    }
  </ul>
}

view EarliestSpecies(id: Text, name: Text) {
  live earliest = Server.register.earliest_in(id)

  <h3>"Earliest species"</h3>
  <ol class="list earliest">
    for row in (@earliest else []) {
      <li>
        <div>
          <BothNames name={row.species} written={row.written}/>
          <small>
            <LabName lab={row.lab}/>
            " · {locale.date_time(row.handed_in)}"
          </small>
        </div>
        <Earning novelty={row.novelty}/>
      </li>
    }
  </ol>
  <a href="/species?search={name}">"Search all species for {name}"</a>
}
