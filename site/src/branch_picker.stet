// A field that offers the branches whose names have what's typed.
import widgets/combobox { Combobox }
import ../../share/latin
import ../../src/tree { Branch }

pub view BranchPicker(
  branches: [Branch],
  text: Str,
  limit: Size = 50,
  shows_rank: Bool = false,
  mode: combobox.Mode = :suggest,
  no_options: Str? = none,
  on.input: Text,
  on.pick: Branch,
  ...Combobox,
) {
  live matches = best_first(branches, text)

  <Combobox
    text={text}
    options={@matches[..min(@matches.size, limit)]}
    mode={mode}
    no_options={no_options}
    on.input={on.input(value)}
    on.pick={on.pick(value)}
    ...
  >
    // This goes at the top, since the list's end has to be scrolled to.
    view heading(_, index) {
      if index == 0 and @matches.size > limit {
        <small class="more-match">"More match than these {limit}. Keep typing."</small>
      }
    }
    view row(branch) {
      "{branch.name}"
      if shows_rank { " " <small class="muted">{branch.rank.name}</small> }
    }
  </Combobox>
}

// An exact match, then the names that begin with it, and then the rest, each in the order given.
fn best_first(branches: [Branch], typed: Str) -> List<Branch> {
  sought = latin.tidy(latin.for_search(typed))
  var exact = List<Branch>(), beginning = List<Branch>(), rest = List<Branch>()
  for branch in branches {
    name = latin.for_search(branch.name)
    if name == sought {
      exact.push(branch)
    } else if name.starts_with(sought) {
      beginning.push(branch)
    } else if name.contains(sought) {
      rest.push(branch)
    }
  }

  exact + beginning + rest
}

// The branch that the server would take this text to name.
pub fn named(branches: [Branch], typed: Str) -> Branch? {
  name = try latin.read_branch_name(typed)
  copy branches.first_where(it => it.name == name)
}
