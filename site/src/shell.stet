// The frame around the screens that need an account.
import avatar { Avatar }
import icons { Icon }
import router
import ../../src/account
import ./layout { Layout }

pub view Shell(children: view()) in Layout {
  live me = await Server.account.me()

  // Shows what other people have done meanwhile.
  task live { await Server.follow_changes() }

  <div class="shell side">
    <header>
      <a class="brand" href="/"><Icon name={icons.sprout}/>"New Branches"</a>
      <nav>
        <NavLink section="" label="Credit"><Icon name={icons.trophy}/></NavLink>
        <NavLink section="tree" label="Tree"><Icon name={icons.network}/></NavLink>
        <NavLink section="bare" label="Bare"><Icon name={icons.circle_dashed}/></NavLink>
        <NavLink section="species" label="Species"><Icon name={icons.dna}/></NavLink>
        <NavLink section="synonyms" label="Synonyms"><Icon name={icons.arrow_right_left}/></NavLink>
        <NavLink section="history" label="History"><Icon name={icons.history}/></NavLink>
        if @me.is_curator {
          <NavLink section="review" label="Review" count={@me.to_do}>
            <Icon name={icons.inbox}/>
          </NavLink>
          <NavLink section="people" label="Labs"><Icon name={icons.users}/></NavLink>
        } else {
          <NavLink section="lists" label="Our lists" count={@me.to_do}>
            <Icon name={icons.clipboard_list}/>
          </NavLink>
        }
      </nav>
      <div class="row me">
        <a href="/account" aria-label="Your account">
          <Avatar name={@me.name}/>
          <span class="wide-only"><b>{@me.name}</b><small>{@me.lab else "Curator"}</small></span>
        </a>
        <button
          class="ghost icon"
          aria-label="Sign out"
          data-tip="Sign out"
          on.click={Server.sign_out("/")}
        >
          <Icon name={icons.log_out}/>
        </button>
      </div>
    </header>
    <main class="flow">children()</main>
  </div>
}

view NavLink(section: Str, label: Str, count: Int = 0, children: view()) {
  live is_current = (router.segments().first() else "") == section

  // An empty hole isn't allowed in a path, and would leave the link dead.
  live address: Href = if section.is_empty() { "/" } else { "/{section}" }

  <a href={@address} aria-current={if @is_current { "page" }}>
    children()
    <span class="tab-label">{label}</span>
    if count > 0 { <span class="badge warning">"{count}"</span> }
  </a>
}
