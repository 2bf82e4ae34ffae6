// The frame around the screens that need an account.
import avatar { Avatar }
import icons { Icon }
import router
import ../../src/account
import ./layout { Layout }

pub view Shell(children: view()) in Layout {
  live me = await Server.account.me()

  // Shows what other people have done meanwhile.
  task live { await Server.follow_changes() }

  <div class="shell side">
    <header>
      <a class="brand" href="/"><Icon name={icons.sprout}/>"New Branches"</a>
      <nav>
        <NavLink section=""><Icon name={icons.trophy}/>"Credit"</NavLink>
        <NavLink section="tree"><Icon name={icons.network}/>"Tree"</NavLink>
        <NavLink section="bare"><Icon name={icons.circle_dashed}/>"Bare"</NavLink>
        <NavLink section="species"><Icon name={icons.dna}/>"Species"</NavLink>
        <NavLink section="synonyms"><Icon name={icons.arrow_right_left}/>"Synonyms"</NavLink>
        <NavLink section="history"><Icon name={icons.history}/>"History"</NavLink>
        if @me.is_curator {
          <NavLink section="review" count={@me.to_do}><Icon name={icons.inbox}/>"Review"</NavLink>
          <NavLink section="people"><Icon name={icons.users}/>"Labs"</NavLink>
        } else {
          <NavLink section="lists" count={@me.to_do}>
            <Icon name={icons.clipboard_list}/>"Our lists"
          </NavLink>
        }
      </nav>
      <div class="row me">
        <a href="/account" aria-label="Your account">
          <Avatar name={@me.name}/>
          <span class="wide-only"><b>{@me.name}</b><small>{@me.lab else "Curator"}</small></span>
        </a>
        <button
          class="ghost icon"
          aria-label="Sign out"
          data-tip="Sign out"
          on.click={Server.sign_out("/")}
        >
          <Icon name={icons.log_out}/>
        </button>
      </div>
    </header>
    <main class="flow">children()</main>
  </div>
}

view NavLink(section: Str, count: Int = 0, children: view()) {
  live is_current = (router.segments().first() else "") == section

  <a href="/{section}" aria-current={if @is_current { "page" }}>
    children()
    if count > 0 { <span class="badge warning">"{count}"</span> }
  </a>
}
