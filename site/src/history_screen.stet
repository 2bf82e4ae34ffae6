// Every decision that could change someone's credit.
import ../../src/history { Story }
import ./effects { Effects }
import ./parts { When, count_species }
import ./shell { Shell }

view HistoryScreen(before: Text? = none) at "/history" in Shell {
  live page = await Server.history.list(before)

  <title>"History"</title>
  <header>
    <hgroup>
      <h1>"History"</h1>
      <p>"Every change in credit. Open a lab to see the species behind it."</p>
    </hgroup>
  </header>
  if @page.stories.is_empty() { <p class="empty">"Nothing has been accepted yet."</p> }
  <ol class="stories">
    for story in @page.stories { <StoryItem story={story}/> }
  </ol>
  <nav class="row">
    if before is not none { <a href="/history">"Newest"</a> }
    if @page.next is some(next) { <a class="end" href="/history?before={next}">"Older"</a> }
  </nav>
}

fn sentence(story: Story) -> Text {
  newcomer =
    story.effects.flat_map(it => copy it.shifts).first_where(it => it.before is none)?.species
  match story.deed {
    :accepted(1) if newcomer is some(species) => "accepted {species}"
    :accepted(count) => "accepted {count_species(count)}"
    :unaccepted(species) => "undid the acceptance of {species}"
    :moved(name, from, to) => "moved {name} from {from} to {to}"
    :added_synonyms([(old_name, new_name)]) => "recorded that {old_name} stands for {new_name}"
    :added_synonyms(pairs) => "recorded {pairs.size.with_commas()} synonyms"
    :removed_synonym(old_name, new_name) => "removed the synonym of {old_name} for {new_name}"
  }
}

view StoryItem(story: Story) {
  <li>
    <header class="row">
      <h2>"{story.curator} {sentence(story)}"</h2>
      <small class="end"><When at={story.at}/></small>
    </header>
    if story.deed is :added_synonyms(pairs) and pairs.size > 1 { <PastedNames pairs={pairs}/> }
    <Effects effects={story.effects}/>
  </li>
}

view PastedNames(pairs: [(Text, Text)]) {
  // There may be thousands, so they aren't drawn until someone asks.
  var was_opened = false

  <details class="effect" on.toggle={@was_opened = true}>
    <summary>"The names"</summary>
    <ul>
      for i, (old_name, new_name) in pairs if @was_opened key i {
        <li><i class="latin">{old_name}</i> " stands for " <i class="latin">{new_name}</i></li>
      }
    </ul>
  </details>
}
