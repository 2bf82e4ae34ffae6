// What a change does to each lab's credit, as the history and the previews show it.
import ../../share/novelty { Novelty }
import ../../src/history { Effect }
import ./parts { Earning, LabName }

// Each lab's gain or loss, which opens to show the species behind it.
pub view Effects(effects: [Effect]) {
  if effects.is_empty() { <p class="muted">"No change to anyone's credit."</p> }
  for effect in effects key effect.lab.id { <LabEffect effect={effect}/> }
}

view LabEffect(effect: Effect) {
  // A list may have thousands of species, so they aren't drawn until someone asks.
  var was_opened = false

  <details class="effect" on.toggle={@was_opened = true}>
    <summary>
      <LabName lab={effect.lab}/>
      " "
      <b class.success={effect.points > 0} class.danger={effect.points < 0}>
        {signed(effect.points)}
      </b>
    </summary>
    <ul>
      for i, shift in effect.shifts if @was_opened key i {
        <li>
          <i class="latin">{shift.species}</i>
          " "
          <Worth novelty={shift.before}/>
          " → "
          <Worth novelty={shift.after}/>
        </li>
      }
    </ul>
  </details>
}

view Worth(novelty: Novelty?) {
  if novelty is some(earned) {
    <Earning novelty={earned}/>
  } else {
    <small class="muted">"waiting"</small>
  }
}

fn signed(points: Int) -> Text {
  sign = if points < 0 { "−" } else { "+" }
  "{sign}{points.abs().with_commas()}"
}
