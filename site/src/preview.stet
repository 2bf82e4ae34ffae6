// What a change would do to the credit, or why that can't be shown.
import calls { CallError }
import ../../src/previews { Preview }
import ./effects { Effects }

pub fn can_go_ahead(preview: Preview?) -> Bool { preview is some(:allowed(count, _)) and count > 0 }

pub view Outcome(preview: Preview?, failure: CallError?, children: view()) {
  <div role="status">
    match preview {
      some(:allowed(_, effects)) => {
        <h3>"What this would do"</h3>
        children()
        <Effects effects={effects}/>
      }
      some(:refused(why)) => <p class="alert danger">{why}</p>
      none => if failure is some(error) { <p class="alert danger">{error.message}</p> }
    }
  </div>
}
