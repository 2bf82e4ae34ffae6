// Who may see and do what. An export that takes `Staff` is for curators only.
import calls
import ./state { Lab, State }

pub fn lab(db: State, id: Str) -> Lab {
  db.labs.get(id) else fail calls.not_found("There's no such lab.")
}
