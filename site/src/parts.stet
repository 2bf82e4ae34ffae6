// Small pieces that several screens draw.
import locale
import ../../share/novelty { Novelty }
import ../../src/labs { LabTag }
import ../../src/ledger { Lineage }
import ../../src/namesakes { Namesake }
import ../../src/state { Status }

// A line's current name, and what its lab wrote if that differs.
pub view BothNames(name: Str, written: Str) {
  <i class="latin">{name}</i>
  if written != name {
    <small class="below written">"written as " <i>{written}</i></small>
  }
}

// A species over its order and family, and any other genera that it may have been meant for.
pub view SpeciesName(name: Str, written: Str, lineage: Lineage?, namesakes: [Namesake]) {
  <div>
    <BothNames name={name} written={written}/>
    if lineage is some(place) {
      <small class="below">{path_of(place)}</small>
    } else {
      <small class="below warning">"Its genus isn't in the tree yet"</small>
    }
    for other in namesakes {
      <small class="below warning namesake">
        "Another genus has this name: {other.genus}, in {path_of(other.lineage)}"
      </small>
    }
  </div>
}

fn path_of(place: Lineage) -> Text { "{place.order} › {place.family}" }

// A forecast is drawn in outline, so that nobody takes it for credit.
pub view Earning(novelty: Novelty, is_forecast: Bool = false) {
  <span class="earning {novelty.name}" class.forecast={is_forecast}>
    <b>"{novelty.points}"</b>
    " {novelty.label}"
    if is_forecast { <span class="sr-only">", if accepted"</span> }
  </span>
}

// style.css has eight colors for labs, so a ninth lab shares the first one's.
pub fn color_number(lab_number: Int) -> Int { 1 + lab_number % 8 }

pub view LabName(lab: LabTag) {
  <span class="lab color-{color_number(lab.number)}">{lab.name}</span>
}

// It's filled with the color of the lab that opened the branch, or is hollow if that's bare.
pub view BranchDot(opened_by: LabTag?) {
  <span
    class="dot color-{color_number(opened_by?.number else 0)}"
    class.hollow={opened_by is none}
  ></span>
}

pub view StatusLabel(status: Status) {
  <span
    class="status"
    class.success={status is :accepted}
    class.warning={status is :waiting}
    class.danger={status is :returned}
  >
    {status.label}
  </span>
}

pub view When(at: Moment?) {
  if at is some(moment) { <span class="muted">{locale.date_time(moment)}</span> }
}

pub view Stat(label: Str, figure: Str, note: Str) {
  <div><dt>{label}</dt><dd>{figure}</dd><dd class="muted">{note}</dd></div>
}

pub fn count_species(count: Int) -> Text { count.with_noun("species", "species") }
