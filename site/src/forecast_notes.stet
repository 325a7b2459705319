// How an offer or a standby would fare.
import ../../share/absence { Marks }
import ../../share/board { Board, Entry }
import ../../share/prospects { Forecast }
import ../../share/wording

// A page may have a form for each at once, so their ids differ.
pub table Purpose | id_prefix: Literal {
  offer           | ""
  standby         | "standby-"
}

pub view ForecastNote(forecast: Forecast, purpose: Purpose, bar: Text? = none) {
  <Note is_good={forecast.stands() and bar is none}>
    if forecast.names_removed_duty {
      <strong>"This {purpose.name} can't be made"</strong>
      " while it names a removed duty."
    } else if forecast.stands() {
      <strong>"This {purpose.name} would stand."</strong>
    } else {
      <strong>"This {purpose.name} would be blocked"</strong>
      " until someone offers to take {wording.titles(forecast.missing)}."
    }
    if not forecast.gained.is_empty() { " It would unblock {wording.titles(forecast.gained)}." }
    if not forecast.lost.is_empty() { " It would block {wording.titles(forecast.lost)} too." }
    if bar is some(sentence) { " {sentence}" }
  </Note>
}

// `bar` says why the standby's own lecturer can't be brought in, if it's marked.
pub view StandbyNote(
  board: Board,
  marks: Marks,
  entry: Entry,
  forecast: Forecast,
  bar: Text? = none,
) {
  live refusals = forecast.against_handover(marks)

  if entry.status != :adopted or forecast.names_removed_duty {
    <ForecastNote forecast={forecast} purpose={:standby} bar={bar}/>
  } else if @refusals.is_empty() and bar is none and not board.is_closed {
    <Note is_good={true}><strong>"The handover would work."</strong></Note>
  } else {
    <Note is_good={false}>
      <strong>"The handover would be refused."</strong>
      if board.is_closed { " This term is closed." }
      if bar is some(sentence) { " {sentence}" }
      if not @refusals.is_empty() { " {@refusals.join(" ")}" }
    </Note>
  }
}

view Note(is_good: Bool, children: view()) {
  <p role="status" class="note toned is-{if is_good { "standing" } else { "blocked" }}">
    children()
  </p>
}
