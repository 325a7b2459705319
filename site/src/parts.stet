// Small pieces that several of a term's screens draw.
import icons { Icon }
import ../../share/absence { Absence }
import ../../share/board { Board, Entry, Status, Tally }

pub fn duty_link(board: Board, entry: Entry) -> Href { "/terms/{board.id}/duties/{entry.id}" }

// Each status has a shape as well as a color.
pub view StatusBadge(status: Status) {
  <span class="badge toned is-{status.name}">
    match status {
      :adopted => <Icon name={icons.stamp}/>
      :standing => <Icon name={icons.check}/>
      :blocked => <Icon name={icons.hourglass}/>
      :vacant => <Icon name={icons.circle_dashed}/>
    }
    {status.label}
  </span>
}

pub view AbsenceBadge(absence: Absence?) {
  if absence is some(reason) {
    <span class="badge danger absence"><Icon name={icons.user_x}/>{reason.label}</span>
  }
}

// The figures are always written beside this, so a screen reader can skip it.
pub view TallyBar(tally: Tally) {
  <div class="tally" aria-hidden="true">
    for (status, count) in tally key status {
      for duty in 0..count { <span class="is-{status.name}"></span> }
    }
  </div>
}

// A row of a list, with a link to the duty, a line about it, and its status.
pub view DutyItem(board: Board, entry: Entry, absence: Absence? = none, children: view()) {
  <li>
    <div>
      <a href={duty_link(board, entry)}>{entry.duty.title}</a>
      <small>children()</small>
      <AbsenceBadge absence={absence}/>
    </div>
    <StatusBadge status={entry.status}/>
  </li>
}

// Links to duties, as "A, B and C".
pub view DutyLinks(board: Board, entries: [Entry]) {
  for i, entry in entries key entry.id {
    if i > 0 {
      {if i == entries.size - 1 { " and " } else { ", " }}
    }
    <a href={duty_link(board, entry)}>{entry.duty.title}</a>
  }
}
