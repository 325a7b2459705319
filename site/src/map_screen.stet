// Draws who is waiting for whom, and replays the rounds that set offers aside.
import icons { Icon }
import ../../share/board { Board, Entry, Status }
import ../../share/wording
import ../../src/boards
import ./clusters { clusters }
import ./parts { duty_link }
import ./ring
import ./term_layout { TermLayout }

view MapScreen(term_id: Text) at "/terms/{term_id}/map" in TermLayout {
  live board = await Server.boards.of_term(term_id)
  live groups = clusters(@board)
  live last_round = @board.round_count()
  var chosen_round: Int? = none
  live round = min(@chosen_round else @last_round, @last_round)

  action replay() {
    restart if running

    for step in 0..@last_round {
      @chosen_round = step
      await sleep(1.8s)
    }

    @chosen_round = none
  }

  if @groups.is_empty() {
    <p class="empty">
      "When an offer depends on a duty that's still undecided, it will be drawn here."
    </p>
  } else {
    <div class="row replay">
      if @last_round > 0 {
        <button on.click={replay()}><Icon name={icons.play}/>"Replay the rounds"</button>
        <input
          type="range"
          aria-label="Round"
          min="0"
          max={@last_round}
          value={@round}
          on.input={
            replay.stop()
            @chosen_round = if value == @last_round { none } else { value }
          }
        />
      }
      <p role="status">{caption(@board, @round)}</p>
    </div>
    <div class="groups">
      for group in @groups key group[0].id { <Group board={@board} group={group} round={@round}/> }
    </div>
    <p class="muted">
      "An arrow leads from an offer to a duty that it names. A number is the round that set the offer aside. Adopted duties aren't drawn, since they can't block anything."
    </p>
  }
}

fn caption(board: Board, round: Int) -> Text {
  if board.round_count() == 0 {
    return "Every offer's conditions are met, so none is set aside."
  }

  if round == 0 { return "Begin by supposing that every offer stands." }
  gone = wording.titles(board.entries.filter(entry => entry.set_aside_in == round))
  ending = if round == board.round_count() { " Whatever is left stands." } else { "" }
  "Round {round} sets aside {gone}.{ending}"
}

fn status_after(round: Int, entry: Entry) -> Status {
  if entry.set_aside_in is some(at) and at > round { :standing } else { entry.status }
}

view Group(board: Board, group: [Entry], round: Int) {
  live split = ring.on_right(group.size)

  <div class="card group">
    <ul class="titles left">
      for entry in group[@split..].reversed() { <Title board={board} entry={entry}/> }
    </ul>
    <svg
      width={ring.width}
      height={ring.height(group.size)}
      role="img"
      aria-label={describe(group)}
    >
      for from, entry in group {
        for to, named in group if entry.names(named.id) {
          <path
            class="arrow is-{status_after(round, named).name}"
            d={ring.arrow(ring.place(from, group.size), ring.place(to, group.size))}
          >
            <title>"{entry.duty.title} needs {named.duty.title}"</title>
          </path>
        }
      }
      for index, entry in group {
        <Dot at={ring.place(index, group.size)} entry={entry} status={status_after(round, entry)}/>
      }
    </svg>
    <ul class="titles right">
      for entry in group[..@split] { <Title board={board} entry={entry}/> }
    </ul>
  </div>
}

fn describe(group: [Entry]) -> Text {
  offered = group.filter(entry => group.any(named => entry.names(named.id)))
  offered
    .map(
      entry => "{entry.duty.title} needs {wording.titles(group.filter(named => entry.names(named.id)))}."
    )
    .join(" ")
}

view Title(board: Board, entry: Entry) {
  <li>
    <a href={duty_link(board, entry)}>{entry.duty.title}</a>
    <small>{entry.offer?.lecturer else "No offer"}</small>
  </li>
}

view Dot(at: ring.Point, entry: Entry, status: Status) {
  <g class="dot is-{status.name}" transform="translate({at.x} {at.y})">
    <title>"{entry.duty.title}: {status.label}"</title>
    <circle r={ring.radius}/>
    match status {
      :standing => <path d="M-6 0 L-2 4.5 L6.5 -4.5"/>
      :blocked => <text>"{entry.set_aside_in else 0}"</text>
      else => <text>"?"</text>
    }
  </g>
}
