// What has happened to a term's offers, newest first.
import icons { Icon }
import locale
import ../../share/event { Adoption, Event, Mention }
import ../../share/wording
import ../../src/history { Line }
import ./term_layout { TermLayout }

view HistoryScreen(
  term_id: Text,
  before: Text? = none,
) at "/terms/{term_id}/history" in TermLayout {
  live page = await Server.history.of_term(term_id, before)

  if @page.lines.is_empty() {
    <p class="empty">"Offers and adoptions will be recorded here."</p>
  }
  <ol class="timeline">
    for line in @page.lines { <HistoryLine line={line}/> }
  </ol>
  <nav class="row" aria-label="Pages of the history">
    if before is not none { <a href="/terms/{term_id}/history">"Newest"</a> }
    if @page.next is some(next) { <a href="/terms/{term_id}/history?before={next}">"Older"</a> }
  </nav>
}

view HistoryLine(line: Line) {
  <li>
    <EventIcon event={line.event}/>
    <div class="stack tight">
      <p class="headline"><strong>{line.actor}</strong>" {headline(line.event)}"</p>
      match line.event {
        :declined(_, reason)
          | :declined_standby(_, reason)
          | :brought_in(_, _, reason) => <blockquote class="as-typed">{reason}</blockquote>
        :released(_, reason, reopened) => {
          <blockquote class="as-typed">{reason}</blockquote>
          if not reopened.is_empty() {
            <p>"That reopened {wording.in_words(reopened.map(offer => copy offer.duty))}."</p>
          }
        }
        :handed_over(_, _, reason, number, renumbered) => {
          <blockquote class="as-typed">{reason}</blockquote>
          if not renumbered.is_empty() {
            titles = renumbered.map(offer => copy offer.duty).sorted()
            <p>"That moved {wording.in_words(titles)} to adoption {number} too."</p>
          }
        }
        else => if line.event.as_adoption() is some(adoption) { <Minutes adoption={adoption}/> }
      }
    </div>
    <time datetime="{line.at}">{locale.date_time(line.at)}</time>
  </li>
}

// This lists every case, even an adoption's two, so that a new one won't compile without its words.
fn headline(event: Event) -> Text {
  match event {
    :offered(offer) => "offered to take {offer.duty}, {wording.proviso(offer.conditions)}."
    :changed(offer) => "now offers to take {offer.duty}, {wording.proviso(offer.conditions)}."
    :withdrew(offer) => "withdrew their offer for {offer.duty}."
    :adopted(number, taken, _) | :adopted_some(number, taken, _, _) =>
      "adopted {wording.offers(taken.size)}, in adoption {number}."
    :declined(offer, _) => "declined {offer.lecturer}'s offer for {offer.duty}."
    :released(offer, _, _) => "released {offer.lecturer} from {offer.duty}."
    :stood_by(standby) => "stood by for {standby.duty}, {wording.proviso(standby.conditions)}."
    :changed_standby(standby) =>
      "now stands by for {standby.duty}, {wording.proviso(standby.conditions)}."
    :withdrew_standby(standby) => "withdrew their standby for {standby.duty}."
    :declined_standby(standby, _) => "declined {standby.lecturer}'s standby for {standby.duty}."
    :brought_in(incoming, some(outgoing), _) =>
      "brought in {incoming.lecturer} in place of {outgoing.lecturer}, {undertaking(incoming)}."
    :brought_in(incoming, none, _) => "brought in {incoming.lecturer} {undertaking(incoming)}."
    :handed_over(incoming, outgoing, _, number, _) => "handed {incoming.duty} over from {outgoing.lecturer} to {incoming.lecturer} in adoption {number}, {wording.proviso(incoming.conditions)}."
  }
}

fn undertaking(offer: Mention) -> Text {
  "to take {offer.duty}, {wording.proviso(offer.conditions)}"
}

view EventIcon(event: Event) {
  match event {
    :offered(_) | :stood_by(_) => <span class="mark toned is-standing">
      <Icon name={icons.hand}/>
    </span>
    :changed(_) | :changed_standby(_) => <span class="mark toned is-vacant">
      <Icon name={icons.pencil}/>
    </span>
    :withdrew(_) | :withdrew_standby(_) => <span class="mark toned is-vacant">
      <Icon name={icons.undo_2}/>
    </span>
    :brought_in(_, _, _) => <span class="mark toned is-standing">
      <Icon name={icons.arrow_right_left}/>
    </span>
    :handed_over(_, _, _, _, _) => <span class="mark toned is-adopted">
      <Icon name={icons.arrow_right_left}/>
    </span>
    _ if event.as_adoption() is not none => <span class="mark toned is-adopted">
      <Icon name={icons.stamp}/>
    </span>
    else => <span class="mark toned is-blocked"><Icon name={icons.x}/></span>
  }
}

view Minutes(adoption: Adoption) {
  <div class="card columns">
    <div>
      <h3 class="eyebrow">"Adopted"</h3>
      <ul class="list taken"><OfferItems offers={adoption.taken}/></ul>
    </div>
    if not adoption.held_back.is_empty() {
      <div>
        <h3 class="eyebrow">"Held back"</h3>
        <ul class="list held-back"><OfferItems offers={adoption.held_back}/></ul>
      </div>
    }
    if not adoption.blocked.is_empty() {
      <div>
        <h3 class="eyebrow">"Left blocked"</h3>
        <ul class="list left">
          for offer in adoption.blocked key offer.duty {
            <li>
              <div>
                {offer.duty}
                <small>"{offer.lecturer}, waiting for {wording.in_words(offer.unmet)}"</small>
              </div>
            </li>
          }
        </ul>
      </div>
    }
  </div>
}

view OfferItems(offers: [Mention]) {
  for offer in offers key offer.duty {
    <li>
      <div>{offer.duty}<small>"{offer.lecturer}, {wording.proviso(offer.conditions)}"</small></div>
    </li>
  }
}
