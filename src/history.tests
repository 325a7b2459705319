import calls { Edit }
import test_tabs { css, wait }
import server/scenarios { kill, start }
import ../share/duty { Pledge }
import ./account { joined }
import ./earlier_releases { first_release, play_after }
import ./faculty { autumn, ethics, exams, library, logic, midterm, spring, theses }
import ./main { play }
import ./people { invited }
import ./screens { decide_in, duty_page, history_page, reason_field }

with scenarios

test "an adoption's record keeps what blocked the rest, whatever happens later" {
  play(() => {
    (term, (ann, ann_id), (bo, bo_id)) = (autumn(), invited("ann"), invited("bo"))
    term.offer(ann, logic, [])
    term.offer(bo, exams, [logic, theses])
    term.adopt()
    bo.send(term.withdrawing(exams))

    lines = ann.send(Server.history.of_term(term.id)).lines
    anns = Mention {
      duty: "Logic",
      lecturer: "ann",
      lecturer_id: ann_id,
      conditions: [],
      unmet: [],
    }

    bos = Mention {
      duty: "Exams",
      lecturer: "bo",
      lecturer_id: bo_id,
      conditions: ["Logic", "Theses"],
      unmet: ["Theses"],
    }

    expect lines.map(line => copy line.actor) == ["bo", "Head of department", "bo", "ann"]
    expect lines.map(line => copy line.event)
      == [:withdrew(bos), :adopted(1, [anns], [bos]), :offered(bos), :offered(anns)]
  })
}

test "the second page starts where the first ends, and other terms are left out" {
  play(() => {
    (term, ann) = (autumn(), joined("ann"))
    term.offer(ann, logic, [])
    autumn(name: "Spring").offer(ann, ethics, [])
    for turn in 0..41 {
      _ = ann.send(term.changing(logic, [if turn % 2 == 0 { exams } else { theses }]))
    }

    _ = ann.send(term.changing(logic, [exams]))  // This changes nothing, so it isn't recorded.

    first = ann.send(Server.history.of_term(term.id))
    second = ann.send(Server.history.of_term(term.id, first.next))
    expect first.lines.size == 40 and second.lines.size == 2 and second.next is none
    expect second.lines[1].event is :offered(_)
  })
}

test "the history shows 40 lines at a time, with links to the older and the newest" with test_tabs {
  play(() => {
    (term, ann) = (spring(), joined("Ann"))
    term.offer(ann, logic, [])
    for turn in 0..41 { _ = ann.send(term.changing_note(logic, "Note {turn}")) }
    (tab, links) = (history_page(term, ann), css("[aria-label='Pages of the history'] a"))
    expect tab.count(css(".headline")) == 40 and tab.texts(links) == ["Older"]
    tab.click("Older")
    expect tab.texts(links) == ["Newest"]
    expect tab.texts(css(".headline")) == [
      "Ann now offers to take Logic, with no conditions.",
      "Ann offered to take Logic, with no conditions.",
    ]
    tab.click("Newest")
    expect tab.count(css(".headline")) == 40 and tab.texts(links) == ["Older"]
  })
}

test "the head declines and releases, and everyone can read why" with test_tabs {
  play(() => {
    (term, ann, _) = midterm()
    term.adopt()
    head = duty_page(term, term.head, library)
    decide_in(head, "Decline offer", "Decline", " ")
    expect head.is_visible("Give a reason, in up to 500 characters.")
    head.type(reason_field, "Bo has enough to do.")
    head.click("Decline")
    expect head.is_visible("Make this offer")

    head.visit("/terms/{term.id}/duties/{logic}")
    term.offer(ann, theses, [ethics])
    wait(2s)
    head.click("Release from this duty")
    expect head.has_text(css("dialog"), "That would block Theses.")
    expect head.has_text(css("dialog"), "Nobody will be bound to Ethics any more")
    head.type(reason_field, "Ann is on leave.")
    head.click("Release")

    // Ann's latest offer came after the head had opened this screen, so that press is stopped.
    expect head.has_text(css("dialog"), "has changed since")
    head.click("Release")

    tab = history_page(term, ann)
    expect tab.texts(css(".headline")) == [
      "Head of department released ann from Logic.",
      "ann offered to take Theses, if Ethics is covered.",
      "Head of department declined bo's offer for Library.",
      "Head of department adopted 1 offer, in adoption 2.",
      "bo offered to take Library, if Theses is covered.",
      "ann offered to take Exams, if Library and Logic are covered.",
      "bo offered to take Ethics, if Logic is covered.",
      "Head of department adopted 1 offer, in adoption 1.",
      "ann offered to take Logic, with no conditions.",
    ]
    expect tab.texts(css("blockquote")) == ["Ann is on leave.", "Bo has enough to do."]
    expect tab.is_visible("That reopened Ethics.")
    expect tab.texts(css(".taken li"))
      == ["Ethics bo, if Logic is covered", "Logic ann, with no conditions"]
    expect tab.texts(css(".left li"))
      == ["Exams ann, waiting for Library", "Library bo, waiting for Theses"]
  })
}

test "each line shows its date and time, with no need for a mouse" with test_tabs {
  play(() => {
    (term, ann) = (autumn(), joined("ann"))
    term.offer(ann, logic, [])
    wait(50h)
    term.adopt()
    tab = history_page(term, ann)
    expect tab.texts(css("time")) == ["Mar 3, 2027, 11:00 AM", "Mar 1, 2027, 9:00 AM"]
  })
}

test "a duty isn't credited to whoever takes its lecturer's old name" with test_tabs {
  play(() => {
    (term, ann, bo) = (spring(), joined("Ann"), joined("Bo"))
    term.offer(ann, logic, [])
    term.adopt()
    _ = ann.send(Server.account.rename(Edit.of("Ann", "Ann Lee")))
    _ = bo.send(Server.account.rename(Edit.of("Bo", "Ann")))
    if each(false, true) {
      kill()
      start([])
    }

    tab = history_page(term, bo)
    expect tab.texts(css(".headline")).last()
      == "Ann Lee offered to take Logic, with no conditions."
    expect tab.texts(css(".taken li")) == ["Logic Ann Lee, with no conditions"]
  })
}

// The line's author, and then everyone that it lists.
fn names_in(line: Line) -> List<Text> {
  listed: List<Mention> = match line.event {
    :offered(offer) | :changed(offer) | :withdrew(offer) | :declined(offer, _) => [offer]
    :stood_by(standby)
      | :changed_standby(standby)
      | :withdrew_standby(standby)
      | :declined_standby(standby, _) => [standby]
    :brought_in(incoming, none, _) => [incoming]
    :brought_in(incoming, some(outgoing), _) => [incoming, outgoing]
    :handed_over(incoming, outgoing, _, _, renumbered) => [incoming, outgoing] + renumbered
    :adopted(_, taken, blocked) => taken + blocked
    :adopted_some(_, taken, blocked, held_back) => taken + blocked + held_back
    :released(offer, _, reopened) => [offer] + reopened
  }

  [line.actor] + listed.map(offer => copy offer.lecturer)
}

// Two lecturers, and then the head.
type Someone = Int where 0 <= it < 3

// The scene below adds 21 lines, so this is any moment before, between or after them.
type Turn = Int where 0 <= it <= 21

test "every kind of line has its own people's names of today, whoever was renamed and when" (
  renames: List<(Turn, Someone)>,
) {
  set_time_limit(5m)
  play(() => {
    (term, ann, bo) = (autumn(), joined("Ann"), joined("Bo"))
    everyone = [copy ann, copy bo, copy term.head]
    var names: List<Text> = ["Ann", "Bo", "Head of department", "Cy"]
    for turn in 0..=21 {
      // Each takes the name that was given up last, which is kept at the end of the list.
      for (_, who) in renames.filter(it => it.0 == turn) {
        _ = everyone[who].send(Server.account.rename(Edit.of(names[who], names[3])))
        names.swap(who, 3)
      }

      match turn {
        0 => term.offer(ann, logic, [])
        1 => term.offer(bo, ethics, [])
        2 => _ = bo.send(term.changing(ethics, [logic]))
        3 => term.offer(ann, exams, [theses])
        4 => term.offer(term.head, library, [])
        5 => term.adopt()
        6 => term.head.send(term.declining(exams))
        7 => term.head.send(term.releasing(logic))
        8 => bo.send(term.withdrawing(ethics))
        9 => term.stand_by(ann, library, [])
        10 => _ = ann.send(term.changing_standby(library, names[0], Pledge { note: "Gladly" }))
        11 => term.stand_by(bo, library, [])
        12 => term.head.send(term.declining_standby(library, names[1]))
        13 => term.offer(bo, logic, [library])
        14 => term.stand_by(term.head, logic, [library])
        15 => term.bring_in(logic, names[2])
        16 => term.adopt()
        17 => term.bring_in(library, names[0])
        18 => term.offer(bo, ethics, [])
        19 => term.offer(ann, exams, [])
        20 => term.adopt(held_back: [ethics])
        else => {}
      }
    }

    about: List<List<Someone>> = [
      [0, 0],
      [1, 1],
      [1, 1],
      [0, 0],
      [2, 2],
      [2, 1, 2, 0, 0],
      [2, 0],
      [2, 0, 1],
      [1, 1],
      [0, 0],
      [0, 0],
      [1, 1],
      [2, 1],
      [1, 1],
      [2, 2],
      [2, 2, 1],
      [2, 2],
      [2, 0, 2, 2],
      [1, 1],
      [0, 0],
      [2, 0, 1],
    ]
    expect ann.send(Server.history.of_term(term.id)).lines.reversed().map(names_in)
      == about.map(line => line.map(who => copy names[who]))
  })
}

test "the first release's lines all open, in order, and new ones follow them" with test_tabs {
  play_after(first_release, term => {
    term.head.send(term.declining(ethics))
    kill()
    start([])

    tab = history_page(term, term.head)
    expect tab.texts(css(".headline")) == [
      "Head of department 2 declined Bo's offer for Ethics.",
      "Head of department released Ann from Logic.",
      "Head of department adopted 2 offers, in adoption 1.",
      "Bo offered to take Ethics, if Logic is covered.",
      "Ann offered to take Logic, with no conditions.",
    ]
    expect tab.texts(css(".taken li"))
      == ["Ethics Bo, if Logic is covered", "Logic Ann, with no conditions"]
    expect tab.is_visible("On leave.") and tab.is_visible("That reopened Ethics.")
  })
}
