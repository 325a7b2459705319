// Stores that earlier releases' servers wrote, each with one term.
import ./account { signed_in }
import ./faculty { TestTerm }
import ./main { play_on }
import ./terms

// Ann offered Logic and Bo offered Ethics, and the head adopted both and then released Ann.
pub const first_release = embed "../test/first_release/"

// The last that had no standbys. Adoption 1 took Ann's Logic, and adoption 2 took Bo's Ethics,
// which names Logic. Bo's offer for Exams waits for Library.
pub const second_release = embed "../test/second_release/"

// The last that couldn't hold an offer back. Adoption 1 took Ann's Logic, and left Cy's Exams
// waiting for Library. Bo then offered Ethics, and Ann stood by for it.
pub const third_release = embed "../test/third_release/"

// The last that took blank characters. It saved the lecturer Ann as "Bo\u{2800}", and the term
// "Spring\u{fffc}", with the duties "Logic", "Logic\u{2800}" and "Tea\u{1}".
pub const fourth_release = embed "../test/fourth_release/"

// Starts today's server on one of those stores, and gives the scene its term.
pub fn play_after(release: [(Str, [u8])], scene: fn(TestTerm)) {
  paths = release.map(((name, _)) => Text("data/{name}"))
  play_on(List.filled_by(release.size, i => (paths[i][..], release[i].1)), () => {
    head = signed_in("admin")
    scene(TestTerm { id: head.send(Server.terms.list())[0].id, head })
  })
}
