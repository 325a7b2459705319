// What a visitor sees: the idea in three sentences, and the way in.
import icons { Icon }
import ./sign_in { SignInForm }

pub view Welcome() {
  <main class="welcome">
    <div class="stack">
      <Icon name={icons.handshake} class="emblem"/>
      <h1>"I Will If You Will"</h1>
      <p class="lead">
        "Offer to take a duty, on condition that others get covered. Nobody has to go first, and nobody is left carrying the term alone."
      </p>
      <div class="example stack">
        <p class="pledge">"I'll take Logic, if the Exam Committee is covered."</p>
        <p class="pledge">"I'll take the Exam Committee, if Admissions is covered."</p>
        <p class="pledge">"I'll take Admissions, if Logic is covered."</p>
        <p class="note toned is-standing">"These three hold each other up, so they all stand."</p>
      </div>
    </div>
    <SignInForm/>
  </main>
}
