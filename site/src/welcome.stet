// What a visitor sees at any address: a sample machine, beside the form to sign in.
import router
import ../../share/joining { anyone_may_join }
import ../../src/board { ShownStep }
import ./drawing/contraption { Contraption }
import ./examples { illustrated }
import ./how_to_play { HowToPlay }
import ./join_screen { CodeForm }
import ./sign_in { SignInForm }

const sample: List<ShownStep> = [
  ShownStep { idea: illustrated("Someone sneezes"), author: none, round: 0 },
  ShownStep { idea: illustrated("A parrot says “bless you”"), author: "Ines", round: 1 },
  ShownStep { idea: illustrated("The cat takes this personally"), author: "Theo", round: 3 },
  ShownStep { idea: illustrated("A hamster flees, in its wheel"), author: "Mina", round: 2 },
  ShownStep { idea: illustrated("An octopus is winched aloft"), author: "Ines", round: 4 },
  ShownStep { idea: illustrated("A hat spoons soup into its wearer"), author: none, round: 0 },
]

pub view Welcome() {
  <main class="flow">
    <hgroup>
      <h1>"The Soup Hat Machine"</h1>
      <p>"Build a ridiculous machine with your friends, one unlikely step at a time."</p>
    </hgroup>
    <div class="welcome">
      <div class="stack">
        if router.segments().first() == "join" {
          <p class="alert primary">"You've been invited to a game. Sign in to join it."</p>
        }
        if anyone_may_join {
          <section class="card stack sign-in"><h2>"Invited to a game?"</h2><CodeForm/></section>
        }
        <SignInForm/>
      </div>
      <div class="blueprint"><Contraption steps={sample}/></div>
    </div>
    <HowToPlay/>
  </main>
}
