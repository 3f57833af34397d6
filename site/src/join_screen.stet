// Where an invitation's link leads.
import router
import ../../src/account
import ../../src/board { ShownStep }
import ../../src/invitations
import ./drawing/contraption { Contraption }
import ./guest_entry { GuestEntry, GuestForm }
import ./how_to_play { HowToPlay }
import ./layout { OpenShell }
import ./sign_in { SignInForm }
import ./typed_text { Typed, set_apart }

view JoinScreen(code: Text) at "/join/{code}" in OpenShell {
  live viewer = await Server.account.viewer()
  live invitation = await Server.invitations.preview(code)

  live is_guest = @viewer is :signed_in(me) and me.is_guest

  fn enter() {
    id = await Server.invitations.accept(code)
    router.replace("/games/{id}")
  }

  <title>"Join {set_apart(@invitation.title)}"</title>
  <header>
    <hgroup>
      <h1><Typed text={@invitation.title}/></h1>
      <p>
        "Hosted by "<Typed text={@invitation.host}/>
        ", with {@invitation.player_count.with_noun("player", "players")} so far"
      </p>
    </hgroup>
    match @invitation.admission {
      :refused(reason) => <p class="alert warning">{reason}</p>
      _ if @viewer is :visitor or @is_guest => {}
      :open | :must_ask => <button class="primary" on.click={await enter()}>
        "Join this game"
      </button>
      :already_playing(_) => <button class="primary" on.click={await enter()}>
        "Back to the game"
      </button>
    }
  </header>
  if @viewer is :signed_in(_) {
    <GuestEntry invitation={@invitation} is_guest={@is_guest}/>
  } else if @invitation.admission is :open {
    <GuestForm code={@invitation.code}/>
  }
  <div class="card blueprint">
    <Contraption
      steps={@invitation.ends.map(idea => ShownStep { idea, author: none, round: 0 })}
      open_gap={0}
    />
  </div>
  if @viewer is :visitor { <SignInForm/> }
  <HowToPlay/>
}

// The code is looked up first, so that a mistyped one can be corrected where it is.
pub view CodeForm() {
  fn look_up(code: Text) {
    invitation = await Server.invitations.preview(code)
    router.push("/join/{invitation.code}")
  }

  <form class="row" on.submit={await look_up(form)}>
    <div>
      <input
        name="code"
        aria-label="Invitation code"
        placeholder="Invitation code"
        required
        autocomplete="off"
        autocapitalize="characters"
      />
    </div>
    <button>"Find the game"</button>
  </form>
}
