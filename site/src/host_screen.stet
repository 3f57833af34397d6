// The form that sets up a new game.
import icons { Icon }
import router
import widgets/dialog
import ../../share/joining { guests_cant_host }
import ../../share/limits { max_rounds }
import ../../share/pace { Pace }
import ../../src/account
import ../../src/games
import ./examples { Example, illustrated }
import ./idea_field { IdeaField }
import ./layout { Field, NarrowShell }

view HostScreen(after: Text? = none) at "/new" in NarrowShell {
  live me = await Server.account.me()

  <title>"Host a game"</title>
  if @me.is_guest {
    <h1>"Host a game"</h1>
    <p class="alert primary">{guests_cant_host}</p>
    <p><a class="button primary" href="/account">"Create an account"</a></p>
  } else {
    <HostForm after={after}/>
  }
}

view HostForm(after: Text?) {
  var example: Example? = none
  var has_own_words = false

  fn show_next_example() {
    if @has_own_words
        and not await dialog.confirm(
          "Replace what you've written?",
          accept: "Replace it",
          decline: "Keep mine",
        ) {
      return
    }

    @has_own_words = false
    next = if @example is some(shown) { Int(shown) + 1 } else { 0 }
    @example = Example.all[next % Example.all.size]
  }

  <header>
    <hgroup>
      <h1>"Host a game"</h1>
      <p>
        "Write how the machine starts and how it ends. The less they have in common, the better."
      </p>
    </hgroup>
    <button on.click={await show_next_example()}>
      <Icon name={icons.lightbulb}/>"Give me an idea"
    </button>
  </header>

  // allow(unchecked-edit): The fields start from an example, and the form only adds a game.
  <form
    class="card"
    on.submit={
      id = await Server.games.host(after, form)
      router.push("/games/{id}")
    }
  >
    <div class="stack" on.input={@has_own_words = true}>
      <Premise example={@example} key={@example?.name else ""}/>
    </div>
    <Length/>
    <button class="primary">"Create the game"</button>
  </form>
}

view Premise(example: Example?) {
  <Field
    label="Name of the machine"
    name="title"
    dir="auto"
    value={example?.title else ""}
    required
    autocomplete="off"
  />
  <IdeaField
    label="First event"
    name="first"
    initial={example.map(it => illustrated(it.first))}
    placeholder="Something small happens"
  />
  <IdeaField
    label="Last event"
    name="last"
    initial={example.map(it => illustrated(it.last))}
    placeholder="Something magnificent results"
  />
}

view Length() {
  <div class="columns" style.--column-width="12rem" style.--gap="1rem">
    <label>
      "Rounds"
      <select name="round_count" value="5">
        for count in 1..=max_rounds {
          <option value={count}>{count.with_noun("round", "rounds")}</option>
        }
      </select>
      <small>"Each round adds one step."</small>
    </label>
    <label>
      "Pace"
      <select name="pace">
        for option in Pace.all { <option value={option.name}>{option.label}</option> }
      </select>
      <small>"After that, anyone can stop waiting for the slow ones."</small>
    </label>
  </div>
}
