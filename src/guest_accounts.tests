// A guest creates an account, and keeps their games.
import test_tabs { BrowserTab, css, open_tab }
import server/scenarios { anonymous, checkpoint, wait }
import ./account { mailed_code, signed_in }
import ./game { soup_hat }
import ./games
import ./guests { guest }
import ./helpers/party { Party, gathered, hosted_by, writing }
import ./helpers/tabs { guests_form, play_by_form, press, sign_in_by_form, visitors_form }
import ./main { play_with_guests, play_without_mail }
import ./moves
import ./people

with scenarios, test_tabs

test "a guest's form asks for no name, and offers another address once it has mailed a code" {
  play_with_guests(() => {
    party = gathered()
    tab = party.asked_by("Gus").open_tab("/")
    tab.click("Your account")
    expect not tab.is_visible("Name") and not tab.is_visible("Use another address")
    form = guests_form(tab, "gus")
    expect tab.attribute("Email", "readonly") is none

    code = form.ask_for_code()
    expect tab.is_visible("We've emailed you a code.") and tab.is_visible("Use another address")
    expect tab.attribute("Email", "readonly") is not none
    form.send_code(code)
    expect tab.is_visible("Your account is ready.") and tab.is_visible("Change password")

    creating = Server.guests.create_account("gus@example.com", "a-password", each(none, some(code)))
    expect party.ann.send(creating) fails e and e.message == "You already have an account."
  })
}

test "a guest who creates an account keeps their seat, vote and points" {
  play_with_guests(() => {
    party = gathered()
    (gus, _) = (party.asked_by("Gus"), party.asked_by("Hal"))
    party.ann.send(Server.moves.start(party.id))
    gus.send(party.propose("A goat"))
    party.all_write(["A cat", "A bell", "A duck"])
    party.ann.send(party.move_on())
    for voter in [party.ann, party.bo] { voter.send(party.vote_for("A goat")) }
    party.ann.send(party.move_on())
    gus.send(party.doubt(1))

    tab = gus.open_tab("/")
    tab.click("Create an account")
    form = guests_form(tab, "bo")
    bos_code = form.ask_for_code()
    form.send_code("aaaa-bbbb-cccc")
    expect tab.is_visible("That code is wrong or has expired.")
    form.send_code(bos_code)
    expect tab.is_visible("That address already has an account.")
    expect party.guests() == ["Gus", "Hal"] and party.seen_by(gus).answers.my_doubt == 1

    press(tab, "Use another address")
    guests_form(tab, "gus").complete()
    expect tab.is_visible("Change password") and party.guests() == ["Hal"]
    tab.visit("/games/{party.id}")
    expect tab.texts(css(".doubt")) == ["🤨 Doubt", "✓ Doubted"]

    elsewhere = signed_in("gus")
    shown = party.seen_by(elsewhere)
    expect shown.answers.my_doubt == 1
      and shown.scores[0].name == "Gus"
      and shown.scores[0].points == 3
    _ = elsewhere.send(Server.games.host(none, soup_hat()))
    expect signed_in("admin").send(Server.people.list()).map(it => it.name)
      == ["Admin", "ann", "bo", "cy", "Gus"]
  })
}

test "a code for one address doesn't work for another, and nor does a weak password" {
  play_with_guests(() => {
    (party, since) = (gathered(), checkpoint())
    gus = party.asked_by("Gus")
    gus.send(Server.guests.create_account("gus@example.com", "a-password", none))
    code = mailed_code("gus", since)
    for email in ["bo@example.com", "hal@example.com"] {
      expect gus.send(Server.guests.create_account(email, "a-password", code)) fails e
        and e.message == "That code is wrong or has expired."
    }

    expect gus.send(Server.guests.create_account("gus@example.com", "abc", code)) fails e
      and e.field == "password"

    // Nor is there another way to get an account, or to lose this one by mistake.
    expect gus.send(Server.account.change_password("a-password", "a-password")) fails _
    expect gus.send(Server.account.join("Gus", "gus@example.com", "a-password", code)) fails _
    expect gus.send(Server.account.me()).is_guest and party.seen_by(gus).players.size == 4
  })
}

test "with no mail, a guest is told that they can't create an account yet" {
  play_without_mail(() => {
    (_, code) = hosted_by(signed_in("admin"))
    creating = Server.guests.create_account("gus@example.com", "a-password", none)
    expect guest("Gus", code).send(creating) fails e
      and e.message == "This site can't send email yet."
  })
}

test "if the reply to a new account is lost, it still has the guest's games" {
  play_with_guests(() => {
    party = gathered()
    tab = party.asked_by("Gus").open_tab("/account")
    form = guests_form(tab, "gus")
    code = form.ask_for_code()
    tab.set_network(:lost_reply(1))
    form.send_code(code)
    wait(45s)
    expect tab.is_visible("Your session has ended.")
    expect party.seen_by(signed_in("gus")).players.size == 4
  })
}

test "someone who creates an account while they're waiting can be let in, or can just join" {
  play_with_guests(() => {
    party = writing()
    tab = party.asked_by("Gus").open_tab("/account")
    guests_form(tab, "gus").complete()
    tab.visit("/join/{party.code}")
    if each(true, false) {
      party.ann.send(party.let_in("Gus"))
    } else {
      tab.click("Join this game")
    }

    wait(3s)
    expect tab.address() == "/games/{party.id}" and party.seen_by(party.ann).waiting.is_empty()
  })
}

fn Party.play_in_another_tab(self) -> BrowserTab {
  tab = open_tab("/join/{@code}")
  play_by_form(tab, "Gus")
  wait(2s)
  tab
}

test "a visitor who becomes a guest while creating an account gets it as that guest" {
  play_with_guests(() => {
    (party, is_guest_first) = (gathered(), each(false, true))
    tab = open_tab("/join/{party.code}")
    form = visitors_form(tab, "ivy", called: "Ivy")
    if is_guest_first { _ = party.play_in_another_tab() }
    code = form.ask_for_code()
    tab.hide()
    if not is_guest_first { _ = party.play_in_another_tab() }
    wait(5m)
    tab.show()

    form.send_code("aaaa-bbbb-cccc")
    expect tab.is_visible("That code is wrong or has expired.") and party.guests() == ["Gus"]
    form.send_code(code)
    expect party.open(party.ann).texts(css(".players li > :not(.avatar, button)"))
      == ["ann", "Host", "bo", "cy", "Gus"]
    expect tab.is_visible("Back to the game")

    elsewhere = open_tab("/", browser: "Ivy's phone")
    sign_in_by_form(elsewhere, "ivy", "a-password")
    expect elsewhere.is_visible("ann, bo, cy, Gus")
  })
}

test "if that address has an account, they're told so, and are still the guest" {
  play_with_guests(() => {
    party = gathered()
    tab = open_tab("/join/{party.code}")
    form = visitors_form(tab, "bo", called: "Ivy")
    code = form.ask_for_code()
    _ = party.play_in_another_tab()
    form.send_code(code)
    expect tab.is_visible("That address already has an account.") and party.guests() == ["Gus"]
    expect open_tab("/").is_visible("ann, bo, cy, Gus")
  })
}

test "if that reply is lost, they're told to try signing in, which finds the guest's games" {
  play_with_guests(() => {
    party = gathered()
    tab = open_tab("/")
    form = visitors_form(tab, "ivy", called: "Ivy")
    code = form.ask_for_code()
    _ = party.play_in_another_tab()
    tab.set_network(:lost_reply(1), only: "guests/create_account")
    form.send_code(code)
    expect tab.is_visible("Your account may have been created. If you can't sign in, try again.")
    expect party.seen_by(signed_in("ivy")).players.size == 4
  })
}

type Detour = plays | wrong_code | someone_elses_code | lost_request

test "whatever happens on the way, only the mailed code makes the account, with the guest's games" (
  is_at_invitation: Bool,
  detours: [Detour; 2],
) {
  set_time_limit(2m)
  play_with_guests(() => {
    (party, since) = (gathered(), checkpoint())
    anonymous().send(Server.account.join("Mal", "mal@example.com", "a-password", none))
    mals_code = mailed_code("mal", since)
    tab = open_tab(if is_at_invitation { "/join/{party.code}" } else { "/" })
    form = visitors_form(tab, "ivy", called: "Ivy")
    code = form.ask_for_code()
    var guest_tab: BrowserTab? = none
    for detour in detours[..] + [Detour.plays] {
      match detour {
        :plays => if guest_tab is none { guest_tab = party.play_in_another_tab() }
        :wrong_code => form.send_code("aaaa-bbbb-cccc")
        :someone_elses_code => form.send_code(mals_code)
        :lost_request => {
          tab.set_network(:offline)
          form.send_code(code)
          wait(45s)
          tab.set_network(:ok)
        }
      }

      expect anonymous().send(Server.account.sign_in("ivy@example.com", "a-password")) fails _
      expect party.guests().size == Int(guest_tab is not none)
    }

    playing = guest_tab else never
    party.ann.send(Server.moves.start(party.id))
    wait(2s)
    playing.type("Your step", "A goat")
    press(playing, "Drop it in the hat")
    party.all_write(["A goat", "A goat", "A goat"])
    wait(2s)
    press(playing, "Doubt the leap from 2 to 3")

    form.send_code(code)
    shown = party.seen_by(signed_in("ivy"))
    expect shown.players.map(it => it.name) == ["ann", "bo", "cy", "Gus"]
      and party.guests().is_empty()
    expect shown.answers.my_doubt == 1
      and shown.scores[0].name == "Gus"
      and shown.scores[0].points == 3
    expect tab.is_visible("Sign out")
    press(playing, "Doubt the leap from 1 to 2")
    expect party.seen_by(signed_in("ivy")).answers.my_doubt == 0
  })
}
