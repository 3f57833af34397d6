// A guest's session is their only way in, so they're warned before anything ends it.
import test_tabs { BrowserTab, open_tab }
import server/scenarios { TestClient, anonymous, checkpoint }
import ./account { mailed_code }
import ./helpers/party { gathered }
import ./helpers/tabs { play_by_form, press, sign_in_by_form }
import ./main { play_with_guests }
import ./reset

with scenarios, test_tabs

const warning =
  "You're a guest, so you can't get your games back. To keep them, create an account first."

// Opens the page for Gus, and goes as far as the press that would end his session.
fn begin_to_go(gus: TestClient, way: Int) -> BrowserTab {
  tab = gus.open_tab("/account")
  match way {
    0 => tab.click("Sign out")
    1 => {
      tab.click("I already have an account")
      sign_in_by_form(tab, "bo", "a-password")
    }
    else => {
      since = checkpoint()
      anonymous().send(Server.reset.send_link("cy@example.com"))
      tab.visit("/reset#{mailed_code("cy", since)}")
      tab.type("Password", "another-password")
      tab.click("Set password")
      press(tab, "Sign in with it")
    }
  }

  tab
}

test "a guest is asked before signing out or in as someone else, and their seat stays" {
  play_with_guests(() => {
    party = gathered()
    gus = party.asked_by("Gus")
    (way, goes) = (each(0, 1, 2), each(false, true))
    tab = begin_to_go(gus, way)
    expect tab.is_visible(warning)
    press(
      tab,
      if not goes { "Cancel" } else if way == 1 { "Sign in anyway" } else { "Sign out anyway" },
    )
    expect (gus.post_call(Server.account.me()).status() == 200) == not goes
    expect party.guests() == ["Gus"]
  })
}

test "a guest whose sign-in is refused is still the same guest" {
  play_with_guests(() => {
    party = gathered()
    tab = party.asked_by("Gus").open_tab("/account")
    tab.click("I already have an account")
    sign_in_by_form(tab, "bo", "a-wrong-one")
    press(tab, "Sign in anyway")
    expect tab.is_visible("Those details don't match an account.")
    tab.visit("/")
    expect tab.is_visible("ann, bo, cy, Gus")
  })
}

test "a guest is also asked in a tab that they opened as a visitor" {
  play_with_guests(() => {
    party = gathered()
    earlier = open_tab(each("/", "/join/{party.code}"))
    earlier.type("Email", "bo@example.com")  // Without typing, the tab would reload by itself.
    play_by_form(open_tab("/join/{party.code}"), "Gus")
    sign_in_by_form(earlier, "bo", "a-password")
    expect earlier.is_visible(warning)
    press(earlier, "Cancel")
    expect open_tab("/account").is_visible("Create an account")
  })
}
