// Steps, events, titles and names with nothing to see in them.
import test_tabs { open_tab }
import server/scenarios
import ./guests { play_by_form }
import ./main { play, play_with_guests }
import ./party { gathered, writing }

with scenarios, test_tabs

const unseen: [Str] = ["\u{0}", "\u{3164} \u{ad}"]

test "the page refuses a step or a title of invisible characters" {
  play(() => {
    (party, text) = (writing(), unseen[each(0, 1)])
    tab = party.open(party.ann)
    tab.paste("Your step", text)
    tab.click("Drop it in the hat")
    expect tab.is_visible("Say what happens, in up to 120 characters.")

    tab.visit("/new")
    tab.paste("Name of the machine", text)
    for event in ["First event", "Last event"] { tab.type(event, "A cat") }
    tab.click("Create the game")
    expect tab.is_visible("Name it in up to 60 characters.")
  })
}

test "the page refuses a guest's name of invisible characters" {
  play_with_guests(() => {
    tab = open_tab("/join/{gathered().code}")
    tab.paste("Your name", unseen[each(0, 1)])
    tab.click("Play as a guest")
    expect tab.is_visible("Enter a name of up to 100 characters.")
  })
}
