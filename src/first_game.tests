// The example in README.md, step by step. If this has to change, so does that.
import test_tabs { css, open_tab }
import server/scenarios { checkpoint }
import ./account { mailed_code }
import ./helpers/tabs { play_by_form, press }
import ./main { play_with_guests }

test "a newcomer plays the first game that README.md describes" with scenarios, test_tabs {
  play_with_guests(() => {
    (ann, since) = (open_tab("/"), checkpoint())
    ann.click("Create an account")
    ann.type("Email", "ann@example.com")
    ann.type("Name", "Ann")
    ann.type("Password", "soup-in-a-hat")
    ann.click("Join")
    ann.type("Code", mailed_code("ann", since))
    ann.click("Join")

    for label in ["Host a game", "Give me an idea"] { ann.click(label) }
    ann.type(css("[name=round_count]"), "1")
    ann.click("Create the game")

    ann.click("Copy the link")
    link = ann.copied() else panic("nothing was copied")
    bob = open_tab("/join/{link.cut_text("/join/").1 else never}", browser: "a private window")
    play_by_form(bob, "Bob")

    press(ann, "Start the game")
    for (tab, text) in [(ann, "A cat wakes up"), (bob, "A bell rings")] {
      tab.type("Your step", text)
      press(tab, "Drop it in the hat")
    }

    press(ann, css(".ballot .words", text: "A bell rings"))
    press(bob, css(".ballot .words", text: "A cat wakes up"))
    for tab in [ann, bob] {
      expect tab.texts(css(".contraption p"))[1] == "A cat wakes up"
      expect tab.texts(css(".champion > *")) == ["🏆", "Ann", "Chief inventor, with 3 points"]
    }
  })
}
