// Goes round every screen that shows a name, a step or a title.
import test_tabs { BrowserTab, css, open_tab }
import ../account { joined, signed_in }
import ../game { Plan, soup_hat }
import ../machine { NewIdea }
import ../moves
import ./party { seated }
import ./tabs { press }

// Every name, step and title is made by `words`, from a letter that tells it from the others and
// the most characters that it may have. `look` is called at each stop.
pub fn tour(words: fn(Str, Int) -> Text, look: fn(BrowserTab)) {
  (ann, bo, cy) =
    (joined("ann", words("a", 100)), joined("bo", words("b", 100)), joined("cy", words("c", 100)))
  (cat, dog) = (words("d", 120), words("e", 120))
  plan = Plan {
    ..soup_hat(3),
    title: words("f", 60),
    first: NewIdea { text: words("g", 120), prop: :sneeze },
    last: NewIdea { text: words("h", 120), prop: :hat },
  }

  party = seated(ann, bo, cy, plan)
  look(open_tab("/join/{party.code}", browser: "a visitor's"))
  look(bo.open_tab("/join/{party.code}"))
  look(signed_in("admin").open_tab("/people"))
  tab = ann.open_tab("/")
  for address in ["/", "/account", "/new", "/games/{party.id}"] {
    tab.visit(address)
    look(tab)
  }

  // Cy wins the first round against two matching steps, while a guest waits.
  ann.send(Server.moves.start(party.id))
  look(party.asked_by(words("i", 100)).open_tab("/join/{party.code}"))
  ann.send(party.propose(cat))
  look_again(tab, look)
  party.all_write([cat, cat, dog])
  ann.send(party.vote_for(dog))
  look_again(tab, look)
  bo.send(party.vote_for(dog))
  cy.send(party.vote_for(cat))

  // Ann wins the second, and they both pay for the gap between their steps.
  ann.send(party.doubt(0))
  look_again(tab, look)
  party.all_doubt(0)
  party.all_write([cat, cat, cat])
  party.all_doubt(1)
  look_again(tab, look)
  press(tab, "Logbook")
  look(tab)
  press(tab, "Game menu")
  tab.click("Players and invitations")
  look(tab)
  press(tab, css(".players li:last-child button"))
  look(tab)
  ann.send(Server.moves.end_early(party.id))
  look_again(tab, look)
}

fn look_again(tab: BrowserTab, look: fn(BrowserTab)) {
  tab.reload()
  look(tab)
}
