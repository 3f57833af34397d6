// Names, steps and titles that run from right to left, in a page that runs from left to right.
import test_tabs { BrowserTab, css }
import server/scenarios
import ./account { joined }
import ./main { play }
import ./moves
import ./party { Party, seated }

with scenarios, test_tabs

const dana = "דנה"
const sara = "سارة"
const cat_jumps = "החתול קופץ!"

// How far that name is from the start of its line.
fn indent(tab: BrowserTab, line: Str, name: Str) -> F64 {
  tab.bounding_box(css("{line} *", text: name)).x - tab.bounding_box(css(line)).x
}

test "a Hebrew or Arabic name keeps its place in a line, and a step runs in its own direction" {
  play(() => {
    party = seated(joined("ann", "Ann"), joined("bob", "Bob"), joined("cat", "Cat"))
    (ann, bob, cat, danas, saras) =
      (party.ann, party.bo, party.cy, joined("dana", dana), joined("sara", sara))
    for player in [danas, saras] { party.admit(player) }
    ann.send(Server.moves.start(party.id))
    danas.send(party.propose(cat_jumps))
    for writer in [bob, saras] { writer.send(party.propose("A bell")) }
    ann.send(party.move_on())
    for voter in [ann, cat, danas] { voter.send(party.vote_for("A bell")) }
    bob.send(party.vote_for(cat_jumps))
    ann.send(party.move_on())
    for voter in [ann, bob] { voter.send(party.doubt(0)) }
    party.admit(joined("eve", "Eve"))

    tab = party.open(ann)
    tab.resize(1600, 900)
    tab.click("Logbook")
    for card in [".latest", ".logbook"] {
      expect tab.texts(css("{card} li small"))
        == ["by Bob, also written by {sara}, 3 votes", "by {dana}, 1 vote"]
      (first, second) = ("{card} li:first-child small", "{card} li:last-child small")

      // Only "by" is to the left of either.
      expect (indent(tab, second, dana) - indent(tab, first, "Bob")).abs() < 1.0
      expect indent(tab, first, "Bob") < indent(tab, first, sara)
      expect tab.texts(css("{card} li .words:dir(rtl), {card} li .words :dir(rtl)")) == [cat_jumps]
    }

    expect tab.is_visible("Waiting for Cat, {dana}, {sara} and Eve.")
    expect indent(tab, ".stage [role=status]", dana) < indent(tab, ".stage [role=status]", sara)
  })
}
