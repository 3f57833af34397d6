// Names, steps and titles that run from right to left, in a page that runs from left to right.
import test_tabs { BrowserTab, css, open_tab }
import server/scenarios
import ./account { joined, signed_in }
import ./helpers/party { seated, writing }
import ./helpers/tour { tour }
import ./main { play, play_with_guests }
import ./moves

with scenarios, test_tabs

const dana = "דנה"
const sara = "سارة"
const cat_jumps = "החתול קופץ!"

// How far that name is from the start of its line.
fn indent(tab: BrowserTab, line: Str, name: Str) -> F64 {
  tab.bounding_box(css("{line} *", text: name)).x - tab.bounding_box(css(line)).x
}

test "a Hebrew or Arabic name keeps its place in a line, and a step runs in its own direction" {
  play(() => {
    party = seated(joined("ann", "Ann"), joined("bob", "Bob"), joined("cat", "Cat"))
    (ann, bob, cat, danas, saras) =
      (party.ann, party.bo, party.cy, joined("dana", dana), joined("sara", sara))
    for player in [danas, saras] { party.admit(player) }
    ann.send(Server.moves.start(party.id))
    danas.send(party.propose(cat_jumps))
    for writer in [bob, saras] { writer.send(party.propose("A bell")) }
    ann.send(party.move_on())
    for voter in [ann, cat, danas] { voter.send(party.vote_for("A bell")) }
    bob.send(party.vote_for(cat_jumps))
    ann.send(party.move_on())
    for voter in [ann, bob] { voter.send(party.doubt(0)) }
    party.admit(joined("eve", "Eve"))

    tab = party.open(ann)
    tab.resize(1600, 900)
    tab.click("Logbook")
    for card in [".latest", ".logbook"] {
      expect tab.texts(css("{card} li small"))
        == ["by Bob, also written by {sara}, 3 votes", "by {dana}, 1 vote"]
      (first, second) = ("{card} li:first-child small", "{card} li:last-child small")

      // Only "by" is to the left of either.
      expect (indent(tab, second, dana) - indent(tab, first, "Bob")).abs() < 1.0
      expect indent(tab, first, "Bob") < indent(tab, first, sara)
      expect tab.texts(css("{card} li .words:dir(rtl), {card} li .words :dir(rtl)")) == [cat_jumps]
    }

    expect tab.is_visible("Waiting for Cat, {dana}, {sara} and Eve.")
    expect indent(tab, ".stage [role=status]", dana) < indent(tab, ".stage [role=status]", sara)
  })
}

fn count_in(texts: [Text], part: Str) -> Int {
  texts.sum(text => text.split_text(part).list().size - 1)
}

// A browser sets apart what's in a <bdi>, or between U+2068 and U+2069.
test "on every screen, all that people have typed is set apart from the words around it" {
  set_time_limit(2m)
  play_with_guests(
    () => tour(
      (letter, _) => "{dana}{letter}!",
      tab => {
        shown = tab.texts(css("body")) + [tab.title()]
        set_apart = count_in(tab.texts(css("bdi")), dana) + count_in(shown, "\u{2068}{dana}")
        expect count_in(shown, dana) == set_apart > 0
      },
    )
  )
}

// These change the direction of what follows, or end the stretch that they're in.
const turns: [Str] = [
  "",
  "\u{200f}",
  "\u{202b}",
  "\u{202c}",
  "\u{202e}",
  "\u{2066}",
  "\u{2067}",
  "\u{2068}",
  "\u{2069}",
  "\u{1c}",
  "\u{1d}",
  "\u{1e}",
  "\u{85}",
  "\u{2029}",
]

test "whatever is in a name, the names after it stay in the order that they joined" {
  set_time_limit(2m)
  play(() => {
    party = seated(joined("ann"), joined("bo"), joined("cy"))
    party.ann.send(Server.moves.start(party.id))
    party.all_write(["A bell", "A bell", "A bell"])
    tab = party.open(party.ann)
    tab.resize(1600, 900)
    friend = joined("sara", sara)
    for i, turn in turns {
      turner = joined("turner{i}", "x{turn}\u{202e}{dana}{i}")
      for player in [turner, friend] { party.admit(player) }
      party.cy.send(party.doubt(0))
      tab.reload()
      places = tab.bounding_boxes(css(".stage [role=status] bdi")).map(box => box.x)
      expect places.size == 4 and places == places.sorted()
      for player in [turner, friend] { party.leave(player) }
    }
  })
}

test "a field for a name, a step or a title follows what's typed in it" {
  play_with_guests(() => {
    party = writing()
    lobby = seated(party.ann, party.bo, party.cy)
    joining = open_tab("/", browser: "a visitor's")
    joining.click("Create an account")
    for (tab, label) in [
      (joining, "Name"),
      (open_tab("/join/{lobby.code}", browser: "a visitor's"), "Your name"),
      (signed_in("admin").open_tab("/people"), "Their name"),
      (party.ann.open_tab("/new"), "Name of the machine"),
      (party.open(party.ann), "Your step"),
    ] {
      expect tab.attribute(label, "dir") == "auto"
    }
  })
}
