// Steps, events, titles and names that are too long, or have nothing to see in them.
import json
import test_tabs { open_tab }
import server/scenarios { Call, anonymous }
import ./account { signed_in }
import ./game { Plan, soup_hat }
import ./games
import ./guests
import ./helpers/party { Party, gathered, writing }
import ./machine { NewIdea }
import ./main { play, play_with_guests }
import ./people

with scenarios, test_tabs

const unseen: [Str] = ["\u{0}", "\u{3164} \u{ad}"]

test "the page refuses a step or a title of invisible characters" {
  play(() => {
    (party, text) = (writing(), unseen[each(0, 1)])
    tab = party.open(party.ann)
    tab.paste("Your step", text)
    tab.click("Drop it in the hat")
    expect tab.is_visible("Say what happens, in up to 120 characters.")

    tab.visit("/new")
    tab.paste("Name of the machine", text)
    for event in ["First event", "Last event"] { tab.type(event, "A cat") }
    tab.click("Create the game")
    expect tab.is_visible("Name it in up to 60 characters.")
  })
}

test "the page refuses a guest's name of invisible characters" {
  play_with_guests(() => {
    tab = open_tab("/join/{gathered().code}")
    tab.paste("Your name", unseen[each(0, 1)])
    tab.click("Play as a guest")
    expect tab.is_visible("Enter a name of up to 100 characters.")
  })
}

table Field | limit: Int | refusal: Str {
  step      | 120        | "Say what happens, in up to 120 characters."
  title     | 60         | "Name it in up to 60 characters."
  person    | 100        | "Enter a name of up to 100 characters."
}

// Every call that saves what someone has written, with "TYPED" in one such field.
fn calls_with_text(party: Party) -> List<(Field, Call)> {
  (ann, plan, idea) = (party.ann, soup_hat(), NewIdea { text: "TYPED", prop: :hat })
  joining = Server.account.join("TYPED", "di@example.com", "a-password", none)
  inviting = Server.people.invite("TYPED", "eve@example.com", :member)
  [
    (:step, ann.new_call(party.propose("TYPED"))),
    (:title, ann.new_call(Server.games.host(none, Plan { ..plan, title: "TYPED" }))),
    (:step, ann.new_call(Server.games.host(none, Plan { ..plan, first: idea }))),
    (:step, ann.new_call(Server.games.host(none, Plan { ..plan, last: idea }))),
    (:person, anonymous().new_call(Server.guests.sign_up(party.code, "TYPED"))),
    (:person, anonymous().new_call(joining)),
    (:person, signed_in("admin").new_call(inviting)),
  ]
}

fn answer_with(call: Call, text: Str) -> (Int, Text) {
  reply = Call { ..call, body: call.body.replace("\"TYPED\"", json.encode(text)) }.send()
  (reply.status(), copy reply.body)
}

const unseen_chars: [Str] = [
  " ", "\n", "\u{a0}", "\u{3000}", "\u{0}", "\u{1b}", "\u{7f}", "\u{9f}", "\u{ad}", "\u{34f}",
  "\u{115f}", "\u{200b}", "\u{200e}", "\u{202e}", "\u{3164}", "\u{fe0f}", "\u{e0041}",
]

test "the server refuses text as it does a space, unless there's something to see in it" (
  picks: [u8; 3],
) {
  play_with_guests(() => {
    text = picks.map(pick => unseen_chars[pick % unseen_chars.size]).join("")
    for (_, call) in calls_with_text(writing()) {
      refusal = answer_with(call, " ")
      expect 400 <= refusal.0 < 500 and answer_with(call, text) == refusal
      expect answer_with(call, "{text}.").0 == 200
    }
  })
}

test "each limit counts characters, invisible ones too, and has the same refusal as a blank" {
  play_with_guests(() => {
    for (field, call) in calls_with_text(writing()) {
      for text in ["é".repeat(field.limit + 1), "a" + "\u{200b}".repeat(field.limit), "\u{200b}"] {
        (status, body) = answer_with(call, text)
        expect 400 <= status < 500 and body.contains(field.refusal)
      }

      expect answer_with(call, "é".repeat(field.limit)).0 == 200
    }
  })
}
