// Names, steps and titles with nowhere to break a line.
import test_tabs { BrowserTab, css, open_tab }
import server/scenarios
import ./account { joined }
import ./game { Plan, soup_hat }
import ./helpers/party { hosted_by }
import ./helpers/tour { tour }
import ./machine { NewIdea }
import ./main { play_with_guests }

with scenarios, test_tabs

fn is_within(tab: BrowserTab, target: Str, width: Int) -> Bool {
  tab.bounding_boxes(target).all(box => box.x >= 0.0 and box.x + box.width <= F64(width))
}

test "the longest title, event and name fit the invitation and the host's pages" {
  set_time_limit(2m)
  play_with_guests(() => {
    (ann, title) = (joined("ann", "W".repeat(100)), "W".repeat(60))
    first = NewIdea { text: "W".repeat(120), prop: :sneeze }
    (id, code) = hosted_by(ann, Plan { ..soup_hat(), title, first })
    invitation = open_tab("/join/{code}", browser: "a visitor's")
    own_pages = [ann.open_tab("/"), ann.open_tab("/account"), ann.open_tab("/games/{id}")]
    for width in [320, 360, 900, 1600] {
      invitation.resize(width, 800)
      expect not invitation.overflows_horizontally(css("html, h1"))
      expect invitation.texts(css("h1")) == [title] and is_within(invitation, css("h1 bdi"), width)
      for tab in own_pages {
        tab.resize(width, 800)
        expect not tab.overflows_horizontally(css("html")) and is_within(tab, "Sign out", width)
      }
    }
  })
}

// Every name, step and title is as long as it may be, and filled with `filler`.
fn tour_at_each_width(filler: Str, look: fn(BrowserTab, Int)) {
  play_with_guests(
    () => tour(
      (letter, length) => letter + filler.repeat(length - 1),
      tab => {
        for width in [320, 360, 640, 900, 1000, 1280, 1600] {
          tab.resize(width, 800)
          expect not tab.overflows_horizontally(css("html, dialog[open]"))
          expect is_within(tab, css(".shell > header :is(a, button)"), width)
          look(tab, width)
        }
      },
    )
  )
}

test "on every screen and at every width, what people have typed stays in the window" {
  set_time_limit(5m)
  tour_at_each_width(each("W", "ש"), (tab, width) => {
    expect is_within(tab, css("main bdi, .shell > header a"), width)
  })
}

test "no screen scrolls sideways for text that a browser won't break" {
  set_time_limit(5m)
  (vowel_sign, wide_space) = ("\u{93e}", "\u{3000}")
  tour_at_each_width(each(vowel_sign, wide_space), (_, _) => {})
}
