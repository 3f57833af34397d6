// Premises for a host who can't think of one.
import ../../share/props
import ../../src/machine { Idea }

pub table Example | title: Str             | first: Str                        | last: Str {
  soup_hat        | "The Soup Hat"         | "Someone sneezes"                 | "A hat spoons soup into its wearer"
  sock_finder     | "The Sock Reuniter"    | "The moon comes up"               | "Every odd sock finds its partner"
  toast           | "The Toast Butterer"   | "A snail crosses the finish line" | "The toast is buttered to the edges"
  excuse          | "The Party Escape"     | "The doorbell rings"              | "A balloon lifts you out of the skylight"
  cactus          | "The Cactus Comforter" | "The cat yawns"                   | "A lonely cactus gets a hug"
  tea             | "The Tea Launcher"     | "Grandma drops a stitch"          | "A rocket puts a cup of tea in orbit"
}

pub fn illustrated(text: Str) -> Idea { Idea { text, prop: props.suggest(text) } }
