import unicode

// The pictures that a machine is drawn with. `words` are those that call one to mind.
pub table Prop | emoji: Str | label: Str     | words: Str {
  gear         | "⚙️"       | "Gear"         | "gear cog crank motor lever"
  sneeze       | "🤧"       | "Sneeze"       | "sneeze sneezing pepper nose"
  hat          | "🎩"       | "Hat"          | "hat magician"
  soup         | "🍲"       | "Soup"         | "soup stew broth pot"
  spoon        | "🥄"       | "Spoon"        | "spoon ladle"
  cat          | "🐈"       | "Cat"          | "cat kitten"
  dog          | "🐕"       | "Dog"          | "dog puppy poodle"
  hamster      | "🐹"       | "Hamster"      | "hamster mouse rat"
  duck         | "🦆"       | "Duck"         | "duck goose swan"
  parrot       | "🦜"       | "Parrot"       | "parrot bird pigeon"
  chicken      | "🐓"       | "Chicken"      | "chicken hen rooster"
  goat         | "🐐"       | "Goat"         | "goat sheep"
  octopus      | "🐙"       | "Octopus"      | "octopus squid tentacle"
  fish         | "🐟"       | "Fish"         | "fish goldfish sardine"
  snail        | "🐌"       | "Snail"        | "snail slug"
  bee          | "🐝"       | "Bee"          | "bee wasp honey"
  grandma      | "👵"       | "Grandma"      | "grandma granny grandmother aunt"
  ghost        | "👻"       | "Ghost"        | "ghost"
  robot        | "🤖"       | "Robot"        | "robot"
  boot         | "🥾"       | "Boot"         | "boot shoe kick"
  glove        | "🥊"       | "Boxing glove" | "glove punch"
  hammer       | "🔨"       | "Hammer"       | "hammer mallet"
  scissors     | "✂️"       | "Scissors"     | "scissors snip"
  magnet       | "🧲"       | "Magnet"       | "magnet"
  yarn         | "🧶"       | "Yarn"         | "yarn string rope wool knitting"
  bucket       | "🪣"       | "Bucket"       | "bucket pail water"
  candle       | "🕯️"       | "Candle"       | "candle flame fire"
  balloon      | "🎈"       | "Balloon"      | "balloon"
  bowling      | "🎳"       | "Bowling ball" | "bowling ball marble"
  umbrella     | "☂️"       | "Umbrella"     | "umbrella rain"
  wind         | "💨"       | "Gust"         | "gust wind fan breeze"
  feather      | "🪶"       | "Feather"      | "feather tickle"
  clock        | "⏰"       | "Alarm clock"  | "clock alarm timer"
  bell         | "🔔"       | "Bell"         | "bell doorbell gong"
  trumpet      | "🎺"       | "Trumpet"      | "trumpet tuba horn band"
  phone        | "☎️"       | "Telephone"    | "phone telephone"
  bulb         | "💡"       | "Light bulb"   | "bulb lamp light"
  bicycle      | "🚲"       | "Bicycle"      | "bicycle bike pedal wheel"
  train        | "🚂"       | "Train"        | "train locomotive"
  rocket       | "🚀"       | "Rocket"       | "rocket firework cannon"
  banana       | "🍌"       | "Banana"       | "banana peel"
  cheese       | "🧀"       | "Cheese"       | "cheese cheddar"
  egg          | "🥚"       | "Egg"          | "egg omelet"
  toast        | "🍞"       | "Toast"        | "toast toaster bread cracker"
  teapot       | "🫖"       | "Teapot"       | "teapot tea kettle"
  sock         | "🧦"       | "Sock"         | "sock laundry"
  cactus       | "🌵"       | "Cactus"       | "cactus plant"
  moon         | "🌙"       | "Moon"         | "moon night"
}

// The picture for the first word in `text` that calls one to mind, or else a gear.
pub fn suggest(text: Str) -> Prop {
  for word in unicode.split_where(text.lower_ascii(), c => not (c is 'a'..='z')) {
    if Prop.all.first_where(prop => prop.is_called(word)) is some(prop) { return prop }
  }

  :gear
}

fn Prop.is_called(self, word: Str) -> Bool {
  @words.split(' ').list().any(name => word == name or word == "{name}s" or word == "{name}es")
}

expect suggest("The startled Cats' tails hit a bell") == :cat
expect suggest("A fist punches the wall") == :glove
expect suggest("A catapult does that") == :gear
expect suggest("") == :gear
