// The guests who have asked to join one game. This is kept apart from the game itself, so asking
// can't hold a seat, change a count or close a stage.
import calls
import server/store
import ../share/limits { max_waiting }

pub type Asked = not_yet | waiting | turned_away

pub type Door {
  waiting: List<Text> = [],  // oldest first
  turned_away: List<Text> = [],
}
  claim @waiting.size <= 12
  // Nobody is waiting twice.
  // allow(slow-guard): A dozen are waiting at most.
  claim every later in 0..@waiting.size {
    every earlier in 0..later { @waiting[earlier] != @waiting[later] }
  }

pub Door is store.Row

pub fn Door.new() -> Door { Door {} }

pub fn Door.is_empty(self) -> Bool { @waiting.is_empty() and @turned_away.is_empty() }

// main.stet lists who may call this, since only the host may see it.
pub fn Door.queue(self) -> List<Text> { copy @waiting }

pub fn Door.is_waiting(self, person: Str) -> Bool { @waiting.has(person) }

pub fn Door.request_of(self, person: Str) -> Asked {
  if @waiting.has(person) { return :waiting }
  if @turned_away.has(person) { :turned_away } else { :not_yet }
}

pub fn Door.has_nobody_new_but(self, was: Door, person: Str) -> Bool {
  @waiting.all(other => other == person or was.waiting.has(other))
}

// Asking again keeps one's place.
pub fn Door.ask(edit self, guest: Str) {
  spec is_new = not (old @waiting).has(guest)
  claim fails == (is_new and (old @waiting).size == 12)
  claim if succeeds and is_new {
    @waiting == old @waiting + [guest]
  } else {
    identical(self, old self)
  }

  if @waiting.has(guest) { return }
  if @waiting.size >= max_waiting {
    fail calls.invalid("Too many people are waiting. Try again soon.")
  }

  @turned_away.retain(other => other != guest)
  @waiting.push(guest)
}

// For someone who has canceled, or has been seated.
pub fn Door.forget(edit self, person: Str) {
  claim @waiting == (old @waiting).filter(other => other != person)
  claim @request_of(person) is :not_yet

  @waiting.retain(other => other != person)
  @turned_away.retain(other => other != person)
}

pub fn Door.turn_away(edit self, guest: Str) {
  claim succeeds == (old @waiting).has(guest)
  claim @waiting == (old @waiting).filter(other => other != guest)
  claim if succeeds { @request_of(guest) is :turned_away }

  @check_is_waiting(guest)
  @waiting.retain(other => other != guest)
  @turned_away.push(guest)
}

pub fn Door.check_is_waiting(self, person: Str) {
  if not @waiting.has(person) { fail calls.invalid("They aren't waiting to join.") }
}
