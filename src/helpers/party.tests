// Three friends in one game, for scenes to start from.
import calls { ExportCall }
import test_tabs { BrowserTab }
import server/scenarios { TestClient }
import ../../share/props
import ../account { joined }
import ../board { Board }
import ../game { Plan, Stage, Turn, soup_hat }
import ../games
import ../guests { guest }
import ../invitations
import ../machine { NewIdea }
import ../moves
import ../requests

// The helpers read the round, the code, the seats and the ballot from the board of `watcher`, who
// has to be playing. That's Bo to begin with.
pub data Party {
  id: Text,
  code: Text,
  ann: TestClient,
  bo: TestClient,
  cy: TestClient,
  watcher: TestClient,
}

// Returns the new game's id and its code.
pub fn hosted_by(host: TestClient, plan: Plan = soup_hat()) -> (Text, Text) {
  id = host.send(Server.games.host(none, plan))
  (id, copy host.send(Server.board.show(id)).code)
}

// Ann hosts.
pub fn gathered(round_count: Int = 3) -> Party {
  seated(joined("ann"), joined("bo"), joined("cy"), soup_hat(round_count))
}

pub fn seated(ann: TestClient, bo: TestClient, cy: TestClient, plan: Plan = soup_hat()) -> Party {
  (id, code) = hosted_by(ann, plan)
  for friend in [bo, cy] { _ = friend.send(Server.invitations.accept(code)) }
  Party { id, code, ann, bo, cy, watcher: bo }
}

// The first round's writing has begun.
pub fn writing(round_count: Int = 3) -> Party {
  party = gathered(round_count)
  party.ann.send(Server.moves.start(party.id))
  party
}

// A game of two rounds at that stage, which nobody has answered yet.
pub fn at_stage(stage: Stage) -> Party {
  party = if stage is :gathering { gathered(2) } else { writing(2) }
  if stage is :judging { party.all_write(["A cat", "A bell", "A goat"]) }
  if stage is :doubting | :finished { party.elect(["A cat", "A bell", "A goat"], 1) }
  if stage is :finished { party.ann.send(Server.moves.end_early(party.id)) }
  party
}

// Seats another friend, who joins by the game's current code.
pub fn Party.admit(self, player: TestClient) {
  _ = player.send(Server.invitations.accept(@seen_by(@watcher).code))
}

pub fn Party.leave(self, player: TestClient) { player.send(Server.moves.leave(@id)) }

// A new guest, who has asked to join by the game's current code.
pub fn Party.asked_by(self, name: Str) -> TestClient {
  code = copy @seen_by(@watcher).code
  newcomer = guest(name, code)
  newcomer.send(Server.requests.ask(code))
  newcomer
}

// The names of the players who are guests.
pub fn Party.guests(self) -> List<Text> {
  @seen_by(@watcher).players.filter(it => it.is_guest).map(it => it.name)
}

pub fn Party.let_in(self, name: Str) -> ExportCall<()> {
  Server.requests.let_in(@id, @waiting_id(name))
}

pub fn Party.turn_away(self, name: Str) -> ExportCall<()> {
  Server.requests.turn_away(@id, @waiting_id(name))
}

// Only the host is shown who is waiting, so this needs Ann to be hosting still.
fn Party.waiting_id(self, name: Str) -> Text {
  copy (@seen_by(@ann).waiting.first_where(it => it.name == name) else panic("not waiting")).id
}

pub fn Party.open(self, player: TestClient) -> BrowserTab { player.open_tab("/games/{@id}") }
pub fn Party.seen_by(self, player: TestClient) -> Board { player.send(Server.board.show(@id)) }
fn Party.round(self) -> Int { @seen_by(@watcher).round }

pub fn Party.doubt(self, gap: Int) -> ExportCall<()> { Server.moves.doubt(@id, @round(), gap) }

pub fn Party.propose(self, text: Str) -> ExportCall<()> {
  Server.moves.propose(@id, @round(), NewIdea { text, prop: props.suggest(text) })
}

pub fn Party.vote_for(self, text: Str) -> ExportCall<()> {
  ballot = copy @seen_by(@watcher).answers.ballot
  choice = ballot.first_where(it => it.idea.text == text) else panic("it isn't on the ballot")
  Server.moves.vote(@id, @round(), choice.id)
}

pub fn Party.move_on(self) -> ExportCall<()> {
  shown = @seen_by(@watcher)
  Server.moves.move_on(@id, Turn { round: shown.round, stage: shown.stage })
}

pub fn Party.remove(self, seat: Int) -> ExportCall<()> {
  Server.moves.remove_player(@id, @seen_by(@watcher).players[seat].id)
}

pub fn Party.all_doubt(self, gap: Int) {
  for player in [@ann, @bo, @cy] { player.send(@doubt(gap)) }
}

// Ann, Bo and Cy write these, in that order.
pub fn Party.all_write(self, texts: [Str]) {
  for i, player in [@ann, @bo, @cy] { player.send(@propose(texts[i])) }
}

// They write these, and the one at `winner` gets two votes. Its author votes for the next one.
pub fn Party.elect(self, texts: [Str], winner: Int) {
  @all_write(texts)
  for i, player in [@ann, @bo, @cy] {
    player.send(@vote_for(texts[if i == winner { (winner + 1) % 3 } else { winner }]))
  }
}
