// What players do in a game. rounds.stet decides whether each move is allowed, and what follows.
import calls
import server/backend { Now, Tx, User }
import ./access
import ./game { Game, Turn }
import ./hat { Proposal }
import ./machine { NewIdea }
import ./secret_ids
import ./state { State }

export mutation start(user: User, now: Now, edit db: State, id: Text) {
  access.change_game(edit db, user, now, id, game => game.start(user.id))
}

export mutation doubt(user: User, now: Now, edit db: State, id: Text, round: Int, gap: Int) {
  claim before Game.doubt(_, voter, named, chosen) {
    voter == user.id and named == round and chosen == gap
  }

  access.change_game(edit db, user, now, id, game => game.doubt(user.id, round, gap))
}

export mutation propose(
  user: User,
  now: Now,
  edit db: State,
  edit tx: Tx,
  id: Text,
  round: Int,
  idea: NewIdea,
) {
  claim before Game.propose(_, named, sent) {
    sent.author == user.id
      and named == round
      and sent.idea.text == idea.text
      and sent.idea.prop == idea.prop
  }

  proposal = Proposal { id: secret_ids.random_hex(edit tx), author: user.id, idea: idea.accepted() }
  access.change_game(edit db, user, now, id, game => game.propose(round, proposal))
}

export mutation vote(
  user: User,
  now: Now,
  edit db: State,
  id: Text,
  round: Int,
  proposal_id: Text,
) {
  claim before Game.vote(_, voter, named, chosen) {
    voter == user.id and named == round and chosen == proposal_id
  }

  access.change_game(edit db, user, now, id, game => game.vote(user.id, round, proposal_id))
}

export mutation move_on(user: User, now: Now, edit db: State, id: Text, turn: Turn) {
  access.change_game(edit db, user, now, id, game => game.move_on(user.id, turn, now))
}

// A game goes with its last player, and `may_delete` says that they've been warned of that.
export mutation leave(user: User, now: Now, edit db: State, id: Text, may_delete: Bool = false) {
  claim before State.save_game(_, _, saved) { may_delete or not saved.players.is_empty() }

  access.change_game(edit db, user, now, id, game => {
    game.leave(user.id)
    if game.players.is_empty() and not may_delete {
      fail calls.invalid("Everyone else has left, so leaving now would delete the machine.")
    }
  })
}

export mutation remove_player(
  user: User,
  now: Now,
  edit db: State,
  edit tx: Tx,
  id: Text,
  player_id: Text,
) {
  code = secret_ids.unused_code(db, edit tx)
  access.change_game(edit db, user, now, id, game => game.remove(user.id, player_id, code))
}

export mutation new_code(user: User, now: Now, edit db: State, edit tx: Tx, id: Text) {
  code = secret_ids.unused_code(db, edit tx)
  access.change_game(edit db, user, now, id, game => game.replace_code(user.id, code))
}

export mutation end_early(user: User, now: Now, edit db: State, id: Text) {
  access.change_game(edit db, user, now, id, game => game.end_early(user.id))
}
