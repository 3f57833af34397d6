// The numbers that the server enforces and the page explains.
pub const min_players = 2
pub const max_players = 12
pub const max_games_per_player = 500
pub const max_rounds = 12
pub const max_step_length = 120
pub const points_per_win = 3
pub const max_guests = 100_000
pub const max_waiting = 12

pub const too_many_games: Literal =
  "You can be in 500 games at most. Leave an old one to make room."
