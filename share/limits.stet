// The numbers that the server enforces and the page explains.
import ./invisible { looks_blank }

pub const min_players = 2
pub const max_players = 12
pub const max_games_per_player = 500
pub const max_rounds = 12
pub const points_per_win = 3
pub const max_guests = 100_000
pub const max_waiting = 12

pub const too_many_games: Literal =
  "You can be in 500 games at most. Leave an old one to make room."

pub const max_step_length = 120
pub const max_title_length = 60
pub const max_name_length = 100

// What people may send. Stet needs each refusal written out in place, with its number. The types
// that are saved have the same lengths, but allow text that only looks blank, as older builds did.
pub type NewStepText = Text
  where is_acceptable(it, max_step_length), "Say what happens, in up to 120 characters."

pub type NewTitle = Text
  where is_acceptable(it, max_title_length), "Name it in up to 60 characters."

pub type NewName = Text
  where is_acceptable(it, max_name_length), "Enter a name of up to 100 characters."

// The first test adds nothing to the last, but shows the compiler that the text can be saved.
fn is_acceptable(text: Str, max_length: Int) -> Bool {
  not text.is_blank() and text.char_count() <= max_length and not looks_blank(text)
}
