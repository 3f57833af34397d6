// Values that can't be guessed, for a transaction, which can't use the Random port. The claims here
// spare the routes' proofs from looking inside.
import server/backend { Tx }
import ./codes
import ./state { State }

// The first 14 digits of a store's id show when it was made, and the rest are random.
pub fn random_hex(edit tx: Tx) -> Text {
  claim tx.user_id == old tx.user_id and tx.now == old tx.now

  id = tx.new_id()
  id[14..]
}

pub fn unused_code(db: State, edit tx: Tx) -> Text {
  claim tx.user_id == old tx.user_id and tx.now == old tx.now

  loop {
    digits = random_hex(edit tx)
    code = codes.from_number(digits[..14].parse_digits(16) else panic("an id is in hex"))
    if not db.has_code(code) { return code }
  }
}
