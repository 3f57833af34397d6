// Keeps anyone from searching for invitation codes. Guests cost nothing to make, so they share one
// allowance with the visitors at their address.
import server/backend { Request, User }
import server/rate
import ./codes
import ./state { database }

// This is also how many calls of any kind an account may make.
pub const per_second = 50

const wrong_codes = rate.Rate { name: "wrong codes", n: per_second, burst: 5 * per_second }

// Once the allowance is used up, a right code is refused too, or it would stand out. It costs
// nothing until then, so a room full of friends isn't slowed down.
pub fn limit(request: Request, user: User?, typed_code: Str) {
  db = database.state()
  guesser: Text = if user is some(known) and not db.is_guest(known.id) {
    "account {known.id}"
  } else {
    "address {request.source()}"
  }

  receipt =
    rate.try_charge(wrong_codes, guesser, 1) else fail rate.over_limit_error(wrong_codes, guesser)
  if db.has_code(codes.tidy(typed_code)) {
    rate.refund(wrong_codes, take receipt)
  } else {
    rate.commit(take receipt)
  }
}
