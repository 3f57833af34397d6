// Whether people can create their own accounts. If not, staff have to invite each of them, and
// there are no guests.
pub const anyone_may_join = true

pub const guests_cant_host = "Create an account to host a game."
