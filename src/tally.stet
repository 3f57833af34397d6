// Both of a round's votes are decided here.

// Returns the position with the most votes. Of several with that many, it's the first.
pub fn winner(votes: [Size]) -> Size {
  require votes.size > 0
  claim result < votes.size
  claim every count in votes { count <= votes[result] }
  claim every earlier in 0..result { votes[earlier] < votes[result] }

  var best: Size = 0
  for position, count in votes {
    if count > votes[best] { best = position }
  }

  best
}

// Whether everyone but `voter` has voted the same way in both.
pub fn agree_except<T: Equal>(first: Map<Text, T>, second: Map<Text, T>, voter: Str) -> Bool {
  claim result == every other: Text { other == voter or first.get(other) == second.get(other) }

  first.all((other, vote) => other == voter or second.get(other) == vote)
    and second.all((other, _) => other == voter or first.has(other))
}

// The votes for `choice`, apart from any that `voter` cast.
pub fn count_without<T: Equal + Copy>(votes: Map<Text, T>, choice: T, voter: Str?) -> Int {
  is_theirs = voter is some(id) and votes.get(id) == choice
  votes.values().count(it => it == choice) - Int(is_theirs)
}

// `now` has a vote from `voter`, and everyone else's are as they were.
pub spec fn adds_only<T: Equal>(now: Map<Text, T>, was: Map<Text, T>, voter: Str) -> Bool {
  now.has(voter)
    and now.size == was.size + Int(not was.has(voter))
    and every other: Text { other == voter or now.get(other) == was.get(other) }
}

// `now` has no vote from `voter`, and everyone else's are as they were.
pub spec fn drops_only<T: Equal>(now: Map<Text, T>, was: Map<Text, T>, voter: Str) -> Bool {
  not now.has(voter)
    and now.size == was.size - Int(was.has(voter))
    and every other: Text { other == voter or now.get(other) == was.get(other) }
}

pub spec fn have_same_voters<T>(first: Map<Text, T>, second: Map<Text, T>) -> Bool {
  first.size == second.size and every voter: Text { first.has(voter) == second.has(voter) }
}

expect winner([1, 3, 2]) == 1
expect winner([0, 2, 2]) == 1
expect winner([0, 0, 0]) == 0
