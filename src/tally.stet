// Both of a round's votes are decided here.

// Returns the position with the most votes. Of several with that many, it's the first.
pub fn winner(votes: [Size]) -> Size {
  require votes.size > 0
  claim result < votes.size
  claim every count in votes { count <= votes[result] }
  claim every earlier in 0..result { votes[earlier] < votes[result] }

  var best: Size = 0
  for position, count in votes {
    if count > votes[best] { best = position }
  }

  best
}

expect winner([1, 3, 2]) == 1
expect winner([0, 2, 2]) == 1
expect winner([0, 0, 0]) == 0
