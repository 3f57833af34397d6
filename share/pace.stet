// How long the players have for each stage, before any of them may close it.
pub table Pace | label: Str                   | time_limit: Duration {
  party        | "Party: 3 minutes a stage"   | 3m
  tea_break    | "Tea break: an hour a stage" | 1h
  slow_cooker  | "Slow cooker: a day a stage" | 24h
}
