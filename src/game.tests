pub fn soup_hat(round_count: RoundCount = 3) -> Plan {
  Plan {
    title: "Soup Hat",
    first: Idea { text: "Someone sneezes", prop: :sneeze },
    last: Idea { text: "A hat serves soup", prop: :hat },
    round_count,
  }
}
