import ../share/clock { span }
import ../share/eligibility { Stretch }
import ../share/tally { Tally }
import ./claim_row { Assessment, Basis, Step }
import ./scenes/record { monday }

// An accepted claim that counts 09:00–10:00 for this entry.
fn hour_for(id: Str, turn: Int, after: Duration) -> Claim {
  stretches: List<Stretch> = [Stretch { span: span("09:00-10:00"), mark: :heard }]
  award = Assessment {
    basis: Basis { sittings: [], topic_ids: [], wait_limit: 0 },
    tallies: [Tally { representative_id: id, stretches }],
    minutes: 60,
    hourly_rate: 50.00,
    amount: 50.00,
  }

  history: List<Step> = [Step { status: :accepted, by: "reg", at: Moment.epoch() + after }]
  Claim {
    date: monday,
    visits: [],
    note: "",
    author_ids: [],
    status: :accepted,
    history,
    award,
    turn,
  }
}

test "the claim that was accepted first keeps a minute, whatever the clock or its key says" {
  (first, second) = each(
    (hour_for("tomm", 1, 5s), hour_for("tom", 2, 5s)),
    (hour_for("tomm", 1, 5s), hour_for("tom", 2, 1s)),

    // An earlier build saved no turn.
    (hour_for("tomm", 0, 1s), hour_for("tom", 0, 5s)),
    (hour_for("tomm", 0, 5s), hour_for("tom", 2, 1s)),
  )

  claims = [
    Filed { key: ("farm", 1), saved: second, doublings: [] },
    Filed { key: ("river", 1), saved: first, doublings: [] },
  ]

  minutes: List<Presence> = [Presence { representative_id: "tom", span: span("09:00-10:00") }]
  expect findings(claims, ["tom", "tomm"]) == [Finding { key: ("farm", 1), minutes }]
}
