import ../share/days { on, span }
import ./helpers { request_for }

test "a case that the first release withdrew has no days of its own, and shows its round's" {
  folder = Folder {
    id: "100001-1",
    revision: 2,
    case: Case {
      account: "100001",
      round: 1,
      opened: on("03-01"),
      request: request_for(1),
      stage: :dropped("Paid."),
    },
    account: Account {
      holder: "Ann",
      address: "1 High Street",
      email: none,
      round: 1,
      supply: :single_phase,
    },
    round: Round { name: "North", readings: [on("03-08"), on("04-08"), on("05-10")] },
    loan: none,
  }

  expect folder.status() is :dropped and folder.period() == span("04-08", "05-10")
}
