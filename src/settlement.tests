import ./estimates { Pricing }

const crew = Category("crew")

// Settles a line of 1,000 that has these overruns and has cost this much.
fn one_line(pricing: Pricing, actual: Total, overruns: [(Approval, Total)] = []) -> Figures {
  books = Books {
    lines: [Line { category: crew, pricing, amount: 1000 }],
    overruns: overruns.map(((status, amount)) => OverrunSum {
      category: crew,
      status,
      amount,
      first_id: 1,
    }),
    charges: [Charge { category: crew, status: :actual, amount: actual, first_id: 1 }],
  }

  settle(books)[0].figures
}

fn Figures.outcome(self) -> Text { "bills {@billable}, absorbs {@absorbed}, saves {@saved}" }

expect one_line(:fixed, 0).outcome() == "bills 1000.00, absorbs 0.00, saves 1000.00"
expect one_line(:fixed, 700).outcome() == "bills 1000.00, absorbs 0.00, saves 300.00"
expect one_line(:fixed, 1300).outcome() == "bills 1000.00, absorbs 300.00, saves 0.00"
expect one_line(:reimbursable, 700).outcome() == "bills 700.00, absorbs 0.00, saves 0.00"
expect one_line(:reimbursable, 1000).outcome() == "bills 1000.00, absorbs 0.00, saves 0.00"
expect one_line(:reimbursable, 1000.01).outcome() == "bills 1000.00, absorbs 0.01, saves 0.00"

test "only an approved overrun raises a limit" {
  asked: List<(Approval, Total)> = [
    (:approved, 100),
    (:pending, 1),
    (:declined, 2),
    (:withdrawn, 4),
    (:approved, 50),
  ]
  expect one_line(:reimbursable, 1300, asked).outcome()
    == "bills 1150.00, absorbs 150.00, saves 0.00"
  expect one_line(:reimbursable, 1020, asked).billable_overrun == 20
  expect one_line(:reimbursable, 900, asked).billable_overrun == 0
}

test "an overrun on a fixed line is a new price" {
  figures = one_line(:fixed, 700, [(:approved, 200)])
  expect figures.outcome() == "bills 1200.00, absorbs 0.00, saves 500.00"
  expect figures.billable_overrun == 200
}

test "room on one line doesn't pay for another, and an order isn't billed" {
  (drone, set) = (Category("drone"), Category("set"))
  settled = settle(Books {
    lines: [Line { category: crew, pricing: :reimbursable, amount: 1000 }],
    overruns: [OverrunSum { category: set, status: :approved, amount: 50, first_id: 1 }],
    charges: [
      Charge { category: drone, status: :actual, amount: 300, first_id: 1 },
      Charge { category: set, status: :actual, amount: 40, first_id: 1 },
      Charge { category: crew, status: :committed, amount: 600, first_id: 1 },
      Charge { category: crew, status: :invoiced, amount: 70, first_id: 1 },
      Charge { category: Category("typo"), status: :void, amount: 80, first_id: 1 },
    ],
  })

  expect settled.map(line => "{line.category} {line.treatment} {line.figures.outcome()}") == [
    "crew reimbursable bills 0.00, absorbs 0.00, saves 0.00",
    "set reimbursable bills 40.00, absorbs 0.00, saves 0.00",
    "drone unmatched bills 0.00, absorbs 300.00, saves 0.00",
  ]
  expect settled[0].figures.committed == 600
}
