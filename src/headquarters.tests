import ./fixtures { delta_of, keys_of, rows_of }

const orders = 0
const stock = 1

fn starting_at(stamp: List<Int>) -> Headquarters {
  Headquarters(schema.parse("orders order item\nstock item depot"), View { stamp, rows: Set() })
}

fn Headquarters.hear(edit self, source: Int, number: Int, change: Text) -> Bool {
  @receive_notice(Notice { source, number, delta: delta_of([change]) })
}

fn Headquarters.next_question(edit self) -> Question {
  some(:ask(question)) = @step() else panic("expected a question")
  question
}

// Has a notice of an order for bolts, and has asked stock about them.
fn asking_about_bolts(stock_position: Int) -> (Headquarters, Question) {
  var office = starting_at([0, stock_position])
  expect office.hear(orders, 1, "+o1 bolt")
  question = office.next_question()
  expect question == Question { source: stock, columns: [0], keys: keys_of(["bolt"]) }
  (office, question)
}

fn Headquarters.run_until_waiting(edit self) {
  while @step() is not none {}
}

test "a row that came while the question was in transit is joined once, in its own turn" {
  var (office, question) = asking_about_bolts(0)
  expect office.hear(stock, 1, "+bolt Leeds")
  expect office.receive_reply(Reply { question, position: 1, rows: rows_of(["bolt Leeds"]) })
  expect office.step() == :correct(Correction {
    source: stock,
    from: 1,
    back_to: 0,
    intrusions: delta_of(["+bolt Leeds"]),
  })

  expect office.step()
    == :publish(Publication { source: orders, after: 0, through: 1, delta: Delta() })

  second = office.next_question()
  expect office.receive_reply(Reply { question: second, position: 1, rows: rows_of(["o1 bolt"]) })
  office.run_until_waiting()
  expect office.view == View { stamp: [1, 1], rows: rows_of(["o1 bolt Leeds"]) }
}

test "a reply that overtook a notice waits for it, and gets its deleted row back" {
  var (office, question) = asking_about_bolts(1)
  expect office.receive_reply(Reply { question, position: 2, rows: Set() })
  expect office.step() is none

  expect office.hear(stock, 2, "-bolt Leeds")
  office.run_until_waiting()
  expect office.view == View { stamp: [1, 1], rows: rows_of(["o1 bolt Leeds"]) }
}

test "a reply isn't corrected for a notice that overtook it" {
  var (office, question) = asking_about_bolts(1)
  expect office.hear(stock, 2, "-bolt Leeds")
  expect office.receive_reply(Reply { question, position: 1, rows: rows_of(["bolt Leeds"]) })
  expect office.step()
    == :correct(Correction { source: stock, from: 1, back_to: 1, intrusions: Delta() })
}

test "replies and notices from before a restart are ignored" {
  var (office, question) = asking_about_bolts(2)
  other = Question { ..question, keys: keys_of(["nut"]) }
  expect not office.receive_reply(Reply { question: other, position: 2, rows: Set() })
  expect not office.receive_reply(Reply { question, position: 1, rows: Set() })
  expect not office.hear(stock, 2, "+bolt Leeds")
  expect office.step() is none
}

test "a busy source doesn't hold another back" {
  var (office, question) = asking_about_bolts(0)
  expect office.hear(orders, 2, "+o2 nut") and office.hear(stock, 1, "+pin Hull")
  expect office.receive_reply(Reply { question, position: 0, rows: Set() })
  expect office.step() is some(:correct(_)) and office.step() is some(:publish(_))
  expect office.next_question().keys == keys_of(["pin"])
}
