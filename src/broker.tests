import ./session

fn Broker.rule(edit self, edit tx: Tx, text: Str, forms: [Fingerprint]) -> Receipt {
  @publish(edit tx, Entry { number: @sheet.end.number + 1, text }, forms)
}

test "a full broker refuses a newcomer, but lets an editor replace their filter" {
  var broker = Broker { capacity: 3 }, tx = Tx.for_test()
  empty = Filter.of([])
  for id in 0..3 { broker.subscribe(edit tx, id, "editor", empty) }

  expect broker.subscribe(edit tx, 3, "newcomer", empty) fails TooManyEditors {}
  broker.subscribe(edit tx, 0, "editor", Filter.of([1]))
  broker.unsubscribe(1)
  expect broker.subscribe(edit tx, 3, "newcomer", empty) fails TooManyEditors {}
  broker.disconnect(edit tx, 1)
  broker.subscribe(edit tx, 3, "newcomer", empty)
  expect broker.report().editor_count == 3
}

test "an editor whose outbox filled gets nothing later, even with a new filter" {
  var broker = Broker {}, tx = Tx.for_test()
  broker.subscribe(edit tx, 1, "ann", Filter.of([7]))
  for _ in 0..1000 {
    expect broker.rule(edit tx, "early", [[7]]).recipient_count == 1
  }

  broker.subscribe(edit tx, 1, "ann", Filter.of([7, 8]))
  expect broker.rule(edit tx, "late", [[7]]).recipient_count == 0
  for number in 1..=1000 { expect broker.take_entry(1)?.number == number }

  expect broker.rule(edit tx, "later", [[7]]).recipient_count == 0
  expect broker.take_entry(1) is none
}

test "editors give way in order of their backlogs, even after leaving, but not for a few rulings" {
  var broker = Broker {}, tx = Tx.for_test()
  for id, backlog in [17, 0, 20, 16, 19, 15] {
    forms: List<Fingerprint> = [[bloom.Position(id)]]
    broker.subscribe(edit tx, id, "editor", Filter.of(forms[0]))
    for _ in 0..backlog { _ = broker.rule(edit tx, "A.", forms) }
  }

  broker.unsubscribe(4)
  for _ in 0..2 { _ = broker.take_entry(2) }

  for id in [4, 2, 0, 3] { expect broker.give_way(edit tx) == id }

  expect broker.give_way(edit tx) is none
  expect broker.report().editor_count == 2
}

// Each of the editors gets the share of a connection's memory that they would in a full broker.
fn within_share_of_memory<R: Owned + Copy>(editor_count: Size, work: fn() -> R) -> R {
  memory = session.options.limits.memory / max_editors * editor_count
  tasks.isolated(limits: tasks.Limits { memory }, work)
}

test "whatever the editors' backlogs, a publisher's command fits in its connection's memory" {
  var broker = Broker {}, tx = Tx.for_test()
  overfull = Filter.of(List.filled_by(100_000, i => bloom.Position(i)))
  for id in 0..100 { broker.subscribe(edit tx, id, "x".repeat(64), overfull) }

  text = "x".repeat(2000)
  with Shared = shared_state.new(broker, Broker.visit_tables) {
    for backlog in 0..=1000 {
      receipt = within_share_of_memory(
        100,
        () => shared_state.change(Shared, (state, draft) => state.rule(edit draft, text, [[7]])),
      )
      expect receipt.recipient_count == if backlog < 1000 { 100 } else { 0 }
      report = within_share_of_memory(100, () => shared_state.read(Shared, state => state.report()))
      expect report.overfull.size == 100
    }
  }
}
