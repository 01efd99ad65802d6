test "a full broker refuses a newcomer, but lets an editor replace their filter" {
  var broker = Broker { capacity: 3 }
  empty = Filter.of([])
  for id in 0..3 { broker.subscribe(id, "editor", empty) }

  expect broker.subscribe(3, "newcomer", empty) fails TooManyEditors {}
  broker.subscribe(0, "editor", Filter.of([1]))
  _ = broker.unsubscribe(1)
  broker.subscribe(3, "newcomer", empty)
  expect broker.report().editor_count == 3
}

test "an editor whose outbox filled gets nothing later, even with a new filter" {
  var broker = Broker {}, tx = Tx.for_test()
  broker.subscribe(1, "ann", Filter.of([7]))
  for _ in 0..1000 {
    expect broker.publish(edit tx, "early", [[7]]).recipient_count == 1
  }

  broker.subscribe(1, "ann", Filter.of([7, 8]))
  expect broker.publish(edit tx, "late", [[7]]).recipient_count == 0
  expect broker.take_outbox(1).map(ruling => ruling.number) == List.filled_by(1000, i => i + 1)
  expect broker.publish(edit tx, "later", [[7]]).recipient_count == 0
}

test "a ruling for editors with long backlogs takes little of its publisher's memory" {
  var broker = Broker {}, draft = Tx.for_test()
  for id in 0..100 { broker.subscribe(id, "stalled", Filter.of([7])) }

  for _ in 0..900 { _ = broker.publish(edit draft, "early", [[7]]) }

  // A connection has about 3 KB for each editor that the broker can hold.
  with Shared = shared_state.new(broker, Broker.visit_tables) {
    receipt = tasks.isolated(
      limits: tasks.Limits { memory: 100 * 3000 },
      () => shared_state.change(Shared, (state, tx) => state.publish(edit tx, "late", [[7]])),
    )
    expect receipt.recipient_count == 100
  }
}
