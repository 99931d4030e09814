import ./small { berlin, munich, tokyo }

fn to_munich(plan: Plan, from: NodeId, message: Message) -> Envelope {
  Envelope.seal(plan.sites[from], plan.sites[munich], message) else panic("Munich may have it all")
}

// Berlin's heartbeats reach Munich only by way of Tokyo, and then one message gets through. Returns
// whether Munich's heartbeat still doubts the link.
fn doubts_berlin_after(message: Message) -> Bool {
  plan = small.plan()
  var node =
    Node.new(Frozen.of(Atlas.new(plan)), munich, Pace { max_delay: 1, chunk_rows: 2 }, Map(), 0)
  for now in 0..strikes_to_doubt {
    heartbeats = plan.node_ids().map(id => {
      some(Heartbeat { tick: now, status: Frozen.of(Status { holds: Set.of(plan.tables_at(id)) }) })
    })

    node.receive(to_munich(plan, tokyo, :gossip(Frozen.of(heartbeats))), now)
    node.tick(now)
  }

  node.receive(to_munich(plan, berlin, message), strikes_to_doubt)
  node.heartbeat(strikes_to_doubt).status.doubts.has(berlin)
}

// A chunk of a step's result, and a request for it.
fn messages_about(step_name: Str, offset: Size) -> List<Message> {
  plan = small.plan()
  step = plan.steps.first_where(step => step.name == step_name) else panic("no such step")
  sales = small.load_tables()[0]
  rows = if step.action is :source(_) { sales } else { step.action.run([sales]) }
  chunk = chunks.cut(plan.narrow(rows, step.output), offset, 2) else panic("past the end")
  shipment = Shipment { parcel: step.output, purpose: :input }
  [:chunk(shipment, chunk), :request(shipment, [offset])]
}

test "a heartbeat doesn't show that a restricted filter passed more than one chunk of rows" {
  for message in messages_about("paid", 2) { expect doubts_berlin_after(message) }
}

test "a message that shows no secret size ends the doubt about its link" {
  for message in messages_about("paid", 0) + messages_about("sales", 2) {
    expect not doubts_berlin_after(message)
  }
}
