stet 55 sha384:26ddffcae810c9e652173bd82c143449b901fbec22662ef3d37be99e9c436ea6b13803723d2f2c6d0cbd96cded67af8a

// All that this program may access. If its code needs more, stet check says what to add.
limits src/main.stet
  may read args
  only src/main may use files
  // Rows get their labels in one place, so no node can put them under looser ones.
  only src/tables may use src/datasets.Dataset.of_table
  only src/main may use src/tables.load
  // Only the plan file can say where a node is, or approve a total.
  only src/planning may use src/sites.of
  only src/planning may use src/policy.Approval.new
  only src/main may use src/planning.check
  // An approval is applied only by running its step.
  only src/plans may use src/datasets.total_of
  only src/plans may use src/datasets.empty_total_of
  only src/nodes may use src/plans.Action.run
  only src/planning may use src/plans.Action.dry_run
  // A node signs its envelopes with its own site.
  only src/nodes may use src/messages.Envelope.seal
