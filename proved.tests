// The proofs would hold of a model in which nothing could happen, so this shows that things can.
import ./src/coordinator { Cause }

fn record(kind: RecordKind) -> Record { Record { kind, run: 7, store_count: 2 } }

fn write(address: Int, kind: RecordKind) -> List<(Int, Event)> {
  [(address, :save(record(kind))), (address, :confirm(record(kind)))]
}

fn deliver(kind: MessageKind, from: Int, to: Int) -> List<(Int, Event)> {
  [(to, :deliver(Message { kind, run: 7, from, to, store_count: 2 }))]
}

fn at(address: Int, event: Event) -> List<(Int, Event)> { [(address, event)] }

// Takes a group of two to where the coordinator has asked for its `committed` record.
fn all_promise() -> List<(Int, Event)> {
  var events = at(0, :begin(7, 0)) + write(0, :begun)
  for store in [1, 2] {
    events += deliver(:prepare, 0, store) + at(store, :vote(7, :yes)) + write(store, :promised)
    events += deliver(:yes, store, 0)
  }

  events
}

test "in the model, a run can be posted, released and deleted" {
  var events = all_promise() + write(0, :committed) + at(0, :apply(7))
  for store in [1, 2] {
    events += deliver(:commit, 0, store) + write(store, :committed) + at(store, :apply(7))
    events += deliver(:done, store, 0)
  }

  events += write(0, :released) + deliver(:release, 0, 1) + write(1, :released)
  events += at(1, :restart([record(:promised), record(:released)], 2))
  store = live_through(2, events, 7).stores[0]
  expect store.machine.history.has(:commit(7))
  expect store.machine.recent == [:release(7)]
}

test "in the model, a crash may or may not lose an unconfirmed write" {
  lost = at(0, :restart([record(:begun)], 2))
  kept = at(0, :save(record(:committed))) + at(0, :restart([record(:committed), record(:begun)], 2))
  (crash, outcome) = each((lost, Outcome.abort), (kept, Outcome.commit))
  expect live_through(2, all_promise() + crash, 7).hub.node.stage(7) == :decided(outcome)
}

test "in the model, an action stops being pending once it's reported on" {
  var events = at(0, :begin(7, 0)) + write(0, :begun) + deliver(:prepare, 0, 1)
  expect live_through(2, events, 7).stores[0].machine.pending == [:prepare(7), :set_timer(7)]

  events += at(1, :vote(7, :yes)) + at(1, :time_out(7))
  expect live_through(2, events, 7).stores[0].machine.pending == [:write(record(:promised))]

  events += at(1, :restart([], 2))
  expect live_through(2, events, 7).stores[0].machine.pending == []
}

test "in the model, a timeout only counts against a run until its votes are in" {
  begun = at(0, :begin(7, 0))
  timeout = at(0, :time_out(7))
  expect live_through(2, each(begun, begun + write(0, :begun)) + timeout, 7).hub.has_run_out()
  expect not live_through(2, each(timeout + begun, all_promise() + timeout), 7).hub.has_run_out()
}

test "in the model, a run only runs out at a timeout beyond its patience" {
  patient = at(0, :begin(7, 2)) + at(0, :time_out(7)) + write(0, :begun) + at(0, :time_out(7))
  expect not live_through(2, patient, 7).hub.has_run_out()
  expect live_through(2, patient + at(0, :time_out(7)), 7).hub.has_run_out()
}

test "in the model, a timer may abandon a run, and a store may refuse one" {
  aborted = Record { ..record(:aborted), refusal: :voted_no }
  no = Message { kind: :no, run: 7, from: 1, to: 0, store_count: 2, refusal: :voted_no }
  var refusal = deliver(:prepare, 0, 1) + at(1, :vote(7, :no))
  refusal += at(1, :save(aborted)) + at(1, :confirm(aborted)) + at(0, :deliver(no))
  events = at(0, :begin(7, 0)) + write(0, :begun) + each(at(0, :time_out(7)), refusal)
  expect live_through(2, events, 7).hub.node.stage(7) == :decided(:abort)
}

test "in the model, a store's conduct is noted, and can become a run's cause" {
  request = Message { kind: :prepare, run: 7, from: 0, to: 1, store_count: 2, patience: 1 }
  var events = at(0, :begin(7, 1)) + write(0, :begun) + at(1, :deliver(request))
  (last, conduct, cause) = each(
    (
      Event.vote(7, :no),
      Conduct { timeouts: 1, has_voted_no: true, refusal: :voted_no },
      Cause.refused(1),
    ),
    (Event.time_out(7), Conduct { timeouts: 2, refusal: :gave_up }, Cause.given_up(1)),
  )

  aborted = Record { ..record(:aborted), refusal: conduct.refusal }
  no = Message { kind: :no, refusal: conduct.refusal, run: 7, from: 1, to: 0, store_count: 2 }
  events += at(1, :time_out(7)) + at(1, last) + at(1, :save(aborted)) + at(1, :confirm(aborted))
  group = live_through(2, events + at(0, :deliver(no)), 7)
  expect group.stores[0].conduct == conduct and group.stores[1].conduct == Conduct {}
  expect group.hub.node.cause(7) == cause
}

test "in the model, a cancel at the coordinator only counts if it succeeds, and only for that run" {
  begun = at(0, :begin(7, 0))
  cancel = at(0, :cancel(7))
  in_time = begun + each(cancel + write(0, :begun), write(0, :begun) + cancel)
  hub = live_through(2, in_time, 7).hub
  expect hub.has_canceled and hub.node.cause(7) == :canceled(0)

  begun_again = begun + cancel + at(0, :restart([], 2)) + begun
  events = each(cancel + begun, all_promise() + cancel, begun_again)
  expect not live_through(2, events, 7).hub.has_canceled
}

test "in the model, a store's cancel may overtake its promise, and a crash may lose the cancel" {
  var events = at(0, :begin(7, 0)) + write(0, :begun) + deliver(:prepare, 0, 1)
  events += at(1, :vote(7, :yes)) + at(1, :cancel(7)) + write(1, :promised)
  crash = at(1, :restart([record(:promised)], 2))
  expect live_through(2, events + crash, 7).stores[0].node.phase(7) == :in_doubt

  aborted = Record { ..record(:aborted), refusal: :canceled }
  no = Message { kind: :no, refusal: :canceled, run: 7, from: 1, to: 0, store_count: 2 }
  events += at(1, :save(aborted)) + at(1, :confirm(aborted)) + at(0, :deliver(no))
  group = live_through(2, events, 7)
  expect group.stores[0].conduct == Conduct { has_canceled: true, refusal: :canceled }
  expect group.hub.node.cause(7) == :canceled(1)
}

test "in the model, a cancel that's announced at a restart can reach the coordinator by a peer" {
  aborted = Record { ..record(:aborted), refusal: :canceled }
  var events = at(0, :begin(7, 0)) + write(0, :begun) + deliver(:prepare, 0, 1) + at(1, :cancel(7))
  events += at(1, :save(aborted)) + at(1, :restart([aborted], 2))

  blame = Blame { store: 1, refusal: :canceled }
  abort = Message { kind: :abort, run: 7, from: 1, to: 2, store_count: 2 }.blaming(blame)
  events += at(2, :deliver(abort)) + write(2, :aborted) + at(2, :apply(7))
  events += at(0, :deliver(Message { ..abort, kind: :done, from: 2, to: 0 }))
  group = live_through(2, events, 7)
  expect group.stores[1].heard == [blame] and group.hub.node.cause(7) == :canceled(1)
}

test "in the model, only a restart since a run was begun counts against it" {
  restart = at(0, :restart([], 2))
  expect not live_through(2, restart + at(0, :begin(7, 1)), 7).hub.has_restarted
  expect live_through(2, at(0, :begin(7, 1)) + restart, 7).hub.has_restarted
}

test "in the model, a run keeps its stores when the coordinator is restarted with another number" {
  restart = at(0, :restart([record(:begun), record(:committed)], each(1, 3)))
  events = at(0, :restart([], 2)) + all_promise() + write(0, :committed) + restart
  group = live_through(3, events + deliver(:commit, 0, 2) + at(0, :begin(8, 0)), 7)
  expect group.stores.map(store => store.node.phase(7)) == [:in_doubt, :saving(:commit), :unknown]
  expect group.hub.store_counts.get(7) == 2 and group.hub.store_counts.get(8) is some(1 | 3)
}

test "in the model, a store can be written off, and only then replaced by one that goes on" {
  released = record(:released)
  var events = all_promise() + at(1, :write_off(7)) + write(0, :committed) + at(0, :apply(7))
  events += deliver(:commit, 0, 2) + write(2, :committed) + at(2, :apply(7)) + deliver(:done, 2, 0)
  var group = live_through(2, events + at(1, :replace(released)), 7)
  expect group.repairs == [] and group.stores[0].node.phase(7) == :in_doubt

  events += at(1, :write_off(7)) + write(0, :released) + at(1, :replace(released))
  events += at(1, :restart([released], 2)) + deliver(:commit, 0, 1)
  request = Message { kind: :prepare, run: 8, from: 0, to: 1, store_count: 2 }
  begun = Record { ..record(:begun), run: 8 }
  events += at(0, :begin(8, 0)) + at(0, :save(begun)) + at(0, :confirm(begun))
  group = live_through(2, events + at(1, :deliver(request)), 7)
  expect group.repairs == [:commit(7)]
  expect group.stores[0].machine.recent == [:release(7), :prepare(8), :set_timer(8)]
}
