import ./protocol { MessageKind, RecordKind }

// A run has two stores, unless a test says otherwise.
fn from(store: Int, kind: MessageKind, run: Int = 7, store_count: Int = 2) -> Message {
  Message { kind, run, from: store, to: 0, store_count }
}

fn to(store: Int, kind: MessageKind, run: Int = 7, store_count: Int = 2) -> Action {
  :send(Message { kind, run, from: 0, to: store, store_count })
}

fn record(kind: RecordKind, run: Int = 7, store_count: Int = 2) -> Record {
  Record { kind, run, store_count }
}

fn write(kind: RecordKind, run: Int, store_count: Int = 2) -> Action {
  :write(Record { kind, run, store_count })
}

// A coordinator of two stores, which has asked them to prepare run 7.
fn voting() -> Coordinator {
  var node = Coordinator.start(2, []).node
  _ = node.begin(7)
  _ = node.written(record(:begun))
  node
}

fn saving_commit() -> Coordinator {
  var node = voting()
  for store in [1, 2] { _ = node.receive(from(store, :yes)) }
  node
}

fn committed() -> Coordinator {
  var node = saving_commit()
  _ = node.written(record(:committed))
  node
}

test "no store hears of a run until its number is logged" {
  var node = Coordinator.start(2, []).node
  expect node.begin(7) == [write(:begun, 7)]
  expect node.written(record(:begun)) == [to(1, :prepare), to(2, :prepare), :set_timer(7)]
}

test "a commit needs every store's promise, and is sent only once it's logged" {
  var node = voting()
  expect node.receive(from(2, :yes)) == []
  expect node.receive(from(2, :yes)) == []
  expect node.receive(from(1, :yes)) == [write(:committed, 7)]
  expect node.receive(from(1, :yes)) == []
  expect node.written(record(:committed))
    == [to(1, :commit), to(2, :commit), :commit(7), :set_timer(7)]
}

test "one refusal abandons the run, whatever votes follow" {
  var node = voting()
  expect node.receive(from(1, :no)) == [to(1, :abort), to(2, :abort), :abort(7), :set_timer(7)]
  expect node.receive(from(each(1, 2), each(MessageKind.yes, :no))) == []
  expect node.stage(7) == :decided(:abort)
}

test "a missing vote abandons the run" {
  var node = voting()
  _ = node.receive(from(1, :yes))
  expect node.timeout(7) == [to(1, :abort), to(2, :abort), :abort(7), :set_timer(7)]
  expect node.receive(from(2, :yes)) == []
  expect node.receive(from(2, :ask)) == [to(2, :abort)]
}

test "a timeout just after `begin` abandons the run, once its number is logged" {
  var node = Coordinator.start(2, []).node
  _ = node.begin(7)
  for _ in 0..each(1, 2) { expect node.timeout(7) == [] }
  expect node.written(record(:begun)) == [to(1, :abort), to(2, :abort), :abort(7), :set_timer(7)]
}

fn ask_vote(store: Int, patience: Int) -> Action {
  :send(Message { kind: :prepare, run: 7, from: 0, to: store, store_count: 2, patience })
}

test "a patient timeout asks for just the missing votes, and a later one abandons the run" {
  var node = Coordinator.start(2, []).node
  patience = each(1, 3)
  expect node.begin_with_patience(7, patience) == [write(:begun, 7)]
  expect node.written(record(:begun))
    == [ask_vote(1, patience), ask_vote(2, patience), :set_timer(7)]

  _ = node.receive(from(1, :yes))
  for _ in 0..patience {
    expect node.timeout(7) == [ask_vote(2, patience), :set_timer(7)]
  }

  expect node.cause(7) == none
  expect node.timeout(7) == [to(1, :abort), to(2, :abort), :abort(7), :set_timer(7)]
  expect node.cause(7) == :timed_out([2])
}

test "a timeout before `begun` is confirmed is counted, and only for its own run" {
  var node = Coordinator.start(2, []).node
  for run in [7, 8] {
    _ = node.begin_with_patience(run, 1)
    expect node.timeout(run) == []
  }

  expect node.written(record(:begun)) == [ask_vote(1, 1), ask_vote(2, 1), :set_timer(7)]
  _ = node.timeout(7)
  expect node.cause(7) == :timed_out([1, 2])

  expect node.timeout(8) == []
  expect node.written(record(:begun, run: 8))
    == [to(1, :abort, run: 8), to(2, :abort, run: 8), :abort(8), :set_timer(8)]
  expect node.cause(8) == :timed_out([])
}

test "a negative patience is refused, and doesn't use up the run's number" {
  var node = Coordinator.start(2, []).node
  expect node.begin_with_patience(7, each(-1, Int.min_value())) fails :bad_patience
  expect node.begin_with_patience(7, each(0, Int.max_value())) == [write(:begun, 7)]
}

test "while a commit is being logged, it's neither revealed nor abandoned" {
  var node = saving_commit()
  expect node.timeout(7) == []
  expect node.receive(from(1, :ask)) == []

  _ = node.written(record(:committed))
  expect node.receive(from(1, :ask)) == [to(1, :commit)]
}

test "the decision is repeated until every store is done" {
  var node = committed()
  _ = node.receive(from(1, :done))
  expect node.timeout(7) == [to(2, :commit), :set_timer(7)]
  _ = node.receive(from(2, :done))
  expect node.timeout(7) == []
}

test "a run is released once every store and the caller are done, in any order" {
  var node = committed()
  last = each(0, 1, 2)
  for who in [(last + 1) % 3, (last + 2) % 3, last] {
    actions = if who == 0 { node.applied(7) } else { node.receive(from(who, :done)) }
    expect actions == if who == last { [write(:released, 7)] } else { List<Action>() }
  }

  expect node.receive(from(1, :done)) == []
  expect node.written(record(:released)) == [:release(7), to(1, :release), to(2, :release)]
  expect node.receive(from(1, :done)) == [to(1, :release)]
  expect node.receive(from(1, each(MessageKind.yes, :no, :ask))) == []
  expect node.begin(7) fails :run_too_low
}

test "a run that's over waits for the earlier ones to be released" {
  var node = committed()
  _ = node.begin(9)
  _ = node.written(record(:begun, run: 9))
  _ = node.timeout(9)
  for store in [1, 2] { _ = node.receive(from(store, :done, run: 9)) }
  expect node.applied(9) == []

  for store in [1, 2] { _ = node.receive(from(store, :done)) }
  expect node.applied(7) == [write(:released, 9)]
  expect node.open_runs() == []
}

test "releases that are confirmed out of order both give the later one" {
  var node = Coordinator.start(3, []).node
  for run in [1, 2] {
    _ = node.begin(run)
    _ = node.written(record(:begun, run, store_count: 3))
    for store in 1..=3 { _ = node.receive(from(store, :yes, run, store_count: 3)) }
    _ = node.written(record(:committed, run, store_count: 3))
    for store in 1..=3 { _ = node.receive(from(store, :done, run, store_count: 3)) }
    expect node.applied(run) == [write(:released, run, store_count: 3)]
  }

  to_stores = [1, 2, 3].map(store => to(store, :release, run: 2, store_count: 3))
  for run in [2, 1] {
    expect node.written(record(:released, run, store_count: 3)) == [:release(2)] + to_stores
  }
}

test "a run waits for the missing votes, and then for the stores that aren't done, lowest first" {
  var node = Coordinator.start(4, []).node
  expect node.waiting_for(7) == []
  _ = node.begin(7)
  expect node.waiting_for(7) == []
  _ = node.written(record(:begun, store_count: 4))
  expect node.waiting_for(7) == [1, 2, 3, 4]
  _ = node.receive(from(1, :yes, store_count: 4))
  expect node.waiting_for(7) == [2, 3, 4]
  for store in 2..=4 { _ = node.receive(from(store, :yes, store_count: 4)) }
  expect node.waiting_for(7) == []

  _ = node.written(record(:committed, store_count: 4))
  expect node.waiting_for(7) == [1, 2, 3, 4]
  _ = node.receive(from(2, :done, store_count: 4))
  expect node.waiting_for(7) == [1, 3, 4]
  for store in [1, 3, 4] { _ = node.receive(from(store, :done, store_count: 4)) }
  expect node.waiting_for(each(7, 0, -1)) == []
}

test "a run keeps the first cause that the coordinator learned of, until its release" {
  var node = voting()
  expect node.cause(7) == none

  (refusal, cause) = each(
    (Refusal.voted_no, Cause.refused(2)),
    (:gave_up, :given_up(2)),
    (:unstated, :said_no(2)),
    (:canceled, :canceled(2)),
  )

  _ = node.receive(Message { ..from(2, :no), refusal })
  _ = node.receive(Message { ..from(1, :no), refusal: :voted_no })
  _ = node.timeout(7)
  for store in [1, 2] { _ = node.receive(from(store, :done)) }
  expect node.cause(7) == cause

  _ = node.applied(7)
  expect node.cause(7) == none
}

test "a run that times out names the stores whose votes were missing then, lowest first" {
  var node = Coordinator.start(4, []).node
  _ = node.begin(7)
  _ = node.written(record(:begun, store_count: 4))
  _ = node.receive(from(1, :yes, store_count: 4))
  _ = node.timeout(7)
  _ = node.receive(from(2, each(MessageKind.yes, :no, :done), store_count: 4))
  expect node.cause(7) == :timed_out([2, 3, 4])
}

test "a run that times out before any store is asked names none" {
  var node = Coordinator.start(2, []).node
  _ = node.begin(7)
  _ = node.timeout(7)
  expect node.cause(7) == none
  _ = node.written(record(:begun))
  expect node.cause(7) == :timed_out([])
}

test "a restart is the cause of each run that it abandons, and a posted run has none" {
  var log = [record(:begun), record(:committed), record(:begun, run: 9)]
  if each(false, true) { log.swap(0, 1) }

  var node = Coordinator.start(2, log).node
  _ = node.receive(Message { ..from(1, :no, run: 9), refusal: :voted_no })
  expect node.cause(9) == :restart
  expect node.cause(each(7, 8, 0)) == none
  expect each(saving_commit(), committed()).cause(7) == none
}

// A coordinator that has begun run 7, and is waiting for its `begun` record.
fn starting(patience: Int) -> Coordinator {
  var node = Coordinator.start(2, []).node
  _ = node.begin_with_patience(7, patience)
  node
}

test "one cancel abandons a run whatever its patience, and whatever votes follow" {
  var node = starting(each(0, 1, Int.max_value()))
  _ = node.written(record(:begun))
  _ = node.receive(from(1, :yes))
  expect node.cancel(7) == [to(1, :abort), to(2, :abort), :abort(7), :set_timer(7)]
  expect node.cancel(7) == []
  expect node.receive(from(2, each(MessageKind.yes, :no))) == []
  expect node.cause(7) == :canceled(0)
}

test "a cancel before `begun` is confirmed waits for that, and no timeout replaces it" {
  var node = starting(each(0, 1))
  expect node.cancel(7) == []
  for _ in 0..each(0, 2) { expect node.timeout(7) == [] }
  expect node.stage(7) == :canceling and node.cause(7) == none
  expect node.written(record(:begun)) == [to(1, :abort), to(2, :abort), :abort(7), :set_timer(7)]
  expect node.cause(7) == :canceled(0)
}

test "canceling a run that's already being abandoned leaves its cause" {
  var node = starting(0)
  _ = node.timeout(7)
  expect node.cancel(7) == []
  _ = node.written(record(:begun))
  expect node.cancel(7) == []
  expect node.cause(7) == :timed_out([])

  node = Coordinator.start(2, [record(:begun)]).node
  expect node.cancel(7) == []
  expect node.cause(7) == :restart
}

test "it's too late to cancel once the `committed` record is being written" {
  var node = saving_commit()
  expect node.cancel(7) fails :too_late
  expect node.written(record(:committed)).has(:commit(7))
  expect node.cancel(7) fails :too_late
}

test "only an open run can be canceled" {
  var node = Coordinator.start(2, [record(:released), record(:begun, run: 9)]).node
  expect node.cancel(each(0, Int.min_value())) fails :bad_run
  expect node.cancel(each(1, 7, 8, 10, Int.max_value())) fails :not_open
  expect node.begin(10) == [write(:begun, 10)]
}

test "a `done` isn't a vote" {
  var node = voting()
  for store in [1, 2] { expect node.receive(from(store, :done)) == [] }
  expect node.stage(7) == :voting
}

test "a `done` that says who refused abandons the run, and has to be said again" {
  (blamed_for, cause) =
    each((Refusal.voted_no, Cause.refused(2)), (:gave_up, :given_up(2)), (:canceled, :canceled(2)))

  var node = voting()
  expect node.receive(Message { ..from(each(1, 2), :done), blamed_store: 2, blamed_for })
    == [to(1, :abort), to(2, :abort), :abort(7), :set_timer(7)]
  expect node.waiting_for(7) == [1, 2]

  _ = node.receive(Message { ..from(1, :done), blamed_store: 1, blamed_for: :gave_up })
  expect node.cause(7) == cause and node.waiting_for(7) == [2]
}

test "a message can only blame one of the run's stores" {
  var node = voting()
  done = Message { ..from(1, :done), blamed_store: each(-1, 0, 3), blamed_for: :canceled }
  expect node.receive(done) fails :bad_address
}

test "a message's `blamed_store` is ignored unless it's blamed for something" {
  var node = Coordinator.start(3, []).node
  _ = node.begin(1)
  _ = node.written(record(:begun, run: 1, store_count: 3))
  for store in [1, 3] { _ = node.receive(from(store, :yes, run: 1, store_count: 3)) }

  done = Message { ..from(1, :done, run: 1, store_count: 3), blamed_store: 9 }
  expect node.receive(done) == [] and node.stage(1) == :voting
  expect node.receive(Message { ..done, blamed_for: :canceled }) fails :bad_address
}

test "only a decided run can be applied, and only once" {
  var node = each(voting(), saving_commit())
  expect node.applied(each(7, 8)) fails :not_asked

  node = committed()
  expect node.applied(7) == []
  expect node.applied(7) fails :not_asked
}

test "run numbers have to rise" {
  var node = voting()
  expect node.begin(each(1, 7)) fails :run_too_low
  expect node.begin(each(0, -1)) fails :bad_run
  expect node.begin(Int.max_value()) == [write(:begun, Int.max_value())]
  expect node.highest_run() == Int.max_value()
}

test "a write that wasn't asked for decides nothing" {
  var node = voting()
  expect node.written(record(:committed, run: each(7, 8))) fails :not_asked
  expect node.written(record(:released)) fails :not_asked
  expect node.stage(7) == :voting
}

test "a message that no store could have sent is refused" {
  var node = saving_commit()
  expect node.receive(from(each(-1, 0, 3), :yes)) fails :bad_address
  expect node.receive(Message { ..from(1, :yes), to: 2 }) fails :bad_address
  expect node.receive(from(1, :yes, run: 0)) fails :bad_run
  expect node.receive(from(1, :yes, run: 8)) fails :unknown_run
  expect node.receive(from(1, :commit)) fails :wrong_role
  expect node.receive(from(1, :no)) fails :contradiction
}

test "a restart repeats each logged commit, and abandons every other run, at the run's own stores" {
  var log = [record(:begun), record(:committed), record(:begun, run: 9, store_count: 1)]
  if each(false, true) { log.swap(0, 1) }

  StartedCoordinator { node, actions } = Coordinator.start(each(1, 2, 3), log)
  expect actions == [
    to(1, :commit),
    to(2, :commit),
    :commit(7),
    :set_timer(7),
    to(1, :abort, run: 9, store_count: 1),
    :abort(9),
    :set_timer(9),
  ]
  expect node.open_runs() == [7, 9] and node.highest_run() == 9
}

test "one release of several runs goes to the stores of all of them, and to no others" {
  (first, second) = each((1, 2), (2, 1))
  log = [record(:begun, run: 7, store_count: first), record(:begun, run: 9, store_count: second)]
  var node = Coordinator.start(each(1, 3), log).node
  for store in 1..=second {
    _ = node.receive(from(store, :done, run: 9, store_count: second))
  }

  _ = node.applied(9)
  for store in 1..=first { _ = node.receive(from(store, :done, store_count: first)) }

  expect node.applied(7) == [write(:released, 9)]
  expect node.written(record(:released, run: 9))
    == [:release(9), to(1, :release, run: 9), to(2, :release, run: 9)]
}

test "a store that's been retired is still told of a release" {
  var node = Coordinator.start(1, [record(:released, run: 9, store_count: 1)]).node
  expect node.receive(from(2, :done)) == [to(2, :release, run: 9)]
}

test "a report that gives an open run other stores is refused" {
  var node = voting()
  expect node.receive(from(1, :yes, store_count: each(1, 3))) fails :contradiction
  expect node.receive(from(3, :no, store_count: 3)) fails :contradiction
  expect node.receive(from(1, :yes, store_count: 0)) fails :no_stores

  node = saving_commit()
  expect node.written(record(:committed, store_count: 1)) fails :contradiction
}

test "a half-deleted commit isn't taken for an abort" {
  log = [record(:begun), record(:released)]
  StartedCoordinator { node, actions } = Coordinator.start(2, log)
  expect actions == [:release(7)]
  expect node.stage(7) == :released and node.highest_run() == 7
}

expect Coordinator.start(2, [record(:promised)]) fails :wrong_role
expect Coordinator.start(2, [record(:begun, run: 0)]) fails :bad_run
expect Coordinator.start(0, []) fails :no_stores
expect Coordinator.start(2, [record(:begun, store_count: 0)]) fails :no_stores

expect Coordinator.start(2, [
  record(:begun),
  record(:committed, store_count: 1),
]) fails :contradiction
