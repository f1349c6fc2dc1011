import ./protocol { RecordKind }

// Every test is of store 1, and a run has three stores unless it says otherwise.
fn from(sender: Int, kind: MessageKind, run: Int = 7, store_count: Int = 3) -> Message {
  Message { kind, run, from: sender, to: 1, store_count }
}

fn to(address: Int, kind: MessageKind, run: Int = 7, store_count: Int = 3) -> Action {
  :send(Message { kind, run, from: 1, to: address, store_count })
}

fn record(kind: RecordKind, run: Int = 7, store_count: Int = 3) -> Record {
  Record { kind, run, store_count }
}

fn write(kind: RecordKind, run: Int) -> Action { :write(record(kind, run)) }

fn aborted(refusal: Refusal, store_count: Int = 3) -> Record {
  Record { ..record(:aborted, store_count: store_count), refusal }
}

fn no(refusal: Refusal, store_count: Int = 3) -> Action {
  :send(Message { kind: :no, run: 7, from: 1, to: 0, store_count, refusal })
}

fn blaming(message: Message, store: Int, refusal: Refusal) -> Message {
  Message { ..message, blamed_store: store, blamed_for: refusal }
}

fn to_blaming(
  address: Int,
  kind: MessageKind,
  store: Int,
  refusal: Refusal,
  store_count: Int = 3,
) -> Action {
  :send(blaming(Message { kind, run: 7, from: 1, to: address, store_count }, store, refusal))
}

// What the store does once its own refusal is logged.
fn announcement(refusal: Refusal) -> List<Action> {
  [2, 3].map(peer => to_blaming(peer, :abort, 1, refusal)) + [no(refusal), :abort(7)]
}

fn fresh() -> Participant { Participant.start(1, []).node }

fn preparing() -> Participant {
  var node = fresh()
  _ = node.receive(from(0, :prepare))
  node
}

fn promising() -> Participant {
  var node = preparing()
  _ = node.vote(7, :yes)
  node
}

fn in_doubt() -> Participant {
  var node = promising()
  _ = node.written(record(:promised))
  node
}

fn committing() -> Participant {
  var node = in_doubt()
  _ = node.receive(from(0, :commit))
  _ = node.written(record(:committed))
  node
}

test "a yes is sent only once the promise is logged" {
  var node = fresh()
  expect node.receive(from(0, :prepare)) == [:prepare(7), :set_timer(7)]
  expect node.vote(7, :yes) == [write(:promised, 7)]
  expect node.receive(from(0, :prepare)) == []
  expect node.written(record(:promised)) == [to(0, :yes), :set_timer(7)]
}

test "a refusal is logged, and then everyone is told" {
  var node = preparing()
  expect node.vote(7, :no) == [:write(aborted(:voted_no))]
  expect node.receive(from(0, :prepare)) == []
  expect node.written(aborted(:voted_no)) == announcement(:voted_no)
}

test "a store that's asked again repeats its yes only while it's in doubt" {
  var node = each(in_doubt(), Participant.start(1, [record(:promised)]).node)
  expect node.receive(from(0, :prepare)) == [to(0, :yes)]

  node = each(preparing(), promising(), committing())
  expect node.receive(from(0, :prepare)) == []
}

test "a store that's asked again repeats its own no, even after a restart" {
  var node = preparing()
  refusal = each(Refusal.voted_no, :gave_up)
  _ = if refusal is :voted_no { node.vote(7, :no) } else { node.timeout(7) }

  // Neither a late vote nor a peer's abort changes its reason.
  _ = node.vote(7, :no)
  _ = node.receive(from(2, :abort))
  _ = node.written(aborted(refusal))
  if each(false, true) { node = Participant.start(1, [aborted(refusal)]).node }
  expect node.receive(from(0, :prepare)) == [no(refusal)]
  _ = node.applied(7)
  expect node.receive(from(0, :prepare)) == [no(refusal)]
}

test "a store that was only told the outcome never says no" {
  var node = preparing()
  _ = node.receive(from(2, :abort))
  expect node.vote(7, :no) == []
  _ = node.written(record(:aborted))
  if each(false, true) { node = Participant.start(1, [record(:aborted)]).node }
  expect node.receive(from(0, :prepare)) == []
  _ = node.applied(7)
  expect node.receive(from(0, :prepare)) == []
}

test "a store that restarts with its own refusal tells everyone again" {
  refusal = each(Refusal.voted_no, :gave_up, :canceled)
  expect Participant.start(1, [aborted(refusal)]).actions == announcement(refusal)
}

test "a store passes on the first refusal that it hears of, and never as its own" {
  var node = each(fresh(), preparing(), promising(), in_doubt())
  if each(false, true) { _ = node.receive(from(0, :abort)) }
  _ = node.receive(blaming(from(3, :abort), 2, :canceled))
  _ = node.receive(each(from(0, :abort), blaming(from(3, :abort), 3, :gave_up)))
  expect node.written(record(:aborted)) == [:abort(7)]
  expect node.receive(from(3, :ask)) == [to_blaming(3, :abort, 2, :canceled)]

  done = to_blaming(0, :done, 2, :canceled)
  expect node.applied(7) == [done, :set_timer(7)] and node.timeout(7) == [done, :set_timer(7)]
  expect node.receive(from(0, :prepare)) == []
}

test "a store that restarts forgets who refused, until it's told again" {
  var node = Participant.start(1, [record(:aborted)]).node
  expect node.applied(7) == [to(0, :done), :set_timer(7)]
  expect node.receive(blaming(from(2, :abort), 2, :voted_no))
    == [to_blaming(0, :done, 2, :voted_no)]
}

test "a store that has refused a run blames itself" {
  var node = Participant.start(1, [aborted(:canceled)]).node
  _ = node.receive(blaming(from(2, :abort), 2, :gave_up))
  expect node.applied(7) == [to_blaming(0, :done, 1, :canceled), :set_timer(7)]
}

test "a commit is logged before it's carried out" {
  var node = in_doubt()
  expect node.receive(from(0, :commit)) == [write(:committed, 7)]
  expect node.receive(from(0, :commit)) == []
  expect node.written(record(:committed)) == [:commit(7)]
}

test "an abort is accepted in any phase before the outcome" {
  var node = each(fresh(), preparing(), promising(), in_doubt())
  expect node.receive(from(each(0, 2), :abort)) == [write(:aborted, 7)]
  expect node.written(record(:aborted)) == [:abort(7)]
}

test "a vote or a promise that an abort overtook sends nothing" {
  var node = preparing()
  _ = node.receive(from(0, :abort))
  expect node.vote(7, each(Vote.all)) == []

  node = promising()
  _ = node.receive(from(0, :abort))
  expect node.written(record(:promised)) == []
}

test "a store that voted yes only asks, however long it waits" {
  var node = promising()
  expect node.timeout(7) == []

  _ = node.written(record(:promised))
  for _ in 0..100 {
    expect node.timeout(7) == [to(2, :ask), to(3, :ask), to(0, :ask), :set_timer(7)]
  }

  expect node.phase(7) == :in_doubt
}

test "a store that's too slow to vote gives up" {
  var node = preparing()
  expect node.timeout(7) == [:write(aborted(:gave_up))]
  expect node.vote(7, :yes) == []
}

test "a peer that hasn't voted ends the doubt by refusing" {
  var node = each(fresh(), preparing())
  expect node.receive(from(2, :ask)) == [:write(aborted(:gave_up))]
  expect node.receive(from(0, :prepare)) == []
  expect node.written(aborted(:gave_up)) == announcement(:gave_up)
}

fn prepare(patience: Int) -> Message { Message { ..from(0, :prepare), patience } }

fn promised(patience: Int) -> Record { Record { ..record(:promised), patience } }

fn questions(is_patient: Bool) -> List<Action> {
  [2, 3, 0].map(to => Action.send(Message {
    kind: :ask,
    run: 7,
    from: 1,
    to,
    store_count: 3,
    is_patient,
  })) + [:set_timer(7)]
}

test "a store that's staging waits through its patient timeouts, however often it's asked" {
  var node = fresh()
  patience = each(1, 3)
  expect node.receive(prepare(patience)) == [:prepare(7), :set_timer(7)]
  for _ in 0..patience {
    expect node.timeout(7) == [:set_timer(7)]
    expect node.receive(prepare(patience)) == []
  }

  expect node.timeout(7) == [:write(aborted(:gave_up))]
}

test "a store counts its timeouts for a run from the `prepare` on, and no other run's" {
  var node = fresh()
  expect node.timeout(7) == []
  _ = node.receive(prepare(3))
  _ = node.receive(Message { ..prepare(3), run: 8 })
  _ = node.timeout(8)
  _ = node.timeout(7)
  expect node.vote(7, :yes) == [:write(promised(3))]
  expect node.timeout(7) == []
  _ = node.written(promised(3))
  expect node.timeout(7) == questions(is_patient: true)
  expect node.timeout(7) == questions(is_patient: false)
}

test "a store that restarts keeps the patience of its promise, and counts from zero again" {
  patience = each(1, 3)
  started = Participant.start(1, [promised(patience)])
  expect started.actions == questions(is_patient: true)

  var node = started.node
  for _ in 0..patience { expect node.timeout(7) == questions(is_patient: true) }
  expect node.timeout(7) == questions(is_patient: false)
}

test "a patient question only gets an answer from a store that knows the outcome" {
  question = Message { ..from(2, :ask), is_patient: true }
  var node = each(fresh(), preparing(), in_doubt())
  before = node.phase(7)
  expect node.receive(question) == []
  expect node.phase(7) == before

  node = committing()
  expect node.receive(question) == [to(2, :commit)]
}

test "a store refuses a negative patience" {
  var node = fresh()
  expect node.receive(prepare(-1)) fails :bad_patience
  expect Participant.start(1, [promised(-1)]) fails :bad_patience
}

test "a peer that voted yes says nothing until it has logged the outcome" {
  var node = promising()
  expect node.receive(from(2, :ask)) == []
  _ = node.written(record(:promised))
  expect node.receive(from(2, :ask)) == []
  _ = node.receive(from(3, :commit))
  expect node.receive(from(2, :ask)) == []
  _ = node.written(record(:committed))
  expect node.receive(from(2, :ask)) == [to(2, :commit)]
}

test "a store says it's done only once the outcome is carried out, and then repeats it" {
  var node = committing()
  expect node.receive(from(0, :commit)) == []
  expect node.timeout(7) == []
  expect node.applied(7) == [to(0, :done), :set_timer(7)]
  expect node.receive(from(0, :commit)) == [to(0, :done)]
  expect node.timeout(7) == [to(0, :done), :set_timer(7)]
  expect node.receive(from(2, :ask)) == [to(2, :commit)]
}

test "records are released only once the record that stands in for them is logged" {
  var node = committing()
  _ = node.applied(7)
  expect node.receive(from(0, :release, run: 6)) == []
  expect node.receive(from(0, :release)) == [write(:released, 7)]
  expect node.written(record(:released)) == [:release(7)]
  expect node.open_runs() == []
}

test "no late message brings a released run back, or gets a wrong answer" {
  var node = committing()
  _ = node.applied(7)
  _ = node.receive(from(0, :release))
  expect node.receive(from(0, each(MessageKind.prepare, :commit, :abort, :release))) == []
  expect node.receive(from(2, :ask)) == []
  expect node.timeout(7) == []
  expect node.phase(7) == :released
}

test "a run that isn't finished is never released" {
  var node = each(preparing(), promising(), in_doubt(), committing())
  expect node.receive(from(0, :release, run: each(7, 8))) == []
}

test "a promise that reaches the disk after its run was released is released too" {
  var node = promising()
  _ = node.receive(from(0, :abort))
  _ = node.written(record(:aborted))
  _ = node.applied(7)
  _ = node.receive(from(0, :release))

  // The `released` record isn't on disk yet, so nothing may be deleted.
  expect node.written(record(:promised)) == []
  _ = node.written(record(:released))
  expect node.written(record(:promised)) == [:release(7)]
}

test "a cancel is logged, and then everyone is told, whatever vote follows it" {
  var node = fresh()
  _ = node.receive(prepare(each(0, Int.max_value())))
  expect node.cancel(7) == [:write(aborted(:canceled))]
  expect node.vote(7, each(Vote.all)) == []
  expect node.receive(from(0, :prepare)) == [] and node.receive(from(2, :ask)) == []
  expect node.written(aborted(:canceled)) == announcement(:canceled)

  if each(false, true) { node = Participant.start(1, [aborted(:canceled)]).node }
  expect node.receive(from(0, :prepare)) == [no(:canceled)]
}

test "a cancel that overtakes a promise stops the yes, whichever is confirmed first" {
  var node = promising()
  expect node.cancel(7) == [:write(aborted(:canceled))]

  var actions = List<Action>()
  log = each([record(:promised), aborted(:canceled)], [aborted(:canceled), record(:promised)])
  for confirmed in log { actions += node.written(confirmed) }
  expect actions == announcement(:canceled)

  if each(false, true) { node = Participant.start(1, log).node }
  expect node.receive(from(0, :prepare)) == [no(:canceled)]
}

test "canceling a run that the store is abandoning does nothing, and leaves its reason" {
  var node = preparing()
  refusal = each(Refusal.all)
  _ = match refusal {
    :unstated => node.receive(from(2, :abort))
    :voted_no => node.vote(7, :no)
    :gave_up => node.timeout(7)
    :canceled => node.cancel(7)
  }

  expect node.cancel(7) == []
  _ = node.written(aborted(refusal))
  expect node.cancel(7) == []
  _ = node.applied(7)
  expect node.cancel(7) == []

  answer: List<Action> = if refusal is :unstated { [] } else { [no(refusal)] }
  expect node.receive(from(0, :prepare)) == answer
}

test "a store can't cancel once its promise is confirmed" {
  var node = each(in_doubt(), Participant.start(1, [record(:promised)]).node)
  expect node.cancel(7) fails :in_doubt
  expect node.receive(from(0, :commit)) == [write(:committed, 7)]
  expect node.cancel(7) fails :too_late
  _ = node.written(record(:committed))
  expect node.cancel(7) fails :too_late
  _ = node.applied(7)
  expect node.cancel(7) fails :too_late
}

test "a store can only cancel a run that it has open" {
  var node = Participant.start(1, [record(:released, run: 5)]).node
  expect node.cancel(each(0, Int.min_value())) fails :bad_run
  expect node.cancel(each(1, 5, 7, Int.max_value())) fails :not_open
  expect node.receive(from(0, :prepare)) == [:prepare(7), :set_timer(7)]
}

test "a yes can't be taken back" {
  var node = each(promising(), in_doubt())
  expect node.vote(7, :no) fails :not_asked
}

test "a store won't commit what it never promised, or abandon what it committed" {
  var node = each(fresh(), preparing(), promising())
  expect node.receive(from(0, :commit)) fails :contradiction

  node = in_doubt()
  _ = node.receive(from(0, :commit))
  expect node.receive(from(2, :abort)) fails :contradiction
}

test "reports that make no sense are refused" {
  var node = preparing()
  expect node.vote(8, :yes) fails :not_asked
  expect node.applied(7) fails :not_asked
  expect node.vote(0, :yes) fails :bad_run
  expect node.written(record(:promised)) fails :not_asked
  expect node.written(record(:begun)) fails :wrong_role
  expect node.receive(from(2, :prepare)) fails :wrong_role
  expect node.receive(from(each(-1, 1, 4), :abort)) fails :bad_address
  expect node.receive(blaming(from(2, :abort), each(0, 4), :canceled)) fails :bad_address
  expect Participant.start(each(-1, 0), []) fails :bad_address
  expect Participant.start(4, [record(:promised)]) fails :bad_address
}

test "a report that gives an open run other stores is refused" {
  var node = promising()
  expect node.receive(
    from(2, each(MessageKind.ask, :abort), store_count: each(2, 4))
  ) fails :contradiction
  expect node.written(record(:promised, store_count: 2)) fails :contradiction
}

test "a store that first hears of a run from a peer learns its stores from the question" {
  var node = fresh()
  gave_up = aborted(:gave_up, store_count: 2)
  expect node.receive(from(2, :ask, store_count: 2)) == [:write(gave_up)]
  expect node.written(gave_up)
    == [to_blaming(2, :abort, 1, :gave_up, store_count: 2), no(:gave_up, store_count: 2), :abort(7)]
}

test "a `released` record needn't be from a run with this store in it" {
  expect Participant.start(4, [record(:promised), record(:released)]).actions == [:release(7)]
}

test "a store that restarts with only a promise asks everyone" {
  StartedParticipant { node, actions } = Participant.start(1, [record(:promised)])
  expect actions == [to(2, :ask), to(3, :ask), to(0, :ask), :set_timer(7)]
  expect node.phase(7) == :in_doubt
}

test "a store that restarts with an outcome carries it out again" {
  (kind, action) = each((RecordKind.committed, Action.commit(7)), (:aborted, :abort(7)))
  log = each([record(:promised), record(kind)], [record(kind), record(:promised)])
  expect Participant.start(1, log).actions == [action]
}

test "a half-deleted run doesn't leave a store in doubt" {
  log = [record(:promised), record(:released), record(:released, run: 3)]
  StartedParticipant { node, actions } = Participant.start(1, log)
  expect actions == [:release(7)]
  expect node.phase(7) == :released
}

expect Participant.start(1, [record(:committed), record(:aborted)]) fails :contradiction
expect Participant.start(1, [record(:aborted), record(:committed)]) fails :contradiction
expect Participant.start(1, [record(:begun)]) fails :wrong_role
expect Participant.start(1, [record(:promised, store_count: 0)]) fails :no_stores

expect Participant.start(1, [
  record(:promised),
  record(:aborted, store_count: 2),
]) fails :contradiction
