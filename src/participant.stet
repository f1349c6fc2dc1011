// The node that speaks for one store. It votes on each run, and carries out the decision.
import sorted { SortedMap }
import ./protocol {
  Action, Horizon, Message, MessageKind, Outcome, Problem, Record, Seat, check_run,
  coordinator_address, write, writes,
}

// How far a run has got at a store.
pub type Phase =
  | unknown  // The store hasn't heard of it.
  | preparing  // The caller has been asked for its vote.
  | refusing  // The store won't promise, and its `aborted` record is being written.
  | promising  // The caller voted yes, and the `promised` record is being written.
  | in_doubt  // The store has promised, and only another node can tell it the outcome.
  | saving(Outcome)  // It has been told the outcome, whose record is being written.
  | applying(Outcome)  // The outcome is logged, and the caller is carrying it out.
  | finished(Outcome)  // The outcome has been carried out.
  | released  // It's over everywhere, or its number was skipped, and it has been forgotten.

// Whether a store can finish a run.
pub type Vote = no | yes

pub type Participant {
  pub readonly seat: Seat,
  pub readonly horizon: Horizon,
  runs: SortedMap<Int, Phase>,
}
  claim @seat.address != coordinator_address
  claim @runs.is_valid()
  claim every entry in @runs.entries() { entry.key > @horizon.closed and is_open(entry.value) }

// A store's node, and the first things to do for it.
pub data StartedParticipant { node: Participant, actions: List<Action> }

// Starts or restarts the node for the store at `address`, which is from 1 to `store_count`. `log`
// has the records that are on its disk, in any order, and is empty the first time. Sync the log
// before you pass it, since a record that's read here counts as confirmed.
export fn Participant.start(address: Int, store_count: Int, log: [Record]) -> StartedParticipant
    fails Problem {
  claim if every record in log { fits_store_log(record, log) } {
    succeeds == (1 <= address <= store_count)
  }

  claim if succeeds {
    result.node.seat == Seat { address, store_count } and result.node.horizon.is_read_from(log)
  }

  claim if succeeds {
    every run: Int {
      run <= result.node.horizon.closed or result.node.phase(run) == logged_phase(log, run)
    }
  }

  claim if succeeds {
    every action in result.actions { result.node.may_ask(action) }
  }

  claim if succeeds {
    every run: Int { result.node.resumes(run, result.actions) }
  }

  claim if succeeds and result.node.horizon.saved > 0 {
    result.actions.has(:release(result.node.horizon.saved))
  }

  seat = Seat.of(address, store_count)
  if address == coordinator_address { fail :bad_address }

  horizon = Horizon.of(log)
  var node = Participant { seat, runs: SortedMap.new(), horizon }
  for at, record in log {
    invariant node.seat == seat and node.horizon == horizon
    invariant every run: Int {
      run <= horizon.closed or node.phase(run) == logged_phase(log[..at], run)
    }

    node.replay(record)
  }

  actions = node.resume()
  StartedParticipant { node, actions }
}

// Returns the runs that haven't been released, oldest first.
export fn Participant.open_runs(self) -> List<Int> {
  claim every run: Int { result.has(run) == is_open(@phase(run)) }
  claim every at in 1..result.size { result[at - 1] < result[at] }

  @runs.keys()
}

// Returns how far a run has got.
export fn Participant.phase(self, run: Int) -> Phase {
  if 1 <= run <= @horizon.closed { :released } else { @runs.get(run) else :unknown }
}

// Answers a `prepare` action. Vote yes only once the run's data is safely on disk, and nothing but
// an `abort` action could stop you from posting it. If the run was abandoned in the meantime, the
// vote is ignored.
export fn Participant.vote(edit self, run: Int, vote: Vote) -> List<Action> fails Problem {
  claim if fails { identical(self, old self) }
  claim if succeeds {
    every action in result { @may_ask(action) }
  }

  claim if succeeds {
    every action in result { @has_cause_for(old self, action) }
  }

  claim @differs_only_in(old self, run)
  claim @phase(run) == match (vote, (old self).phase(run)) {
    (:yes, :preparing) => Phase.promising
    (:no, :preparing) => :refusing
    (_, before) => before
  }

  claim succeeds == (old self).accepts_vote(run)
  claim if succeeds { @follows_up(old self, run, result) }

  check_run(run)
  match (vote, @phase(run)) {
    (:yes, :preparing) => @enter(run, :promising, [write(:promised, run)])
    (:no, :preparing) => @refuse(run)
    (_, :refusing | :saving(:abort) | :applying(:abort) | :finished(:abort) | :released) => []
    else => fail :not_asked
  }
}

// Reports that a `write` action's record is safely on disk.
export fn Participant.written(edit self, record: Record) -> List<Action> fails Problem {
  claim if fails { identical(self, old self) }
  claim if succeeds {
    every action in result { @may_ask(action) }
  }

  claim if succeeds {
    every action in result { @has_cause_for(old self, action) }
  }

  claim @seat == old @seat and @horizon.follows_write(old @horizon, record)
  claim every other: Int {
    other == record.run or @phase(other) == (old self).phase(other)
  }

  claim @phase(record.run) == match (record.kind, (old self).phase(record.run)) {
    (:promised, :promising) => Phase.in_doubt
    (:committed, :saving(:commit)) => :applying(:commit)
    (:aborted, :refusing | :saving(:abort)) => :applying(:abort)
    (_, before) => before
  }

  claim succeeds == (old self).accepts_write(record)
  claim if succeeds { @follows_up(old self, record.run, result) }
  claim if succeeds {
    match (record.kind, (old self).phase(record.run)) {
      (:promised, :promising) => @seat.tells(result, :yes, record.run, coordinator_address)
      (:aborted, :refusing) => @seat.tells(result, :no, record.run, coordinator_address)
        and @seat.tells_every_store(result, :abort, record.run)
      (:released, _) => @horizon.saved >= record.run and result.has(:release(@horizon.saved))
      // The release may have come too soon to delete this record.
      (:promised, :released) => record.run > @horizon.saved or result.has(:release(@horizon.saved))
      else => true
    }
  }

  run = record.run
  check_run(run)
  match (record.kind, @phase(run)) {
    (:begun, _) => fail :wrong_role
    (:promised, :promising) => {
      @enter(run, :in_doubt, [@tell_coordinator(:yes, run), :set_timer(run)])
    }
    // An abort overtook the write, so there's no vote to send.
    (:promised, :saving(:abort) | :applying(:abort) | :finished(:abort)) => []
    (:promised, :released) => if run <= @horizon.saved { [:release(@horizon.saved)] } else { [] }
    (:committed, :saving(:commit)) => @enter(run, :applying(:commit), [:commit(run)])
    (:aborted, :saving(:abort)) => @enter(run, :applying(:abort), [:abort(run)])
    (:aborted, :refusing) => @announce_refusal(run)
    (:released, _) => [@horizon.save(run)]
    else => fail :not_asked
  }
}

// Reports that a message has arrived from the coordinator or another store.
export fn Participant.receive(edit self, message: Message) -> List<Action> fails Problem {
  claim if fails { identical(self, old self) }
  claim if succeeds {
    every action in result { @may_ask(action) }
  }

  claim if succeeds {
    every action in result { @has_cause_for(old self, action) }
  }

  claim @seat == old @seat and @horizon.follows_closing(old @horizon)
  claim every run: Int { may_move((old self).phase(run), @phase(run), run, message) }
  claim succeeds == (old self).accepts(message)
  claim if succeeds { @has_handled(old self, message, result) }
  claim if succeeds { @follows_up(old self, message.run, result) }
  claim if succeeds { @horizon.logs_closing(old @horizon, result) }

  @seat.check(message)
  run = message.run
  match message.kind {
    :prepare if message.from == coordinator_address => @prepare(run)
    :commit => @learn(run, :commit)
    :abort => @learn(run, :abort)
    :ask if message.from != coordinator_address => @answer(run, message.from)
    :release if message.from == coordinator_address => @close_old_runs(run)
    :prepare | :yes | :no | :ask | :done | :release => fail :wrong_role
  }
}

// Reports that a `commit` or `abort` action has been carried out, and would survive a power cut.
export fn Participant.applied(edit self, run: Int) -> List<Action> fails Problem {
  claim if fails { identical(self, old self) }
  claim if succeeds {
    every action in result { @may_ask(action) }
  }

  claim if succeeds {
    every action in result { @has_cause_for(old self, action) }
  }

  claim @differs_only_in(old self, run)
  claim if (old self).phase(run) is :applying(outcome) {
    succeeds and @phase(run) == :finished(outcome)
  } else {
    fails
  }

  claim if succeeds { @pursues(run, result) }

  check_run(run)
  :applying(outcome) = @phase(run) else fail :not_asked
  @enter(run, :finished(outcome), [@tell_coordinator(:done, run), :set_timer(run)])
}

// Reports that a run's timer has gone off. A store that hasn't voted gives up, and one that's in
// doubt asks every other node for the outcome.
export fn Participant.timeout(edit self, run: Int) -> List<Action> fails Problem {
  claim if fails { identical(self, old self) }
  claim if succeeds {
    every action in result { @may_ask(action) }
  }

  claim if succeeds {
    every action in result {
      action == :set_timer(run) or @has_cause_for(old self, action)
    }
  }

  claim @differs_only_in(old self, run)

  // Time only changes a run that the store hasn't voted on.
  claim if (old self).phase(run) is :preparing {
    @phase(run) is :refusing
  } else {
    identical(self, old self)
  }

  // A store goes on asking for the outcome until it hears it, and then for the release.
  claim succeeds == (run >= 1)
  claim if succeeds {
    match (old self).phase(run) {
      :preparing | :finished(_) => @pursues(run, result)
      :in_doubt => @resumes(run, result)
      else => true
    }
  }

  check_run(run)
  match @phase(run) {
    :preparing => @refuse(run)
    :in_doubt => @ask_everyone(run)
    :finished(_) => [@tell_coordinator(:done, run), :set_timer(run)]
    :unknown | :refusing | :promising | :saving(_) | :applying(_) | :released => []
  }
}

fn Participant.replay(edit self, record: Record) fails Problem {
  if record.kind is :begun { fail :wrong_role }
  if record.run <= @horizon.closed { return }

  phase: Phase = match (record.kind, @phase(record.run)) {
    (:committed, :applying(:abort)) | (:aborted, :applying(:commit)) => fail :contradiction
    (:committed, _) => :applying(:commit)
    (:aborted, _) => :applying(:abort)
    (:promised, :unknown) => :in_doubt
    else => return
  }

  _ = @runs.put(record.run, phase)
}

// Picks each open run up from where the log left it.
fn Participant.resume(self) -> List<Action> {
  claim every action in result { @may_ask(action) }
  claim every run: Int {
    @phase(run) is not (:applying(_) | :in_doubt) or @resumes(run, result)
  }

  claim @horizon.saved == 0 or result.has(:release(@horizon.saved))

  var actions = @horizon.resume()
  runs = @open_runs()
  for at, run in runs {
    invariant every earlier in runs[..at] {
      @phase(earlier) is not (:applying(_) | :in_doubt) or @resumes(earlier, actions)
    }

    if @phase(run) is :applying(outcome) { actions.push(outcome.apply(run)) }
    if @phase(run) is :in_doubt { actions.append(@ask_everyone(run)) }
  }

  actions
}

fn Participant.prepare(edit self, run: Int) -> List<Action> {
  proved require run >= 1

  if @phase(run) is not :unknown { return [] }
  @enter(run, :preparing, [:prepare(run), :set_timer(run)])
}

// Nobody is told of a refusal until it's logged. Otherwise a crash could erase it, and a repeated
// `prepare` could then get a yes.
fn Participant.refuse(edit self, run: Int) -> List<Action> {
  proved require run > @horizon.closed

  @enter(run, :refusing, [write(:aborted, run)])
}

// A refusal settles the run, so the other stores hear of it too, in case the coordinator is down.
fn Participant.announce_refusal(edit self, run: Int) -> List<Action> {
  proved require run > @horizon.closed

  actions = @seat.send_to_stores(:abort, run) + [@tell_coordinator(:no, run), :abort(run)]
  @enter(run, :applying(:abort), actions)
}

fn Participant.learn(edit self, run: Int, outcome: Outcome) -> List<Action> fails Problem {
  proved require run >= 1

  match (outcome, @phase(run)) {
    (:commit, :in_doubt) => @enter(run, :saving(:commit), [write(:committed, run)])
    (:abort, :unknown | :preparing | :promising | :in_doubt) => {
      @enter(run, :saving(:abort), [write(:aborted, run)])
    }
    (:abort, :refusing) | (_, :released) => []
    (_, :saving(known) | :applying(known)) if known == outcome => []
    (_, :finished(known)) if known == outcome => [@tell_coordinator(:done, run)]
    else => fail :contradiction
  }
}

fn Participant.ask_everyone(self, run: Int) -> List<Action> {
  @seat.send_to_stores(:ask, run) + [@tell_coordinator(:ask, run), :set_timer(run)]
}

// Answers a store that's in doubt. If this one hasn't voted, it can end the doubt by refusing.
fn Participant.answer(edit self, run: Int, asker: Int) -> List<Action> {
  proved require run >= 1

  match @phase(run) {
    :unknown | :preparing => @refuse(run)
    :applying(outcome) | :finished(outcome) => [@seat.send(outcome.message_kind(), run, asker)]
    :refusing | :promising | :in_doubt | :saving(_) => []
    // Every store has finished a released run, so the question is an old one.
    :released => []
  }
}

// Forgets the oldest runs, up to `through`. It stops at one that the caller is still applying,
// which will ask to be released by saying `done`.
fn Participant.close_old_runs(edit self, through: Int) -> List<Action> {
  claim terminates

  was_closed = @horizon.closed
  while @runs.first() is some(oldest) and oldest.key <= through and oldest.value is :finished(_) {
    decreases @runs.entries().size

    @horizon.closed = oldest.key
    _ = @runs.pop_first()
  }

  if @horizon.closed == was_closed { [] } else { [write(:released, @horizon.closed)] }
}

// Moves a run to its next phase, and passes on the actions that go with that.
fn Participant.enter(
  edit self,
  run: Int,
  phase: Phase,
  take actions: List<Action>,
) -> List<Action> {
  proved require run > @horizon.closed and is_open(phase)
  claim @differs_only_in(old self, run) and @phase(run) == phase and result == old actions

  _ = @runs.put(run, phase)
  actions
}

fn Participant.tell_coordinator(self, kind: MessageKind, run: Int) -> Action {
  @seat.send(kind, run, coordinator_address)
}

// ---- The terms that the claims use ----

spec fn is_open(phase: Phase) -> Bool { phase is not (:unknown | :released) }

// What a store may ask of its caller, given where its runs stand.
pub spec fn Participant.may_ask(self, action: Action) -> Bool {
  match action {
    :write(Record { kind, run }) => match kind {
      :promised => @phase(run) is :promising
      :committed => @phase(run) is :saving(:commit)
      :aborted => @phase(run) is :refusing | :saving(:abort)
      :released => 1 <= run <= @horizon.closed
      :begun => false
    }
    :send(message) => @seat.may_send(message) and suits_a_store(message) and match message.kind {
      :yes | :ask => @phase(message.run) is :in_doubt
      :commit => @phase(message.run) is :applying(:commit) | :finished(:commit)
      :no | :abort => @phase(message.run) is :applying(:abort) | :finished(:abort)
      :done => @phase(message.run) is :finished(_)
      :prepare | :release => false
    }
    :prepare(run) => @phase(run) is :preparing
    :commit(run) => @phase(run) is :applying(:commit)
    :abort(run) => @phase(run) is :applying(:abort)
    :release(run) => run <= @horizon.saved
    :set_timer(run) => @phase(run) is :preparing | :in_doubt | :finished(_)
  }
}

// A store may send this kind of message to that kind of node.
pub spec fn suits_a_store(message: Message) -> Bool {
  match message.kind {
    :yes | :no | :done => message.to == coordinator_address
    :commit | :abort => message.to != coordinator_address
    :ask => true
    :prepare | :release => false
  }
}

// The record is one that a store could have written, and the log doesn't contradict it.
pub spec fn fits_store_log(record: Record, log: [Record]) -> Bool {
  record.run >= 1 and match record.kind {
    :begun => false
    :committed => not log.has(Record { kind: :aborted, run: record.run })
    :promised | :aborted | :released => true
  }
}

// Work is only asked for, and a timer only set, for a run that has just moved on. Otherwise the
// caller would do the work twice, or a stream of messages could keep the timer from going off.
pub spec fn Participant.has_cause_for(self, before: Participant, action: Action) -> Bool {
  match action {
    :write(Record { kind: :released, run }) => run > before.horizon.closed
    :write(Record { run, .. }) | :prepare(run) | :commit(run) | :abort(run) | :set_timer(run) =>
      @phase(run) != before.phase(run)
    :send(_) | :release(_) => true
  }
}

// The actions include what a run in this phase needs, to be sure of a later report about it.
pub spec fn Participant.pursues(self, run: Int, actions: [Action]) -> Bool {
  has_timer = actions.has(:set_timer(run))
  match @phase(run) {
    :unknown | :released => true
    :preparing => actions.has(:prepare(run)) and has_timer
    :promising => writes(actions, :promised, run)
    :in_doubt => has_timer
    :saving(:commit) => writes(actions, :committed, run)
    :saving(:abort) | :refusing => writes(actions, :aborted, run)
    :applying(:commit) => actions.has(:commit(run))
    :applying(:abort) => actions.has(:abort(run))
    :finished(_) => @seat.tells(actions, :done, run, coordinator_address) and has_timer
  }
}

// A run that has entered a new phase is pursued.
pub spec fn Participant.follows_up(self, before: Participant, run: Int, actions: [Action]) -> Bool {
  @phase(run) == before.phase(run) or @pursues(run, actions)
}

// The run is pursued, and if it's in doubt, every other node is asked for its outcome.
pub spec fn Participant.resumes(self, run: Int, actions: [Action]) -> Bool {
  @pursues(run, actions)
    and (@phase(run) is not :in_doubt
      or @seat.tells(actions, :ask, run, coordinator_address)
        and @seat.tells_every_store(actions, :ask, run))
}

// A vote that was asked for is accepted, even if the run has been abandoned since.
pub spec fn Participant.accepts_vote(self, run: Int) -> Bool {
  match @phase(run) {
    :preparing | :refusing | :released => true
    :saving(outcome) | :applying(outcome) | :finished(outcome) => outcome is :abort
    :unknown | :promising | :in_doubt => false
  }
}

pub spec fn Participant.accepts_write(self, record: Record) -> Bool {
  match (record.kind, @phase(record.run)) {
    (:promised, :promising | :saving(:abort) | :applying(:abort) | :finished(:abort) | :released)
      | (:committed, :saving(:commit))
      | (:aborted, :refusing | :saving(:abort))
      | (:released, :released) => true
    else => false
  }
}

// A message is only refused if its sender had no business sending it, or if it contradicts the run.
pub spec fn Participant.accepts(self, message: Message) -> Bool {
  phase = @phase(message.run)
  @seat.may_receive(message) and match message.kind {
    :prepare | :release => message.from == coordinator_address
    :ask => message.from != coordinator_address
    :commit =>
      phase is (:in_doubt | :saving(:commit) | :applying(:commit) | :finished(:commit) | :released)
    :abort => phase is not (:saving(:commit) | :applying(:commit) | :finished(:commit))
    :yes | :no | :done => false
  }
}

// What a store has to do about a message that it accepts.
pub spec fn Participant.has_handled(
  self,
  before: Participant,
  message: Message,
  actions: [Action],
) -> Bool {
  Message { kind, run, from, .. } = message
  match (kind, before.phase(run)) {
    (:prepare, :unknown) => @phase(run) is :preparing
    (:commit, :in_doubt) => @phase(run) is :saving(:commit)
    (:abort, :unknown | :preparing | :promising | :in_doubt) => @phase(run) is :saving(:abort)
    (:commit | :abort, :finished(_)) => @seat.tells(actions, :done, run, coordinator_address)
    (:ask, :unknown | :preparing) => @phase(run) is :refusing
    (:ask, :applying(:commit) | :finished(:commit)) => @seat.tells(actions, :commit, run, from)
    (:ask, :applying(:abort) | :finished(:abort)) => @seat.tells(actions, :abort, run, from)
    (:release, _) => @has_closed_through(run)
    else => true
  }
}

// The oldest open run is either unfinished, or later than this one.
pub spec fn Participant.has_closed_through(self, through: Int) -> Bool {
  oldest = @runs.first() else return true
  oldest.key > through or oldest.value is not :finished(_)
}

// Nothing differs from `before`, except perhaps for this run's phase.
pub spec fn Participant.differs_only_in(self, before: Participant, run: Int) -> Bool {
  @seat == before.seat
    and @horizon == before.horizon
    and every other: Int { other == run or @phase(other) == before.phase(other) }
}

pub spec fn logged_phase(log: [Record], run: Int) -> Phase {
  if log.has(Record { kind: :committed, run }) { return :applying(:commit) }
  if log.has(Record { kind: :aborted, run }) { return :applying(:abort) }
  if log.has(Record { kind: :promised, run }) { :in_doubt } else { :unknown }
}

// What a message may do to a run's phase.
pub spec fn may_move(before: Phase, after: Phase, run: Int, message: Message) -> Bool {
  after == before or match (message.kind, before, after) {
    (:prepare, :unknown, :preparing)
      | (:ask, :unknown | :preparing, :refusing)
      | (:commit, :in_doubt, :saving(:commit))
      | (:abort, :unknown | :preparing | :promising | :in_doubt, :saving(:abort)) =>
        run == message.run
    (:release, :unknown | :finished(_), :released) => run <= message.run
    else => false
  }
}
