// The node that gathers the stores' promises and makes the final decision.
import sorted { SortedMap }
import ./protocol {
  Action, Horizon, Message, MessageKind, Outcome, Problem, Record, Seat, check_run,
  coordinator_address, write, writes,
}

// How far a run has got at the coordinator.
pub type Stage =
  | unknown           // It hasn't begun.
  | starting          // Its `begun` record is being written, and no store has heard of it.
  | canceling         // The same, but it has timed out, so it's abandoned once that's written.
  | voting            // Some stores have yet to promise.
  | saving_commit     // All have promised, and the `committed` record is being written.
  | decided(Outcome)  // The outcome is final.
  | released          // It's over everywhere, or its number was skipped, and it has been forgotten.

data Progress {
  stage: Stage,
  // The stores that have yet to vote or, once the run is decided, to say that they're done.
  waiting_for: Set<Int> = Set(),
  // Whether the coordinator's own caller has recorded the outcome.
  is_applied: Bool = false,
}

fn Progress.is_over(self) -> Bool { @is_applied and @waiting_for.is_empty() }

pub type Coordinator {
  pub readonly seat: Seat,
  pub readonly horizon: Horizon,
  runs: SortedMap<Int, Progress>,
  last_run: Int,
}
  claim @seat.address == coordinator_address
  claim @runs.is_valid() and @horizon.closed <= @last_run
  claim every entry in @runs.entries() {
    @horizon.closed < entry.key <= @last_run and entry.value.stage is not (:unknown | :released)
  }
  claim every entry in @runs.entries() {
    not entry.value.is_applied or entry.value.stage is :decided(_)
  }
  // A run only waits for stores that exist, and the voting ends with the last vote.
  claim every entry in @runs.entries() {
    every store in entry.value.waiting_for { 1 <= store <= @seat.store_count }
  }
  claim every entry in @runs.entries() {
    entry.value.stage is not :voting or not entry.value.waiting_for.is_empty()
  }

// A coordinator, and the first things to do for it.
pub data StartedCoordinator { node: Coordinator, actions: List<Action> }

// Starts or restarts the coordinator of stores 1 to `store_count`. `log` has the records that are
// on its disk, in any order, and is empty the first time. Sync the log before you pass it, since a
// record that's read here counts as confirmed. A run without a `committed` record is abandoned.
export fn Coordinator.start(store_count: Int, log: [Record]) -> StartedCoordinator fails Problem {
  claim succeeds == (store_count >= 1 and every record in log { fits_coordinator_log(record) })
  claim if succeeds {
    result.node.seat == Seat { address: coordinator_address, store_count }
      and result.node.horizon.is_read_from(log)
  }

  claim if succeeds {
    every run: Int {
      run <= result.node.horizon.closed or result.node.is_restored(log, run)
    }
  }

  claim if succeeds { is_highest_run(result.node.highest_run(), log) }
  claim if succeeds {
    every action in result.actions { result.node.may_ask(action) }
  }

  claim if succeeds {
    every run: Int { result.node.pursues(run, result.actions) }
  }

  claim if succeeds and result.node.horizon.saved > 0 {
    result.actions.has(:release(result.node.horizon.saved))
  }

  seat = Seat.of(coordinator_address, store_count)
  horizon = Horizon.of(log)
  var node = Coordinator { seat, runs: SortedMap.new(), last_run: horizon.closed, horizon }
  for at, record in log {
    // Each run stands where the records that have been read so far leave it.
    invariant every run: Int { run <= horizon.closed or node.is_restored(log[..at], run) }

    node.replay(record)
  }

  actions = node.resume()
  StartedCoordinator { node, actions }
}

// Returns the runs that haven't been released, oldest first.
export fn Coordinator.open_runs(self) -> List<Int> {
  claim every run: Int {
    result.has(run) == (@stage(run) is not (:unknown | :released))
  }

  claim every at in 1..result.size { result[at - 1] < result[at] }

  @runs.keys()
}

// Returns how far a run has got.
export fn Coordinator.stage(self, run: Int) -> Stage {
  if 1 <= run <= @horizon.closed { :released } else { @runs.get(run)?.stage else :unknown }
}

// Returns the highest run number that has been used, or 0 if none has.
export fn Coordinator.highest_run(self) -> Int { @last_run }

// Begins a run, whose number has to be above `highest_run`.
export fn Coordinator.begin(edit self, run: Int) -> List<Action> fails Problem {
  claim if fails { identical(self, old self) }
  claim if succeeds {
    every action in result { @may_ask(action) }
  }

  claim if succeeds {
    every action in result { @has_cause_for(old self, action) }
  }

  claim @differs_only_in(old self, run) and @horizon == old @horizon
  claim succeeds == (run > (old self).highest_run())
  claim if succeeds { @highest_run() == run }
  claim if succeeds {
    (old self).stage(run) is :unknown and @stage(run) is :starting and @pursues(run, result)
  }

  check_run(run)
  if run <= @last_run { fail :run_too_low }

  // The number is logged before any store hears it. Otherwise it could be used again after a
  // crash, and a late vote for this run would count for that one.
  @last_run = run
  _ = @runs.put(run, Progress { stage: :starting })
  [write(:begun, run)]
}

// Reports that a `write` action's record is safely on disk.
export fn Coordinator.written(edit self, record: Record) -> List<Action> fails Problem {
  claim if fails { identical(self, old self) }
  claim @highest_run() == (old self).highest_run()
  claim if succeeds {
    every action in result { @may_ask(action) }
  }

  claim if succeeds {
    every action in result { @has_cause_for(old self, action) }
  }

  claim @differs_only_in(old self, record.run) and @horizon.follows_write(old @horizon, record)
  claim match (record.kind, (old self).stage(record.run)) {
    (:begun, :starting) => @has_just_reached(record.run, :voting)
    (:begun, :canceling) => @has_just_reached(record.run, :decided(:abort))
    (:committed, :saving_commit) => @has_just_reached(record.run, :decided(:commit))
    else => @keeps(old self, record.run)
  }

  claim succeeds == (old self).accepts_write(record)
  claim if succeeds { @follows_up(old self, record.run, result) }
  claim if succeeds and record.kind is :released {
    @horizon.saved >= record.run
      and result.has(:release(@horizon.saved))
      and @seat.tells_every_store(result, :release, @horizon.saved)
  }

  run = record.run
  check_run(run)
  match (record.kind, @stage(run)) {
    (:begun, :starting) => {
      @wait_for_stores(run, :voting)
      @seat.send_to_stores(:prepare, run) + [:set_timer(run)]
    }
    (:begun, :canceling) => @decide(run, :abort)
    (:committed, :saving_commit) => @decide(run, :commit)
    (:released, _) => [@horizon.save(run)] + @seat.send_to_stores(:release, @horizon.saved)
    (:promised | :aborted, _) => fail :wrong_role
    else => fail :not_asked
  }
}

// Reports that a message has arrived from a store.
export fn Coordinator.receive(edit self, message: Message) -> List<Action> fails Problem {
  claim if fails { identical(self, old self) }
  claim @highest_run() == (old self).highest_run()
  claim if succeeds {
    every action in result { @may_ask(action) }
  }

  claim if succeeds {
    every action in result { @has_cause_for(old self, action) }
  }

  claim @seat == old @seat and @horizon.follows_closing(old @horizon)
  claim every run: Int {
    @keeps(old self, run) or match (message.kind, (old self).stage(run)) {
      (:yes, :voting) => run == message.run and @has_counted_promise(old self, run, message.from)
      (:no, :voting) => run == message.run and @has_just_reached(run, :decided(:abort))
      (:done, _) => @has_counted_done(old self, run, message.run, message.from)
      else => false
    }
  }

  claim succeeds == (old self).accepts(message)
  claim if succeeds { @has_handled(old self, message, result) }
  claim if succeeds { @follows_up(old self, message.run, result) }
  claim if succeeds { @horizon.logs_closing(old @horizon, result) }

  @seat.check(message)
  run = message.run
  match (message.kind, @stage(run)) {
    (:prepare | :commit | :abort | :release, _) => fail :wrong_role
    (_, :unknown | :starting | :canceling) => fail :unknown_run
    // The store missed the release. It's only sent once it's logged, since after a crash the
    // coordinator would otherwise wait for answers that the stores could no longer give.
    (:done, :released) if run <= @horizon.saved => {
      [@seat.send(:release, @horizon.saved, message.from)]
    }
    (_, :released) => []
    (:yes, :voting) => @count_promise(run, message.from)
    (:yes, _) | (:no, :decided(:abort)) => []
    (:no, :voting) => @decide(run, :abort)
    (:no, :saving_commit | :decided(:commit)) | (:done, :saving_commit) => fail :contradiction
    (:ask, :decided(outcome)) => [@seat.send(outcome.message_kind(), run, message.from)]
    (:ask, _) => []
    (:done, :decided(_)) => @count_done(run, message.from)
    // The store's `no` is late or lost. It'll say `done` again when it's told to abort.
    (:done, :voting) => []
  }
}

// Reports that a `commit` or `abort` action has been carried out, and would survive a power cut.
export fn Coordinator.applied(edit self, run: Int) -> List<Action> fails Problem {
  claim if fails { identical(self, old self) }
  claim @highest_run() == (old self).highest_run()
  claim if succeeds {
    every action in result { @may_ask(action) }
  }

  claim if succeeds {
    every action in result { @has_cause_for(old self, action) }
  }

  claim @seat == old @seat and @horizon.follows_closing(old @horizon)
  claim every other: Int {
    @keeps(old self, other) or @has_counted_done(old self, other, run, coordinator_address)
  }

  claim succeeds
    == ((old self).stage(run) is :decided(_) and (old self).awaits(run, coordinator_address))
  claim if succeeds {
    @has_heard(old self, run, coordinator_address) and @has_closed_all_it_can()
  }

  claim if succeeds { @horizon.logs_closing(old @horizon, result) }

  check_run(run)
  edit progress = @runs.get(run) else fail :not_asked
  if progress.stage is not :decided(_) or progress.is_applied { fail :not_asked }

  progress.is_applied = true
  @close_old_runs()
}

// Reports that a run's timer has gone off. If some votes are still missing, the run is abandoned.
// If it's decided, the stores that haven't finished it are told again.
//
// To cancel a run, call this after `begin` and before the last vote is in. If that worked, the
// run's stage is `canceling` or `decided(abort)`.
export fn Coordinator.timeout(edit self, run: Int) -> List<Action> fails Problem {
  claim if fails { identical(self, old self) }
  claim @highest_run() == (old self).highest_run()
  claim if succeeds {
    every action in result { @may_ask(action) }
  }

  claim if succeeds {
    every action in result {
      action == :set_timer(run) or @has_cause_for(old self, action)
    }
  }

  claim @differs_only_in(old self, run) and @horizon == old @horizon

  // Time only changes a run whose votes aren't all in.
  claim match (old self).stage(run) {
    :starting => @stage(run) is :canceling
    :voting => @has_just_reached(run, :decided(:abort))
    else => identical(self, old self)
  }

  // The decision is repeated for as long as any store hasn't carried it out.
  claim succeeds == (run >= 1)
  claim if succeeds { @follows_up(old self, run, result) }
  claim if succeeds and @stage(run) is :decided(:commit) { @chases(run, :commit, result) }
  claim if succeeds and @stage(run) is :decided(:abort) { @chases(run, :abort, result) }

  check_run(run)
  match @stage(run) {
    // No store may hear of the run until its number is logged, so the abort has to wait for that.
    :starting => {
      _ = @runs.put(run, Progress { stage: :canceling })
      []
    }
    :voting => @decide(run, :abort)
    :decided(outcome) => @remind(run, outcome)
    // Once the `committed` record is on its way it may reach the disk, so it's too late to abort.
    :saving_commit => []
    :unknown | :canceling | :released => []
  }
}

fn Coordinator.replay(edit self, record: Record) fails Problem {
  if record.kind is :promised | :aborted { fail :wrong_role }
  run = record.run
  if run <= @horizon.closed { return }

  @last_run = max(@last_run, run)
  if record.kind is :committed {
    @wait_for_stores(run, :decided(:commit))
  } else if record.kind is :begun and @stage(run) is :unknown {
    @wait_for_stores(run, :decided(:abort))
  }
}

// Repeats the decision on each open run.
fn Coordinator.resume(self) -> List<Action> {
  proved require every run: Int {
    @stage(run) is not :decided(_) or @awaits(run, coordinator_address)
  }

  claim every action in result { @may_ask(action) }
  claim every run: Int { @stage(run) is not :decided(_) or @pursues(run, result) }
  claim @horizon.saved == 0 or result.has(:release(@horizon.saved))

  var actions = @horizon.resume()
  runs = @open_runs()
  for at, run in runs {
    invariant every earlier in runs[..at] {
      @stage(earlier) is not :decided(_) or @pursues(earlier, actions)
    }

    if @stage(run) is :decided(outcome) { actions.append(@announce(run, outcome)) }
  }

  actions
}

fn Coordinator.count_promise(edit self, run: Int, store: Int) -> List<Action> {
  proved require @stage(run) is :voting
  claim never panics

  edit progress = @runs.get(run) else panic("a run that's being voted on is open")
  progress.waiting_for.swap_remove(store)
  if not progress.waiting_for.is_empty() { return [] }

  progress.stage = :saving_commit
  [write(:committed, run)]
}

// An abort needs no record, since that's what a `begun` without a `committed` means.
fn Coordinator.decide(edit self, run: Int, outcome: Outcome) -> List<Action> {
  proved require @horizon.closed < run <= @last_run
  claim every action in result { @may_ask(action) }
  claim @pursues(run, result)

  @wait_for_stores(run, :decided(outcome))
  @announce(run, outcome)
}

fn Coordinator.announce(self, run: Int, outcome: Outcome) -> List<Action> {
  @seat.send_to_stores(outcome.message_kind(), run) + [outcome.apply(run), :set_timer(run)]
}

fn Coordinator.remind(self, run: Int, outcome: Outcome) -> List<Action> {
  proved require @stage(run) == :decided(outcome)
  claim never panics

  progress = @runs.get(run) else panic("a decided run is open")
  if progress.waiting_for.is_empty() { return [] }

  progress.waiting_for.map(store => @seat.send(outcome.message_kind(), run, store))
    + [:set_timer(run)]
}

fn Coordinator.count_done(edit self, run: Int, store: Int) -> List<Action> {
  proved require @stage(run) is :decided(_)
  claim never panics

  edit progress = @runs.get(run) else panic("a decided run is open")
  progress.waiting_for.swap_remove(store)
  @close_old_runs()
}

// Forgets the oldest runs, as far as they're over.
fn Coordinator.close_old_runs(edit self) -> List<Action> {
  claim terminates
  claim every action in result { @may_ask(action) }
  claim @seat == old @seat and @horizon.follows_closing(old @horizon)
  claim every run: Int {
    @keeps(old self, run)
      or @stage(run) is :released and ((old self).runs.get(run)?.is_over() else true)
  }

  claim @has_closed_all_it_can() and @horizon.logs_closing(old @horizon, result)

  was_closed = @horizon.closed
  while @runs.first() is some(oldest) and oldest.value.is_over() {
    decreases @runs.entries().size

    @horizon.closed = oldest.key
    _ = @runs.pop_first()
  }

  if @horizon.closed == was_closed { [] } else { [write(:released, @horizon.closed)] }
}

// Moves a run to a stage that needs an answer from every store.
fn Coordinator.wait_for_stores(edit self, run: Int, stage: Stage) {
  proved require @horizon.closed < run <= @last_run and stage is :voting | :decided(_)
  claim @differs_only_in(old self, run)
    and @horizon == old @horizon
    and @has_just_reached(run, stage)

  var waiting_for = Set<Int>()
  for store in 1..=@seat.store_count { waiting_for.add(store) }
  _ = @runs.put(run, Progress { stage, waiting_for })
}

// ---- The terms that the claims use ----

// Whether a run's stage still needs an answer from this node, where 0 is the coordinator's caller.
pub spec fn Coordinator.awaits(self, run: Int, address: Int) -> Bool {
  progress = @runs.get(run) else return false
  if address == coordinator_address {
    not progress.is_applied
  } else {
    progress.waiting_for.has(address)
  }
}

pub spec fn Coordinator.has_just_reached(self, run: Int, stage: Stage) -> Bool {
  @stage(run) == stage and every address in 0..=@seat.store_count { @awaits(run, address) }
}

// What the coordinator may ask of its caller, given where its runs stand.
pub spec fn Coordinator.may_ask(self, action: Action) -> Bool {
  match action {
    :write(Record { kind, run }) => match kind {
      :begun => @stage(run) is :starting
      :committed => @stage(run) is :saving_commit
      :released => 1 <= run <= @horizon.closed
      :promised | :aborted => false
    }
    :send(message) => @seat.may_send(message) and match message.kind {
      :prepare => @stage(message.run) is :voting
      :commit => @stage(message.run) is :decided(:commit)
      :abort => @stage(message.run) is :decided(:abort)
      :release => 1 <= message.run <= @horizon.saved
      :yes | :no | :ask | :done => false
    }
    :prepare(_) => false
    :commit(run) => @stage(run) is :decided(:commit) and @awaits(run, coordinator_address)
    :abort(run) => @stage(run) is :decided(:abort) and @awaits(run, coordinator_address)
    :release(run) => run <= @horizon.saved
    :set_timer(run) => @stage(run) is :voting | :decided(_)
  }
}

// Work is only asked for, and a timer only set, for a run that has just moved on. Otherwise the
// caller would do the work twice, or a stream of messages could keep the timer from going off.
pub spec fn Coordinator.has_cause_for(self, before: Coordinator, action: Action) -> Bool {
  match action {
    :write(Record { kind: :released, run }) => run > before.horizon.closed
    :write(Record { run, .. }) | :prepare(run) | :commit(run) | :abort(run) | :set_timer(run) =>
      @stage(run) != before.stage(run)
    :send(_) | :release(_) => true
  }
}

// The actions include what a run at this stage needs, to be sure of a later report about it.
pub spec fn Coordinator.pursues(self, run: Int, actions: [Action]) -> Bool {
  match @stage(run) {
    :unknown | :released => true
    :starting => writes(actions, :begun, run)
    :canceling => true  // Its `begun` record is already being written.
    :voting => @chases(run, :prepare, actions) and actions.has(:set_timer(run))
    :saving_commit => writes(actions, :committed, run)
    :decided(:commit) => @chases(run, :commit, actions) and actions.has(:commit(run))
    :decided(:abort) => @chases(run, :abort, actions) and actions.has(:abort(run))
  }
}

// Each store that has yet to answer is sent this message, and the timer is set in case it's lost.
pub spec fn Coordinator.chases(self, run: Int, kind: MessageKind, actions: [Action]) -> Bool {
  every store in 1..=@seat.store_count {
    not @awaits(run, store)
      or @seat.tells(actions, kind, run, store) and actions.has(:set_timer(run))
  }
}

// A run that has reached a new stage is pursued.
pub spec fn Coordinator.follows_up(self, before: Coordinator, run: Int, actions: [Action]) -> Bool {
  @stage(run) == before.stage(run) or @pursues(run, actions)
}

pub spec fn Coordinator.accepts_write(self, record: Record) -> Bool {
  match (record.kind, @stage(record.run)) {
    (:begun, :starting | :canceling) | (:committed, :saving_commit) | (:released, :released) => true
    else => false
  }
}

// A message is only refused if no store could have sent it, given how far its run has got.
pub spec fn Coordinator.accepts(self, message: Message) -> Bool {
  @seat.may_receive(message) and match (message.kind, @stage(message.run)) {
    (_, :unknown | :starting | :canceling) => false
    (:yes | :ask, _) => true
    (:no, stage) => stage is :voting | :decided(:abort) | :released
    (:done, stage) => stage is not :saving_commit
    (:prepare | :commit | :abort | :release, _) => false
  }
}

// What the coordinator has to do about a message that it accepts.
pub spec fn Coordinator.has_handled(
  self,
  before: Coordinator,
  message: Message,
  actions: [Action],
) -> Bool {
  Message { kind, run, from, .. } = message
  match (kind, before.stage(run)) {
    (:yes, :voting) => @has_heard(before, run, from)
    (:no, :voting) => @stage(run) is :decided(:abort)
    (:ask, :decided(:commit)) => @seat.tells(actions, :commit, run, from)
    (:ask, :decided(:abort)) => @seat.tells(actions, :abort, run, from)
    (:done, :decided(_)) => @has_heard(before, run, from) and @has_closed_all_it_can()
    (:done, :released) =>
      run > @horizon.saved or @seat.tells(actions, :release, @horizon.saved, from)
    else => true
  }
}

// The run no longer waits for this node, and hasn't gone back to waiting for any other.
pub spec fn Coordinator.has_heard(self, before: Coordinator, run: Int, address: Int) -> Bool {
  not @awaits(run, address)
    and every other: Int { not @awaits(run, other) or before.awaits(run, other) }
}

// The oldest open run is still waiting for somebody.
pub spec fn Coordinator.has_closed_all_it_can(self) -> Bool {
  oldest = @runs.first() else return true
  not oldest.value.is_applied or not oldest.value.waiting_for.is_empty()
}

// A run stands exactly where it did in `before`.
pub spec fn Coordinator.keeps(self, before: Coordinator, run: Int) -> Bool {
  @stage(run) == before.stage(run) and identical(@runs.get(run), before.runs.get(run))
}

// No run differs from `before`, except perhaps for this one.
pub spec fn Coordinator.differs_only_in(self, before: Coordinator, run: Int) -> Bool {
  @seat == before.seat
    and @horizon.closed == before.horizon.closed
    and every other: Int { other == run or @keeps(before, other) }
}

// A store's yes has been counted. The voting is only over if no other store's was missing.
pub spec fn Coordinator.has_counted_promise(
  self,
  before: Coordinator,
  run: Int,
  store: Int,
) -> Bool {
  @stage(run) is :voting | :saving_commit and every other in 1..=@seat.store_count {
    other == store
      or not before.awaits(run, other)
      or (@stage(run) is :voting and @awaits(run, other))
  }
}

// What may become of `run` when the node at `address` has carried out `finished_run`. It's only
// released if it was never begun, or it's decided and no other node had yet to carry it out.
pub spec fn Coordinator.has_counted_done(
  self,
  before: Coordinator,
  run: Int,
  finished_run: Int,
  address: Int,
) -> Bool {
  if before.stage(run) is :unknown { return @stage(run) is :released }

  before.stage(run) is :decided(_)
    and (@stage(run) is :released or run == finished_run and @stage(run) == before.stage(run))
    and every other in 0..=@seat.store_count {
      (run == finished_run and other == address)
        or not before.awaits(run, other)
        or @awaits(run, other)
    }
}

pub spec fn fits_coordinator_log(record: Record) -> Bool {
  record.run >= 1 and record.kind is not (:promised | :aborted)
}

// This is the highest number in the log, or 0 if the log is empty.
pub spec fn is_highest_run(run: Int, log: [Record]) -> Bool {
  (every record in log { record.run <= run })
    and (run == 0 or any record in log { record.run == run })
}

// The run has the outcome that the log gives it, and nobody is known to have carried that out.
pub spec fn Coordinator.is_restored(self, log: [Record], run: Int) -> Bool {
  if log.has(Record { kind: :committed, run }) {
    @has_just_reached(run, :decided(:commit))
  } else if log.has(Record { kind: :begun, run }) {
    @has_just_reached(run, :decided(:abort))
  } else {
    @stage(run) is :unknown
  }
}
