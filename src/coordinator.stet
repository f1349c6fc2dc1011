// The node that gathers the stores' promises and makes the final decision.
import sorted { SortedMap }
import ./protocol {
  Action, Horizon, Message, MessageKind, Outcome, Patience, Problem, Record, Refusal, Seat,
  agrees_with_log, check_run, coordinator_address, has_record, is_addressed_to, is_sent_by, nobody,
  tells_every_store, writes,
}

// How far a run has got at the coordinator.
pub type Stage =
  | unknown           // It hasn't begun.
  | starting          // Its `begun` record is being written, and no store has heard of it.
  | canceling         // The same, but it's canceled or timed out, and is abandoned after the write.
  | voting            // Some stores have yet to promise.
  | saving_commit     // All have promised, and the `committed` record is being written.
  | decided(Outcome)  // The outcome is final.
  | released          // It's over everywhere, or its number was skipped, and it has been forgotten.

// Why a run was abandoned.
pub type Cause =
  | refused(Int)          // This store's program voted no.
  | given_up(Int)         // This store stopped waiting before it had voted.
  | timed_out(List<Int>)  // These stores were asked, and their votes were missing. Lowest first.
  | restart               // The coordinator found the run in its log, with no `committed` record.
  | said_no(Int)          // This store's library is from before patience, and doesn't say why.
  | canceled(Int)         // It was canceled at the node with this address.

fn cause_of_no(refusal: Refusal, store: Int) -> Cause {
  match refusal {
    :voted_no => :refused(store)
    :gave_up => :given_up(store)
    :canceled => :canceled(store)
    :unstated => :said_no(store)
  }
}

data Progress {
  // This gives the run's stores, which never change.
  seat: Seat,
  stage: Stage,
  // The stores that have yet to vote or, once the run is decided, to say that they're done.
  waiting_for: Set<Int> = Set(),
  // Whether the coordinator's own caller has recorded the outcome.
  is_applied: Bool = false,
  // This only matters until the votes are in.
  patience: Patience = Patience {},
  // A run that's `canceling` already has the cause that it will be abandoned for.
  cause: Cause? = none,
}

fn Progress.is_over(self) -> Bool { @is_applied and @waiting_for.is_empty() }

pub type Coordinator {
  // The number of stores for the runs that it begins. An open run may have another.
  pub readonly store_count: Int,
  pub readonly horizon: Horizon,
  runs: SortedMap<Int, Progress>,
  last_run: Int,
}
  claim @store_count >= 1
  claim every entry in @runs.entries() { entry.value.seat.address == coordinator_address }
  claim @runs.is_valid() and @horizon.closed <= @last_run
  claim every entry in @runs.entries() {
    @horizon.closed < entry.key <= @last_run and entry.value.stage is not (:unknown | :released)
  }
  claim every entry in @runs.entries() {
    not entry.value.is_applied or entry.value.stage is :decided(_)
  }
  // A run only waits for its own stores, and the voting ends with the last vote.
  claim every entry in @runs.entries() {
    every store in entry.value.waiting_for { 1 <= store <= entry.value.seat.store_count }
  }
  claim every entry in @runs.entries() {
    entry.value.stage is not :voting or not entry.value.waiting_for.is_empty()
  }
  claim every entry in @runs.entries() {
    entry.value.stage is :voting | :decided(_) or entry.value.waiting_for.is_empty()
  }
  claim every entry in @runs.entries() {
    (entry.value.cause is not none) == (entry.value.stage is :canceling | :decided(:abort))
  }

// A coordinator, and the first things to do for it.
pub data StartedCoordinator { node: Coordinator, actions: List<Action> }

// Starts or restarts the coordinator. The runs that it begins from now on have stores 1 to
// `store_count`, and those in the log keep the stores that they had. `log` has the records that are
// on its disk, in any order, and is empty the first time. Sync the log before you pass it, since a
// record that's read here counts as confirmed. A run without a `committed` record is abandoned.
export fn Coordinator.start(store_count: Int, log: [Record]) -> StartedCoordinator fails Problem {
  spec is_valid = store_count >= 1 and every record in log { fits_coordinator_log(record) }

  claim if succeeds { is_valid }
  claim if is_valid and every record in log { agrees_with_log(record, log) } { succeeds }
  claim if succeeds {
    result.node.store_count == store_count and result.node.horizon.is_read_from(log)
  }

  claim if succeeds {
    every record in log { result.node.has_stores_of(record) }
  }

  claim if succeeds {
    every run: Int {
      run <= result.node.horizon.closed or result.node.is_restored(log, run)
    }
  }

  claim if succeeds { is_highest_run(result.node.highest_run(), log) }
  claim if succeeds {
    every action in result.actions { result.node.may_ask(action) and may_repeat(action) }
  }

  claim if succeeds {
    every run: Int { result.node.pursues(run, result.actions) }
  }

  claim if succeeds and result.node.horizon.saved > 0 {
    result.actions.has(:release(result.node.horizon.saved))
  }

  if store_count < 1 { fail :no_stores }
  horizon = Horizon.of(log)
  var node = Coordinator { store_count, runs: SortedMap.new(), last_run: horizon.closed, horizon }
  for at, record in log {
    // Each run stands where the records that have been read so far leave it.
    invariant every run: Int { run <= horizon.closed or node.is_restored(log[..at], run) }

    node.replay(record)
  }

  actions = node.resume()
  StartedCoordinator { node, actions }
}

// Returns the runs that haven't been released, oldest first.
export fn Coordinator.open_runs(self) -> List<Int> {
  claim every run: Int {
    result.has(run) == (@stage(run) is not (:unknown | :released))
  }

  claim every at in 1..result.size { result[at - 1] < result[at] }

  @runs.keys()
}

// Returns how far a run has got.
export fn Coordinator.stage(self, run: Int) -> Stage {
  if 1 <= run <= @horizon.closed { :released } else { @runs.get(run)?.stage else :unknown }
}

// Returns the stores that a run is waiting for, lowest first. During the voting, they're those
// whose vote is missing, and once it's decided, those that haven't said `done`. At any other stage
// there are none.
export fn Coordinator.waiting_for(self, run: Int) -> List<Int> {
  claim every store: Int { result.has(store) == (store >= 1 and @awaits(run, store)) }
  claim @stage(run) is :voting | :decided(_) or result.is_empty()
  claim every at in 1..result.size { result[at - 1] < result[at] }

  progress = @runs.get(run) else return []
  progress.waiting_for.keys().sorted()
}

// Returns why a run was abandoned, from the decision until its release. Any other run has no cause.
// It's the first that the coordinator learned of, but after a restart it's always `restart`.
export fn Coordinator.cause(self, run: Int) -> Cause? {
  claim (result is not none) == (@stage(run) is :decided(:abort))
  claim result is none or result == @cause_in(run)

  progress = try @runs.get(run)
  if progress.stage is :canceling { none } else { progress.cause }
}

// Returns the highest run number that has been used, or 0 if none has.
export fn Coordinator.highest_run(self) -> Int { @last_run }

// Begins a run, whose number has to be above `highest_run`. Its stores are 1 to the number that
// `start` was given, and its patience is 0.
export fn Coordinator.begin(edit self, run: Int) -> List<Action> fails Problem {
  claim if fails { identical(self, old self) }
  claim if succeeds {
    every action in result { @may_ask(action) }
  }

  claim if succeeds {
    every action in result { @has_moved_on_for(old self, action) }
  }

  claim @differs_only_in(old self, run) and @horizon == old @horizon
  claim succeeds == (run > (old self).highest_run())
  claim if succeeds { @highest_run() == run and @stores_in(run) == @store_count }
  claim if succeeds {
    (old self).stage(run) is :unknown and @stage(run) is :starting and @pursues(run, result)
  }

  claim if succeeds { @patience_in(run).is_fresh(0) }

  @begin_with_patience(run, 0)
}

// Begins a run as `begin` does, with a patience of 0 or more. That's how many timeouts each node
// waits through before one of them can abandon the run.
export fn Coordinator.begin_with_patience(edit self, run: Int, patience: Int) -> List<Action>
    fails Problem {
  claim if fails { identical(self, old self) }
  claim if succeeds {
    every action in result { @may_ask(action) }
  }

  claim if succeeds {
    every action in result { @has_moved_on_for(old self, action) }
  }

  claim @differs_only_in(old self, run) and @horizon == old @horizon
  claim succeeds == (run > (old self).highest_run() and patience >= 0)
  claim if succeeds { @highest_run() == run and @stores_in(run) == @store_count }
  claim if succeeds {
    (old self).stage(run) is :unknown and @stage(run) is :starting and @pursues(run, result)
  }

  claim if succeeds { @patience_in(run).is_fresh(patience) }

  check_run(run)
  if run <= @last_run { fail :run_too_low }

  seat = Seat { address: coordinator_address, store_count: @store_count }
  progress = Progress { seat, stage: :starting, patience: Patience.of(patience) }

  // The number is logged before any store hears it. Otherwise it could be used again after a
  // crash, and a late vote for this run would count for that one.
  @last_run = run
  _ = @runs.put(run, progress)
  [seat.write(:begun, run)]
}

// Cancels a run, whatever its patience. If this succeeds, the run is never posted. One that's
// already being abandoned keeps its cause. It's too late once every store's yes has arrived.
export fn Coordinator.cancel(edit self, run: Int) -> List<Action> fails Problem {
  claim if fails { identical(self, old self) }
  claim @highest_run() == (old self).highest_run() and @keeps_stores(old self)
  claim if succeeds {
    every action in result { @may_ask(action) }
  }

  claim if succeeds {
    every action in result { @has_moved_on_for(old self, action) }
  }

  claim @differs_only_in(old self, run) and @horizon == old @horizon
  claim match (old self).stage(run) {
    :starting => succeeds and result.is_empty() and @stage(run) is :canceling
    :voting => succeeds and @has_just_reached(run, :decided(:abort))
    :canceling | :decided(:abort) => succeeds and result.is_empty() and identical(self, old self)
    :saving_commit | :decided(:commit) | :unknown | :released => fails
  }

  claim if (old self).stage(run) is :starting | :voting { @cause_in(run) is some(:canceled(0)) }
  claim if succeeds { @follows_up(old self, run, result) }
  claim if succeeds {
    every action in result {
      action is not :send(sent) or sent.run == run and sent.kind is :abort
    }
  }

  check_run(run)
  match @stage(run) {
    :starting | :voting => @abandon(run, :canceled(coordinator_address))
    :canceling | :decided(:abort) => []
    // A `committed` record that's on its way may reach the disk, and a restart would then post it.
    :saving_commit | :decided(:commit) => fail :too_late
    :unknown | :released => fail :not_open
  }
}

// Reports that a `write` action's record is safely on disk.
export fn Coordinator.written(edit self, record: Record) -> List<Action> fails Problem {
  claim if fails { identical(self, old self) }
  claim @highest_run() == (old self).highest_run() and @keeps_stores(old self)
  claim if succeeds {
    every action in result { @may_ask(action) }
  }

  claim if succeeds {
    every action in result { @has_moved_on_for(old self, action) }
  }

  claim @differs_only_in(old self, record.run) and @horizon.follows_write(old @horizon, record)
  claim if succeeds {
    match (record.kind, (old self).stage(record.run)) {
      (:begun, :starting) => @has_just_reached(record.run, :voting)
      (:begun, :canceling) => @has_just_reached(record.run, :decided(:abort))
      (:committed, :saving_commit) => @has_just_reached(record.run, :decided(:commit))
      else => @keeps(old self, record.run)
    }
  }

  claim @keeps_patience(old self) and @keeps_causes(old self)
  claim succeeds == (old self).accepts_write(record)
  claim if succeeds { @follows_up(old self, record.run, result) }
  claim if succeeds and record.kind is :released {
    @horizon.saved >= record.run
      and result.has(:release(@horizon.saved))
      and tells_every_store(result, Message {
        kind: :release,
        run: @horizon.saved,
        from: coordinator_address,
        to: coordinator_address,
        store_count: record.store_count,
      })
  }

  claim if succeeds {
    every action in result { action is not :send(sent) or sent.to <= record.store_count }
  }

  run = record.run
  check_run(run)
  seat = Seat.of(coordinator_address, record.store_count)
  match (record.kind, @checked_stage(seat, run)) {
    (:begun, :starting) => @start_voting(run)
    (:begun, :canceling) => @decide(seat, run, :abort, @progress(run).cause)
    (:committed, :saving_commit) => @decide(seat, run, :commit, none)
    (:released, _) => [@horizon.save(run)] + seat.message(:release, @horizon.saved).send_to_stores()
    (:promised | :aborted, _) => fail :wrong_role
    else => fail :not_asked
  }
}

// Reports that a message has arrived from a store. To write off a store that's lost for good, the
// caller says `done` in its name, by README.md's steps.
export fn Coordinator.receive(edit self, message: Message) -> List<Action> fails Problem {
  claim if fails { identical(self, old self) }
  claim @highest_run() == (old self).highest_run() and @keeps_stores(old self)
  claim if succeeds {
    every action in result { @may_ask(action) }
  }

  claim if succeeds {
    every action in result { @has_moved_on_for(old self, action) }
  }

  claim @horizon.follows_closing(old @horizon)
  claim every run: Int {
    @keeps(old self, run) or match (message.kind, (old self).stage(run)) {
      (:yes, :voting) => run == message.run and @has_counted_promise(old self, run, message.from)
      (:no, :voting) => run == message.run
        and @has_just_reached(run, :decided(:abort))
        and @blames(run, message.from, message.refusal)
      (:done, :voting) => run == message.run
        and message.blame() != nobody
        and @has_just_reached(run, :decided(:abort))
        and @blames(run, message.blamed_store, message.blamed_for)
      (:done, _) => @has_counted_done(old self, run, message.run, message.from)
      else => false
    }
  }

  claim @keeps_patience(old self) and @keeps_causes(old self)
  claim succeeds == (old self).accepts(message)
  claim if succeeds { @has_handled(old self, message, result) }
  claim if succeeds { @follows_up(old self, message.run, result) }
  claim if succeeds { @horizon.logs_closing(old @horizon, result) }
  claim if succeeds {
    every action in result {
      action is not :send(sent) or sent.kind is not :release or sent.to == message.from
    }
  }

  seat = Seat.of_message(coordinator_address, message)
  run = message.run
  match (message.kind, @checked_stage(seat, run)) {
    (:prepare | :commit | :abort | :release, _) => fail :wrong_role
    (_, :unknown | :starting | :canceling) => fail :unknown_run
    // The store missed the release. It's only sent once it's logged, since after a crash the
    // coordinator would otherwise wait for answers that the stores could no longer give.
    (:done, :released) if run <= @horizon.saved => {
      [seat.message(:release, @horizon.saved).send_to(message.from)]
    }
    (_, :released) => []
    (:yes, :voting) => @count_promise(run, message.from)
    (:yes, _) | (:no, :decided(:abort)) => []
    (:no, :voting) => @decide(seat, run, :abort, cause_of_no(message.refusal, message.from))
    (:no, :saving_commit | :decided(:commit)) | (:done, :saving_commit) => fail :contradiction
    (:ask, :decided(outcome)) => [seat.message(outcome.message_kind(), run).send_to(message.from)]
    (:ask, _) => []
    (:done, :decided(_)) => @count_done(run, message.from)
    // A `no` is late or lost. This store will say `done` again when it's told to abort.
    (:done, :voting) if message.blame() != nobody => {
      @decide(seat, run, :abort, cause_of_no(message.blamed_for, message.blamed_store))
    }
    // This one doesn't know who refused, and another may yet say.
    (:done, :voting) => []
  }
}

// Reports that a `commit` or `abort` action has been carried out, and would survive a power cut.
export fn Coordinator.applied(edit self, run: Int) -> List<Action> fails Problem {
  claim if fails { identical(self, old self) }
  claim @highest_run() == (old self).highest_run() and @keeps_stores(old self)
  claim if succeeds {
    every action in result { @may_ask(action) }
  }

  claim if succeeds {
    every action in result { @has_moved_on_for(old self, action) }
  }

  claim @horizon.follows_closing(old @horizon)
  claim every other: Int {
    @keeps(old self, other) or @has_counted_done(old self, other, run, coordinator_address)
  }

  claim @keeps_causes(old self)
  claim if succeeds {
    every action in result { action is :write(_) }
  }

  claim succeeds
    == ((old self).stage(run) is :decided(_) and (old self).awaits(run, coordinator_address))
  claim if succeeds {
    @has_heard(old self, run, coordinator_address) and @has_closed_all_it_can()
  }

  claim if succeeds { @horizon.logs_closing(old @horizon, result) }

  check_run(run)
  edit progress = @runs.get(run) else fail :not_asked
  if progress.stage is not :decided(_) or progress.is_applied { fail :not_asked }

  progress.is_applied = true
  @close_old_runs()
}

// Reports that a run's timer has gone off. If some votes are still missing, a patient timeout asks
// for those again, and a later one abandons the run. If it's decided, the stores that haven't
// finished it are told again.
export fn Coordinator.timeout(edit self, run: Int) -> List<Action> fails Problem {
  claim if fails { identical(self, old self) }
  claim @highest_run() == (old self).highest_run() and @keeps_stores(old self)
  claim if succeeds {
    every action in result { @may_ask(action) }
  }

  claim if succeeds {
    every action in result {
      action == :set_timer(run) or @has_moved_on_for(old self, action)
    }
  }

  claim @differs_only_in(old self, run) and @horizon == old @horizon

  // Time only changes a run whose votes aren't all in.
  spec is_patient = (old self).patience_in(run).left > 0
  claim match (old self).stage(run) {
    :starting | :voting if is_patient => @has_only_counted(old self, run)
    :starting => @stage(run) is :canceling and @cause_in(run) is some(:timed_out([]))
    :voting => @has_just_reached(run, :decided(:abort)) and @has_timed_out(old self, run)
    else => identical(self, old self)
  }

  claim if succeeds and @stage(run) is :voting { @pursues(run, result) }
  claim if succeeds and (old self).stage(run) is :starting { result.is_empty() }
  claim if succeeds {
    every action in result {
      action is not :send(sent) or sent.run == run and sent.kind is not :release
    }
  }

  // The decision is repeated for as long as any store hasn't carried it out.
  claim succeeds == (run >= 1)
  claim if succeeds { @follows_up(old self, run, result) }
  claim if succeeds and @stage(run) is :decided(:commit) { @chases(run, :commit, result) }
  claim if succeeds and @stage(run) is :decided(:abort) { @chases(run, :abort, result) }

  check_run(run)
  match @stage(run) {
    :starting => if @count_timeout(run) { [] } else { @abandon(run, :timed_out([])) }
    :voting => if @count_timeout(run) {
      @progress(run).ask_for_votes(run)
    } else {
      @abandon(run, :timed_out(@waiting_for(run)))
    }
    :decided(outcome) => @remind(run, outcome)
    // Once the `committed` record is on its way it may reach the disk, so it's too late to abort.
    :saving_commit => []
    :unknown | :canceling | :released => []
  }
}

fn Coordinator.replay(edit self, record: Record) fails Problem {
  if record.kind is :promised | :aborted { fail :wrong_role }
  run = record.run
  if run <= @horizon.closed { return }

  seat = Seat.of(coordinator_address, record.store_count)
  stage = @checked_stage(seat, run)
  @last_run = max(@last_run, run)
  if record.kind is :committed {
    @wait_for_stores(seat, run, :commit, none)
  } else if record.kind is :begun and stage is :unknown {
    @wait_for_stores(seat, run, :abort, :restart)
  }
}

// Repeats the decision on each open run.
fn Coordinator.resume(self) -> List<Action> {
  proved require every run: Int {
    @stage(run) is not :decided(_) or @awaits(run, coordinator_address)
  }

  claim every action in result { @may_ask(action) and may_repeat(action) }
  claim every run: Int { @stage(run) is not :decided(_) or @pursues(run, result) }
  claim @horizon.saved == 0 or result.has(:release(@horizon.saved))

  var actions = @horizon.resume()
  runs = @open_runs()
  for at, run in runs {
    invariant every earlier in runs[..at] {
      @stage(earlier) is not :decided(_) or @pursues(earlier, actions)
    }

    Progress { seat, stage, .. } = @progress(run)
    if stage is :decided(outcome) { actions.append(announce(seat, run, outcome)) }
  }

  actions
}

fn Coordinator.start_voting(edit self, run: Int) -> List<Action> {
  proved require @stage(run) is :starting
  claim never panics
  claim @differs_only_in(old self, run) and @horizon == old @horizon
  claim @has_just_reached(run, :voting) and @stores_in(run) == (old self).stores_in(run)
  claim @patience_in(run) == (old self).patience_in(run)
  claim @pursues(run, result)
    and every action in result { @may_ask(action) and is_for_votes(action, run) }

  edit progress = @runs.get(run) else panic("a run that's starting is open")
  progress.waiting_for = all_stores(progress.seat)
  progress.stage = :voting
  progress.ask_for_votes(run)
}

// Asks each store whose vote is missing, and sets the timer.
fn Progress.ask_for_votes(self, run: Int) -> List<Action> {
  claim result.has(:set_timer(run))
  claim every store in 1..=@seat.store_count {
    not @waiting_for.has(store) or result.has(@request(run).send_to(store))
  }

  claim every action in result {
    action == :set_timer(run)
      or action is :send(sent)
        and @waiting_for.has(sent.to)
        and action == @request(run).send_to(sent.to)
  }

  var actions = List<Action>()
  for store in 1..=@seat.store_count {
    if @waiting_for.has(store) { actions.push(@request(run).send_to(store)) }
  }

  actions.push(:set_timer(run))
  actions
}

fn Progress.request(self, run: Int) -> Message {
  Message { ..@seat.message(:prepare, run), patience: @patience.limit }
}

// Counts a timeout for a run whose votes aren't all in, and returns whether it's a patient one.
fn Coordinator.count_timeout(edit self, run: Int) -> Bool {
  proved require @stage(run) is :starting | :voting
  claim never panics
  claim result == ((old self).patience_in(run).left > 0)
  claim @differs_only_in(old self, run) and @horizon == old @horizon
  claim @stores_in(run) == (old self).stores_in(run)
  claim if result { @has_only_counted(old self, run) } else { identical(self, old self) }

  edit progress = @runs.get(run) else panic("a run that's waiting for votes is open")
  progress.patience.spend()
}

fn Coordinator.count_promise(edit self, run: Int, store: Int) -> List<Action> {
  proved require @stage(run) is :voting
  claim never panics

  edit progress = @runs.get(run) else panic("a run that's being voted on is open")
  progress.waiting_for.swap_remove(store)
  if not progress.waiting_for.is_empty() { return [] }

  progress.stage = :saving_commit
  [progress.seat.write(:committed, run)]
}

// Abandons a run whose votes aren't all in.
fn Coordinator.abandon(edit self, run: Int, take cause: Cause) -> List<Action> {
  proved require @stage(run) is :starting | :voting

  Progress { seat, stage, .. } = @progress(run)
  if stage is :voting { return @decide(seat, run, :abort, cause) }

  // No store may hear of the run until its number is logged, so the abort has to wait for that.
  _ = @runs.put(run, Progress { seat, stage: :canceling, cause })
  []
}

// An abort needs no record, since that's what a `begun` without a `committed` means.
fn Coordinator.decide(
  edit self,
  seat: Seat,
  run: Int,
  outcome: Outcome,
  take cause: Cause?,
) -> List<Action> {
  proved require @horizon.closed < run <= @last_run and seat.address == coordinator_address
  proved require (cause is not none) == (outcome is :abort)
  claim every action in result { @may_ask(action) }
  claim @pursues(run, result)

  @wait_for_stores(seat, run, outcome, cause)
  announce(seat, run, outcome)
}

fn announce(seat: Seat, run: Int, outcome: Outcome) -> List<Action> {
  decision = seat.message(outcome.message_kind(), run)
  decision.send_to_stores() + [outcome.apply(run), :set_timer(run)]
}

fn Coordinator.remind(self, run: Int, outcome: Outcome) -> List<Action> {
  proved require @stage(run) == :decided(outcome)
  claim never panics

  progress = @runs.get(run) else panic("a decided run is open")
  if progress.waiting_for.is_empty() { return [] }

  decision = progress.seat.message(outcome.message_kind(), run)
  progress.waiting_for.map(store => decision.send_to(store)) + [:set_timer(run)]
}

fn Coordinator.count_done(edit self, run: Int, store: Int) -> List<Action> {
  proved require @stage(run) is :decided(_)
  claim never panics

  edit progress = @runs.get(run) else panic("a decided run is open")
  progress.waiting_for.swap_remove(store)
  @close_old_runs()
}

// Forgets the oldest runs, as far as they're over. Their `released` record has the most stores that
// any of them had, since those are the stores to tell once it's written.
fn Coordinator.close_old_runs(edit self) -> List<Action> {
  claim terminates
  claim every action in result { @may_ask(action) }
  claim @keeps_stores(old self) and @horizon.follows_closing(old @horizon)
  claim every run: Int {
    @keeps(old self, run)
      or @stage(run) is :released and ((old self).runs.get(run)?.is_over() else true)
  }

  claim @has_closed_all_it_can() and @horizon.logs_closing(old @horizon, result)
  claim every action in result { action is :write(_) and @has_moved_on_for(old self, action) }

  was_closed = @horizon.closed
  var store_count = 0
  spec var widest = 0
  while @runs.first() is some(oldest) and oldest.value.is_over() {
    decreases @runs.entries().size
    invariant widest <= @horizon.closed and (old self).stores_in(widest) == store_count
    invariant every run: Int {
      run > @horizon.closed or (old self).stores_in(run) <= store_count
    }

    spec widest = if oldest.value.seat.store_count > store_count { oldest.key } else { widest }
    store_count = max(store_count, oldest.value.seat.store_count)
    @horizon.closed = oldest.key
    _ = @runs.pop_first()
  }

  if @horizon.closed == was_closed { return [] }
  [:write(Record { kind: :released, run: @horizon.closed, store_count })]
}

// Gives a run its outcome, which each of its stores has yet to carry out.
fn Coordinator.wait_for_stores(
  edit self,
  seat: Seat,
  run: Int,
  outcome: Outcome,
  take cause: Cause?,
) {
  proved require @horizon.closed < run <= @last_run and seat.address == coordinator_address
  proved require (cause is not none) == (outcome is :abort)
  claim @differs_only_in(old self, run)
    and @horizon == old @horizon
    and @cause_in(run) == old cause
    and @has_just_reached(run, :decided(outcome))
    and @stores_in(run) == seat.store_count

  _ = @runs.put(run, Progress {
    seat,
    stage: :decided(outcome),
    waiting_for: all_stores(seat),
    cause,
  })
}

fn all_stores(seat: Seat) -> Set<Int> {
  claim every store: Int { result.has(store) == (1 <= store <= seat.store_count) }
  claim not result.is_empty()

  var stores = Set<Int>()
  for at in 0..seat.store_count { stores.add(at + 1) }

  stores
}

fn Coordinator.progress(self, run: Int) -> read Progress {
  proved require @stage(run) is not (:unknown | :released)
  claim never panics

  @runs.get(run) else panic("an open run is in the map")
}

// Returns a run's stage, for a record or a message that gives this seat. It's refused if the run is
// open with other stores.
fn Coordinator.checked_stage(self, seat: Seat, run: Int) -> Stage fails Problem {
  progress = @runs.get(run) else return @stage(run)
  if progress.seat != seat { fail :contradiction }
  progress.stage
}

// ---- The terms that the claims use ----

// An open run's stores are 1 to this. It's 0 for any other run.
pub spec fn Coordinator.stores_in(self, run: Int) -> Int {
  progress = @runs.get(run) else return 0
  progress.seat.store_count
}

pub spec fn Coordinator.patience_in(self, run: Int) -> Patience {
  progress = @runs.get(run) else return Patience {}
  progress.patience
}

pub spec fn Coordinator.cause_in(self, run: Int) -> Cause? {
  progress = @runs.get(run) else return none
  progress.cause
}

// No run whose votes aren't all in has gained or lost any patience.
pub spec fn Coordinator.keeps_patience(self, before: Coordinator) -> Bool {
  every run: Int {
    @stage(run) is not (:starting | :voting) or @patience_in(run) == before.patience_in(run)
  }
}

// Every run that had a cause has the same one, unless it has been released.
pub spec fn Coordinator.keeps_causes(self, before: Coordinator) -> Bool {
  every run: Int {
    before.stage(run) is not (:canceling | :decided(:abort))
      or @stage(run) is :released
      or @cause_in(run) == before.cause_in(run)
  }
}

// The run's cause is that this store said no, for this reason.
pub spec fn Coordinator.blames(self, run: Int, store: Int, refusal: Refusal) -> Bool {
  match @cause_in(run) {
    some(:refused(named)) => named == store and refusal is :voted_no
    some(:given_up(named)) => named == store and refusal is :gave_up
    some(:said_no(named)) => named == store and refusal is :unstated
    some(:canceled(named)) => named == store and refusal is :canceled
    else => false
  }
}

// The run's cause is a timeout, with the stores that it was waiting for in `before`, lowest first.
pub spec fn Coordinator.has_timed_out(self, before: Coordinator, run: Int) -> Bool {
  @cause_in(run) is some(:timed_out(stores))
    and (every store: Int {
      stores.has(store) == (store >= 1 and before.awaits(run, store))
    })
    and every at in 1..stores.size { stores[at - 1] < stores[at] }
}

// The run has had a patient timeout, and is otherwise as it was.
pub spec fn Coordinator.has_only_counted(self, before: Coordinator, run: Int) -> Bool {
  @patience_in(run).is_next_after(before.patience_in(run))
    and @stage(run) == before.stage(run)
    and every address: Int { @awaits(run, address) == before.awaits(run, address) }
}

// Every run has the stores that it had in `before`, unless it has been released.
pub spec fn Coordinator.keeps_stores(self, before: Coordinator) -> Bool {
  @store_count == before.store_count and every run: Int {
    @stage(run) is :released or @stores_in(run) == before.stores_in(run)
  }
}

// The record's run has the stores that the record gives it, unless it has been released.
pub spec fn Coordinator.has_stores_of(self, record: Record) -> Bool {
  record.run <= @horizon.closed or @stores_in(record.run) == record.store_count
}

// One of the actions sends this message about an open run.
pub spec fn Coordinator.tells(
  self,
  actions: [Action],
  kind: MessageKind,
  run: Int,
  to: Int,
) -> Bool {
  store_count = @stores_in(run)
  patience = if kind is :prepare { @patience_in(run).limit } else { 0 }
  actions.has(:send(Message { kind, run, from: coordinator_address, to, store_count, patience }))
}

// Whether a run's stage still needs an answer from this node, where 0 is the coordinator's caller.
pub spec fn Coordinator.awaits(self, run: Int, address: Int) -> Bool {
  progress = @runs.get(run) else return false
  if address == coordinator_address {
    not progress.is_applied
  } else {
    progress.waiting_for.has(address)
  }
}

pub spec fn Coordinator.has_just_reached(self, run: Int, stage: Stage) -> Bool {
  @stage(run) == stage and every address in 0..=@stores_in(run) { @awaits(run, address) }
}

// What the coordinator may ask of its caller, given where its runs stand.
pub spec fn Coordinator.may_ask(self, action: Action) -> Bool {
  match action {
    :write(Record { kind, run, store_count, patience, refusal }) => patience == 0
      and refusal is :unstated
      and match kind {
        :begun => @stage(run) is :starting and store_count == @stores_in(run)
        :committed => @stage(run) is :saving_commit and store_count == @stores_in(run)
        :released => 1 <= run <= @horizon.closed and store_count >= 1
        :promised | :aborted => false
      }
    :send(message) => is_sent_by(message, coordinator_address)
      and message.blame() == nobody
      and (message.kind is :release or message.store_count == @stores_in(message.run))
      and match message.kind {
        :prepare => @stage(message.run) is :voting
          and @awaits(message.run, message.to)
          and message.patience == @patience_in(message.run).limit
        :commit => @stage(message.run) is :decided(:commit)
        :abort => @stage(message.run) is :decided(:abort)
        :release => 1 <= message.run <= @horizon.saved
        :yes | :no | :ask | :done => false
      }
    :prepare(_) => false
    :commit(run) => @stage(run) is :decided(:commit) and @awaits(run, coordinator_address)
    :abort(run) => @stage(run) is :decided(:abort) and @awaits(run, coordinator_address)
    :release(run) => run <= @horizon.saved
    :set_timer(run) => @stage(run) is :voting | :decided(_)
  }
}

spec fn is_for_votes(action: Action, run: Int) -> Bool {
  action == :set_timer(run) or action is :send(sent) and sent.kind is :prepare and sent.run == run
}

// A restart writes nothing, and only sends the stores its decisions.
pub spec fn may_repeat(action: Action) -> Bool {
  action is not :write(_) and (action is not :send(message) or message.kind is :commit | :abort)
}

// Work is only asked for, and a timer only set, for a run that has just moved on. Otherwise the
// caller would do the work twice, or a stream of messages could keep the timer from going off.
pub spec fn Coordinator.has_moved_on_for(self, before: Coordinator, action: Action) -> Bool {
  match action {
    :write(Record { kind: :released, run, store_count, .. }) =>
      run > before.horizon.closed and before.has_at_most(store_count, through: run)
    :write(Record { run, .. }) | :prepare(run) | :commit(run) | :abort(run) | :set_timer(run) =>
      @stage(run) != before.stage(run)
    :send(_) | :release(_) => true
  }
}

// This is the most stores that any open run has, up to `through`.
pub spec fn Coordinator.has_at_most(self, store_count: Int, through: Int) -> Bool {
  (every run: Int { run > through or @stores_in(run) <= store_count })
    and any run: Int { run <= through and @stores_in(run) == store_count }
}

// The actions include what a run at this stage needs, to be sure of a later report about it.
pub spec fn Coordinator.pursues(self, run: Int, actions: [Action]) -> Bool {
  match @stage(run) {
    :unknown | :released => true
    :starting => writes(actions, :begun, run)
    :canceling => true  // Its `begun` record is already being written.
    :voting => @chases(run, :prepare, actions) and actions.has(:set_timer(run))
    :saving_commit => writes(actions, :committed, run)
    :decided(:commit) => @chases(run, :commit, actions) and actions.has(:commit(run))
    :decided(:abort) => @chases(run, :abort, actions) and actions.has(:abort(run))
  }
}

// Each store that has yet to answer is sent this message, and the timer is set in case it's lost.
pub spec fn Coordinator.chases(self, run: Int, kind: MessageKind, actions: [Action]) -> Bool {
  every store in 1..=@stores_in(run) {
    not @awaits(run, store) or @tells(actions, kind, run, store) and actions.has(:set_timer(run))
  }
}

// A run that has reached a new stage is pursued.
pub spec fn Coordinator.follows_up(self, before: Coordinator, run: Int, actions: [Action]) -> Bool {
  @stage(run) == before.stage(run) or @pursues(run, actions)
}

pub spec fn Coordinator.accepts_write(self, record: Record) -> Bool {
  record.store_count >= 1 and @has_stores_of(record) and match (record.kind, @stage(record.run)) {
    (:begun, :starting | :canceling) | (:committed, :saving_commit) | (:released, :released) => true
    else => false
  }
}

// A message is only refused if no store could have sent it, given how far its run has got.
pub spec fn Coordinator.accepts(self, message: Message) -> Bool {
  is_addressed_to(message, coordinator_address)
    and (@stage(message.run) is :released or message.store_count == @stores_in(message.run))
    and match (message.kind, @stage(message.run)) {
      (_, :unknown | :starting | :canceling) => false
      (:yes | :ask, _) => true
      (:no, stage) => stage is :voting | :decided(:abort) | :released
      (:done, stage) => stage is not :saving_commit
      (:prepare | :commit | :abort | :release, _) => false
    }
}

// What the coordinator has to do about a message that it accepts.
pub spec fn Coordinator.has_handled(
  self,
  before: Coordinator,
  message: Message,
  actions: [Action],
) -> Bool {
  Message { kind, run, from, store_count, .. } = message
  match (kind, before.stage(run)) {
    (:yes, :voting) => @has_heard(before, run, from)
    (:no, :voting) => @stage(run) is :decided(:abort)
    (:done, :voting) => message.blame() == nobody or @stage(run) is :decided(:abort)
    (:ask, :decided(:commit)) => @tells(actions, :commit, run, from)
    (:ask, :decided(:abort)) => @tells(actions, :abort, run, from)
    (:done, :decided(_)) => @has_heard(before, run, from) and @has_closed_all_it_can()
    (:done, :released) => run > @horizon.saved or actions.has(:send(Message {
      kind: :release,
      run: @horizon.saved,
      from: coordinator_address,
      to: from,
      store_count,
    }))
    else => true
  }
}

// The run no longer waits for this node, and hasn't gone back to waiting for any other.
pub spec fn Coordinator.has_heard(self, before: Coordinator, run: Int, address: Int) -> Bool {
  not @awaits(run, address)
    and every other: Int { not @awaits(run, other) or before.awaits(run, other) }
}

// The oldest open run is still waiting for somebody.
pub spec fn Coordinator.has_closed_all_it_can(self) -> Bool {
  oldest = @runs.first() else return true
  not oldest.value.is_applied or not oldest.value.waiting_for.is_empty()
}

// A run stands exactly where it did in `before`.
pub spec fn Coordinator.keeps(self, before: Coordinator, run: Int) -> Bool {
  @stage(run) == before.stage(run) and identical(@runs.get(run), before.runs.get(run))
}

// No run differs from `before`, except perhaps for this one.
pub spec fn Coordinator.differs_only_in(self, before: Coordinator, run: Int) -> Bool {
  @store_count == before.store_count
    and @horizon.closed == before.horizon.closed
    and every other: Int { other == run or @keeps(before, other) }
}

// A store's yes has been counted. The voting is only over if no other store's was missing.
pub spec fn Coordinator.has_counted_promise(
  self,
  before: Coordinator,
  run: Int,
  store: Int,
) -> Bool {
  @stage(run) is :voting | :saving_commit and every other in 1..=before.stores_in(run) {
    other == store
      or not before.awaits(run, other)
      or (@stage(run) is :voting and @awaits(run, other))
  }
}

// What may become of `run` when the node at `address` has carried out `finished_run`. It's only
// released if it was never begun, or it's decided and no other node had yet to carry it out.
pub spec fn Coordinator.has_counted_done(
  self,
  before: Coordinator,
  run: Int,
  finished_run: Int,
  address: Int,
) -> Bool {
  if before.stage(run) is :unknown { return @stage(run) is :released }

  before.stage(run) is :decided(_)
    and (@stage(run) is :released or run == finished_run and @stage(run) == before.stage(run))
    and every other in 0..=before.stores_in(run) {
      (run == finished_run and other == address)
        or not before.awaits(run, other)
        or @awaits(run, other)
    }
}

pub spec fn fits_coordinator_log(record: Record) -> Bool {
  record.run >= 1 and record.store_count >= 1 and record.kind is not (:promised | :aborted)
}

// This is the highest number in the log, or 0 if the log is empty.
pub spec fn is_highest_run(run: Int, log: [Record]) -> Bool {
  (every record in log { record.run <= run })
    and (run == 0 or any record in log { record.run == run })
}

// The run has the outcome that the log gives it, and nobody is known to have carried that out.
pub spec fn Coordinator.is_restored(self, log: [Record], run: Int) -> Bool {
  if has_record(log, :committed, run) {
    @has_just_reached(run, :decided(:commit))
  } else if has_record(log, :begun, run) {
    @has_just_reached(run, :decided(:abort)) and @cause_in(run) is some(:restart)
  } else {
    @stage(run) is :unknown
  }
}
