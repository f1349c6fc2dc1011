// The node that gathers the stores' promises and makes the final decision.
import sorted { SortedMap }
import ./protocol {
  Action, Horizon, Message, Outcome, Problem, Record, Seat, check_run, coordinator_address, write,
}

// How far a run has got at the coordinator.
pub type Stage =
  | unknown           // It hasn't begun.
  | starting          // Its `begun` record is being written, and no store has heard of it.
  | voting            // Some stores have yet to promise.
  | saving_commit     // All have promised, and the `committed` record is being written.
  | decided(Outcome)  // The outcome is final.
  | released          // It's over everywhere, or its number was skipped, and it has been forgotten.

data Progress {
  stage: Stage,
  // The stores that have yet to vote or, once the run is decided, to say that they're done.
  waiting_for: Set<Int> = Set(),
  // Whether the coordinator's own caller has recorded the outcome.
  is_applied: Bool = false,
}

fn Progress.is_over(self) -> Bool { @is_applied and @waiting_for.is_empty() }

pub type Coordinator { seat: Seat, runs: SortedMap<Int, Progress>, last_run: Int, horizon: Horizon }

// A coordinator, and the first things to do for it.
pub data StartedCoordinator { node: Coordinator, actions: List<Action> }

// Starts or restarts the coordinator of stores 1 to `store_count`. `log` has the records that are
// on its disk, in any order, and is empty the first time. Sync the log before you pass it, since a
// record that's read here counts as confirmed. A run without a `committed` record is abandoned.
export fn Coordinator.start(store_count: Int, log: [Record]) -> StartedCoordinator fails Problem {
  seat = Seat.of(coordinator_address, store_count)
  horizon = Horizon.of(log)
  var node = Coordinator { seat, runs: SortedMap.new(), last_run: horizon.closed, horizon }
  var actions = horizon.resume()
  for run, outcome in logged_outcomes(log, horizon.closed) {
    node.last_run = max(node.last_run, run)
    actions.append(node.decide(run, outcome))
  }

  StartedCoordinator { node, actions }
}

// Returns the outcome of each run in the log that's above `closed`.
fn logged_outcomes(log: [Record], closed: Int) -> Map<Int, Outcome> fails Problem {
  var outcomes = Map<Int, Outcome>()
  for record in log {
    if record.kind is :promised | :aborted { fail :wrong_role }
    if record.run <= closed { continue }

    if record.kind is :committed {
      outcomes[record.run] = :commit
    } else if not outcomes.has(record.run) {
      outcomes[record.run] = :abort
    }
  }

  outcomes
}

// Returns the runs that haven't been released, oldest first.
export fn Coordinator.open_runs(self) -> List<Int> { @runs.keys() }

// Returns how far a run has got.
export fn Coordinator.stage(self, run: Int) -> Stage {
  if 1 <= run <= @horizon.closed { :released } else { @runs.get(run)?.stage else :unknown }
}

// Returns the highest run number that has been used, or 0 if none has.
export fn Coordinator.highest_run(self) -> Int { @last_run }

// Begins a run, whose number has to be above `highest_run`.
export fn Coordinator.begin(edit self, run: Int) -> List<Action> fails Problem {
  check_run(run)
  if run <= @last_run { fail :run_too_low }

  // The number is logged before any store hears it. Otherwise it could be used again after a
  // crash, and a late vote for this run would count for that one.
  @last_run = run
  _ = @runs.put(run, Progress { stage: :starting })
  [write(:begun, run)]
}

// Reports that a `write` action's record is safely on disk.
export fn Coordinator.written(edit self, record: Record) -> List<Action> fails Problem {
  run = record.run
  check_run(run)
  match (record.kind, @stage(run)) {
    (:begun, :starting) => {
      @wait_for_stores(run, :voting)
      @seat.send_to_stores(:prepare, run) + [:set_timer(run)]
    }
    (:committed, :saving_commit) => @decide(run, :commit)
    (:released, _) => [@horizon.save(run)] + @seat.send_to_stores(:release, @horizon.saved)
    (:promised | :aborted, _) => fail :wrong_role
    else => fail :not_asked
  }
}

// Reports that a message has arrived from a store.
export fn Coordinator.receive(edit self, message: Message) -> List<Action> fails Problem {
  @seat.check(message)
  run = message.run
  match (message.kind, @stage(run)) {
    (:prepare | :commit | :abort | :release, _) => fail :wrong_role
    (_, :unknown | :starting) => fail :unknown_run
    // The store missed the release. It's only sent once it's logged, since after a crash the
    // coordinator would otherwise wait for answers that the stores could no longer give.
    (:done, :released) if run <= @horizon.saved => {
      [@seat.send(:release, @horizon.saved, message.from)]
    }
    (_, :released) => []
    (:yes, :voting) => @count_promise(run, message.from)
    (:yes, _) | (:no, :decided(:abort)) => []
    (:no, :voting) => @decide(run, :abort)
    (:no, :saving_commit | :decided(:commit)) | (:done, :saving_commit) => fail :contradiction
    (:ask, :decided(outcome)) => [@seat.send(outcome.message_kind(), run, message.from)]
    (:ask, _) => []
    (:done, :decided(_)) => @count_done(run, message.from)
    // The store's `no` is late or lost. It'll say `done` again when it's told to abort.
    (:done, :voting) => []
  }
}

// Reports that a `commit` or `abort` action has been carried out, and would survive a power cut.
export fn Coordinator.applied(edit self, run: Int) -> List<Action> fails Problem {
  check_run(run)
  edit progress = @runs.get(run) else fail :not_asked
  if progress.stage is not :decided(_) or progress.is_applied { fail :not_asked }

  progress.is_applied = true
  @close_old_runs()
}

// Reports that a run's timer has gone off. If some votes are still missing, the run is abandoned.
// If it's decided, the stores that haven't finished it are told again.
export fn Coordinator.timeout(edit self, run: Int) -> List<Action> fails Problem {
  check_run(run)
  match @stage(run) {
    :voting => @decide(run, :abort)
    :decided(outcome) => @remind(run, outcome)
    // Once the `committed` record is on its way it may reach the disk, so it's too late to abort.
    :saving_commit => []
    :unknown | :starting | :released => []
  }
}

fn Coordinator.count_promise(edit self, run: Int, store: Int) -> List<Action> {
  edit progress = @runs.get(run) else panic("a run that's being voted on is open")
  progress.waiting_for.swap_remove(store)
  if not progress.waiting_for.is_empty() { return [] }

  progress.stage = :saving_commit
  [write(:committed, run)]
}

// An abort needs no record, since that's what a `begun` without a `committed` means.
fn Coordinator.decide(edit self, run: Int, outcome: Outcome) -> List<Action> {
  @wait_for_stores(run, :decided(outcome))
  @seat.send_to_stores(outcome.message_kind(), run) + [outcome.apply(run), :set_timer(run)]
}

fn Coordinator.remind(self, run: Int, outcome: Outcome) -> List<Action> {
  progress = @runs.get(run) else panic("a decided run is open")
  if progress.waiting_for.is_empty() { return [] }

  progress.waiting_for.map(store => @seat.send(outcome.message_kind(), run, store))
    + [:set_timer(run)]
}

fn Coordinator.count_done(edit self, run: Int, store: Int) -> List<Action> {
  edit progress = @runs.get(run) else panic("a decided run is open")
  progress.waiting_for.swap_remove(store)
  @close_old_runs()
}

// Forgets the oldest runs, as far as they're over.
fn Coordinator.close_old_runs(edit self) -> List<Action> {
  was_closed = @horizon.closed
  while @runs.first() is some(oldest) and oldest.value.is_over() {
    @horizon.closed = oldest.key
    _ = @runs.pop_first()
  }

  if @horizon.closed == was_closed { [] } else { [write(:released, @horizon.closed)] }
}

// Moves a run to a stage that needs an answer from every store.
fn Coordinator.wait_for_stores(edit self, run: Int, stage: Stage) {
  var waiting_for = Set<Int>()
  for store in 1..=@seat.store_count { waiting_for.add(store) }
  _ = @runs.put(run, Progress { stage, waiting_for })
}
