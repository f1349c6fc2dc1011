// Keeps its own account of what a simulated group has done, and checks each action against the
// rules in NOTES.md. It only looks at the machines, which are listed by address.
import /twophase {
  Action, Cause, Message, MessageKind, Outcome, Problem, Record, RecordKind, Refusal, Vote,
}
import ./machine { Machine }

// A pair is a node's address and a run.
pub data Referee {
  // Every message that has been sent, whether or not it arrived.
  sent: List<Message> = [],
  // The first outcome that any node was given for each run.
  outcomes: Map<Int, Outcome> = Map(),
  // The cause that the coordinator last gave for each run that it abandoned.
  causes: Map<Int, Cause> = Map(),
  // The runs that have been in the coordinator's log.
  logged_runs: Set<Int> = Set(),
  // The number that the coordinator had when it began each run.
  store_counts: Map<Int, Int> = Map(),
  patiences: Map<Int, Int> = Map(),
  timeouts: Map<(Int, Int), Int> = Map(),
  yes_votes: Set<(Int, Int)> = Set(),
  // The runs that a store's program has voted against.
  refused_runs: Set<Int> = Set(),
  // What last made each store ask for an `aborted` record of each run.
  refusals: Map<(Int, Int), Refusal> = Map(),
  // The cancels that have succeeded.
  cancels: Set<(Int, Int)> = Set(),
  // The messages that stores have sent while they knew who had refused the run.
  news: Set<Message> = Set(),
  // The stores that some of that news has reached since their last restart.
  heard: Set<(Int, Int)> = Set(),
}

// ---- What the group tells it ----

pub fn Referee.note_begin(edit self, run: Int, store_count: Int, patience: Int) {
  @store_counts[run] = store_count
  @patiences[run] = patience

  // The number may have been used before, for a run whose `begun` record was lost.
  @cancels.swap_remove((0, run))
}

pub fn Referee.note_save(edit self, record: Record) {
  if record.kind is :begun { @logged_runs.add(record.run) }
}

pub fn Referee.note_vote(edit self, store: Int, run: Int, vote: Vote) {
  if vote is :yes { @yes_votes.add((store, run)) } else { @refused_runs.add(run) }
}

pub fn Referee.note_timeout(edit self, address: Int, run: Int) {
  @timeouts.increment((address, run))
}

pub fn Referee.note_cancel(edit self, address: Int, run: Int) {
  expect @outcomes.get(run) != :commit
  @cancels.add((address, run))
}

// If these actions abandon a run at the store, this is why.
pub fn Referee.note_refusals(edit self, address: Int, actions: [Action], refusal: Refusal) {
  for action in actions {
    if action is :write(Record { kind: :aborted, run, .. }) { @refusals[(address, run)] = refusal }
  }
}

// The coordinator never goes on waiting once it has heard from a store that knows who refused.
pub fn Referee.note_receipt(edit self, machines: [Machine], message: Message) {
  if not @news.has(message) { return }

  if message.to == 0 {
    expect machines[0].coordinator().stage(message.run) is :decided(:abort) | :released
  } else {
    @heard.add((message.to, message.run))
  }
}

pub fn Referee.note_restart(edit self, address: Int) {
  @heard.retain(((store, _)) => store != address)
}

// ---- The checks ----

// Checks an action that the node at this address has just asked for, and takes note of it.
pub fn Referee.check(edit self, machines: [Machine], address: Int, action: Action) {
  machine = machines[address]
  expect not machine.asked.has(action)
  @expect_own_stores(machine, address, action)

  match action {
    :send(message) => {
      @expect_logged_first(machine, message)
      @sent.push(message)
      if @knows_who_refused(machine, address, message.run) { @news.add(message) }
    }
    :commit(run) => {
      expect @outcomes.get_or_insert(run, :commit) == :commit
      for store in 1..=@stores_in(run) { expect @yes_votes.has((store, run)) }
      expect not @is_canceled(machines, run)
    }
    :abort(run) => {
      expect @outcomes.get_or_insert(run, :abort) == :abort
      expect @may_abandon(machines, run)
      if address == 0 { @causes[run] = @expect_true_cause(machines, run) }
    }
    :release(through) => for run in @logged_runs {
      if run > through { continue }
      for node in 0..=@stores_in(run) { expect machines[node].finished.has(run) }
    }
    :write(_) | :prepare(_) | :set_timer(_) => {}
  }
}

// Every run has ended at its own stores and no others, and each log is down to one record.
pub fn Referee.expect_all_released(self, machines: [Machine]) {
  for address, machine in machines {
    runs = @runs_of(address)
    last = max(runs.max() else 0, machine.first_release else 0)
    left: List<(RecordKind, Int)> = if last == 0 { [] } else { [(:released, last)] }

    expect machine.finished == Set.of(runs)
    expect machine.disk.map(record => (record.kind, record.run)) == left
    expect machine.node.open_runs() == []
  }
}

// A cancel may only be refused if the run isn't open there, or if the node can no longer stop it
// from being posted.
pub fn Referee.expect_fair_problem(self, machine: Machine, run: Int, problem: Problem) {
  expect (problem is :not_open) == not machine.node.open_runs().has(run)
  expect match problem {
    :not_open => true
    :in_doubt => machine.has_logged(:promised, run) and not machine.has_logged(:aborted, run)
    :too_late => @yes_votes.count(vote => vote.1 == run) == @stores_in(run)
    else => false
  }
}

// Only a run's own stores hear of it or work on it. A release is for the stores of any run up to
// it.
fn Referee.expect_own_stores(self, machine: Machine, address: Int, action: Action) {
  match action {
    :send(Message { kind: :release, run, to, .. }) => expect @runs_of(to).any(own => own <= run)
    :release(run) if run == machine.first_release => {}
    :send(Message { run, to, .. }) => expect max(address, to) <= @stores_in(run)
    :write(Record { run, .. })
      | :prepare(run)
      | :commit(run)
      | :abort(run)
      | :set_timer(run)
      | :release(run) => expect address <= @stores_in(run)
  }
}

fn Referee.expect_logged_first(self, sender: Machine, message: Message) {
  run = message.run
  if message.kind is :yes {
    patience = @patiences.get(run) else panic("nobody began run {run}")
    expect sender.disk.has(Record { kind: :promised, run, store_count: @stores_in(run), patience })
  } else if message.kind is :commit {
    expect sender.disk.has(Record { kind: :committed, run, store_count: @stores_in(run) })
  }
}

fn Referee.expect_true_cause(self, machines: [Machine], run: Int) -> Cause {
  cause = machines[0].coordinator().cause(run) else panic("run {run} was abandoned with no cause")
  expect (cause is :restart) == @has_restarted_since(machines, run)
  match cause {
    :refused(store) => expect @refusals.get((store, run)) == :voted_no
    :given_up(store) => expect @refusals.get((store, run)) == :gave_up
    :timed_out(stores) => {
      expect @has_run_out(0, run) and stores.is_sorted()
      expect stores.is_empty() == @sent_by(0, :prepare, run).is_empty()
    }
    :restart => {}
    :said_no(_) => panic("every store here says why")
    :canceled(address) => {
      expect @cancels.has((address, run))
      expect address == 0 or @refusals.get((address, run)) == :canceled
    }
  }

  cause
}

// ---- What it knows ----

pub fn Referee.stores_in(self, run: Int) -> Int {
  @store_counts.get(run) else panic("nobody began run {run}")
}

pub fn Referee.sent_by(self, from: Int, kind: MessageKind, run: Int) -> List<Message> {
  @sent.filter(message => message.from == from and message.kind == kind and message.run == run)
}

pub fn Referee.recipients(self, from: Int, kind: MessageKind, run: Int) -> List<Int> {
  @sent_by(from, kind, run).map(message => message.to).sorted()
}

pub fn Referee.has_run_out(self, address: Int, run: Int) -> Bool {
  (@timeouts.get((address, run)) else 0) > (@patiences.get(run) else 0)
}

// The logged runs that this node takes part in.
fn Referee.runs_of(self, address: Int) -> List<Int> {
  @logged_runs.keys().filter(run => address <= @stores_in(run))
}

// Whether the coordinator has restarted since it began the run.
fn Referee.has_restarted_since(self, machines: [Machine], run: Int) -> Bool {
  not machines[0].asked.has(:write(Record { kind: :begun, run, store_count: @stores_in(run) }))
}

// A cancel has succeeded, and if that was at a store, its record is on the disk.
fn Referee.is_canceled(self, machines: [Machine], run: Int) -> Bool {
  @cancels.any(((address, canceled)) => {
    canceled == run and (address == 0 or machines[address].has_logged(:aborted, run))
  })
}

fn Referee.knows_who_refused(self, machine: Machine, address: Int, run: Int) -> Bool {
  has_refused = (@refusals.get((address, run)) else :unstated) is not :unstated
  @heard.has((address, run)) or has_refused and machine.has_logged(:aborted, run)
}

fn Referee.may_abandon(self, machines: [Machine], run: Int) -> Bool {
  @patiences.get(run) == 0
    or @cancels.any(cancel => cancel.1 == run)
    or @refused_runs.has(run)
    or @has_restarted_since(machines, run)
    or @timeouts.any((key, _) => key.1 == run and @has_run_out(key.0, run))
}
