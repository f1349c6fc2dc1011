// What the coordinator and the stores say to each other, and what they ask of their C programs.

// The coordinator's address. The stores' addresses count up from 1.
export const coordinator_address = 0

pub type Outcome = commit | abort

pub type MessageKind =
  | prepare  // The coordinator asks a store to promise that it can finish the run.
  | yes      // A store makes that promise.
  | no       // A store refuses, and will never make it.
  | commit   // The run is to be posted everywhere.
  | abort    // The run is to be abandoned everywhere.
  | ask      // A store that's in doubt asks for the outcome.
  | done     // A store has logged the outcome and carried it out.
  | release  // This run and all earlier ones are over at all of their stores.

// Why a store won't promise a run.
pub type Refusal =
  | unstated  // This is for any other message or record, and for any from before patience.
  | voted_no  // Its program voted no.
  | gave_up   // It stopped waiting before it had voted, at its own timeout or a peer's question.
  | canceled  // The run was canceled there, before any yes had been sent.

// Which store refused a run, and how. The only one that doesn't say how is `nobody`.
pub data Blame { store: Int, refusal: Refusal } where refusal is not :unstated or store == 0

pub const nobody = Blame { store: 0, refusal: :unstated }

// A message may be lost, delayed, repeated or overtaken, but it has to arrive as it was sent. The
// small fields are together, which keeps a long list of actions smaller.
pub data Message {
  kind: MessageKind,
  // In a `no`, this says why.
  refusal: Refusal = :unstated,
  // In an `ask`, this says that a store that hasn't voted may go on waiting.
  is_patient: Bool = false,
  // In a store's `abort` or `done`, this says how `blamed_store` refused, if the sender knows.
  blamed_for: Refusal = :unstated,
  run: Int,
  from: Int,
  to: Int,
  // The run's stores are 1 to this. In a `release`, it's that of one of the runs that are over.
  store_count: Int,
  // In a `prepare`, this is the run's patience.
  patience: Int = 0,
  // The store that refused the run, gave up on it or canceled it, unless `blamed_for` is
  // `unstated`.
  blamed_store: Int = 0,
}

pub fn Message.blame(self) -> Blame {
  claim result.refusal == @blamed_for
  claim result == nobody or result.store == @blamed_store

  if @blamed_for is :unstated { return nobody }
  Blame { store: @blamed_store, refusal: @blamed_for }
}

pub fn Message.blaming(self, blame: Blame) -> Message {
  Message { ..self, blamed_store: blame.store, blamed_for: blame.refusal }
}

pub type RecordKind =
  | begun      // The coordinator has used this run's number.
  | promised   // The store can finish the run, and votes yes.
  | committed  // The run is to be posted.
  | aborted    // The store abandons the run.
  | released   // This run and all earlier ones are over. It stands in for their records.

// An entry in a node's log. Save all of its fields.
pub data Record {
  kind: RecordKind,
  // In `aborted`, this is the store's own refusal. It's `unstated` if it was told the outcome.
  refusal: Refusal = :unstated,
  run: Int,
  // The run's stores are 1 to this. In `released`, it's that of one of the runs that are over.
  store_count: Int,
  // In `promised`, this is the run's patience.
  patience: Int = 0,
}

// Returns whether the action `release(through)` lets you delete this record. That covers every
// record up to that run, except for the `released` record that stands in for them.
export fn Record.is_released_by(self, through: Int) -> Bool {
  if @kind is :released { @run < through } else { @run <= through }
}

// Something for the caller to do.
pub type Action =
  // Add this to the node's log. Call `written` once it would survive a power cut.
  | write(Record)
  // Send this to the node that it's addressed to.
  | send(Message)
  // Stage this run's data in the store, without posting it, and then call `vote`.
  // A restart may repeat it.
  | prepare(Int)
  // Post this run, or at the coordinator record that it's posted, and then call `applied`.
  // A restart may repeat it.
  | commit(Int)
  // Abandon this run, including any `prepare` that's still going, and then call `applied`.
  // A restart may repeat it, and it may be for a run that was never prepared.
  | abort(Int)
  // Call `timeout` for this run after a delay of your choice. This replaces any timer that the run
  // has. There's no need to cancel one, since a timeout is safe at any moment.
  | set_timer(Int)
  // Delete the records for which `is_released_by` is true, whenever it suits you.
  | release(Int)

// Why a call was refused. A refused call changes nothing.
pub type Problem =
  | no_stores
  | bad_address
  | bad_run
  | run_too_low
  | unknown_run
  | wrong_role
  | not_asked
  | contradiction
  | bad_patience
  | not_open
  | too_late
  | in_doubt

// Says what a problem means, for a person to read.
export table explain(problem: Problem) -> Str {
  :no_stores     => "a run needs at least one store"
  :bad_address   => "an address isn't among the run's nodes, or the message is for another node"
  :bad_run       => "a run's number has to be at least 1"
  :run_too_low   => "a new run's number has to be higher than every earlier one"
  :unknown_run   => "the coordinator never began this run, or its log was lost"
  :wrong_role    => "that kind of message or record doesn't belong to that kind of node"
  :not_asked     => "the node isn't waiting for this report"
  :contradiction => "this contradicts what the node knows, so a log or a message was damaged"
  :bad_patience  => "a run's patience can't be negative"
  :not_open      => "the node hasn't heard of this run, or has released it"
  :too_late      => "it's too late to cancel this run, since every store has voted to post it"
  :in_doubt      => "the store has promised this run and can't cancel it, but the coordinator may"
}

// Where a node stands among the nodes of one run. Two open runs may have different stores.
pub data Seat { address: Int, store_count: Int }
  where store_count >= 1 and 0 <= address <= store_count

pub fn Seat.of(address: Int, store_count: Int) -> Seat fails Problem {
  if store_count < 1 { fail :no_stores }
  if not 0 <= address <= store_count { fail :bad_address }
  Seat { address, store_count }
}

// Returns the seat that a message gives the node at this address. Refuses a message that no other
// node of the run could have sent to that one.
pub fn Seat.of_message(address: Int, message: Message) -> Seat fails Problem {
  claim succeeds == is_addressed_to(message, address)
  claim if succeeds { result == Seat { address, store_count: message.store_count } }

  check_run(message.run)
  seat = Seat.of(address, message.store_count)
  is_from_another = 0 <= message.from <= seat.store_count and message.from != address
  if message.to != address or not is_from_another { fail :bad_address }

  blame = message.blame()
  if blame != nobody and not 1 <= blame.store <= seat.store_count { fail :bad_address }
  seat
}

pub fn Seat.record(self, kind: RecordKind, run: Int) -> Record {
  Record { kind, run, store_count: @store_count }
}

pub fn Seat.write(self, kind: RecordKind, run: Int) -> Action { :write(@record(kind, run)) }

// Every message starts as one of these, and gets its real address from `send_to` or
// `send_to_stores`.
pub fn Seat.message(self, kind: MessageKind, run: Int) -> Message {
  Message { kind, run, from: @address, to: coordinator_address, store_count: @store_count }
}

pub fn Message.send_to(self, to: Int) -> Action { :send(Message { ..self, to }) }

// Sends a copy to each of the run's stores, other than the sender.
pub fn Message.send_to_stores(self) -> List<Action> {
  claim every action in result {
    action is :send(sent)
      and sent == Message { ..self, to: sent.to }
      and 1 <= sent.to <= @store_count
      and sent.to != @from
  }

  claim tells_every_store(result, self)

  var actions = List<Action>()
  for store in 1..=@store_count {
    if store != @from { actions.push(@send_to(store)) }
  }

  actions
}

// A run's patience, and how many more of its timeouts will be patient at this node.
pub data Patience { limit: Int = 0, left: Int = 0 } where 0 <= left <= limit

pub fn Patience.of(limit: Int) -> Patience fails Problem {
  if limit < 0 { fail :bad_patience }
  Patience { limit, left: limit }
}

// Counts a timeout, and returns whether it's a patient one.
pub fn Patience.spend(edit self) -> Bool {
  if @left == 0 { return false }
  @left -= 1
  true
}

// How far a node has got in forgetting old runs. They're forgotten in order, so one number is
// enough to recognize a late message about any of them, which would otherwise look like a new run.
pub data Horizon {
  // Runs up to this one are over, and are no longer in memory.
  closed: Int,
  // A `released` record for this run is on disk, so the records up to it can go.
  saved: Int,
} where 0 <= saved <= closed

pub fn Horizon.of(log: [Record]) -> Horizon fails Problem {
  claim succeeds == log.all(record => record.run >= 1 and record.store_count >= 1)
  claim if succeeds { result.is_read_from(log) }

  var saved = 0
  for record in log {
    check_run(record.run)
    if record.store_count < 1 { fail :no_stores }
    if record.kind is :released { saved = max(saved, record.run) }
  }

  Horizon { closed: saved, saved }
}

// Repeats the last release, which a crash may have cut short.
pub fn Horizon.resume(self) -> List<Action> {
  if @saved == 0 { [] } else { [:release(@saved)] }
}

// Handles the confirmation of a `released` record.
pub fn Horizon.save(edit self, run: Int) -> Action fails Problem {
  if run > @closed { fail :not_asked }
  @saved = max(@saved, run)
  :release(@saved)
}

pub fn check_run(run: Int) fails Problem {
  if run < 1 { fail :bad_run }
}

// The message that passes this outcome on.
pub table Outcome.message_kind(self) -> MessageKind {
  :commit => :commit
  :abort  => :abort
}

// The action that has the caller carry this outcome out.
pub fn Outcome.apply(self, run: Int) -> Action {
  match self {
    :commit => :commit(run)
    :abort => :abort(run)
  }
}

// ---- The terms that the claims use ----

// The record has neither a patience nor a refusal.
pub spec fn Record.is_bare(self) -> Bool { @patience == 0 and @refusal is :unstated }

// None of the patience has been used up.
pub spec fn Patience.is_fresh(self, limit: Int) -> Bool { @limit == limit and @left == limit }

// One more timeout has been counted, and it was a patient one.
pub spec fn Patience.is_next_after(self, before: Patience) -> Bool {
  @limit == before.limit and @left == before.left - 1
}

// If anybody is blamed, it's one of these stores.
pub spec fn Blame.fits(self, store_count: Int) -> Bool {
  self == nobody or 1 <= @store <= store_count
}

// The message passes between two of the nodes that it says its run has, and blames no other.
spec fn is_between_its_nodes(message: Message) -> Bool {
  Message { from, to, store_count, .. } = message
  from != to
    and 0 <= from <= store_count
    and 0 <= to <= store_count
    and message.blame().fits(store_count)
}

// A node ignores the `blamed_store` of a message that blames nobody, but always sends it as 0.
pub spec fn is_sent_by(message: Message, address: Int) -> Bool {
  message.from == address
    and is_between_its_nodes(message)
    and (message.blame() != nobody or message.blamed_store == 0)
}

pub spec fn is_addressed_to(message: Message, address: Int) -> Bool {
  message.run >= 1 and message.to == address and is_between_its_nodes(message)
}

// The actions send a copy of this message to each of its run's stores, apart from its sender.
pub spec fn tells_every_store(actions: [Action], message: Message) -> Bool {
  every to in 1..=message.store_count {
    to == message.from or actions.has(:send(Message { ..message, to }))
  }
}

// One of the actions writes a record of this kind for the run.
pub spec fn writes(actions: [Action], kind: RecordKind, run: Int) -> Bool {
  any action in actions {
    action is :write(record) and record.kind == kind and record.run == run
  }
}

// One of the records is of this kind, and for this run.
pub spec fn has_record(log: [Record], kind: RecordKind, run: Int) -> Bool {
  any record in log { record.kind == kind and record.run == run }
}

// The log's other records of this run give it the same stores.
pub spec fn agrees_with_log(record: Record, log: [Record]) -> Bool {
  record.kind is :released or every other in log {
    other.run != record.run or other.kind is :released or other.store_count == record.store_count
  }
}

// If more runs have been closed, the actions write the record that will release them.
pub spec fn Horizon.logs_closing(self, before: Horizon, actions: [Action]) -> Bool {
  @closed == before.closed or writes(actions, :released, @closed)
}

// Both numbers are that of the log's highest `released` record.
pub spec fn Horizon.is_read_from(self, log: [Record]) -> Bool {
  @closed == @saved
    and (@saved == 0 or has_record(log, :released, @saved))
    and every record in log { record.kind is not :released or record.run <= @saved }
}

// Only the confirmation of a `released` record moves `saved`.
pub spec fn Horizon.follows_write(self, before: Horizon, record: Record) -> Bool {
  self == before
    or @closed == before.closed
      and @saved > before.saved
      and record.kind is :released
      and record.run == @saved
}

pub spec fn Horizon.follows_closing(self, before: Horizon) -> Bool {
  @saved == before.saved and @closed >= before.closed
}
