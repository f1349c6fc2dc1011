// The node that speaks for one store. It votes on each run, and carries out the decision.
import sorted { SortedMap }
import ./protocol {
  Action, Blame, Horizon, Message, MessageKind, Outcome, Patience, Problem, Record, Refusal, Seat,
  agrees_with_log, check_run, coordinator_address, has_record, is_addressed_to, is_sent_by, nobody,
  tells_every_store, writes,
}

// How far a run has got at a store.
pub type Phase =
  | unknown  // The store hasn't heard of it.
  | preparing  // The caller has been asked for its vote.
  | refusing  // The store won't say yes, and its `aborted` record is being written.
  | promising  // The caller voted yes, and the `promised` record is being written.
  | in_doubt  // The store has promised, and only another node can tell it the outcome.
  | saving(Outcome)  // It has been told the outcome, whose record is being written.
  | applying(Outcome)  // The outcome is logged, and the caller is carrying it out.
  | finished(Outcome)  // The outcome has been carried out.
  | released  // It's over everywhere, or it was never this store's, and it has been forgotten.

// Whether a store can finish a run.
pub type Vote = no | yes

data Progress {
  // This gives the run's stores. It comes from the first message or record about the run.
  seat: Seat,
  phase: Phase,
  // It's `unstated` unless the store itself has refused the run, given up on it or canceled it.
  refusal: Refusal = :unstated,
  // The first refusal that another store has told it of. It isn't logged, so a restart forgets it.
  hearsay: Blame = nobody,
  // This comes from the `prepare` or the `promised` record, and only matters until the outcome.
  patience: Patience = Patience {},
}

// Returns who refused the run, as far as this store knows. Its own refusal comes first.
fn Progress.blame(self) -> Blame {
  if @refusal is :unstated { @hearsay } else { Blame { store: @seat.address, refusal: @refusal } }
}

// Returns a message about the run's outcome, with what the store knows of a refusal. So the news
// gets around even if the coordinator has missed the `no`.
fn Progress.message(self, kind: MessageKind, run: Int) -> Message {
  message = @seat.message(kind, run)
  if kind is :no { Message { ..message, refusal: @refusal } } else { message.blaming(@blame()) }
}

// A refusal settles the run, so the other stores hear of it too, in case the coordinator is down.
fn Progress.announce_refusal(self, run: Int) -> List<Action> {
  @message(:abort, run).send_to_stores() + [@message(:no, run).send_to(coordinator_address)]
}

pub type Participant {
  pub readonly address: Int,
  pub readonly horizon: Horizon,
  runs: SortedMap<Int, Progress>,
}
  claim @address > coordinator_address
  claim @runs.is_valid()
  claim every entry in @runs.entries() {
    entry.key > @horizon.closed
      and is_open(entry.value.phase)
      and entry.value.seat.address == @address
  }
  claim every entry in @runs.entries() { may_have_refusal(entry.value.phase, entry.value.refusal) }
  claim every entry in @runs.entries() { entry.value.hearsay.fits(entry.value.seat.store_count) }
  claim every entry in @runs.entries() {
    is_abandoning(entry.value.phase) or entry.value.hearsay == nobody
  }

// A store's node, and the first things to do for it.
pub data StartedParticipant { node: Participant, actions: List<Action> }

// Starts or restarts the node for the store at `address`, which is 1 or more. `log` has the records
// that are on its disk, in any order, and is empty the first time. Sync the log before you pass it,
// since a record that's read here counts as confirmed.
export fn Participant.start(address: Int, log: [Record]) -> StartedParticipant fails Problem {
  claim if every record in log { fits_store_log(record, address, log) } {
    succeeds == (address >= 1)
  }

  claim if succeeds {
    result.node.address == address and result.node.horizon.is_read_from(log)
  }

  claim if succeeds {
    every record in log { result.node.has_stores_of(record) }
  }

  claim if succeeds {
    every run: Int {
      run <= result.node.horizon.closed or result.node.phase(run) == logged_phase(log, run)
    }
  }

  claim if succeeds {
    every run: Int { result.node.recalls(log, run) }
  }

  claim if succeeds {
    every action in result.actions {
      result.node.may_ask(action) and result.node.asks_afresh(action)
    }
  }

  claim if succeeds {
    every run: Int {
      result.node.resumes(run, result.actions, result.node.is_patient(run))
    }
  }

  claim if succeeds and result.node.horizon.saved > 0 {
    result.actions.has(:release(result.node.horizon.saved))
  }

  if address <= coordinator_address { fail :bad_address }

  horizon = Horizon.of(log)
  var node = Participant { address, runs: SortedMap.new(), horizon }
  for at, record in log {
    // Each run stands where the records that have been read so far leave it.
    invariant every run: Int {
      run <= horizon.closed or node.phase(run) == logged_phase(log[..at], run)
    }

    // It also has the patience or the refusal that its record gives it.
    invariant every run: Int { node.recalls(log, run) }

    node.replay(record)
  }

  actions = node.resume()
  StartedParticipant { node, actions }
}

// Returns the runs that haven't been released, oldest first.
export fn Participant.open_runs(self) -> List<Int> {
  claim every run: Int { result.has(run) == is_open(@phase(run)) }
  claim every at in 1..result.size { result[at - 1] < result[at] }

  @runs.keys()
}

// Returns how far a run has got.
export fn Participant.phase(self, run: Int) -> Phase {
  if 1 <= run <= @horizon.closed { :released } else { @runs.get(run)?.phase else :unknown }
}

// Answers a `prepare` action. Vote yes only once the run's data is safely on disk, and nothing but
// an `abort` action could stop you from posting it. If the run was abandoned in the meantime, the
// vote is ignored.
export fn Participant.vote(edit self, run: Int, vote: Vote) -> List<Action> fails Problem {
  claim if fails { identical(self, old self) }
  claim @keeps_stores(old self) and @keeps_hearsay(old self)
  claim if succeeds {
    every action in result { @may_ask(action) }
  }

  claim if succeeds {
    every action in result { @has_moved_on_for(old self, action) }
  }

  claim @differs_only_in(old self, run)
  claim @phase(run) == match (vote, (old self).phase(run)) {
    (:yes, :preparing) => Phase.promising
    (:no, :preparing) => :refusing
    (_, before) => before
  }

  claim @keeps_patience(old self) and @notes_refusals(old self, :voted_no)
  claim if succeeds { asks_nobody(result) }
  claim succeeds == (old self).accepts_vote(run)
  claim if succeeds { @follows_up(old self, run, result) }

  check_run(run)
  match (vote, @phase(run)) {
    (:yes, :preparing) => {
      Progress { seat, patience, .. } = @progress(run)
      @enter(seat, run, :promising)
      [:write(Record { ..seat.record(:promised, run), patience: patience.limit })]
    }
    (:no, :preparing) => @refuse(@progress(run).seat, run, :voted_no)
    (_, :refusing | :saving(:abort) | :applying(:abort) | :finished(:abort) | :released) => []
    else => fail :not_asked
  }
}

// Cancels a run, whatever its patience. If this succeeds, the run is never posted once its
// `aborted` record is confirmed, but a crash before that may lose the cancel. A run that's already
// being abandoned is left as it is. The store can't cancel once its promise is confirmed.
export fn Participant.cancel(edit self, run: Int) -> List<Action> fails Problem {
  claim if fails { identical(self, old self) }
  claim @keeps_stores(old self) and @keeps_hearsay(old self)
  claim if succeeds {
    every action in result { @may_ask(action) }
  }

  claim if succeeds {
    every action in result { @has_moved_on_for(old self, action) }
  }

  claim @differs_only_in(old self, run)
  claim match (old self).phase(run) {
    :preparing | :promising => succeeds and @phase(run) is :refusing
    :refusing | :saving(:abort) | :applying(:abort) | :finished(:abort) =>
      succeeds and result.is_empty() and identical(self, old self)
    else => fails
  }

  claim @keeps_patience(old self) and @notes_refusals(old self, :canceled)
  claim if succeeds {
    every action in result { action is :write(_) }
  }

  claim if succeeds { @follows_up(old self, run, result) }

  check_run(run)
  match @phase(run) {
    // No yes goes out until the promise is confirmed, so until then nobody can be relying on it.
    :preparing | :promising => @refuse(@progress(run).seat, run, :canceled)
    :refusing | :saving(:abort) | :applying(:abort) | :finished(:abort) => []
    // Its yes may have been the last that the coordinator needed.
    :in_doubt => fail :in_doubt
    :saving(:commit) | :applying(:commit) | :finished(:commit) => fail :too_late
    :unknown | :released => fail :not_open
  }
}

// Reports that a `write` action's record is safely on disk.
export fn Participant.written(edit self, record: Record) -> List<Action> fails Problem {
  claim if fails { identical(self, old self) }
  claim @keeps_stores(old self) and @keeps_hearsay(old self)
  claim if succeeds {
    every action in result { @may_ask(action) }
  }

  claim if succeeds {
    every action in result { @has_moved_on_for(old self, action) }
  }

  claim @horizon.follows_write(old @horizon, record)
  claim every other: Int {
    other == record.run or @phase(other) == (old self).phase(other)
  }

  claim if succeeds {
    @phase(record.run) == match (record.kind, (old self).phase(record.run)) {
      (:promised, :promising) => Phase.in_doubt
      (:committed, :saving(:commit)) => :applying(:commit)
      (:aborted, :refusing | :saving(:abort)) => :applying(:abort)
      (_, before) => before
    }
  }

  claim @keeps_patience(old self) and @notes_refusals(old self, :unstated)
  claim if succeeds { asks_nobody(result) }
  claim succeeds == (old self).accepts_write(record)
  claim if succeeds { @follows_up(old self, record.run, result) }
  claim if succeeds {
    match (record.kind, (old self).phase(record.run)) {
      (:promised, :promising) => @tells(result, :yes, record.run, coordinator_address)
      (:aborted, :refusing) => @announces(record.run, result)
      (:released, _) => @horizon.saved >= record.run and result.has(:release(@horizon.saved))
      // The release may have come too soon to delete this record.
      (:promised, :released) => record.run > @horizon.saved or result.has(:release(@horizon.saved))
      else => true
    }
  }

  run = record.run
  check_run(run)
  seat = Seat.of(@address, record.store_count)
  match (record.kind, @checked_phase(seat, run)) {
    (:begun, _) => fail :wrong_role
    (:promised, :promising) => {
      @enter(seat, run, :in_doubt)
      [seat.message(:yes, run).send_to(coordinator_address), :set_timer(run)]
    }
    // A cancel or an abort overtook the write, so there's no vote to send.
    (:promised, :refusing | :saving(:abort) | :applying(:abort) | :finished(:abort)) => []
    (:promised, :released) => if run <= @horizon.saved { [:release(@horizon.saved)] } else { [] }
    (:committed, :saving(:commit)) => {
      @enter(seat, run, :applying(:commit))
      [:commit(run)]
    }
    (:aborted, :saving(:abort)) => {
      @enter(seat, run, :applying(:abort))
      [:abort(run)]
    }
    (:aborted, :refusing) => {
      @enter(seat, run, :applying(:abort))
      @progress(run).announce_refusal(run) + [:abort(run)]
    }
    (:released, _) => [@horizon.save(run)]
    else => fail :not_asked
  }
}

// Reports that a message has arrived from the coordinator or another store.
export fn Participant.receive(edit self, message: Message) -> List<Action> fails Problem {
  claim if fails { identical(self, old self) }
  claim @keeps_stores(old self)
  claim if succeeds { @notes_hearsay(old self, message) }
  claim if succeeds {
    every action in result { @may_ask(action) }
  }

  claim if succeeds {
    every action in result { @has_moved_on_for(old self, action) }
  }

  claim @horizon.follows_closing(old @horizon)
  claim @horizon == old @horizon or message.kind is :release and @horizon.closed <= message.run
  claim every run: Int { may_move((old self).phase(run), @phase(run), run, message) }
  claim if (old self).phase(message.run) is :unknown and is_open(@phase(message.run)) {
    @stores_in(message.run) == message.store_count
  }

  claim @keeps_patience(old self) and @notes_refusals(old self, :gave_up)
  claim if succeeds { asks_nobody(result) }
  claim succeeds == (old self).accepts(message)
  claim if succeeds { @has_handled(old self, message, result) }
  claim if succeeds { @follows_up(old self, message.run, result) }
  claim if succeeds { @horizon.logs_closing(old @horizon, result) }

  seat = Seat.of_message(@address, message)
  run = message.run
  match message.kind {
    :prepare if message.from == coordinator_address =>
      @prepare(seat, run, Patience.of(message.patience))
    :commit => @learn_commit(seat, run)
    :abort => @learn_abort(seat, run, message.blame())
    :ask if message.from != coordinator_address => @answer(seat, message)
    :release if message.from == coordinator_address => @close_old_runs(seat, run)
    :prepare | :yes | :no | :ask | :done | :release => fail :wrong_role
  }
}

// Reports that a `commit` or `abort` action has been carried out, and would survive a power cut.
export fn Participant.applied(edit self, run: Int) -> List<Action> fails Problem {
  claim if fails { identical(self, old self) }
  claim @keeps_stores(old self) and @keeps_hearsay(old self)
  claim if succeeds {
    every action in result { @may_ask(action) }
  }

  claim if succeeds {
    every action in result { @has_moved_on_for(old self, action) }
  }

  claim @differs_only_in(old self, run)
  claim if (old self).phase(run) is :applying(outcome) {
    succeeds and @phase(run) == :finished(outcome)
  } else {
    fails
  }

  claim @keeps_patience(old self) and @notes_refusals(old self, :unstated)
  claim if succeeds { @pursues(run, result) and asks_nobody(result) }

  check_run(run)
  progress = @runs.get(run) else fail :not_asked
  :applying(outcome) = progress.phase else fail :not_asked
  @enter(progress.seat, run, :finished(outcome))
  [progress.message(:done, run).send_to(coordinator_address), :set_timer(run)]
}

// Reports that a run's timer has gone off. A store that hasn't voted gives up, unless the timeout
// is a patient one. One that's in doubt asks the coordinator and the run's other stores for the
// outcome.
export fn Participant.timeout(edit self, run: Int) -> List<Action> fails Problem {
  claim if fails { identical(self, old self) }
  claim @keeps_stores(old self) and @keeps_hearsay(old self)
  claim if succeeds {
    every action in result { @may_ask(action) }
  }

  claim if succeeds {
    every action in result {
      action == :set_timer(run) or @has_moved_on_for(old self, action)
    }
  }

  claim @differs_only_in(old self, run)

  // Time only moves a run that the store hasn't voted on, and only once its patience is spent.
  spec was_patient = (old self).is_patient(run)
  claim if (old self).phase(run) is :preparing and not was_patient {
    @phase(run) is :refusing
  } else if was_patient {
    @phase(run) == (old self).phase(run)
      and @patience_in(run).is_next_after((old self).patience_in(run))
  } else {
    identical(self, old self)
  }

  claim @notes_refusals(old self, :gave_up)
  claim every other: Int {
    other == run or @patience_in(other) == (old self).patience_in(other)
  }

  claim if succeeds {
    every action in result {
      action is not :send(sent)
        or sent.kind is not :ask
        or sent.run == run and sent.is_patient == was_patient
    }
  }

  // A store goes on asking for the outcome until it hears it, and then for the release.
  claim succeeds == (run >= 1)
  claim if succeeds {
    match (old self).phase(run) {
      :preparing if was_patient => result == [:set_timer(run)]
      :preparing | :finished(_) => @pursues(run, result)
      :in_doubt => @resumes(run, result, was_patient)
      else => true
    }
  }

  check_run(run)
  edit progress = @runs.get(run) else return []
  Progress { seat, phase, .. } = progress
  is_patient = progress.patience.spend()
  match phase {
    :preparing => if is_patient { [:set_timer(run)] } else { @refuse(seat, run, :gave_up) }
    :in_doubt => ask_everyone(seat, run, is_patient)
    :finished(_) => [progress.message(:done, run).send_to(coordinator_address), :set_timer(run)]
    :unknown | :refusing | :promising | :saving(_) | :applying(_) | :released => []
  }
}

fn Participant.replay(edit self, record: Record) fails Problem {
  if record.kind is :begun { fail :wrong_role }
  if record.run <= @horizon.closed { return }

  seat = Seat.of(@address, record.store_count)
  patience = Patience.of(record.patience)
  phase: Phase = match (record.kind, @checked_phase(seat, record.run)) {
    (:committed, :applying(:abort)) | (:aborted, :applying(:commit)) => fail :contradiction
    (:committed, _) => :applying(:commit)
    (:aborted, _) => :applying(:abort)
    (:promised, :unknown) => :in_doubt
    else => return
  }

  refusal = if record.kind is :aborted { record.refusal } else { :unstated }
  _ = @runs.put(record.run, Progress { seat, phase, patience, refusal })
}

// Picks each open run up from where the log left it.
fn Participant.resume(self) -> List<Action> {
  claim every action in result { @may_ask(action) and @asks_afresh(action) }
  claim every run: Int {
    @phase(run) is not (:applying(_) | :in_doubt)
      or @resumes(run, result, @patience_in(run).limit > 0)
  }

  claim @horizon.saved == 0 or result.has(:release(@horizon.saved))

  var actions = @horizon.resume()
  runs = @open_runs()
  for at, run in runs {
    invariant every earlier in runs[..at] {
      @phase(earlier) is not (:applying(_) | :in_doubt)
        or @resumes(earlier, actions, @patience_in(earlier).limit > 0)
    }

    progress = @progress(run)
    Progress { seat, phase, patience, refusal, .. } = progress
    if phase is :applying(outcome) {
      // The crash may have come before anybody was told of the store's refusal.
      if refusal is not :unstated { actions.append(progress.announce_refusal(run)) }
      actions.push(outcome.apply(run))
    }

    if phase is :in_doubt {
      actions.append(ask_everyone(seat, run, is_patient: patience.limit > 0))
    }
  }

  actions
}

// Answers a request for the store's vote. The coordinator may have missed one that it has given.
fn Participant.prepare(edit self, seat: Seat, run: Int, patience: Patience) -> List<Action>
    fails Problem {
  proved require run >= 1 and seat.address == @address

  match @checked_phase(seat, run) {
    :unknown => {
      _ = @runs.put(run, Progress { seat, phase: :preparing, patience })
      [:prepare(run), :set_timer(run)]
    }
    :in_doubt => [seat.message(:yes, run).send_to(coordinator_address)]
    :applying(:abort) | :finished(:abort) if @progress(run).refusal is not :unstated => {
      [@progress(run).message(:no, run).send_to(coordinator_address)]
    }
    :preparing | :refusing | :promising | :saving(_) | :applying(_) | :finished(_) | :released => []
  }
}

// Nobody is told of a refusal until it's logged. Otherwise a crash could erase it, and a repeated
// `prepare` could then get a yes.
fn Participant.refuse(edit self, seat: Seat, run: Int, refusal: Refusal) -> List<Action> {
  proved require run > @horizon.closed and seat.address == @address and refusal is not :unstated

  _ = @runs.put(run, Progress { seat, phase: :refusing, refusal })
  [:write(Record { ..seat.record(:aborted, run), refusal })]
}

fn Participant.learn_commit(edit self, seat: Seat, run: Int) -> List<Action> fails Problem {
  proved require run >= 1 and seat.address == @address

  match @checked_phase(seat, run) {
    :in_doubt => {
      @enter(seat, run, :saving(:commit))
      [seat.write(:committed, run)]
    }
    :saving(:commit) | :applying(:commit) | :released => []
    :finished(:commit) => [@progress(run).message(:done, run).send_to(coordinator_address)]
    else => fail :contradiction
  }
}

fn Participant.learn_abort(edit self, seat: Seat, run: Int, blame: Blame) -> List<Action>
    fails Problem {
  proved require run >= 1 and seat.address == @address and blame.fits(seat.store_count)
  claim if succeeds {
    every action in result { @may_ask(action) }
  }

  // The blame is noted in every phase, since the outcome may have come first without one.
  match @checked_phase(seat, run) {
    :unknown | :preparing | :promising | :in_doubt => {
      @enter(seat, run, :saving(:abort))
      @hear(run, blame)
      [seat.write(:aborted, run)]
    }
    :refusing | :saving(:abort) | :applying(:abort) => {
      @hear(run, blame)
      []
    }
    :finished(:abort) => {
      @hear(run, blame)
      [@progress(run).message(:done, run).send_to(coordinator_address)]
    }
    :saving(:commit) | :applying(:commit) | :finished(:commit) => fail :contradiction
    :released => []
  }
}

// Notes who refused a run, unless the store has already heard of a refusal.
fn Participant.hear(edit self, run: Int, blame: Blame) {
  proved require is_abandoning(@phase(run)) and blame.fits(@stores_in(run))
  claim never panics
  claim @address == old @address and @horizon == old @horizon
  claim every any_run: Int {
    known = (old self).hearsay_in(any_run)
    @phase(any_run) == (old self).phase(any_run)
      and @stores_in(any_run) == (old self).stores_in(any_run)
      and @patience_in(any_run) == (old self).patience_in(any_run)
      and @refusal_in(any_run) == (old self).refusal_in(any_run)
      and @hearsay_in(any_run) == if any_run == run and known == nobody { blame } else { known }
  }

  // This only saves looking the run up again.
  if blame == nobody { return }

  edit progress = @runs.get(run) else panic("a run that's being abandoned is open")
  if progress.hearsay == nobody { progress.hearsay = blame }
}

fn ask_everyone(seat: Seat, run: Int, is_patient: Bool) -> List<Action> {
  question = Message { ..seat.message(:ask, run), is_patient }
  question.send_to_stores() + [question.send_to(coordinator_address), :set_timer(run)]
}

// Answers a store that's in doubt. If this one hasn't voted, it can end the doubt by giving up,
// once the asker has run out of patience.
fn Participant.answer(edit self, seat: Seat, question: Message) -> List<Action> fails Problem {
  proved require question.run >= 1 and seat.address == @address

  Message { run, from, is_patient, .. } = question
  match @checked_phase(seat, run) {
    :unknown | :preparing => if is_patient { [] } else { @refuse(seat, run, :gave_up) }
    :applying(outcome) | :finished(outcome) => {
      [@progress(run).message(outcome.message_kind(), run).send_to(from)]
    }
    :refusing | :promising | :in_doubt | :saving(_) => []
    // Every store has finished a released run, so the question is an old one.
    :released => []
  }
}

// Forgets the oldest runs, up to `through`. It stops at one that the caller is still applying,
// which will ask to be released by saying `done`.
fn Participant.close_old_runs(edit self, seat: Seat, through: Int) -> List<Action> {
  claim terminates

  was_closed = @horizon.closed
  while @runs.first() is some(oldest)
      and oldest.key <= through
      and oldest.value.phase is :finished(_) {
    decreases @runs.entries().size

    @horizon.closed = oldest.key
    _ = @runs.pop_first()
  }

  if @horizon.closed == was_closed { [] } else { [seat.write(:released, @horizon.closed)] }
}

// Moves a run to its next phase, and opens it if it's new.
fn Participant.enter(edit self, seat: Seat, run: Int, phase: Phase) {
  proved require run > @horizon.closed and is_open(phase) and seat.address == @address
  proved require not is_open(@phase(run)) or @stores_in(run) == seat.store_count
  proved require may_have_refusal(phase, @refusal_in(run))
  proved require is_abandoning(phase) or @hearsay_in(run) == nobody
  claim @differs_only_in(old self, run) and @phase(run) == phase
  claim @stores_in(run) == seat.store_count
  claim every any_run: Int {
    @patience_in(any_run) == (old self).patience_in(any_run)
      and @refusal_in(any_run) == (old self).refusal_in(any_run)
      and @hearsay_in(any_run) == (old self).hearsay_in(any_run)
  }

  if edit @runs.get(run) is some(progress) {
    progress.phase = phase
  } else {
    _ = @runs.put(run, Progress { seat, phase })
  }
}

fn Participant.progress(self, run: Int) -> Progress {
  proved require is_open(@phase(run))
  claim never panics

  @runs.get(run) else panic("an open run is in the map")
}

// Returns a run's phase, for a record or a message that gives this seat. It's refused if the run is
// open with other stores.
fn Participant.checked_phase(self, seat: Seat, run: Int) -> Phase fails Problem {
  progress = @runs.get(run) else return @phase(run)
  if progress.seat != seat { fail :contradiction }
  progress.phase
}

// ---- The terms that the claims use ----

spec fn is_open(phase: Phase) -> Bool { phase is not (:unknown | :released) }

spec fn is_abandoning(phase: Phase) -> Bool {
  phase is :refusing | :saving(:abort) | :applying(:abort) | :finished(:abort)
}

// An open run's stores are 1 to this. It's 0 for any other run.
pub spec fn Participant.stores_in(self, run: Int) -> Int {
  progress = @runs.get(run) else return 0
  progress.seat.store_count
}

pub spec fn Participant.patience_in(self, run: Int) -> Patience {
  progress = @runs.get(run) else return Patience {}
  progress.patience
}

// The run's next timeout will be a patient one.
pub spec fn Participant.is_patient(self, run: Int) -> Bool { @patience_in(run).left > 0 }

pub spec fn Participant.refusal_in(self, run: Int) -> Refusal {
  progress = @runs.get(run) else return :unstated
  progress.refusal
}

pub spec fn Participant.hearsay_in(self, run: Int) -> Blame {
  progress = @runs.get(run) else return nobody
  progress.hearsay
}

// Whom this kind of message from the store has to blame.
pub spec fn Participant.blame_in(self, kind: MessageKind, run: Int) -> Blame {
  opaque
  if kind is not (:commit | :abort | :done) { return nobody }

  refusal = @refusal_in(run)
  if refusal is :unstated { @hearsay_in(run) } else { Blame { store: @address, refusal } }
}

spec fn may_have_refusal(phase: Phase, refusal: Refusal) -> Bool {
  match phase {
    :refusing => refusal is not :unstated
    :applying(:abort) | :finished(:abort) => true
    else => refusal is :unstated
  }
}

// No run that's still waiting for its outcome has gained or lost any patience.
pub spec fn Participant.keeps_patience(self, before: Participant) -> Bool {
  every run: Int {
    before.phase(run) is :unknown
      or @phase(run) is not (:preparing | :promising | :in_doubt)
      or @patience_in(run) == before.patience_in(run)
  }
}

// A run that the store has just begun to refuse has this reason, and every other keeps its own.
pub spec fn Participant.notes_refusals(self, before: Participant, refusal: Refusal) -> Bool {
  every run: Int {
    if @phase(run) is :refusing and before.phase(run) is not :refusing {
      @refusal_in(run) == refusal
    } else {
      @phase(run) is :released or @refusal_in(run) == before.refusal_in(run)
    }
  }
}

pub spec fn Participant.keeps_hearsay(self, before: Participant) -> Bool {
  opaque
  every run: Int { @hearsay_in(run) == before.hearsay_in(run) }
}

// Until its release, a run has the first blame that any `abort` has brought.
pub spec fn Participant.notes_hearsay(self, before: Participant, message: Message) -> Bool {
  opaque
  every run: Int {
    known = before.hearsay_in(run)
    is_news = run == message.run and message.kind is :abort and known == nobody
    @phase(run) is :released or @hearsay_in(run) == if is_news { message.blame() } else { known }
  }
}

// A run that's in doubt has all the patience that its promise gives it, and an abandoned one has
// the refusal that was logged. No other store is blamed.
pub spec fn Participant.recalls(self, log: [Record], run: Int) -> Bool {
  @hearsay_in(run) == nobody and match @phase(run) {
    :in_doubt => any record in log {
      record.kind is :promised and record.run == run and @patience_in(run).is_fresh(record.patience)
    }
    :applying(:abort) => any record in log {
      record.kind is :aborted and record.run == run and record.refusal == @refusal_in(run)
    }
    else => true
  }
}

pub spec fn asks_nobody(actions: [Action]) -> Bool {
  every action in actions { action is not :send(Message { kind: :ask, .. }) }
}

// A question from a restart is a patient one, unless the run's patience is 0.
pub spec fn Participant.asks_afresh(self, action: Action) -> Bool {
  action is not :send(Message { kind: :ask, run, is_patient, .. })
    or is_patient == (@patience_in(run).limit > 0)
}

// Every run that was open in `before` has the stores that it had, unless it has been released.
pub spec fn Participant.keeps_stores(self, before: Participant) -> Bool {
  @address == before.address and every run: Int {
    before.phase(run) is :unknown
      or @phase(run) is :released
      or @stores_in(run) == before.stores_in(run)
  }
}

// The record's run has the stores that the record gives it, unless it has been released.
pub spec fn Participant.has_stores_of(self, record: Record) -> Bool {
  record.run <= @horizon.closed or @stores_in(record.run) == record.store_count
}

// One of the actions sends this message about an open run.
pub spec fn Participant.tells(
  self,
  actions: [Action],
  kind: MessageKind,
  run: Int,
  to: Int,
) -> Bool {
  refusal = if kind is :no { @refusal_in(run) } else { :unstated }
  store_count = @stores_in(run)
  message = Message { kind, refusal, run, from: @address, to, store_count }
  actions.has(:send(message.blaming(@blame_in(kind, run))))
}

// The actions ask the coordinator and the run's other stores for its outcome.
pub spec fn Participant.asks_all(self, actions: [Action], run: Int, is_patient: Bool) -> Bool {
  store_count = @stores_in(run)
  question = Message {
    kind: :ask,
    is_patient,
    run,
    from: @address,
    to: coordinator_address,
    store_count,
  }

  actions.has(:send(question)) and tells_every_store(actions, question)
}

// What a store may ask of its caller, given where its runs stand.
pub spec fn Participant.may_ask(self, action: Action) -> Bool {
  match action {
    :write(Record { kind, refusal, run, store_count, patience }) => @address <= store_count
      and patience == (if kind is :promised { @patience_in(run).limit } else { 0 })
      and refusal == (if kind is :aborted { @refusal_in(run) } else { :unstated })
      and (kind is :released or store_count == @stores_in(run))
      and match kind {
        :promised => @phase(run) is :promising
        :committed => @phase(run) is :saving(:commit)
        :aborted => @phase(run) is :refusing | :saving(:abort)
        :released => 1 <= run <= @horizon.closed
        :begun => false
      }
    :send(message) => is_sent_by(message, @address)
      and message.store_count == @stores_in(message.run)
      and message.blame() == @blame_in(message.kind, message.run)
      and suits_a_store(message)
      and match message.kind {
        :yes | :ask => @phase(message.run) is :in_doubt
        :commit => @phase(message.run) is :applying(:commit) | :finished(:commit)
        :abort => @phase(message.run) is :applying(:abort) | :finished(:abort)
        :no => @phase(message.run) is :applying(:abort) | :finished(:abort)
          and message.refusal == @refusal_in(message.run)
          and message.refusal is not :unstated
        :done => @phase(message.run) is :finished(_)
        :prepare | :release => false
      }
    :prepare(run) => @phase(run) is :preparing
    :commit(run) => @phase(run) is :applying(:commit)
    :abort(run) => @phase(run) is :applying(:abort)
    :release(run) => run <= @horizon.saved
    :set_timer(run) => @phase(run) is :preparing | :in_doubt | :finished(_)
  }
}

// A store may send this kind of message to that kind of node.
pub spec fn suits_a_store(message: Message) -> Bool {
  match message.kind {
    :yes | :no | :done => message.to == coordinator_address
    :commit | :abort => message.to != coordinator_address
    :ask => true
    :prepare | :release => false
  }
}

// The record is one that this store could have written, and the log doesn't contradict it.
pub spec fn fits_store_log(record: Record, address: Int, log: [Record]) -> Bool {
  record.run >= 1
    and record.store_count >= 1
    and record.patience >= 0
    and agrees_with_log(record, log)
    and match record.kind {
      :begun => false
      :committed => address <= record.store_count and not has_record(log, :aborted, record.run)
      :promised | :aborted => address <= record.store_count
      :released => true
    }
}

// Work is only asked for, and a timer only set, for a run that has just moved on. Otherwise the
// caller would do the work twice, or a stream of messages could keep the timer from going off.
pub spec fn Participant.has_moved_on_for(self, before: Participant, action: Action) -> Bool {
  match action {
    :write(Record { kind: :released, run, .. }) => run > before.horizon.closed
    :write(Record { run, .. }) | :prepare(run) | :commit(run) | :abort(run) | :set_timer(run) =>
      @phase(run) != before.phase(run)
    :send(_) | :release(_) => true
  }
}

// The actions include what a run in this phase needs, to be sure of a later report about it.
pub spec fn Participant.pursues(self, run: Int, actions: [Action]) -> Bool {
  has_timer = actions.has(:set_timer(run))
  match @phase(run) {
    :unknown | :released => true
    :preparing => actions.has(:prepare(run)) and has_timer
    :promising => writes(actions, :promised, run)
    :in_doubt => has_timer
    :saving(:commit) => writes(actions, :committed, run)
    :saving(:abort) | :refusing => writes(actions, :aborted, run)
    :applying(:commit) => actions.has(:commit(run))
    :applying(:abort) => actions.has(:abort(run))
    :finished(_) => @tells(actions, :done, run, coordinator_address) and has_timer
  }
}

// A run that has entered a new phase is pursued.
pub spec fn Participant.follows_up(self, before: Participant, run: Int, actions: [Action]) -> Bool {
  @phase(run) == before.phase(run) or @pursues(run, actions)
}

// If the store has logged its own refusal, the actions tell all of the run's other nodes.
pub spec fn Participant.announces(self, run: Int, actions: [Action]) -> Bool {
  opaque
  @refusal_in(run) is :unstated
    or @phase(run) is :refusing
    or tells_of_refusal(actions, run, @address, @stores_in(run), @refusal_in(run))
}

// The actions send this store's `no` to the coordinator, and an `abort` that blames it to each
// peer.
pub spec fn tells_of_refusal(
  actions: [Action],
  run: Int,
  from: Int,
  store_count: Int,
  refusal: Refusal,
) -> Bool {
  opaque
  no = Message { kind: :no, refusal, run, from, to: coordinator_address, store_count }
  abort = Message {
    ..no,
    kind: :abort,
    refusal: :unstated,
    blamed_store: from,
    blamed_for: refusal,
  }

  actions.has(:send(no)) and tells_every_store(actions, abort)
}

// The run is pursued. Its other nodes are asked for its outcome if it's in doubt, and are told if
// the store has refused it.
pub spec fn Participant.resumes(self, run: Int, actions: [Action], is_patient: Bool) -> Bool {
  @pursues(run, actions)
    and (@phase(run) is not :in_doubt or @asks_all(actions, run, is_patient))
    and @announces(run, actions)
}

// A vote that was asked for is accepted, even if the run has been abandoned since.
pub spec fn Participant.accepts_vote(self, run: Int) -> Bool {
  match @phase(run) {
    :preparing | :refusing | :released => true
    :saving(outcome) | :applying(outcome) | :finished(outcome) => outcome is :abort
    :unknown | :promising | :in_doubt => false
  }
}

pub spec fn Participant.accepts_write(self, record: Record) -> Bool {
  @address <= record.store_count
    and @has_stores_of(record)
    and match (record.kind, @phase(record.run)) {
      (:promised, :promising | :refusing | :released)
        | (:promised, :saving(:abort) | :applying(:abort) | :finished(:abort))
        | (:committed, :saving(:commit))
        | (:aborted, :refusing | :saving(:abort))
        | (:released, :released) => true
      else => false
    }
}

// A message is only refused if its sender had no business sending it, or if it contradicts the run.
pub spec fn Participant.accepts(self, message: Message) -> Bool {
  phase = @phase(message.run)
  is_addressed_to(message, @address)
    and (message.kind is :release
      or not is_open(phase)
      or message.store_count == @stores_in(message.run))
    and match message.kind {
      :prepare => message.from == coordinator_address and message.patience >= 0
      :release => message.from == coordinator_address
      :ask => message.from != coordinator_address
      :commit => phase is (:in_doubt
        | :saving(:commit)
        | :applying(:commit)
        | :finished(:commit)
        | :released)
      :abort => phase is not (:saving(:commit) | :applying(:commit) | :finished(:commit))
      :yes | :no | :done => false
    }
}

// What a store has to do about a message that it accepts.
pub spec fn Participant.has_handled(
  self,
  before: Participant,
  message: Message,
  actions: [Action],
) -> Bool {
  Message { kind, run, from, .. } = message
  match (kind, before.phase(run)) {
    (:prepare, :unknown) =>
      @phase(run) is :preparing and @patience_in(run).is_fresh(message.patience)
    (:prepare, :in_doubt) => @tells(actions, :yes, run, coordinator_address)
    (:prepare, :applying(:abort) | :finished(:abort)) =>
      @refusal_in(run) is :unstated or @tells(actions, :no, run, coordinator_address)
    (:commit, :in_doubt) => @phase(run) is :saving(:commit)
    (:abort, :unknown | :preparing | :promising | :in_doubt) => @phase(run) is :saving(:abort)
    (:commit | :abort, :finished(_)) => @tells(actions, :done, run, coordinator_address)
    (:ask, :unknown | :preparing) if message.is_patient =>
      identical(self, before) and actions.is_empty()
    (:ask, :unknown | :preparing) => @phase(run) is :refusing
    (:ask, :applying(:commit) | :finished(:commit)) => @tells(actions, :commit, run, from)
    (:ask, :applying(:abort) | :finished(:abort)) => @tells(actions, :abort, run, from)
    (:release, _) => @has_closed_through(run)
    else => true
  }
}

// The oldest open run is either unfinished, or later than this one.
pub spec fn Participant.has_closed_through(self, through: Int) -> Bool {
  oldest = @runs.first() else return true
  oldest.key > through or oldest.value.phase is not :finished(_)
}

// Nothing differs from `before`, except perhaps for this run.
pub spec fn Participant.differs_only_in(self, before: Participant, run: Int) -> Bool {
  @address == before.address and @horizon == before.horizon and every other: Int {
    other == run
      or @phase(other) == before.phase(other) and @stores_in(other) == before.stores_in(other)
  }
}

pub spec fn logged_phase(log: [Record], run: Int) -> Phase {
  if has_record(log, :committed, run) { return :applying(:commit) }
  if has_record(log, :aborted, run) { return :applying(:abort) }
  if has_record(log, :promised, run) { :in_doubt } else { :unknown }
}

// What a message may do to a run's phase.
pub spec fn may_move(before: Phase, after: Phase, run: Int, message: Message) -> Bool {
  after == before or match (message.kind, before, after) {
    (:prepare, :unknown, :preparing)
      | (:commit, :in_doubt, :saving(:commit))
      | (:abort, :unknown | :preparing | :promising | :in_doubt, :saving(:abort)) =>
        run == message.run
    (:ask, :unknown | :preparing, :refusing) => run == message.run and not message.is_patient
    (:release, :unknown | :finished(_), :released) => run <= message.run
    else => false
  }
}
