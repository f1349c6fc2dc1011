// Proves the rules for a whole group, by running the real nodes through any list of events. It
// isn't part of the built library.
part proofs/invariant

import ./src/coordinator { Coordinator, fits_coordinator_log }
import ./src/participant {
  Participant, Phase, Vote, fits_store_log, suits_a_store, tells_of_refusal,
}
import ./src/protocol {
  Action, Blame, Horizon, Message, MessageKind, Outcome, Record, RecordKind, Refusal,
  agrees_with_log, has_record, is_sent_by, nobody, writes,
}

// ---- What's assumed of the machines and the network ----

// Something that happens at one machine. An event that couldn't happen is skipped.
pub type Event =
  // A run is begun with this patience.
  | begin(Int, Int)
  | vote(Int, Vote)
  // Anybody may try to cancel any run at any moment.
  | cancel(Int)
  | apply(Int)
  // Any timer may go off at any moment.
  | time_out(Int)
  // A write that was asked for since the last restart reaches the disk, unknown to the node.
  | save(Record)
  // The node is told of a record that has reached the disk.
  | confirm(Record)
  // Any message that was ever sent arrives, whether or not it has before.
  | deliver(Message)
  // The node loses its memory and its unsaved writes, and starts again from this log. The
  // coordinator is given this number of stores.
  | restart(List<Record>, Int)
  // This store's run is listed for repair, and the coordinator is given a `done` in its name. The
  // store needn't be down, so this covers whatever it did before it was lost.
  | write_off(Int)
  // A new store takes this one's address, with only this `released` record in its log.
  | replace(Record)

fn Event.reports_on(self, action: Action) -> Bool {
  match self {
    :vote(run, _) => action == :prepare(run)
    :apply(run) => action == :commit(run) or action == :abort(run)
    :time_out(run) => action == :set_timer(run)
    :confirm(record) => action == :write(record)
    :begin(..) | :cancel(_) | :save(_) | :deliver(_) | :restart(..) => false
    :write_off(_) | :replace(_) => false
  }
}

// What either kind of node has asked for, and what its disk holds.
pub data Machine {
  // Every action that the node has ever returned.
  history: List<Action> = [],
  // Those since its last restart.
  recent: List<Action> = [],
  // Those of the recent ones that the caller hasn't reported on.
  pending: List<Action> = [],
  // Every record that has ever reached the disk, including those that were deleted.
  disk: List<Record> = [],
  // The runs whose outcomes have been carried out, or listed for repair.
  applied: List<Int> = [],
}

fn Machine.new(actions: List<Action>) -> Machine {
  Machine { history: actions, recent: actions, pending: actions }
}

// A log has only records that reached the disk, and has all of those that weren't released.
fn Machine.could_read(self, log: [Record]) -> Bool {
  log.all(record => @disk.has(record)) and @disk.all(record => {
    log.has(record)
      or @history.any(action => action is :release(through) and record.is_released_by(through))
  })
}

fn Machine.note(edit self, actions: [Action]) {
  @history.extend(actions)
  @recent.extend(actions)
  @pending.extend(actions)
}

fn Machine.tick_off(edit self, event: Event) {
  claim identical(self, Machine { ..old self, pending: @pending })
  claim every action in old @pending { event.reports_on(action) or @pending.has(action) }
  claim every action in @pending { (old @pending).has(action) and not event.reports_on(action) }

  @pending.retain(action => not event.reports_on(action))
}

fn Machine.save(edit self, record: Record) {
  if @recent.has(:write(record)) { @disk.push(record) }
}

// The coordinator's machine, with its node and what has happened there.
pub data Hub {
  node: Coordinator,
  machine: Machine,
  // The number of stores that it was last started with.
  store_count: Int,
  // What that number was when each run was last begun.
  store_counts: Map<Int, Int> = Map(),
  // The patience that the claims' run was last begun with.
  patience: Int = 0,
  // How many timeouts it has had since then, before its voting ended.
  timeouts: Int = 0,
  // Whether the coordinator has restarted since then.
  has_restarted: Bool = false,
  // Whether a cancel of the run has succeeded here since then.
  has_canceled: Bool = false,
}

// The run has had more timeouts than its patience, before its votes were all in.
fn Hub.has_run_out(self) -> Bool { @timeouts > @patience }

// What a store has done about the claims' run.
pub data Conduct {
  // How many timeouts it has had while the run was open there.
  timeouts: Int = 0,
  // Whether its program has voted no, while it was being asked.
  has_voted_no: Bool = false,
  // Whether the run has been canceled there, while it was staging or logging its promise.
  has_canceled: Bool = false,
  // How it last came to abandon the run. It's `unstated` if it was told to.
  refusal: Refusal = :unstated,
}

// Notes an event, given the run's phase before and after it.
fn Conduct.note(edit self, event: Event, run: Int, before: Phase, after: Phase) {
  is_timeout = event == :time_out(run)
  is_question = event is :deliver(message) and message.kind is :ask and message.run == run
  if is_timeout and before is not (:unknown | :released) { @timeouts += 1 }

  if event == :vote(run, :no) and before is :preparing {
    @has_voted_no = true
    @refusal = :voted_no
  } else if event == :cancel(run) and before is :preparing | :promising {
    @has_canceled = true
    @refusal = :canceled
  } else if (is_timeout or is_question) and before is :unknown | :preparing and after is :refusing {
    @refusal = :gave_up
  } else if after is :saving(:abort) {
    @refusal = :unstated
  }
}

// A store's machine, with its node and what has happened there.
pub data Store {
  node: Participant,
  machine: Machine,
  conduct: Conduct = Conduct {},
  // The blame in each message about the claims' run that it has received.
  heard: List<Blame> = [],
}

fn Store.step(edit self, event: Event, run: Int, facts: ProofOnly<Facts>) {
  proved require @is_sound(run, facts)
  proved require event is not :deliver(message) or is_honest(message, run, facts)
  claim @extends(old self, run)
  claim @is_sound(run, facts.with_news_from(self, run))
  claim if (old self).is_attended(run) { @is_attended(run) }
  claim if (old self).accepts_reports(run) { @accepts_reports(run) }
  claim if (old self).has_spoken_up(run) { @has_spoken_up(run) }
  claim every blame in @heard {
    (old @heard).has(blame) or event is :deliver(mail) and mail.run == run and mail.blame() == blame
  }

  if event is :confirm(record) and not @machine.disk.has(record) { return }

  @machine.tick_off(event)

  // A record has only one version, so its confirmation leaves no other write of it pending.
  prove if event is :confirm(record) and record.run == run and record.kind is not :released {
    not (old self).accepts_reports(run) or not @machine.is_writing(record.kind, run)
  }

  before = @node.phase(run)
  actions = match event {
    :begin(..) | :write_off(_) | :replace(_) => return
    :vote(voted, vote) => @node.vote(voted, vote)
    :cancel(canceled) => @node.cancel(canceled)
    :apply(finished) => {
      actions = @node.applied(finished)
      @machine.applied.push(finished)
      actions
    }
    :time_out(late) => @node.timeout(late)
    :save(record) => {
      @machine.save(record)
      return
    }
    :confirm(record) => @node.written(record)
    :deliver(message) => {
      actions = @node.receive(message)
      if message.run == run { @heard.push(message.blame()) }
      actions
    }
    :restart(log, _) => {
      if not @machine.could_read(log) { return }
      started = Participant.start(@node.address, log)
      @node = started.node
      @machine.recent = []
      @machine.pending = []
      started.actions
    }
  }

  spec earlier = @machine.recent
  @machine.note(actions)
  @conduct.note(event, run, before, @node.phase(run))

  // The invariant is much quicker to prove a part at a time.
  spec news = facts.with_news_from(self, run)
  prove @machine.supports(@node.horizon)
  prove @has_sound_phase(run, news)
  prove @has_sound_log(run, news)
  prove @node.phase(run) is :unknown | :released or @node.stores_in(run) == facts.store_count

  prove @counts_timeouts(run, news)
  prove @has_sound_refusal(run, news)
  prove every record in @machine.disk { @may_hold(record, run, news) }
  prove every action in @machine.recent {
    action is not :write(record) or @may_write(record, run, news)
  }

  prove @logs_true_details(run, news)
  prove every action in @machine.history { @acts_only_in_own_run(action, run, news) }
  prove every action in @machine.history { @backs(action, run) }
  prove @extends(old self, run)
  prove every action in actions { @node.may_ask(action) }
  prove if (old self).is_attended(run) { @is_attended(run) }

  prove @blames_fairly(run) by { stays_fair(old self, self, actions, run, news) }
  prove if (old self).has_spoken_up(run) { @has_spoken_up(run) } by {
    stays_told((old self).node, @node, earlier, actions, run)
  }
}

// The old store's records and messages stay in the model, so the rules cover both stores as one.
fn Store.replace(edit self, record: Record, run: ProofOnly<Int>, facts: ProofOnly<Facts>) {
  proved require @is_sound(run, facts)
  proved require record.kind is :released and record.is_bare() and record.store_count >= 1
  proved require record.run >= 1 and record.run == facts.released_through
  proved require run <= record.run or @node.address > facts.store_count
  claim succeeds
  claim @extends(old self, run) and @heard == old @heard
  claim @is_sound(run, facts.with_news_from(self, run))
  claim @is_attended(run) and @accepts_reports(run) and @has_spoken_up(run)

  started = Participant.start(@node.address, [record])
  @node = started.node
  @machine.disk.push(record)
  @machine.recent = []
  @machine.pending = []
  @machine.note(started.actions)
}

fn Hub.step(edit self, event: Event, run: Int, stores: [Store]) {
  proved require @is_sound(run, stores)
  proved require event is not :deliver(message)
    or message.from <= stores.size and is_true_of_sender(message, run, stores)
  proved require event is not :deliver(message)
    or message.kind is not :no
    or message.run != run
    or @may_abandon(stores) and is_done_by(message.from, message.refusal, run, stores)
  proved require event is not :deliver(message)
    or message.blame() == nobody
    or message.run != run
    or @may_abandon(stores) and is_true_blame(message.blame(), run, stores)

  // Taking one kind of event at a time keeps these searches short.
  claim @is_sound(run, stores) by { cases event }
  claim @extends(old self, run) by { cases event }
  claim if (old self).is_attended(run) { @is_attended(run) } by { cases event }
  claim if (old self).accepts_reports(run) { @accepts_reports(run) } by { cases event }

  if event is :confirm(record) and not @machine.disk.has(record) { return }

  @machine.tick_off(event)
  actions = match event {
    :begin(new_run, patience) => {
      actions = @node.begin_with_patience(new_run, patience)

      // If a crash loses a run's `begun` record, its number can go to a new run.
      @store_counts[new_run] = @store_count
      if new_run == run {
        (@patience, @timeouts, @has_restarted, @has_canceled) = (patience, 0, false, false)
      }

      actions
    }
    :vote(..) | :write_off(_) | :replace(_) => return
    :cancel(canceled) => {
      actions = @node.cancel(canceled)
      if canceled == run { @has_canceled = true }
      actions
    }
    :apply(finished) => {
      actions = @node.applied(finished)
      @machine.applied.push(finished)
      actions
    }
    :time_out(late) => {
      if late == run and @node.stage(run) is :starting | :voting { @timeouts += 1 }
      @node.timeout(late)
    }
    :save(record) => {
      @machine.save(record)
      return
    }
    :confirm(record) => @node.written(record)
    :deliver(message) => @node.receive(message)
    :restart(log, store_count) => {
      if @machine.could_read(log) and store_count <= stores.size {
        @restart(log, store_count, proof_only(run), stores)
      }

      return
    }
  }

  @machine.note(actions)

  // The invariant is much quicker to prove a part at a time.
  prove @machine.supports(@node.horizon) by { cases event }
  prove @has_sound_counts(run, stores.size) by { cases event }
  prove @has_sound_stage(run) by { cases event }
  prove @counts_timeouts(run) by { cases event }
  prove @honors_cancel(run) by { cases event }
  prove @abandons_fairly(run, stores) by { cases event }
  prove @node.stage(run) is :canceling | :decided(:abort) or @node.cause_in(run) is none
  prove @has_true_cause(run, stores) by {
    cases event
    cases (old self).node.stage(run)
  }

  prove every record in @machine.disk { @may_write(record, run, stores.size) } by { cases event }
  prove every action in @machine.recent {
    action is not :write(record) or @may_write(record, run, stores.size)
  } by {
    cases event
  }

  prove every at, store in stores {
    at >= @stores_in(run) or @has_sound_view(run, at + 1, store)
  } by {
    cases event
  }

  prove every action in @machine.history { @sends_only_logged_run(action, run, stores.size) } by {
    cases event
  }

  prove every action in @machine.history { @backs(action, run) } by { cases event }
}

fn Hub.restart(edit self, log: [Record], store_count: Int, run: ProofOnly<Int>, stores: [Store]) {
  proved require @is_sound(run, stores) and @machine.could_read(log) and store_count <= stores.size
  claim if fails { identical(self, old self) }
  claim @is_sound(run, stores)
  claim @extends(old self, run)
  claim if succeeds { @is_attended(run) and @accepts_reports(run) }

  started = Coordinator.start(store_count, log)
  @store_count = store_count
  @has_restarted = true
  @node = started.node
  @machine.recent = []
  @machine.pending = []
  @machine.note(started.actions)

  // Each open run comes from a record, so it has no more stores than that record does.
  prove every other: Int {
    @node.stage(other) is :unknown | :released
      or has_record(log, :begun, other)
      or has_record(log, :committed, other)
  }

  prove every other: Int { @node.stores_in(other) <= stores.size }
  prove @has_sound_counts(run, stores.size)
  prove every action in @machine.history { @sends_only_logged_run(action, run, stores.size) }
}

// The store at address n is `stores[n - 1]`. These are all the stores that there will ever be, and
// nothing happens at one while it isn't running.
pub data Group {
  hub: Hub,
  stores: List<Store>,
  // Each outcome that staff have been told to carry out by hand, at a store that's written off.
  repairs: List<Action> = [],
}

fn Group.new(store_count: Int, run: ProofOnly<Int>) -> Group {
  proved require run >= 1
  claim succeeds == (store_count >= 1)
  claim if succeeds { result.is_sound(run) and result.keeps_going(run) }

  started = Coordinator.start(store_count, [])
  hub = Hub { node: started.node, machine: Machine.new(started.actions), store_count }

  var stores = List<Store>()
  for at in 0..store_count {
    invariant stores.size == at
    invariant every i, store in stores {
      store.node.address == i + 1
        and store.is_sound(run, Facts {
          store_count: 0,
          is_committed: false,
          is_doomed: false,
          released_through: 0,
          patience: 0,
          is_excused: false,
        })
        and not store.has_refused(run)
        and store.heard.is_empty()
        and store.is_attended(run)
        and store.accepts_reports(run)
        and store.has_spoken_up(run)
    }

    joined = Participant.start(at + 1, [])
    stores.push(Store { node: joined.node, machine: Machine.new(joined.actions) })
  }

  Group { hub, stores }
}

fn Group.has_sent(self, message: Message) -> Bool {
  @hub.machine.history.has(:send(message))
    or @stores.any(store => store.machine.history.has(:send(message)))
}

fn Group.step(edit self, address: Int, event: Event, run: Int) {
  proved require @is_sound(run)
  claim @is_sound(run)
  claim if (old self).keeps_going(run) { @keeps_going(run) }

  if event is :deliver(message) and not @has_sent(message) { return }

  prove event is not :deliver(mail) or mail.run != run or is_true_blame(mail.blame(), run, @stores)
  if address == 0 {
    @hub.step(event, run, @stores)
  } else if 1 <= address <= @stores.size {
    spec facts = @facts(run)
    match event {
      :write_off(listed) => @write_off(address, listed, run)
      :replace(record) => if @hub.lets_replace(address, record) {
        @stores[address - 1].replace(record, proof_only(run), proof_only(facts))
      }
      else => @stores[address - 1].step(event, run, proof_only(facts))
    }
  }
}

fn Group.write_off(edit self, address: Int, listed: Int, run: Int) {
  proved require @is_sound(run) and 1 <= address <= @stores.size
  claim @is_sound(run)
  claim if (old self).keeps_going(run) { @keeps_going(run) }

  :decided(outcome) = @hub.node.stage(listed) else return
  store_count = @hub.store_counts.get(listed) else return

  @repairs.push(outcome.apply(listed))
  @stores[address - 1].machine.applied.push(listed)
  prove @is_sound(run)

  done = Message { kind: :done, run: listed, from: address, to: 0, store_count }
  @hub.step(:deliver(done), run, @stores)
}

// The record is the coordinator's latest release, which covers every run that has this store.
fn Hub.lets_replace(self, address: Int, record: Record) -> Bool {
  @machine.disk.has(record)
    and record.kind is :released
    and record.run == @node.horizon.saved
    and @machine.disk.all(other => {
      other.kind is not :begun or other.store_count < address or other.run <= record.run
    })
}

// ---- The rules ----

// Runs a new group through a list of events, each with its machine's address. A report that a node
// refuses has no effect. The coordinator can be restarted at any time, including first of all, with
// any number of stores up to `store_count`. The claims hold for whichever run you name.
pub fn live_through(store_count: Int, events: [(Int, Event)], run: Int) -> Group {
  require run >= 1
  claim succeeds == (store_count >= 1)

  // No two nodes reach opposite outcomes, and no node reaches both. Here and below, a repair by
  // hand counts as carrying an outcome out.
  claim if succeeds {
    not (result.has_ordered(:commit(run)) and result.has_ordered(:abort(run)))
  }

  // A run is posted only if each of its own stores has logged its promise.
  claim if succeeds and result.has_ordered(:commit(run)) { result.have_all_promised(run) }

  // No other store is asked about a run, votes on it, logs it or carries it out.
  claim if succeeds {
    result.keeps_to_its_stores(result.hub.machine, 0, run) and every at, store in result.stores {
      result.keeps_to_its_stores(store.machine, at + 1, run)
    }
  }

  // A run is never posted if the coordinator ran out of patience with it, or canceled it.
  claim if succeeds and (result.hub.has_run_out() or result.hub.has_canceled) {
    not result.has_ordered(:commit(run))
  }

  // Nor is it once any store has an `aborted` record, which a cancel there writes or relies on.
  claim if succeeds and any store in result.stores { store.machine.has(:aborted, run) } {
    not result.has_ordered(:commit(run))
  }

  // A store that has logged its own cancel has never said yes, even if its promise is on its disk.
  claim if succeeds {
    every store in result.stores {
      not store.has_logged_cancel(run) or every action in store.machine.history {
        action is not :send(message) or message.run != run or message.kind is not :yes
      }
    }
  }

  // A run with some patience is abandoned only if a store's program votes no, the coordinator
  // restarts, some node has had more timeouts for it than that, or it's canceled.
  claim if succeeds and result.hub.patience > 0 and result.has_ordered(:abort(run)) {
    result.hub.has_restarted
      or result.hub.has_canceled
      or result.hub.has_run_out()
      or any store in result.stores {
        store.conduct.has_voted_no
          or store.conduct.has_canceled
          or store.conduct.timeouts > result.hub.patience
      }
  }

  // A run's cause did happen. A node that it names has done just that.
  claim if succeeds { result.hub.has_true_cause(run, result.stores) }

  // A store only says no if it refused, gave up or canceled by itself, and it says which.
  claim if succeeds {
    every store in result.stores {
      every action in store.machine.history {
        action is not :send(message)
          or message.run != run
          or message.kind is not :no
          or store.has_done(message.refusal, run)
      }
    }
  }

  // A store only blames a store that did just that, through however many peers the news came.
  claim if succeeds {
    every store in result.stores {
      every action in store.machine.history {
        action is not :send(message)
          or message.run != run
          or is_true_blame(message.blame(), run, result.stores)
      }
    }
  }

  // Once a store's own refusal is on its disk, it's waiting to be told of that, or it has told the
  // coordinator and its peers since it last restarted.
  claim if succeeds {
    every at, store in result.stores {
      not store.has_done(store.conduct.refusal, run)
        or store.machine.is_writing(:aborted, run)
        or store.node.phase(run) is :released
        or tells_of_refusal(
          store.machine.recent,
          run,
          at + 1,
          result.hub.stores_in(run),
          store.conduct.refusal,
        )
    }
  }

  // A yes or a commit is sent only once its record is on the sender's disk.
  claim if succeeds {
    result.hub.machine.logs_before_sending(run)
      and every store in result.stores { store.machine.logs_before_sending(run) }
  }

  // Once its stores have all logged their promises, only the coordinator can decide to abandon the
  // run, unless a store's cancel overtook its promise.
  claim if succeeds and result.have_all_promised(run) and result.has_ordered(:abort(run)) {
    result.hub.has_abandoned(run) or any store in result.stores { store.has_logged_cancel(run) }
  }

  // No node releases a run until the coordinator and the run's stores have carried out its outcome.
  claim if succeeds and result.hub.machine.has(:begun, run) and result.has_released(run) {
    result.hub.machine.applied.has(run) and every at, store in result.stores {
      at >= result.hub.stores_in(run) or store.machine.applied.has(run)
    }
  }

  // No node forgets about an open run, and a report on what it has asked for is never refused.
  claim if succeeds { result.keeps_going(run) }

  // No message is ever refused, however late it comes.
  claim if succeeds {
    result.accepts_mail_from(result.hub.machine, run)
      and every store in result.stores { result.accepts_mail_from(store.machine, run) }
  }

  // No node writes a record that would stop it from restarting.
  claim if succeeds {
    result.hub.has_readable_log(run)
      and every store in result.stores { store.has_readable_log(run) }
  }

  var group = Group.new(store_count, proof_only(run))
  for (address, event) in events {
    invariant group.is_sound(run) and group.keeps_going(run)

    group.step(address, event, run) catch _ {}
  }

  // Only one of the run's own stores can have refused it.
  prove every at, store in group.stores {
    at < group.hub.stores_in(run) or not store.machine.has(:aborted, run)
  }

  group
}

spec fn Machine.has(self, kind: RecordKind, run: Int) -> Bool { has_record(@disk, kind, run) }

spec fn Store.has_logged_cancel(self, run: Int) -> Bool {
  @machine.has(:aborted, run) and @conduct.refusal is :canceled
}

// The store refused the run in this way, and has logged that. Unless it canceled the run, it has no
// promise on or near its disk.
spec fn Store.has_done(self, refusal: Refusal, run: Int) -> Bool {
  refusal is not :unstated and @conduct.refusal == refusal and @has_refused(run)
}

spec fn Hub.has_true_cause(self, run: Int, stores: [Store]) -> Bool {
  match @node.cause_in(run) {
    none => true
    some(:refused(named)) => is_done_by(named, :voted_no, run, stores)
    some(:given_up(named)) => is_done_by(named, :gave_up, run, stores)
    some(:timed_out(_)) => @has_run_out()
    some(:restart) => @has_restarted
    some(:said_no(_)) => false
    some(:canceled(0)) => @has_canceled
    some(:canceled(named)) => is_done_by(named, :canceled, run, stores)
  }
}

// The store that's blamed, if any, did refuse the run in that way.
spec fn is_true_blame(blame: Blame, run: Int, stores: [Store]) -> Bool {
  blame == nobody or is_done_by(blame.store, blame.refusal, run, stores)
}

spec fn is_done_by(address: Int, refusal: Refusal, run: Int, stores: [Store]) -> Bool {
  1 <= address <= stores.size and stores[address - 1].has_done(refusal, run)
}

spec fn Machine.logs_before_sending(self, run: Int) -> Bool {
  every action in @history {
    action is not :send(message) or message.run != run or match message.kind {
      :yes => @has(:promised, run)
      :commit => @has(:committed, run)
      else => true
    }
  }
}

spec fn Machine.has_released(self, run: Int) -> Bool {
  any action in @history { action is :release(through) and through >= run }
}

spec fn Group.has_released(self, run: Int) -> Bool {
  @hub.machine.has_released(run) or any store in @stores { store.machine.has_released(run) }
}

spec fn Group.has_ordered(self, action: Action) -> Bool {
  @hub.machine.history.has(action)
    or @repairs.has(action)
    or any store in @stores { store.machine.history.has(action) }
}

spec fn Group.have_all_promised(self, run: Int) -> Bool {
  1 <= @hub.stores_in(run) <= @stores.size and every at, store in @stores {
    at >= @hub.stores_in(run) or store.machine.has(:promised, run)
  }
}

// The run's own stores are 1 to this. It's 0 for a run that was never begun.
spec fn Hub.stores_in(self, run: Int) -> Int { @store_counts.get(run) else 0 }

// A release is left out, since it stands for all the earlier runs too.
spec fn Group.keeps_to_its_stores(self, machine: Machine, address: Int, run: Int) -> Bool {
  last = @hub.stores_in(run)
  every action in machine.history {
    match action {
      :send(message) =>
        message.run != run or message.kind is :release or address <= last and message.to <= last
      :write(record) => record.run != run or record.kind is :released or address <= last
      :prepare(asked) | :commit(asked) | :abort(asked) => asked != run or address <= last
      :set_timer(_) | :release(_) => true
    }
  }
}

// Each message that this machine has ever sent about the run would be accepted if it arrived now.
spec fn Group.accepts_mail_from(self, machine: Machine, run: Int) -> Bool {
  every action in machine.history {
    action is not :send(message) or message.run != run or @accepts(message)
  }
}

spec fn Group.accepts(self, message: Message) -> Bool {
  if message.to == 0 { return @hub.node.accepts(message) }
  1 <= message.to <= @stores.size and @stores[message.to - 1].node.accepts(message)
}

spec fn Hub.has_readable_log(self, run: Int) -> Bool {
  every record in @machine.disk {
    fits_coordinator_log(record) and (record.run != run or agrees_with_log(record, @machine.disk))
  }
}

// A number below 1 is no run's, so the claim for each run covers those records too.
spec fn Store.has_readable_log(self, run: Int) -> Bool {
  every record in @machine.disk {
    record.run >= 1 and (record.run != run or fits_store_log(record, @node.address, @machine.disk))
  }
}

spec fn Group.keeps_going(self, run: Int) -> Bool {
  @hub.is_attended(run) and @hub.accepts_reports(run) and every store in @stores {
    store.is_attended(run) and store.accepts_reports(run) and store.has_spoken_up(run)
  }
}

spec fn Store.has_spoken_up(self, run: Int) -> Bool { @node.announces(run, @machine.recent) }

// Whatever the run is waiting for, the caller has been asked for it, or has a timer running.
spec fn Store.is_attended(self, run: Int) -> Bool {
  pending = @machine.pending
  @machine.is_releasing(@node.horizon) and match @node.phase(run) {
    :unknown | :released => true
    :preparing => pending.has(:prepare(run)) and pending.has(:set_timer(run))
    :promising => @machine.is_writing(:promised, run)
    :saving(:commit) => @machine.is_writing(:committed, run)
    :saving(:abort) | :refusing => @machine.is_writing(:aborted, run)
    :applying(:commit) => pending.has(:commit(run))
    :applying(:abort) => pending.has(:abort(run))
    :in_doubt | :finished(_) => pending.has(:set_timer(run))
  }
}

spec fn Hub.is_attended(self, run: Int) -> Bool {
  pending = @machine.pending
  @machine.is_releasing(@node.horizon) and match @node.stage(run) {
    :unknown | :released => true
    :starting | :canceling => @machine.is_writing(:begun, run)
    :voting => pending.has(:set_timer(run))
    :saving_commit => @machine.is_writing(:committed, run)
    :decided(outcome) => (not @node.awaits(run, 0)
        or pending.has(if outcome is :commit { :commit(run) } else { :abort(run) }))
      and every store in 1..=@stores_in(run) {
        not @node.awaits(run, store) or pending.has(:set_timer(run))
      }
  }
}

spec fn Machine.is_writing(self, kind: RecordKind, run: Int) -> Bool { writes(@pending, kind, run) }

// The runs that the node has closed are released, or their `released` record is being written.
spec fn Machine.is_releasing(self, horizon: Horizon) -> Bool {
  horizon.saved == horizon.closed or @is_writing(:released, horizon.closed)
}

spec fn Store.accepts_reports(self, run: Int) -> Bool {
  every action in @machine.pending {
    match action {
      :write(record) =>
        record.run != run or @node.accepts_write(record) and @machine.recent.has(action)
      :prepare(asked) => asked != run or @node.accepts_vote(run)
      :commit(asked) | :abort(asked) => asked != run or @node.phase(run) is :applying(_)
      :set_timer(timed) => timed >= 1
      :send(_) | :release(_) => true
    }
  }
}

spec fn Hub.accepts_reports(self, run: Int) -> Bool {
  every action in @machine.pending {
    match action {
      :write(record) => record.run != run or @node.accepts_write(record) and record.is_bare()
      :prepare(_) => false
      :commit(asked) | :abort(asked) =>
        asked != run or @node.stage(run) is :decided(_) and @node.awaits(run, 0)
      :set_timer(timed) => timed >= 1
      :send(_) | :release(_) => true
    }
  }
}
