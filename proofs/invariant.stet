// Why the rules in proved.stet hold. `Group.is_sound` is true at the start, every event keeps it
// true, and the rules follow from it. It's stated for one run at a time.
part of proved

// What's true of one run across the group. `released_through` only rises, and each of the others
// never changes once it's set.
spec data Facts {
  // The stores from 1 to this may hear of the run. It's 0 until the coordinator knows that its
  // `begun` record is on its disk.
  store_count: Int,
  // It knows that its `committed` record is too.
  is_committed: Bool,
  // That can never happen.
  is_doomed: Bool,
  // The coordinator has logged a release of the runs up to this one.
  released_through: Int,
  // The patience that it was begun with. It's 0 for as long as `store_count` is.
  patience: Int,
  // Something has happened that lets the run be abandoned.
  is_excused: Bool,
}

// The facts once this store has moved on.
spec fn Facts.with_news_from(self, store: Store, run: Int) -> Facts {
  Facts {
    ..self,
    is_doomed: @is_doomed or store.has_refused(run),
    is_excused: @is_excused or @store_count > 0 and store.conduct.excuses(@patience),
  }
}

spec fn Conduct.excuses(self, patience: Int) -> Bool {
  patience == 0 or @has_voted_no or @has_canceled or @timeouts > patience
}

// The record is on the disk, or may yet reach it.
spec fn Machine.may_have(self, kind: RecordKind, run: Int) -> Bool {
  @has(kind, run) or writes(@recent, kind, run)
}

// The node's horizon agrees with its disk, so a restart can't bring back a released run.
spec fn Machine.supports(self, horizon: Horizon) -> Bool {
  (horizon.saved == 0 or @has(:released, horizon.saved))
    and (every record in @disk { record.kind is not :released or record.run <= horizon.closed })
    and (every action in @recent {
      action is not :write(Record { kind: :released, run, .. }) or run <= horizon.closed
    })
    and (every action in @history { action is not :release(run) or run <= horizon.saved })
}

spec fn is_honest(message: Message, run: Int, facts: Facts) -> Bool {
  if message.kind is :release { return message.run <= facts.released_through }

  message.run != run
    or message.store_count == facts.store_count and match message.kind {
      :commit => facts.is_committed
      :abort => facts.is_doomed and facts.is_excused
      :prepare => message.patience == facts.patience
      :ask => message.is_patient or facts.is_excused
      else => true
    }
}

// If the record belongs to this run, it has the run's number of stores.
spec fn has_store_count(record: Record, run: Int, store_count: Int) -> Bool {
  record.run != run or record.kind is :released or record.store_count == store_count
}

// The store has logged an abort. No promise ever has reached its disk or ever will, unless it's one
// that a cancel overtook.
spec fn Store.has_refused(self, run: Int) -> Bool {
  @machine.has(:aborted, run) and not @machine.may_have(:promised, run) or @has_logged_cancel(run)
}

// The store knows that its promise is on its disk, and no cancel overtook it.
spec fn Store.has_promised(self, run: Int) -> Bool {
  @machine.has(:promised, run)
    and @node.phase(run) is not (:promising | :refusing)
    and not @has_logged_cancel(run)
}

spec fn Store.extends(self, before: Store, run: Int) -> Bool {
  @node.address == before.node.address
    and (not before.has_refused(run) or @has_refused(run))
    and (not before.machine.has(:aborted, run) or @conduct.refusal == before.conduct.refusal)
    and (not before.conduct.has_voted_no or @conduct.has_voted_no)
    and (not before.conduct.has_canceled or @conduct.has_canceled)
    and @conduct.timeouts >= before.conduct.timeouts
    and (not before.has_promised(run) or @has_promised(run))
    and (not before.machine.applied.has(run) or @machine.applied.has(run))
}

spec fn Store.is_sound(self, run: Int, facts: Facts) -> Bool {
  run >= 1
    and @machine.supports(@node.horizon)
    and @node.horizon.closed <= facts.released_through
    and @has_sound_log(run, facts)
    and @has_sound_phase(run, facts)
    and @counts_timeouts(run, facts)
    and @has_sound_refusal(run, facts)
    and @logs_true_details(run, facts)
    and @has_heard_its_hearsay(run)
    and @blames_fairly(run)
    and (@node.phase(run) is :unknown | :released or @node.stores_in(run) == facts.store_count)
    and (every record in @machine.disk { @may_hold(record, run, facts) })
    and (every action in @machine.recent {
      action is not :write(record) or @may_write(record, run, facts)
    })
    and (every action in @machine.pending {
      action is not :write(record) or record.store_count >= @node.address
    })
    and (every action in @machine.history { @acts_only_in_own_run(action, run, facts) })
    and (every action in @machine.history { @has_grounds_for(action, run, facts) })
    and every action in @machine.history { @backs(action, run) }
}

// What's true of a store before anything has happened.
spec fn Store.is_new(self, address: Int, run: Int) -> Bool {
  facts = Facts {
    store_count: 0,
    is_committed: false,
    is_doomed: false,
    released_through: 0,
    patience: 0,
    is_excused: false,
  }

  @node.address == address
    and @is_sound(run, facts)
    and not @has_refused(run)
    and @heard.is_empty()
    and @is_attended(run)
    and @accepts_reports(run)
    and @has_spoken_up(run)
}

// The store has the run's patience, and only its own timeouts have used any up.
spec fn Store.counts_timeouts(self, run: Int, facts: Facts) -> Bool {
  patience = @node.patience_in(run)
  @conduct.timeouts >= 0
    and (@node.phase(run) is not (:preparing | :promising | :in_doubt)
      or patience.limit == facts.patience and patience.limit - patience.left <= @conduct.timeouts)
}

// A store only abandons a run that may be abandoned, and remembers how it came to.
spec fn Store.has_sound_refusal(self, run: Int, facts: Facts) -> Bool {
  (@node.phase(run) is not (:refusing | :saving(:abort) | :applying(:abort) | :finished(:abort))
      or facts.is_excused and @node.refusal_in(run) == @conduct.refusal)
    and (not @machine.may_have(:aborted, run)
      or facts.is_excused
        and (@conduct.refusal is :unstated | :canceled or not @machine.may_have(:promised, run)))
}

spec fn Store.has_heard_its_hearsay(self, run: Int) -> Bool {
  hearsay = @node.hearsay_in(run)
  hearsay == nobody or @heard.has(hearsay)
}

// The store only blames itself for what it did, and others for what it has heard.
spec fn Store.blames_fairly(self, run: Int) -> Bool {
  opaque
  every action in @machine.history {
    action is not :send(message)
      or message.run != run
      or message.blame() == nobody
      or @heard.has(message.blame())
      or message.blamed_store == @node.address and @has_done(message.blamed_for, run)
  }
}

proof fn stays_fair(before: Store, after: Store, actions: [Action], run: Int, facts: Facts) {
  require before.blames_fairly(run) and after.extends(before, run)
  require after.machine.history == before.machine.history + actions
  require every action in actions { after.node.may_ask(action) }
  require every blame in before.heard { after.heard.has(blame) }
  require after.has_heard_its_hearsay(run)
  require after.has_sound_phase(run, facts) and after.has_sound_refusal(run, facts)
  claim after.blames_fairly(run)
}

// A refusal has been announced if the latest actions do that, or if nothing about it has changed.
proof fn stays_told(
  before: Participant,
  after: Participant,
  earlier: [Action],
  actions: [Action],
  run: Int,
) {
  spec is_unchanged = before.phase(run) is not :refusing
    and after.address == before.address
    and after.stores_in(run) == before.stores_in(run)
    and after.refusal_in(run) == before.refusal_in(run)

  claim if after.refusal_in(run) is :unstated
      or after.phase(run) is :refusing
      or after.announces(run, actions)
      or is_unchanged and before.announces(run, earlier) {
    after.announces(run, earlier + actions)
  }
}

// So there's only one version of each of the run's records.
spec fn Store.logs_true_details(self, run: Int, facts: Facts) -> Bool {
  (every record in @machine.disk { @has_true_details(record, run, facts) })
    and every action in @machine.recent {
      action is not :write(record) or @has_true_details(record, run, facts)
    }
}

spec fn Store.has_true_details(self, record: Record, run: Int, facts: Facts) -> Bool {
  record.run != run or match record.kind {
    :promised => record.patience == facts.patience and record.refusal is :unstated
    :aborted => record.patience == 0 and record.refusal == @conduct.refusal
    :begun | :committed | :released => record.is_bare()
  }
}

spec fn Store.has_grounds_for(self, action: Action, run: Int, facts: Facts) -> Bool {
  action is not :send(message) or message.run != run or match message.kind {
    :no => @has_done(message.refusal, run)
    :ask => message.is_patient or facts.is_excused
    else => true
  }
}

spec fn Store.may_write(self, record: Record, run: Int, facts: Facts) -> Bool {
  record.run >= 1
    and record.kind is not :begun
    and record.patience >= 0
    and record.store_count >= @node.address
    and has_store_count(record, run, facts.store_count)
}

// A new store's first record is the coordinator's, and needn't be from a run that has this store.
spec fn Store.may_hold(self, record: Record, run: Int, facts: Facts) -> Bool {
  @may_write(record, run, facts)
    or record.kind is :released and record.is_bare() and fits_coordinator_log(record)
}

// The store only acts on a run that it's in, and passes on the right number of stores.
spec fn Store.acts_only_in_own_run(self, action: Action, run: Int, facts: Facts) -> Bool {
  match action {
    :send(message) => message.run != run or message.store_count == facts.store_count
    :write(record) => @may_write(record, run, facts)
    :prepare(asked) | :commit(asked) | :abort(asked) =>
      asked != run or @node.address <= facts.store_count
    :set_timer(_) | :release(_) => true
  }
}

spec fn Store.has_sound_log(self, run: Int, facts: Facts) -> Bool {
  (not @machine.may_have(:committed, run) or facts.is_committed)
    and (not @machine.may_have(:aborted, run)
      or @machine.has(:aborted, run)
      or @node.phase(run) is :refusing | :saving(:abort))
    and (not @machine.has(:aborted, run) or facts.is_doomed)
}

spec fn Store.has_sound_phase(self, run: Int, facts: Facts) -> Bool {
  may_promise = @machine.may_have(:promised, run)
  may_abort = @machine.may_have(:aborted, run)
  match @node.phase(run) {
    :unknown | :preparing => not may_promise and not may_abort
    :refusing => not may_promise or @conduct.refusal is :canceled
    :promising => not may_abort
    :in_doubt => @machine.has(:promised, run) and not may_abort
    :saving(:commit) => facts.is_committed
    :saving(:abort) => facts.is_doomed
    :applying(outcome) => @machine.has(outcome_record(outcome), run)
    :finished(outcome) => @machine.has(outcome_record(outcome), run) and @machine.applied.has(run)
    :released => true
  }
}

spec fn outcome_record(outcome: Outcome) -> RecordKind {
  if outcome is :commit { :committed } else { :aborted }
}

// What the store has said about the run is on its disk.
spec fn Store.backs(self, action: Action, run: Int) -> Bool {
  match action {
    :send(message) => is_sent_by(message, @node.address)
      and suits_a_store(message)
      and (message.run != run or match message.kind {
        :yes | :ask => @has_promised(run)
        :commit => @machine.has(:committed, run)
        :abort | :no => @machine.has(:aborted, run)
        :done => @machine.applied.has(run)
          and (@machine.has(:committed, run) or @machine.has(:aborted, run))
        :prepare | :release => false
      })
    :commit(posted) => posted != run or @machine.has(:committed, run)
    :abort(abandoned) => abandoned != run or @machine.has(:aborted, run)
    else => true
  }
}

spec fn Hub.has_announced(self, run: Int) -> Bool {
  @machine.has(:begun, run) and @node.stage(run) is not (:starting | :canceling)
}

spec fn Hub.has_committed(self, run: Int) -> Bool {
  @machine.has(:committed, run) and @node.stage(run) is not :saving_commit
}

// The coordinator began the run, and will never log a commit for it.
spec fn Hub.has_abandoned(self, run: Int) -> Bool {
  @machine.has(:begun, run)
    and not @machine.may_have(:committed, run)
    and @node.stage(run) is :decided(:abort) | :released
}

spec fn Hub.extends(self, before: Hub, run: Int) -> Bool {
  @node.horizon.saved >= before.node.horizon.saved
    and (not before.has_abandoned(run) or @has_abandoned(run))
    and (not before.has_announced(run)
      or @has_announced(run)
        and @stores_in(run) == before.stores_in(run)
        and @patience == before.patience
        and @timeouts >= before.timeouts
        and (@has_restarted or not before.has_restarted)
        and (@has_canceled or not before.has_canceled))
    and (not before.has_committed(run) or @has_committed(run))
}

spec fn Hub.is_sound(self, run: Int, stores: [Store]) -> Bool {
  run >= 1
    and @has_sound_counts(run, stores.size)
    and @machine.supports(@node.horizon)
    and @has_sound_stage(run)
    and @counts_timeouts(run)
    and @honors_cancel(run)
    and @abandons_fairly(run, stores)
    and @has_true_cause(run, stores)
    and (not @machine.may_have(:committed, run) or @machine.has(:begun, run))
    and (every record in @machine.disk { @may_write(record, run, stores.size) })
    and (every action in @machine.recent {
      action is not :write(record) or @may_write(record, run, stores.size)
    })
    and (every at, store in stores { at >= @stores_in(run) or @has_sound_view(run, at + 1, store) })
    and (every action in @machine.history { @sends_only_logged_run(action, run, stores.size) })
    and every action in @machine.history { @backs(action, run) }
}

// The run has the stores that it was begun with, and no run has more than there are.
spec fn Hub.has_sound_counts(self, run: Int, most: Int) -> Bool {
  @node.store_count == @store_count
    and @store_count <= most
    and 0 <= @stores_in(run) <= most
    and (@node.stage(run) is :unknown | :released or @node.stores_in(run) == @stores_in(run))
    and every other: Int { @node.stores_in(other) <= most }
}

spec fn Hub.may_write(self, record: Record, run: Int, most: Int) -> Bool {
  fits_coordinator_log(record)
    and record.is_bare()
    and record.store_count <= most
    and has_store_count(record, run, @stores_in(run))
}

// The coordinator only sends to stores that exist, and only tells them of a run that it has logged,
// with the right number of stores.
spec fn Hub.sends_only_logged_run(self, action: Action, run: Int, most: Int) -> Bool {
  action is not :send(message)
    or message.to <= most
      and (message.run != run
        or message.kind is :release
        or message.store_count == @stores_in(run) and @has_announced(run))
}

spec fn Hub.has_sound_stage(self, run: Int) -> Bool {
  may_begin = @machine.may_have(:begun, run)
  may_commit = @machine.may_have(:committed, run)
  is_applied = @machine.applied.has(run)
  match @node.stage(run) {
    :unknown => not may_begin and not may_commit
    :starting | :canceling => not may_commit
    :voting => @machine.has(:begun, run) and not may_commit
    :saving_commit => @machine.has(:begun, run)
    :decided(:commit) => @machine.has(:committed, run) and (@node.awaits(run, 0) or is_applied)
    :decided(:abort) => @has_abandoned(run) and (@node.awaits(run, 0) or is_applied)
    :released => not may_begin or is_applied
  }
}

// Until the voting ends, the run has what its timeouts have left of the patience that it was given.
spec fn Hub.counts_timeouts(self, run: Int) -> Bool {
  patience = @node.patience_in(run)
  @node.stage(run) is not (:starting | :voting)
    or patience.limit == @patience and patience.left == @patience - @timeouts
}

spec fn Hub.may_abandon(self, stores: [Store]) -> Bool {
  @has_restarted
    or @has_canceled
    or @has_run_out()
    or any store in stores { store.conduct.excuses(@patience) }
}

spec fn Hub.abandons_fairly(self, run: Int, stores: [Store]) -> Bool {
  match @node.stage(run) {
    :canceling => @has_canceled or @has_run_out()
    :decided(:abort) => @may_abandon(stores)
    :released =>
      not @machine.may_have(:begun, run) or @machine.has(:committed, run) or @may_abandon(stores)
    else => true
  }
}

// A run that's canceled or out of patience has no `committed` record, and isn't on its way to one.
spec fn Hub.honors_cancel(self, run: Int) -> Bool {
  not (@has_canceled or @has_run_out())
    or not @machine.may_have(:committed, run)
      and @node.stage(run) is not (:starting | :voting | :saving_commit)
}

// What the coordinator believes about a store is true.
spec fn Hub.has_sound_view(self, run: Int, address: Int, store: Store) -> Bool {
  (not @machine.may_have(:committed, run) or store.has_promised(run)) and match @node.stage(run) {
    :unknown | :starting | :canceling => true
    :voting => @node.awaits(run, address) or store.has_promised(run)
    :saving_commit => store.has_promised(run)
    :decided(_) => @node.awaits(run, address) or store.machine.applied.has(run)
    :released => not @machine.may_have(:begun, run) or store.machine.applied.has(run)
  }
}

spec fn Hub.backs(self, action: Action, run: Int) -> Bool {
  match action {
    :send(message) => is_sent_by(message, 0) and message.blame() == nobody and match message.kind {
      :commit => message.run != run or @has_committed(run)
      :abort => message.run != run or @has_abandoned(run)
      :release => message.run <= @node.horizon.saved
      :prepare => message.patience >= 0 and (message.run != run or message.patience == @patience)
      :yes | :no | :ask | :done => false
    }
    :commit(posted) => posted != run or @machine.has(:committed, run)
    :abort(abandoned) => abandoned != run or @has_abandoned(run)
    else => true
  }
}

// A `yes` or a `done` about the run is true of the store that it names as its sender.
spec fn is_true_of_sender(message: Message, run: Int, stores: [Store]) -> Bool {
  every at, store in stores {
    message.run != run or message.from != at + 1 or match message.kind {
      :yes => store.has_promised(run)
      :done => store.machine.applied.has(run)
      else => true
    }
  }
}

spec fn Group.facts(self, run: Int) -> Facts {
  Facts {
    store_count: if @hub.has_announced(run) { @hub.stores_in(run) } else { 0 },
    is_committed: @hub.has_committed(run),
    is_doomed: @hub.has_abandoned(run) or any store in @stores { store.has_refused(run) },
    released_through: @hub.node.horizon.saved,
    patience: if @hub.has_announced(run) { @hub.patience } else { 0 },
    is_excused: @hub.has_announced(run) and @hub.may_abandon(@stores),
  }
}

spec fn Group.is_sound(self, run: Int) -> Bool {
  are_repairs_sound = every repair in @repairs {
    @hub.backs(repair, run) and repair is not :send(_)
  }

  @hub.is_sound(run, @stores) and are_repairs_sound and every at, store in @stores {
    store.node.address == at + 1
      and store.is_sound(run, @facts(run))
      and every blame in store.heard { is_true_blame(blame, run, @stores) }
  }
}

// The two rules about the news of a refusal are steadier to prove apart from the others.
proof fn news_is_true_and_told(group: Group, run: Int) {
  require group.is_sound(run) and group.keeps_going(run)
  claim every at, store in group.stores { store.blames_truly(run, group.stores) } by {
    blames_are_true(group.stores, at, run)
  }

  claim every at, store in group.stores {
    store.has_told_of_refusal(run, at + 1, group.hub.stores_in(run))
  }
}

proof fn blames_are_true(stores: [Store], at: Int, run: Int) {
  require 0 <= at < stores.size
  require stores[at].node.address == at + 1 and stores[at].blames_fairly(run)
  require every blame in stores[at].heard { is_true_blame(blame, run, stores) }
  claim stores[at].blames_truly(run, stores)
}
