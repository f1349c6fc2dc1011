// States the rules in NOTES.md for a whole group, by running the real nodes through any list of
// events. It isn't part of the built library.
//
// proofs/model.stet says what a group is, and what can happen to it. Its `hub` is the coordinator's
// machine. The other parts only say why the rules hold.
part proofs/model, proofs/invariant, proofs/steps

import ./src/coordinator { Coordinator, fits_coordinator_log }
import ./src/participant {
  Participant, Phase, Vote, fits_store_log, suits_a_store, tells_of_refusal,
}
import ./src/protocol {
  Action, Blame, Horizon, Message, MessageKind, Outcome, Record, RecordKind, Refusal,
  agrees_with_log, has_record, is_sent_by, nobody, writes,
}

// Runs a new group through a list of events, each with its machine's address. A report that a node
// refuses has no effect. The coordinator can be restarted at any time, including first of all, with
// any number of stores up to `store_count`. The claims hold for whichever run you name.
pub fn live_through(store_count: Int, events: [(Int, Event)], run: Int) -> Group {
  require run >= 1
  claim succeeds == (store_count >= 1)

  // ---- Rule 1: no opposite outcomes, and no posting without every promise ----

  // No two nodes reach opposite outcomes, and no node reaches both. Here and below, a repair by
  // hand counts as carrying an outcome out.
  claim if succeeds {
    not (result.has_ordered(:commit(run)) and result.has_ordered(:abort(run)))
  }

  // A run is posted only if each of its own stores has logged its promise.
  claim if succeeds and result.has_ordered(:commit(run)) { result.have_all_promised(run) }

  // ---- Rule 2: a yes or a commit is logged first ----

  // A yes or a commit is sent only once its record is on the sender's disk.
  claim if succeeds {
    result.hub.machine.logs_before_sending(run)
      and every store in result.stores { store.machine.logs_before_sending(run) }
  }

  // ---- Rule 3: a store that voted yes never gives up ----

  // Once its stores have all logged their promises, only the coordinator can decide to abandon the
  // run, unless a store's cancel overtook its promise. `Participant.timeout` claims the rest, which
  // is that no timeout moves a run that the store has voted yes on.
  claim if succeeds and result.have_all_promised(run) and result.has_ordered(:abort(run)) {
    result.hub.has_abandoned(run) or any store in result.stores { store.has_logged_cancel(run) }
  }

  // ---- Rule 4: no record is released too soon ----

  // No node releases a run until the coordinator and the run's stores have carried out its outcome.
  claim if succeeds and result.hub.machine.has(:begun, run) and result.has_released(run) {
    result.hub.machine.applied.has(run) and every at, store in result.stores {
      at >= result.hub.stores_in(run) or store.machine.applied.has(run)
    }
  }

  // ---- Rule 5: every run ends. These only say that it isn't stuck, and the rest is tested ----

  // No node forgets about an open run, and a report on what it has asked for is never refused.
  claim if succeeds { result.keeps_going(run) }

  // No message is ever refused, however late it comes.
  claim if succeeds {
    result.accepts_mail_from(result.hub.machine, run)
      and every store in result.stores { result.accepts_mail_from(store.machine, run) }
  }

  // No node writes a record that would stop it from restarting.
  claim if succeeds {
    result.hub.has_readable_log(run)
      and every store in result.stores { store.has_readable_log(run) }
  }

  // ---- Rule 6: a run keeps to its own stores ----

  // No other store is asked about a run, votes on it, logs it or carries it out.
  claim if succeeds {
    result.keeps_to_its_stores(result.hub.machine, 0, run) and every at, store in result.stores {
      result.keeps_to_its_stores(store.machine, at + 1, run)
    }
  }

  // ---- Rule 7: patience ----

  // A run with some patience is abandoned only if a store's program votes no, the coordinator
  // restarts, some node has had more timeouts for it than that, or it's canceled.
  claim if succeeds and result.hub.patience > 0 and result.has_ordered(:abort(run)) {
    result.hub.has_restarted
      or result.hub.has_canceled
      or result.hub.has_run_out()
      or any store in result.stores {
        store.conduct.has_voted_no
          or store.conduct.has_canceled
          or store.conduct.timeouts > result.hub.patience
      }
  }

  // A run is never posted if the coordinator ran out of patience with it.
  claim if succeeds and result.hub.has_run_out() { not result.has_ordered(:commit(run)) }

  // ---- Rule 8: nobody is blamed falsely ----

  // A run's cause did happen. A node that it names has done just that.
  claim if succeeds { result.hub.has_true_cause(run, result.stores) }

  // A store only says no if it refused, gave up or canceled by itself, and it says which.
  claim if succeeds {
    every store in result.stores {
      every action in store.machine.history {
        action is not :send(message)
          or message.run != run
          or message.kind is not :no
          or store.has_done(message.refusal, run)
      }
    }
  }

  // A store only blames a store that did just that, through however many peers the news came.
  claim if succeeds {
    every store in result.stores { store.blames_truly(run, result.stores) }
  }

  // ---- Rule 9: a canceled run is never posted, and a store announces its cancel ----

  // A run is never posted if the coordinator canceled it.
  claim if succeeds and result.hub.has_canceled { not result.has_ordered(:commit(run)) }

  // Nor is it once any store has an `aborted` record, which a cancel there writes or relies on.
  claim if succeeds and any store in result.stores { store.machine.has(:aborted, run) } {
    not result.has_ordered(:commit(run))
  }

  // A store that has logged its own cancel has never said yes, even if its promise is on its disk.
  claim if succeeds {
    every store in result.stores {
      not store.has_logged_cancel(run) or every action in store.machine.history {
        action is not :send(message) or message.run != run or message.kind is not :yes
      }
    }
  }

  // Once a store's own refusal is on its disk, it's waiting to be told of that, or it has told the
  // coordinator and its peers since it last restarted.
  claim if succeeds {
    every at, store in result.stores {
      store.has_told_of_refusal(run, at + 1, result.hub.stores_in(run))
    }
  }

  var group = Group.new(store_count, proof_only(run))
  for (address, event) in events {
    invariant group.is_sound(run) and group.keeps_going(run)

    group.step(address, event, run) catch _ {}
  }

  // Only one of the run's own stores can have refused it.
  prove every at, store in group.stores {
    at < group.hub.stores_in(run) or not store.machine.has(:aborted, run)
  }

  proof news_is_true_and_told(group, run)
  group
}

// ---- The terms that the rules use ----

spec fn Machine.has(self, kind: RecordKind, run: Int) -> Bool { has_record(@disk, kind, run) }

spec fn Store.has_logged_cancel(self, run: Int) -> Bool {
  @machine.has(:aborted, run) and @conduct.refusal is :canceled
}

// The store refused the run in this way, and has logged that. Unless it canceled the run, it has no
// promise on or near its disk.
spec fn Store.has_done(self, refusal: Refusal, run: Int) -> Bool {
  refusal is not :unstated and @conduct.refusal == refusal and @has_refused(run)
}

spec fn Store.has_told_of_refusal(self, run: Int, address: Int, store_count: Int) -> Bool {
  opaque
  not @has_done(@conduct.refusal, run)
    or @machine.is_writing(:aborted, run)
    or @node.phase(run) is :released
    or tells_of_refusal(@machine.recent, run, address, store_count, @conduct.refusal)
}

spec fn Hub.has_true_cause(self, run: Int, stores: [Store]) -> Bool {
  match @node.cause_in(run) {
    none => true
    some(:refused(named)) => is_done_by(named, :voted_no, run, stores)
    some(:given_up(named)) => is_done_by(named, :gave_up, run, stores)
    some(:timed_out(_)) => @has_run_out()
    some(:restart) => @has_restarted
    some(:said_no(_)) => false
    some(:canceled(0)) => @has_canceled
    some(:canceled(named)) => is_done_by(named, :canceled, run, stores)
  }
}

spec fn Store.blames_truly(self, run: Int, stores: [Store]) -> Bool {
  opaque
  every action in @machine.history {
    action is not :send(message)
      or message.run != run
      or is_true_blame(message.blame(), run, stores)
  }
}

// The store that's blamed, if any, did refuse the run in that way.
spec fn is_true_blame(blame: Blame, run: Int, stores: [Store]) -> Bool {
  blame == nobody or is_done_by(blame.store, blame.refusal, run, stores)
}

spec fn is_done_by(address: Int, refusal: Refusal, run: Int, stores: [Store]) -> Bool {
  1 <= address <= stores.size and stores[address - 1].has_done(refusal, run)
}

spec fn Machine.logs_before_sending(self, run: Int) -> Bool {
  every action in @history {
    action is not :send(message) or message.run != run or match message.kind {
      :yes => @has(:promised, run)
      :commit => @has(:committed, run)
      else => true
    }
  }
}

spec fn Machine.has_released(self, run: Int) -> Bool {
  any action in @history { action is :release(through) and through >= run }
}

spec fn Group.has_released(self, run: Int) -> Bool {
  @hub.machine.has_released(run) or any store in @stores { store.machine.has_released(run) }
}

spec fn Group.has_ordered(self, action: Action) -> Bool {
  @hub.machine.history.has(action)
    or @repairs.has(action)
    or any store in @stores { store.machine.history.has(action) }
}

spec fn Group.have_all_promised(self, run: Int) -> Bool {
  1 <= @hub.stores_in(run) <= @stores.size and every at, store in @stores {
    at >= @hub.stores_in(run) or store.machine.has(:promised, run)
  }
}

// The run's own stores are 1 to this. It's 0 for a run that was never begun.
spec fn Hub.stores_in(self, run: Int) -> Int { @store_counts.get(run) else 0 }

// A release is left out, since it stands for all the earlier runs too.
spec fn Group.keeps_to_its_stores(self, machine: Machine, address: Int, run: Int) -> Bool {
  last = @hub.stores_in(run)
  every action in machine.history {
    match action {
      :send(message) =>
        message.run != run or message.kind is :release or address <= last and message.to <= last
      :write(record) => record.run != run or record.kind is :released or address <= last
      :prepare(asked) | :commit(asked) | :abort(asked) => asked != run or address <= last
      :set_timer(_) | :release(_) => true
    }
  }
}

// Each message that this machine has ever sent about the run would be accepted if it arrived now.
spec fn Group.accepts_mail_from(self, machine: Machine, run: Int) -> Bool {
  every action in machine.history {
    action is not :send(message) or message.run != run or @accepts(message)
  }
}

spec fn Group.accepts(self, message: Message) -> Bool {
  if message.to == 0 { return @hub.node.accepts(message) }
  1 <= message.to <= @stores.size and @stores[message.to - 1].node.accepts(message)
}

spec fn Hub.has_readable_log(self, run: Int) -> Bool {
  every record in @machine.disk {
    fits_coordinator_log(record) and (record.run != run or agrees_with_log(record, @machine.disk))
  }
}

// A number below 1 is no run's, so the claim for each run covers those records too.
spec fn Store.has_readable_log(self, run: Int) -> Bool {
  every record in @machine.disk {
    record.run >= 1 and (record.run != run or fits_store_log(record, @node.address, @machine.disk))
  }
}

spec fn Group.keeps_going(self, run: Int) -> Bool {
  @hub.is_attended(run) and @hub.accepts_reports(run) and every store in @stores {
    store.is_attended(run) and store.accepts_reports(run) and store.has_spoken_up(run)
  }
}

spec fn Store.has_spoken_up(self, run: Int) -> Bool { @node.announces(run, @machine.recent) }

// Whatever the run is waiting for, the caller has been asked for it, or has a timer running.
spec fn Store.is_attended(self, run: Int) -> Bool {
  pending = @machine.pending
  @machine.is_releasing(@node.horizon) and match @node.phase(run) {
    :unknown | :released => true
    :preparing => pending.has(:prepare(run)) and pending.has(:set_timer(run))
    :promising => @machine.is_writing(:promised, run)
    :saving(:commit) => @machine.is_writing(:committed, run)
    :saving(:abort) | :refusing => @machine.is_writing(:aborted, run)
    :applying(:commit) => pending.has(:commit(run))
    :applying(:abort) => pending.has(:abort(run))
    :in_doubt | :finished(_) => pending.has(:set_timer(run))
  }
}

spec fn Hub.is_attended(self, run: Int) -> Bool {
  pending = @machine.pending
  @machine.is_releasing(@node.horizon) and match @node.stage(run) {
    :unknown | :released => true
    :starting | :canceling => @machine.is_writing(:begun, run)
    :voting => pending.has(:set_timer(run))
    :saving_commit => @machine.is_writing(:committed, run)
    :decided(outcome) => (not @node.awaits(run, 0)
        or pending.has(if outcome is :commit { :commit(run) } else { :abort(run) }))
      and every store in 1..=@stores_in(run) {
        not @node.awaits(run, store) or pending.has(:set_timer(run))
      }
  }
}

spec fn Machine.is_writing(self, kind: RecordKind, run: Int) -> Bool { writes(@pending, kind, run) }

// The runs that the node has closed are released, or their `released` record is being written.
spec fn Machine.is_releasing(self, horizon: Horizon) -> Bool {
  horizon.saved == horizon.closed or @is_writing(:released, horizon.closed)
}

spec fn Store.accepts_reports(self, run: Int) -> Bool {
  every action in @machine.pending {
    match action {
      :write(record) =>
        record.run != run or @node.accepts_write(record) and @machine.recent.has(action)
      :prepare(asked) => asked != run or @node.accepts_vote(run)
      :commit(asked) | :abort(asked) => asked != run or @node.phase(run) is :applying(_)
      :set_timer(timed) => timed >= 1
      :send(_) | :release(_) => true
    }
  }
}

spec fn Hub.accepts_reports(self, run: Int) -> Bool {
  every action in @machine.pending {
    match action {
      :write(record) => record.run != run or @node.accepts_write(record) and record.is_bare()
      :prepare(_) => false
      :commit(asked) | :abort(asked) =>
        asked != run or @node.stage(run) is :decided(_) and @node.awaits(run, 0)
      :set_timer(timed) => timed >= 1
      :send(_) | :release(_) => true
    }
  }
}
