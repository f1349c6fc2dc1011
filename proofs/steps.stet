// Shows that an event keeps the invariant true at its machine. Each `step` only runs the model's
// `react`, and all the rest is proof.
part of proved

fn Store.step(edit self, event: Event, run: Int, facts: ProofOnly<Facts>) {
  proved require @is_sound(run, facts)
  proved require event is not :deliver(message) or is_honest(message, run, facts)
  claim @extends(old self, run)
  claim @is_sound(run, facts.with_news_from(self, run))
  claim if (old self).is_attended(run) { @is_attended(run) }
  claim if (old self).accepts_reports(run) { @accepts_reports(run) }
  claim if (old self).has_spoken_up(run) { @has_spoken_up(run) }
  claim every blame in @heard {
    (old @heard).has(blame) or event is :deliver(mail) and mail.run == run and mail.blame() == blame
  }

  // A record has only one version, so its confirmation leaves no other write of it pending.
  prove if event is :confirm(record) and record.run == run and record.kind is not :released {
    not @accepts_reports(run) or not @machine.disk.has(record) or every action in @machine.pending {
      action is not :write(other)
        or other.kind != record.kind
        or other.run != run
        or other == record
    }
  }

  spec earlier = if event is :restart(..) { [] } else { @machine.recent }
  actions = @react(event, run) else return

  // The invariant is much quicker to prove a part at a time.
  spec news = facts.with_news_from(self, run)
  prove @machine.supports(@node.horizon)
  prove @has_sound_phase(run, news)
  prove @has_sound_log(run, news)
  prove @node.phase(run) is :unknown | :released or @node.stores_in(run) == facts.store_count

  prove @counts_timeouts(run, news)
  prove @has_sound_refusal(run, news)
  prove every record in @machine.disk { @may_hold(record, run, news) }
  prove every action in @machine.recent {
    action is not :write(record) or @may_write(record, run, news)
  }

  prove @extends(old self, run)
  prove if (old self).is_attended(run) { @is_attended(run) } by {
    prove @machine.is_releasing(@node.horizon)
  }

  prove @blames_fairly(run) by { stays_fair(old self, self, actions, run, news) }
  prove if (old self).has_spoken_up(run) { @has_spoken_up(run) } by {
    stays_told((old self).node, @node, earlier, actions, run)
  }
}

fn Hub.step(edit self, event: Event, run: Int, stores: [Store]) {
  proved require @is_sound(run, stores)
  proved require event is not :deliver(message)
    or message.from <= stores.size and is_true_of_sender(message, run, stores)
  proved require event is not :deliver(message)
    or message.kind is not :no
    or message.run != run
    or @may_abandon(stores) and is_done_by(message.from, message.refusal, run, stores)
  proved require event is not :deliver(message)
    or message.blame() == nobody
    or message.run != run
    or @may_abandon(stores) and is_true_blame(message.blame(), run, stores)

  // Taking one kind of event at a time keeps these searches short.
  claim @is_sound(run, stores) by { cases event }
  claim @extends(old self, run) by { cases event }
  claim if (old self).is_attended(run) { @is_attended(run) } by { cases event }
  claim if (old self).accepts_reports(run) { @accepts_reports(run) } by { cases event }

  @react(event, run, stores.size)
  proof if event is :restart(log, _) { restores_no_more_stores(@node, log, stores.size) }

  // The invariant is much quicker to prove a part at a time.
  prove @machine.supports(@node.horizon) by { cases event }
  prove @has_sound_counts(run, stores.size) by { cases event }
  prove @has_sound_stage(run) by { cases event }
  prove @counts_timeouts(run) by { cases event }
  prove @honors_cancel(run) by { cases event }
  prove @abandons_fairly(run, stores) by { cases event }
  prove @node.stage(run) is :canceling | :decided(:abort) or @node.cause_in(run) is none
  prove @has_true_cause(run, stores) by {
    cases event
    cases (old self).node.stage(run)
  }

  prove every record in @machine.disk { @may_write(record, run, stores.size) } by { cases event }
  prove every action in @machine.recent {
    action is not :write(record) or @may_write(record, run, stores.size)
  } by {
    cases event
  }

  prove every at, store in stores {
    at >= @stores_in(run) or @has_sound_view(run, at + 1, store)
  } by {
    cases event
  }

  prove every action in @machine.history { @sends_only_logged_run(action, run, stores.size) } by {
    cases event
  }

  prove every action in @machine.history { @backs(action, run) } by { cases event }
}

// Each open run comes from a record, so it has no more stores than that record does.
proof fn restores_no_more_stores(node: Coordinator, log: [Record], most: Int) {
  spec is_restored = every run: Int { run <= node.horizon.closed or node.is_restored(log, run) }
  spec fits = every record in log { node.has_stores_of(record) and record.store_count <= most }
  claim if is_restored and fits and most >= 0 {
    every run: Int { node.stores_in(run) <= most }
  }
}
