// One simulated machine, which runs a real node of either kind.
import /twophase { Action, Coordinator, Message, Participant, Record, RecordKind }

pub type Node = coordinator(Coordinator) | store(Participant)

// What a machine can report to its node.
pub type Report = written(Record) | received(Message) | applied(Int) | timeout(Int) | cancel(Int)

pub fn start_node(address: Int, store_count: Int, log: [Record]) -> (Node, List<Action>) {
  if address == 0 {
    started = Coordinator.start(store_count, log)
    (:coordinator(started.node), started.actions)
  } else {
    started = Participant.start(address, log)
    (:store(started.node), started.actions)
  }
}

pub fn Node.report(edit self, report: Report) -> List<Action> {
  match edit self {
    :coordinator(node) => match report {
      :written(record) => node.written(record)
      :received(message) => node.receive(message)
      :applied(run) => node.applied(run)
      :timeout(run) => node.timeout(run)
      :cancel(run) => node.cancel(run)
    }
    :store(node) => match report {
      :written(record) => node.written(record)
      :received(message) => node.receive(message)
      :applied(run) => node.applied(run)
      :timeout(run) => node.timeout(run)
      :cancel(run) => node.cancel(run)
    }
  }
}

pub fn Node.open_runs(self) -> List<Int> {
  match self {
    :coordinator(node) => node.open_runs()
    :store(node) => node.open_runs()
  }
}

pub data Machine {
  node: Node,
  disk: List<Record> = [],
  // The runs whose outcomes have been carried out, which no crash undoes.
  finished: Set<Int> = Set(),
  // The writes, votes and outcomes that the node has asked for since its last restart.
  asked: Set<Action> = Set(),
  // It has been retired and switched off.
  is_stopped: Bool = false,
  // Until its next restart, it has the library from before blame, whose messages lack those fields.
  is_before_blame: Bool = false,
  // It's gone for good, and no new store has its address yet. Only the checks can read its disk.
  is_lost: Bool = false,
  // If it has replaced a lost store, this is the run in the `released` record that it began with.
  first_release: Int? = none,
}

pub fn Machine.coordinator(self) -> read Coordinator {
  :coordinator(node) = @node else panic("this is a store's machine")
  node
}

pub fn Machine.has_logged(self, kind: RecordKind, run: Int) -> Bool {
  @disk.any(record => record.kind == kind and record.run == run)
}

pub fn Machine.has_asked_to_write(self, kind: RecordKind) -> Bool {
  @asked.any(action => action is :write(record) and record.kind == kind)
}
