// Where many tests start, and what they expect. Each is about run 1 in a group of three stores.
import /twophase { Action, Message }
import ./group { Chore, Group }

pub fn run_1_begun(seed: u64, patience: Int) -> Group {
  var group = Group.new(seed, 3)
  group.begin_run(1, patience)
  group
}

// The coordinator has the yes of stores 1 and 3, and store 2 is staging.
pub fn run_1_staging_at_store_2(seed: u64, patience: Int) -> Group {
  var group = run_1_begun(seed, patience)
  group.work_skipping(chore => chore == Chore { address: 2, action: :prepare(1) })
  expect group.coordinator().waiting_for(1) == [2]
  group
}

pub fn asks_for_run_1_votes(stores: [Int], patience: Int) -> List<Action> {
  stores.map(to => {
    Action.send(Message { kind: :prepare, run: 1, from: 0, to, store_count: 3, patience })
  }) + [:set_timer(1)]
}
