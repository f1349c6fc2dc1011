# twophase

A library for C that makes several separate stores all accept or all abandon a payroll run. Your
programs keep the disks, sockets and clocks. They report what has happened, and each call returns
what to log, send or do next.

A coordinator first has every store promise that it can finish, and then orders the decision. A
store that's left in doubt asks its peers. Once every node is done with a run, its records are
released. If every store has promised and none has heard the decision, they have to wait for the
coordinator to come back, as in any two-phase commit.

## Try it

    stet release twophase.stet --lib c -o out
    cc -O2 -iquote out hosts/c/payroll.c out/twophase_rt.c out/libtwophase.a -pthread -o out/payroll

    out/payroll out/data 1                     # Posts run 1 to the payslip, tax and pension folders.
    out/payroll out/data 2 --refuse tax        # Every store abandons run 2.
    out/payroll out/data 3 --lose-coordinator  # Two stores learn the outcome from the third.
    out/payroll out/data 4 --crash-after 60    # Stops dead, with run 4 half done.
    out/payroll out/data                       # Restarts from the logs, and finishes it.

[hosts/c/payroll.c](hosts/c/payroll.c) is the caller to start from, and out/twophase.h describes
each call. That caller locks its folder, so a second process on the same one stops with an error.
It also stops if a node's log has lost a run that another has released, as an old backup would have.

| Exit status | Meaning |
|-|-|
| 0 | The run on the command line was posted. If none was named, the recovery finished |
| 1 | An error stopped the program, or it couldn't print its report |
| 2 | Bad usage |
| 3 | `--crash-after` stopped it |
| 4 | The run on the command line was abandoned |

1, 2 and 3 come before 4, and don't say how the run ends. An earlier run that's abandoned during the
recovery doesn't affect the status.

## Calling it

The coordinator's address is 0. A run's stores are 1 to n, where n is the number that the
coordinator had been started with when it began the run. Each message and record carries that as its
`store_count`, so a store is only told its own address. Each name below begins with
`twophase_Coordinator_` or, for a store, `twophase_Participant_`.

| When | Call |
|-|-|
| The program starts, for the first time or after a crash | `start`, with the records in its log |
| There's a run to post (coordinator only) | `begin`, with a number above `highest_run` |
| A run is to be canceled (coordinator only) | `timeout`, which is too late once every vote is in |
| A message arrives | `receive` |

Those calls, and the ones below, return a list of actions or a problem. Carry the actions out in
any order, and free the list with `twophase_drop_ActionList`. `twophase_explain` puts a problem into
words.

| Action | What to do | Then call |
|-|-|-|
| `write` | Add the record to the log, and sync it | `written` |
| `send` | Send the message. It may be lost, late or repeated | |
| `prepare` | Stage the run's data on disk, without posting it | `vote` |
| `commit`, `abort` | Post or abandon the run, and sync that. At the coordinator, record the outcome | `applied` |
| `set_timer` | Start the run's timer, or start it again | `timeout` |
| `release` | Delete each record for which `twophase_Record_is_released_by` is true | |

`stage`, `phase` and `open_runs` say where runs stand.

The guarantees depend on your program doing its part:
- Never lose or alter a confirmed record until it's released, and deliver messages unaltered. That
  includes their `store_count`. The library has no checksums, and may not notice a log that's empty
  or an old copy. A `kind` that doesn't exist ends the process, as running out of memory does,
  unless the call is inside `twophase_TRY`. After a call is stopped there, restart the node from its
  log.
- If a write fails, retry it or restart the node, since it may have reached the disk.
- Before `start`, make sure that the old process and its writes have ended, and sync the log: its
  files as well as their folder. Don't report on actions from before the restart.
- Make `prepare`, `commit` and `abort` safe to repeat. Finish or cancel a run's `prepare` before you
  report its `abort` as applied.
- Keep a retired store's log for whichever store has its address next.
- Use each node from one thread at a time.

## Adding and retiring a store

The coordinator may be restarted with another number at any moment. Open runs keep their stores, and
no other store needs a restart.

To add a store, start it at the next address with an empty log, and restart the coordinator with the
higher number. Either can come first, but a run that the new store doesn't vote on is abandoned.

To retire the highest store:
1. Restart the coordinator with the lower number, and note its `highest_run`.
2. Keep the store running until the coordinator's `open_runs` has none up to that one. The store's
   own list isn't enough, since it may not yet have heard of a run that's waiting for it.
3. Then wait until the store's `open_runs` is empty and its actions are carried out, and stop it.
4. Keep its log, which is down to one `released` record.

To bring it back, add it with that log. Give the log to a different store too, if one takes over the
address. With an empty log, it would take a late message to the old store for a new run.

## Carrying over an older log

Before runs had their own stores, a record or a message had no `store_count`, and every node was
started with the same number. Call that number n.
- Give each old record a `store_count` of n when you pass it to `start`. That goes for open runs and
  `released` records alike, and it stays n whatever number the coordinator has later. Save the
  `store_count` of each new record.
- The nodes can be upgraded one at a time, with runs open. Give a `store_count` of n to each message
  that comes without one, and leave it out of those to a node that has the older library.
- Only change the number once every node has been upgraded.

A `store_count` that's left as 0 is refused, with `no_stores`. If the old nodes didn't all have the
same number for a run that's still open, it may be half posted already, and has to be checked by
hand. The payroll program always has three stores, so its folders need no change.

## What's proved

[proved.stet](proved.stet) runs the real nodes in a group of any size, through any series of runs,
votes, timeouts, crashes, unconfirmed writes, partial deletions, and lost, late or repeated
messages. The coordinator may have any number of stores at each start, and a run's own stores are
those that it had at `begin`. The proof assumes the duties above, and shows that:
- No two nodes are ever told to carry out opposite outcomes for one run, and no node is told both.
- A run is posted only if each of its own stores has logged its promise.
- No other store is asked about a run, votes on it, or is told to post or abandon it.
- A run is never posted if the coordinator had a `timeout` for it between `begin` and the last vote.
- A yes vote or a commit decision is sent only once its record is on the sender's disk.
- No node releases a run that the coordinator logged until the coordinator and the run's stores have
  carried out its outcome.
- No message that one node sends another is ever refused, however late it comes, and every node can
  restart from its log.
- No node forgets an open run. The write, vote or outcome that it needs from its caller has been
  asked for, and while it needs an answer from another node, its timer is set. The first report on
  such an action is never refused.

It's also proved of each call, in a group of any size, that:
- A store promises only when its caller votes yes.
- A timeout never changes a run that the store has voted yes on. Only a message ends its doubt.
- At each timeout and restart, a store in doubt asks the coordinator and the run's other stores, and
  the coordinator repeats its decision to each of the run's stores that hasn't said it's done.
- A store that has logged the outcome of an open run gives it to any peer that asks, and so does
  the coordinator once it has decided. A store that's told the outcome goes on to log and apply it.
- The coordinator only waits for a run's own stores, and counts each `yes` and `done` that it's
  waiting for. The last `yes` starts the commit. Once a run and all earlier ones have been reported
  done, it logs their release, and then tells the stores of those runs, and no others. A store that
  misses that is told again when it repeats its `done`, even if it has been retired.
- A report only asks for a write, vote or outcome if it has moved that run on. The same goes for a
  timer, apart from the one that has just gone off, so repeated messages can't put a timeout off.
- Every message is addressed to another node, and all but a release to one of the run's own.
- A refused call changes nothing.
- No index or sum in the library's own code can fail.

The proofs stop at the Stet source. They take Stet's own libraries as right, and they know where a
run stands from `stage` and `phase`. They leave out running out of memory, and the C interface,
which checks each `kind` as the call is made.

## What's only tested

Those proofs cover single steps towards a run's end. That the steps add up is only tested: that a
run with no faults is posted, that a peer ends a store's doubt, and that once the faults stop every
run ends and its records go. So is that no write, vote or outcome is asked for twice between
restarts. The tests simulate groups of up to five stores under random faults, with several runs at
once, both with a fixed number and while stores are added, retired, stopped and brought back. In a
group of six, each store in turn is the only one to hear a decision, or misses a run altogether. The
steps above for retiring a store and for carrying over a log are only tested too.

The C interface is only tested. The built library is tried with a million open runs, and with
100,000 stores, the last of which catches up after a restart that retires it, and after each kind of
timeout.

So is the payroll program, which is crashed after each action in turn, and started with each old
copy of each node's folder. After each crash, a further run's exit status is checked against what
the stores did.
[hosts/c/payroll_disk_test.c](hosts/c/payroll_disk_test.c) also runs it on a disk that only keeps
what was synced, and checks that whatever it reports to the library is safe there. At each sync in
turn, it kills the program, fails the sync, cuts the power or starts a second process. That disk is
a model, and no real one has had its power cut.
