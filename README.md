# twophase

This is a library for C that makes several separate stores all accept or all abandon a payroll run.
A bureau that posts each run to payslip, tax and pension stores can use it so that no crash or lost
message leaves a run half posted.

It works by two-phase commit. One node, the *coordinator*, first has every store promise that it can
finish the run, and then orders the decision. A store that has promised and hasn't heard the
decision is *in doubt*, and asks its peers. Once every node is done with a run, the run is
*released*, and its log records can be deleted.

Your programs keep the disks, sockets and clocks. They report what has happened, and each call
returns what to log, send or do next.

## Try it

[hosts/c/payroll.c](hosts/c/payroll.c) is a small caller, which keeps a folder for the coordinator
and for each of three stores. You need `stet` and a C compiler. Run this in the project's folder, to
build the library in out/lib and that program as out/payroll:

    sh hosts/c/build.sh out payroll

The program takes a folder and a run's number. Run 1 is posted everywhere. The tax store is told to
refuse run 2, so that one is abandoned everywhere.

    $ out/payroll out/data 1
    coordinator: posted run 1
    payslip: posted run 1
    tax: posted run 1
    pension: posted run 1
    $ out/payroll out/data 2 --refuse tax
    tax: abandoned run 2
    coordinator: abandoned run 2
    payslip: abandoned run 2
    pension: abandoned run 2
    run 2 was abandoned: tax refused

Next, the program stops dead when only one store has posted run 3. Started with no run, it recovers
from the logs and finishes that one. Posting is safe to repeat, so payslip still has the run once.

    $ out/payroll out/data 3 --crash-after 34
    coordinator: posted run 3
    payslip: posted run 3
    $ out/payroll out/data
    coordinator: posted run 3
    payslip: posted run 3
    tax: posted run 3
    pension: posted run 3

A run's number can't be used twice, so delete out/data before you try these again. To write a caller
of your own, read [Calling it](#calling-it), and start from that program.

## What's proved

The three rules of [SPEC.md](SPEC.md) are proved, for any number of stores and runs:
1. **No two stores ever reach opposite outcomes for one run.** No two nodes are told to carry out
   opposite outcomes, and no node is told both.
2. **A yes vote or a commit decision is sent only after its log write is confirmed.** A record
   that a node reads from its log at a restart counts as confirmed.
3. **A store that voted yes never gives up merely because time has passed.** No timeout moves that
   run, and only a message ends the store's doubt.

It's also proved that:
- A run is posted only if each of its stores has logged its promise.
- Once the coordinator has logged a run, no node releases it until the coordinator and all of the
  run's stores have carried out its outcome.
- A run is never posted once a cancel has succeeded at the coordinator, or is on a store's disk.
- A node that's named as having refused, given up on or canceled a run did just that.

These hold through any crashes and timeouts, and any lost, late or repeated messages. They assume
that every node has this library, and that your program [does its part](#your-programs-duties).
[The proofs in full](#the-proofs-in-full) has the rest, and says where they stop.

## What's only tested

- It's only tested that runs come to an end. That is, a run with no faults is posted, a peer ends a
  store's doubt, and once the faults stop every run ends and its records go.
- It's only tested which problem a refused call gives.
- The C interface and the payroll program are only tested.
- The steps to retire a store or upgrade the library are only tested, and so is that writing off a
  lost store gets to its end and lists the right runs.

[The tests in full](#the-tests-in-full) has the rest, and says how they're tested.

## Limits

- If every store has promised and none has heard the decision, they have to wait for the coordinator
  to come back, as in any two-phase commit.
- A run whose cancel was refused as `too_late` at the coordinator can still be abandoned, if a crash
  loses its `committed` record.
- The payroll program's recovery is slow with hundreds of open runs. It took 1.3 seconds with 500,
  and 19 with 2,000. It never leaves more than one open itself, but a copy that you adapt may.

## Calling it

Build the library to ship with `stet release twophase.stet --lib c -o out`, which checks the proofs
and tests too. Compile your program with out/twophase_rt.c, and link it with out/libtwophase.a and
`-pthread`. out/twophase.h describes each call.

The coordinator's address is 0. A run's stores are 1 to n, where n is the number that the
coordinator had been started with when it began the run. Each message and record carries that as its
`store_count`, so a store is only told its own address. Each name below begins with
`twophase_Coordinator_` or, for a store, `twophase_Participant_`.

| When | Call |
|-|-|
| The program starts, for the first time or after a crash | `start`, with the records in its log |
| There's a run to post (coordinator only) | `begin`, with a number above `highest_run`. To have it [wait for a slow store](#waiting-for-a-slow-store), use `begin_with_patience` |
| A run is to be canceled | `cancel`, which may be too late. See [Canceling a run](#canceling-a-run) |
| A message arrives | `receive` |

Those calls, and the ones below, return a list of actions or a problem. Carry the actions out in
any order, and free the list with `twophase_drop_ActionList`. `twophase_explain` puts a problem into
words.

| Action | What to do | Then call |
|-|-|-|
| `write` | Add the record to the log, and sync it | `written` |
| `send` | Send the message. It may be lost, late or repeated | |
| `prepare` | Stage the run's data on disk, without posting it | `vote` |
| `commit`, `abort` | Post or abandon the run, and sync that. At the coordinator, record the outcome | `applied` |
| `set_timer` | Start the run's timer, or start it again | `timeout` |
| `release` | Delete each record for which `twophase_Record_is_released_by` is true | |

`stage`, `phase` and `open_runs` say where runs stand. The coordinator also has `waiting_for`, which
lists the stores whose vote is missing or, once the run is decided, those that haven't said `done`.
Free those lists with `twophase_drop_IntList`. The library forgets a run's outcome once it's
released, so the coordinator's caller has to record it.

### Your program's duties

The guarantees depend on your program doing its part:
- Never lose or alter a confirmed record until it's released, and deliver messages unaltered. That
  goes for every field. The library has no checksums, and may not notice a log that's empty or an
  old copy. A `kind`, `refusal` or `blamed_for` that doesn't exist ends the process, as running out
  of memory does, unless the call is inside `twophase_TRY`. After a call is stopped there, restart
  the node from its log.
- If a write fails, retry it or restart the node, since it may have reached the disk.
- Before `start`, make sure that the old process and its writes have ended, and sync the log: its
  files as well as their folder. Don't report on actions from before the restart.
- Make `prepare`, `commit` and `abort` safe to repeat. Finish or cancel a run's `prepare` before you
  report its `abort` as applied.
- Keep a retired store's log for whichever store has its address next. If a store's log is lost,
  [write the store off](#writing-off-and-replacing-a-lost-store). That's the only time to make up a
  message or a log.
- Use each node from one thread at a time.

### Waiting for a slow store

A run's *patience* is the number of timeouts that each node waits through before it may abandon the
run. `begin` gives a run a patience of 0, and `begin_with_patience` gives it any p of 0 or more. Its
stores learn that from the run.

Each node counts its own timeouts for the run, and the first p are *patient*. At one of those, the
coordinator asks again for the votes that are missing, a store that's staging carries on, and a
store in doubt asks for the outcome without making a peer give up. At a later one, the coordinator
abandons the run if a vote is still missing, a store that hasn't voted gives up, and a question
from a store in doubt makes any peer that hasn't voted give up too. A store that restarts counts
from zero again, but a restart of the coordinator abandons an undecided run whatever p is.

To choose your timers and a patience:
- Set the coordinator's timer a little above the time that a vote usually takes. That's how long a
  lost message holds a run up.
- Make the stores' timers at least as long. A run is only sure of p + 1 times the shortest timer of
  any node, and if the coordinator runs out first, the cause names every store that was missing.
- Choose p so that this time covers the slowest staging that you'll accept, a store's restart, one
  timer until it's asked again, and that staging over again. With timers of 10 seconds, a patience
  of 11 waits for two minutes.
- Each vote is asked for up to p + 1 times. If 1% of messages are lost, a request or its answer is
  lost 2% of the time, so with three stores a patience of 2 loses about 1 run in 40,000 that way.
- Don't make p larger than you need. While a store is down, the others keep the run staged for all
  that time, and later runs keep their records. No patience delays a refusal that gets through.

### Why a run was abandoned

A run is abandoned if a store refuses it, a node stops waiting for it, or it's canceled. A
coordinator that restarts also abandons every run that has no `committed` record.

The coordinator's `cause` says which. Ask before you report the `abort` as applied, since the cause
goes when the run is released, and free the answer with `twophase_drop_CauseOrNone`.

| Cause | Meaning | Before you try again |
|-|-|-|
| `refused` | This store's program voted no | Find out why, or it may refuse again |
| `given_up` | This store stopped waiting before it had voted, at its own timeout or a peer's question | Allow more time |
| `timed_out` | These stores were asked, and their votes were missing. There are none if `begun` wasn't confirmed in time | Check that they can be reached, or allow more time |
| `restart` | The coordinator restarted before it had logged a commit. Any earlier cause is lost | |
| `said_no` | This store's library is from before patience, so it didn't say whether it refused or gave up | Upgrade it |
| `canceled` | The run was canceled at the node with this address, which is 0 for the coordinator | Ask what was wrong with it |

`timed_out` and `restart` can still hide a cancel, so check with your staff before you try again.
The stores pass on who refused, gave up or canceled, and the coordinator abandons the run as soon as
any of them tells it. But the news may not get through in time, and a peer forgets it at a restart.
A cause is only the first that the coordinator learned of, so another store's can hide a cancel too.

### Canceling a run

Call `cancel` with the run's number, at the coordinator or at any of the run's stores, and carry out
its actions as usual. The run is then abandoned at all of its stores, whatever its patience, and no
timeout is needed unless a message is lost, or a node other than the one that canceled crashes.

- The coordinator can cancel from `begin` until the last yes arrives. Once the call has succeeded,
  the run is never posted. If `begun` isn't confirmed yet, there are no actions until it is, and no
  store is asked for its vote. A crash that loses `begun` frees the run's number, so if you begin
  such runs again after a restart, leave out those that were canceled.
- A store can cancel from its `prepare` until its promise is confirmed, even if its program has
  voted yes. It logs the cancel, and then tells the coordinator and its peers, as it does again at
  each restart. A crash before the record is on disk loses the cancel, and the run may still be
  posted. So only tell your staff that it's canceled once the store has been given the run's `abort`
  action.
- A store that restarts before it has logged anything for a run forgets the run. It can't cancel it
  until the coordinator asks for its vote again, so cancel at the coordinator.
- Canceling a run that the node is already abandoning, or has abandoned but not released, succeeds
  with no actions, and the cause stays as it was. At a store, that too can be lost in a crash
  before the `abort` action.

| Problem | Why the cancel was refused |
|-|-|
| `in_doubt` | This store has promised, and its yes may have been counted. Try the coordinator |
| `too_late` | Every store has voted yes, and the commit is logged or being logged |
| `not_open` | This node hasn't heard of the run, forgot it in a restart, or has released it. Try the coordinator |
| `bad_run` | The number is below 1 |

`too_late` at the coordinator doesn't mean that the run will be posted. A crash that loses its
`committed` record still abandons it, so wait for the `commit` action before you tell your staff.

## The payroll program

    payroll FOLDER [RUN] [OPTION]...

It finishes whatever an earlier crash left open, and then posts the run, if one is named.

| Option | What it does |
|-|-|
| `--patience P` | Gives the run a patience of P |
| `--refuse STORE` | Has that store vote no. The stores are `payslip`, `tax` and `pension` |
| `--miss STORE N` | Loses the first N requests for that store's vote. The run times out if N is above its patience |
| `--lose-coordinator` | Stops the coordinator once it has told one store to post, so the others have to ask that one |
| `--crash-after N` | Stops the program dead after N actions |

| Exit status | Meaning |
|-|-|
| 0 | The run on the command line was posted. If none was named, the recovery finished |
| 1 | An error stopped the program, or it couldn't print its report |
| 2 | Bad usage |
| 3 | `--crash-after` stopped it |
| 4 | The run on the command line was abandoned. Standard error has the cause, and the stores' names |

1, 2 and 3 come before 4, and don't say how the run ends. An earlier run that's abandoned during the
recovery doesn't affect the status.

The program locks its folder, so a second process on the same one stops with an error. It also stops
if a node's log has lost a run that another has released, as an old backup would have. Only naming a
run creates the folder. A recovery of one that's missing, or that has no node's folder in it, is an
error and creates nothing.

A run's `.posted` or `.abandoned` file may be taken away once that node's log folder has no record
of the run, other than a `released` one. A status of 0 isn't enough, since `--lose-coordinator`
leaves the run unreleased until the next start. Never take a `.staged` file. If a store needs a file
that's gone, the program names the store and the files, and begins no run until it's put back.

## Changing a group that's in use

You only need these steps to [add or retire a store](#adding-and-retiring-a-store), to
[replace one that's lost](#writing-off-and-replacing-a-lost-store), or to
[upgrade the library](#upgrading-from-an-earlier-library).

### Adding and retiring a store

The coordinator may be restarted with another number at any moment. Open runs keep their stores, and
no other store needs a restart.

To add a store, start it at the next address with an empty log, and restart the coordinator with the
higher number. Either can come first, but a run that the new store doesn't vote on is abandoned.

To retire the highest store:
1. Restart the coordinator with the lower number, and note its `highest_run`.
2. Keep the store running until the coordinator's `open_runs` has none up to that one. The store's
   own list isn't enough, since it may not yet have heard of a run that's waiting for it.
3. Then wait until the store's `open_runs` is empty and its actions are carried out, and stop it.
4. Keep its log, which is down to one `released` record.

To bring it back, add it with that log. Give the log to a different store too, if one takes over the
address. With an empty log, it would take a late message to the old store for a new run. If that log
is lost, take the steps below.

### Writing off and replacing a lost store

A store that has lost its log holds back the release of its open runs, and of all later ones. Don't
start it with an empty log or an old copy, since it could tell a peer to abandon a run that's posted
elsewhere. These steps are for a store at any address.

To write it off:
1. Make sure that it can never run again, and start nothing at its address. Begin no more runs that
   have it. If it's the highest store, you can restart the coordinator with a lower number and carry
   on. Otherwise payroll has to wait for the new store.
2. Let the coordinator's `begun` records be confirmed. *Its runs* are those that have one in the
   coordinator's log, with a `store_count` of at least the lost store's address.
3. Call the coordinator's `cancel` for each of its runs. `too_late` and `not_open` are fine. Wait
   until the `stage` of each is `decided` or `released`.
4. Each of its runs whose `waiting_for` has the lost store needs repair. Add it to a list on disk,
   with the outcome that its `stage` gives, where `commit` means posted and `abort` abandoned. Sync
   the list, since the coordinator forgets an outcome once it's released.
5. For each of those runs, give the coordinator's `receive` a `done` in the lost store's name, and
   carry out the actions. The run then counts as done at that store.

       twophase_Message done = {.kind = twophase_MessageKind_done, .run = begun.run,
                                .from = lost_address, .to = 0, .store_count = begun.store_count};

6. Wait until its runs are released, and their `begun` records are gone from the coordinator's log.
   That needs their other stores, and those of earlier runs, to be running. If several stores are
   lost, take steps 1 to 5 for each before you wait.
7. Mark the list as complete, and sync it.

After a crash, keep the list and start again at step 1, unless the list is complete. A run's outcome
never changes, but the list may gain runs, since a restart forgets who had said `done`.

Once the list is complete, put a new store in. These steps are safe to repeat too:
1. Restore the store's data, but not its log. Have staff repair each run on the list: a posted one
   has to be in the data exactly once, and an abandoned one not at all. Look first, since the old
   store may have got that far. It had finished all of its other runs, so check any that are later
   than your backup against the outcomes that your coordinator has recorded.
2. Unless the new store has a log by now, give it one with just a copy of the coordinator's highest
   `released` record, if there is one, and sync that. So it ignores late messages to the old store.
3. Start it. If you lowered the coordinator's number, restart that with the higher one. Runs can
   now be begun again.

### Upgrading from an earlier library

There have been four earlier libraries. To find yours, look in your twophase.h, and use the first
row that's true of it.

| Your header has no | Your library is from | Take these steps |
|-|-|-|
| `store_count` in `twophase_Record` | [before `store_count`](#1-from-before-store_count) | 1, 2, 3 and 4 |
| `patience` in `twophase_Record` | [before patience](#2-from-before-patience) | 2, 3 and 4 |
| `twophase_Coordinator_cancel` | [before `cancel`](#3-from-before-cancel) | 3 and 4 |
| `blamed_for` in `twophase_Message` | [before blame](#4-from-before-blame) | 4 |

Take all of your steps in one upgrade, and compile against the new header. The nodes can be upgraded
one at a time, in any order, with runs open. Leave each new field out of messages to a node whose
library doesn't have it.

The payroll program's folders need no change from any version. It now adds a patience or a refusal
to the end of a record's name, as in log/7.promised.2, which the program from before patience can't
read.

#### 1. From before `store_count`

A record or a message had no `store_count`, and every node was started with the same number of
stores. Call that number n. A store's `start` no longer takes it.
- Give each old record a `store_count` of n when you pass it to `start`. That goes for open runs and
  `released` records alike, and it stays n whatever number the coordinator has later. Save the
  `store_count` of each new record.
- Give a `store_count` of n to each message that comes without one. One that's left as 0 is refused,
  with `no_stores`.
- Only change the number once every node has been upgraded.
- If the old nodes didn't all have the same number for a run that's still open, it may be half
  posted already, and has to be checked by hand.

#### 2. From before patience

A record had no `patience` or `refusal`, and a message had neither of those nor `is_patient`.
- Leave those fields as 0 in each old record, and in each message that comes without them. Save and
  send them from now on. An old `aborted` record then counts as an outcome that the store was told,
  so it doesn't say no again.
- Name the fields in your initializers, since their order has changed.
- A `no` from a store that hasn't been upgraded still abandons a run, with the cause `said_no`.
- Only give a run a patience once every node has been upgraded, since a store from before patience
  won't wait.

#### 3. From before `cancel`

A run couldn't be canceled. This step needs no change to a log.
- Save and send the new `refusal`, which is `canceled`, and handle the cause of that name.
- The coordinator can cancel as soon as it has been upgraded. Only cancel at a store once the
  coordinator has been too, since that `refusal` would end the process of one from before `cancel`.

#### 4. From before blame

A message had no `blamed_store` or `blamed_for`, so stores didn't pass on who had refused a run.
This step needs no change to a log.
- Send both fields from now on, and leave them as 0 in each message that comes without them.
- The news only passes between upgraded nodes, starting with the store that refused, and only an
  upgraded store announces its refusal at a restart. Until then a run may wait for a timeout.

## Working on the library

A change has to pass `stet prove --thorough`, and then `stet test --thorough --scripts`.
[NOTES.md](NOTES.md) numbers the rules that must always hold.

| Where | What's there |
|-|-|
| twophase.stet, src/ | The library, with the claims and tests for each call |
| proved.stet | The rules for a whole group, under their numbers |
| proofs/ | The model of a group that those rules are about, and why they hold |
| twophase.tests, tests/ | Tests of whole groups, by feature. tests/simulator/ runs them, and checks the rules |
| hosts/c/ | The payroll program, and the tests that call the built library |
| test/ | The scripts that build and run those |

### The proofs in full

[proved.stet](proved.stet) runs the real nodes in a group of any size, through any series of runs,
votes, cancels, timeouts, crashes, unconfirmed writes, partial deletions, and lost, late or repeated
messages. The coordinator may have any number of stores at each start, and a run's own stores are
those that it had at `begin`. A run may have any patience. The proof assumes the duties above, and
that every node has this library.

Any store may also be written off for any decided run, and be replaced once the coordinator's latest
confirmed `released` record covers all of its runs. The rules count the old store and the new as
one, and count a run that's listed for repair as carried out there, with the listed outcome. So they
say that a write-off never splits a run, or posts one that the lost store hadn't promised.

A node that restarts forgets any run that it has no record of, along with any cancel of it there. A
store may then be asked to vote afresh. At the coordinator, the run's number can be begun again, and
the rules count that as a new run.

Besides [the rules above](#whats-proved), it's proved of the whole group that:
- No store outside a run is asked about it, votes on it, or is told to post or abandon it.
- A run is never posted if the coordinator ran out of patience before the last vote came in.
- A run is never posted once any store's `aborted` record for it is on disk. A store that has logged
  its own cancel never says yes.
- A run with a patience above 0 is abandoned only if a store's program voted no, the coordinator
  restarted, some node had more timeouts for it than its patience, or it was canceled.
- A store only says no if it has refused, given up or canceled the run itself, and has logged that.
  Unless it canceled, it has no promise in its log.
- Once that record is confirmed, or read at a restart, the store has sent word to the coordinator
  and each of its peers since its last restart, unless it has released the run.
- A run's cause did happen, whoever brought the news. The cause is `timed_out` only if the
  coordinator ran out of patience, and `restart` only if it restarted. Several stores may say no,
  but the cause names one at most.
- No message that one node sends another is ever refused, however late it comes, and every node can
  restart from its log.
- No open run is left unattended. If a node needs a write, a vote or an outcome from your program,
  it has asked for it. If it needs an answer from another node, it has asked for a timer. Your first
  report on any of those actions is never refused.

It's also proved of each call, in a group of any size, that:
- A store promises only when its caller votes yes.
- A cancel succeeds just when "Canceling a run" says that it can, and affects no other run. If the
  node was already abandoning the run, nothing changes.
- A coordinator that cancels a run asks for no more votes. It tells each store to abandon the run as
  soon as `begun` is confirmed. A store that cancels tells the coordinator and its peers once its
  record is confirmed, and not before.
- Until it restarts or releases the run, a store remembers the first refusal that an `abort` tells
  it of. Each `abort` and `done` that it sends names that one, unless it has its own to name. A
  coordinator that's gathering votes abandons the run at such a `done`, with that as the cause.
- At a patient timeout, a coordinator that's gathering votes asks just the stores whose yes it lacks
  and sets its timer, and a store that's staging only sets its timer. A patient question does
  nothing to a store that hasn't voted.
- A store that's asked for its vote again repeats its yes if it's in doubt, and its no if it has
  logged that it refused, gave up or canceled. Its reason, or the patience of a run that it has
  promised, survives a restart.
- A run has a cause from when it's abandoned until it's released, and only a restart changes it.
- `waiting_for` lists just the stores whose answer the coordinator still lacks, lowest first.
  `timed_out` has that list as it was when the run timed out.
- At each timeout and restart, a store in doubt asks the coordinator and the run's other stores, and
  the coordinator repeats its decision to each of the run's stores that hasn't said it's done.
- A store that has logged the outcome of an open run gives it to any peer that asks, and so does
  the coordinator once it has decided. A store that's told the outcome goes on to log and apply it.
- The coordinator only waits for a run's own stores, and counts each `yes` and `done` that it's
  waiting for. The last `yes` starts the commit.
- Once a run and all earlier ones have been reported done, the coordinator logs their release, and
  then tells just the stores of those runs. A store that misses that is told again when it repeats
  its `done`, even if it has been retired.
- Apart from `start`, a call only asks for a write, a vote or an outcome when a run moves on. It
  only sets a timer then, or when that timer has just gone off. So repeated messages can't delay a
  timeout.
- No node sends a message to itself. Only a release can go to a store that isn't in the run.
- A refused call changes nothing.
- No index or sum in the library's own code can fail.

The proofs stop at the Stet source. They take Stet's own libraries as right, and they know where a
run stands from `stage` and `phase`. They leave out running out of memory, and the C interface,
which checks each `kind`, `refusal` and `blamed_for` as the call is made.

### The tests in full

The proofs cover single steps towards a run's end, and it's only tested that the steps add up. So is
that a run with enough patience is posted despite lost messages and stores' restarts, that a
canceled run ends everywhere without a timeout, however the store that canceled it restarts, and
that no write, staging or outcome is asked for twice between restarts.

The tests simulate groups of up to five stores under random faults, with several runs at once, both
with a fixed number and while stores are added, retired, stopped and brought back, and with and
without patience and cancels. In a group of six, each store in turn is the only one to hear a
decision, or misses a run altogether. Others lose any of their stores for good at any moment, which
are then written off and replaced. No test runs an earlier library itself. Records from before
`store_count` and a `no` from before patience are written out by hand, and a node from before blame
just has that left out of its messages.

The built library is called from C with a million open runs, and with 100,000 stores, the last of
which catches up after a restart that retires it, and after each kind of timeout. Both sizes are
also tried with runs that wait for a store that missed its `prepare`, with runs that are canceled at
the coordinator, at a store or in the log of a store that restarts, and with a store that's written
off and replaced.

The payroll program is crashed after each action in turn, and started with each old copy of each
node's folder. After each crash, a further run's exit status and cause are checked against what the
stores did, and each of the run's files is taken away in turn.
[hosts/c/payroll_disk_test.c](hosts/c/payroll_disk_test.c) also runs it on a disk that only keeps
what was synced, and checks that whatever it reports to the library is safe there. At each sync in
turn, it kills the program, fails the sync, cuts the power or starts a second process. That disk is
a model, and no real one has had its power cut.
