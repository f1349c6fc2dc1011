# Reviews

## 2027-01-09, at 2def9c1

No bug was found. There are some gaps for the owner to decide, below.

### What was tried
All of it used the built library, from C callers that aren't committed.
- 500,000 random groups of 1 to 5 stores, with about 6 million runs: writes that land out of order
  or unconfirmed, crashes, partial deletions, shuffled logs, lost and repeated messages, cancels at
  any node, a changing number of stores, and run numbers and patience up to the largest integer.
  Outcomes agreed, causes were true, and every run ended and was released. A third of the groups had
  no faults, and ended without a timeout. Valgrind found nothing in 1,000 groups.
- 100,000 more groups, in which stores 2 and 4 ran the real library from before `cancel` (b14548b).
- A million open runs that are restored, canceled and released in rising, falling, alternating and
  random order, at 2 s a pass at most. Also 200,000 stores answering behind a run that's stuck.
- The payroll program: README.md's examples, 3,200 runs with random options and crashes checked
  against the status and cause that they should give, 41 processes on one folder, a linked folder,
  odd arguments, a stray file in a log, and lost files.

### For the owner to decide
Each of these was seen, with three stores. The ticket or README.md allows them all, but each could
hurt a user. The likeliest come first.

1. **A store that restarts while it's staging can't cancel until it's asked for its vote again.**
   Begin run 1 with a patience of 5. Stores 1 and 3 vote yes, and store 2 restarts while staging. A
   cancel there is refused with `not_open`, "the node hasn't heard of this run". The coordinator's
   next timeout asks again, store 2 votes yes, and the run is posted. It's the same if store 2's
   cancel had succeeded, a crash lost its record, and the staff repeat it. The ticket refuses a run
   that isn't open, but README.md and NOTES.md said that a store can cancel from its `prepare` until
   its promise is confirmed. README.md is now corrected, and NOTES.md still says so. Should a store
   be able to cancel such a run?
2. **A store that has promised can't cancel, or ask for a cancel.** Store 1 has promised, and store
   3 is staging. Store 1's cancel is refused with `in_doubt`, and the run is posted when store 3
   votes. A quick store only has moments to cancel. This is the open question in NOTES.md.
3. **A store's cancel can still take the whole patience, and be blamed on a timeout.** The patience
   is 359. Store 2 cancels, its `no` is lost, and it then goes down. All three stores have abandoned
   the run, and stores 1 and 3 keep telling the coordinator `done`. The coordinator still waits for
   360 timeouts, and gives the cause `timed_out` with store 2. README.md's advice for that cause is
   to allow more time and try again, which would post the mistake. Should the peers pass the cancel
   on?
4. **A crash can lose a cancel that succeeded at the coordinator.** Begin run 1, cancel it before
   `begun` is written, and restart. Beginning run 1 again succeeds, and it's posted. A caller that
   retries lost runs has to keep its own record of cancels, and nothing tells it when to save one.
5. **A cancel at a store can end a coordinator that hasn't been upgraded.** Given a `no` whose
   refusal is `canceled`, the library from b14548b aborts its process. Only the order of the
   upgrade prevents that.
6. **An old copy of the coordinator's log can split a run.** Only store 3 hears the commit, and
   posts. The coordinator restarts from a log that has just `begun`. Stores 1 and 2 abandon the run,
   and the only warning is a `contradiction` at store 3. Likewise, with all four logs deleted, the
   payroll program reports a posted run 1 as abandoned under `1 --refuse tax`, though its
   `1.posted` files are still there. Keeping the logs is the caller's stated duty.
7. **`too_late` at the coordinator doesn't mean that the run will be posted.** Cancel while
   `committed` is being written, and crash before it lands. The run is abandoned, with the cause
   `restart`. Staff who took the refusal as final could correct a payroll that was never posted.

## 2027-01-09, second review, at 663298b

No bug was found. This one looked where the first didn't, and adds seven gaps for the owner.

### What was tried
The library was called from C and C++ programs that aren't committed.
- 400,000 random groups on four threads, with 4 million runs, in which any node, the coordinator
  included, could start on one of the three real earlier libraries (1bbfbb6, 97ae8c3, b14548b). They
  were upgraded with runs open, and stores were added, retired, stopped and brought back, all by
  README.md's steps, amid crashes, lost messages and cancels. In 22,000 calls memory ran out inside
  `twophase_TRY`, and the node was restarted. Outcomes agreed, every run ended and was released, and
  no heap leaked. Valgrind found nothing in 600 groups.
- All 256 values of each `kind`, `refusal`, vote and problem, in each call that takes one. Just
  those that don't exist stop the call.
- 30 million runs in a row, with steady time and memory. Run numbers 1, 2^20 and 2^40 apart took the
  same time, with 200,000 runs open. Refused calls, `waiting_for`, patient timeouts and late votes
  stayed fast with that backlog or with 100,000 stores.
- README.md's advice on timers, against a simulated clock.
- The payroll program: 631 folders that its three earlier versions left, crashed after each action;
  2,000 runs, half of them killed at a random moment; 400 failed system calls, one at a time; and
  one folder inside another.

### For the owner to decide
Each was seen, with three stores. The numbers go on from the first review, likeliest first.

8. **The payroll program reports a finished recovery for a folder that didn't exist.** Run
   `payroll data 1 --crash-after 30`, which leaves run 1 posted at payslip alone. A mistyped
   `payroll dta` makes a new folder, prints nothing and exits with 0, and the run stays half posted.
   So does `payroll 7`, with the folder left out, which reads as "run 7 was posted". Should a
   recovery need a folder that's already there?
9. **A store that's lost for good stops every later release, and there's no way out.** Store 3
   misses the commit of run 1, and loses its disk. The coordinator restarts with two stores, and
   posts 10,000 more runs. Each log then has 20,002 records, each round of timers sends 20,003
   messages, and a store that restarts is told to post all 10,001 runs again. A new store 3 with an
   empty log refuses the commit as a `contradiction`. Rule 6 asks for this wait, but README.md has
   no steps to take once the run has been repaired by hand.
10. **A store that restarts just after logging its cancel doesn't announce it.** Store 2 cancels
    while staging, and crashes with the record on disk, before `written`. It restarts and is given
    `abort`, so its staff are told that the run is canceled, but it sends no `no` and tells no peer.
    The others wait for a timeout, though the network lost nothing. With plain `begin`, the cause is
    then `timed_out` with store 2, whose advice is to try again, as in gap 3. With a patience of 5,
    it's `canceled`. Should a restart repeat the store's `no`?
11. **README.md's advice for choosing a patience can be a timer too short.** It says to cover
    staging, a restart and staging again, but a store that has restarted also waits to be asked.
    With 55 s of staging and an 8 s restart, that's 118 s, so take timers of 10 s and a patience of
    11. Store 3 crashes at 54 s, is back at 62 s, and is asked at 70 s. The run is abandoned at
    120 s, 5 s before its vote.
12. **A coordinator that has lost its log can post a canceled run, with no warning.** Run 1 is
    canceled at the coordinator, its `abort` messages are lost, and all three stores promise. The
    coordinator restarts with an empty log, and at once begins `highest_run` + 1 with a patience of
    5. The stores repeat their yes, stage nothing, and post the canceled payroll as the new one. If
    it begins run 2 instead, stores in doubt about run 1 stay so for good, and no call is refused.
    Keeping the log is the caller's duty, as in gap 6. But NOTES.md says that a lost log gets
    noticed while a store has an open run, and that needs the store to ask before such a `begin`.
13. **Taking a `.posted` file away before its run is released stops the payroll program.** After
    `payroll data 1 --lose-coordinator` has exited with 0, archive tax/1.posted. Each later start,
    with or without a new run, exits with 1 and "1.staged: No such file or directory", which names
    neither the store nor the file that was taken.
14. **Callers that copy the payroll program inherit a slow recovery.** With 500, 1,000 and 2,000
    `begun` records in the coordinator's log, it takes 1.3, 5 and 19 s. It never leaves more than
    one run open itself, but README.md offers it as the caller to start from.
