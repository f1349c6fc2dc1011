# Reviews

## 2027-01-09, at 2def9c1

No bug was found. There are some gaps for the owner to decide, below.

### What was tried
All of it used the built library, from C callers that aren't committed.
- 500,000 random groups of 1 to 5 stores, with about 6 million runs: writes that land out of order
  or unconfirmed, crashes, partial deletions, shuffled logs, lost and repeated messages, cancels at
  any node, a changing number of stores, and run numbers and patience up to the largest integer.
  Outcomes agreed, causes were true, and every run ended and was released. A third of the groups had
  no faults, and ended without a timeout. Valgrind found nothing in 1,000 groups.
- 100,000 more groups, in which stores 2 and 4 ran the real library from before `cancel` (b14548b).
- A million open runs that are restored, canceled and released in rising, falling, alternating and
  random order, at 2 s a pass at most. Also 200,000 stores answering behind a run that's stuck.
- The payroll program: README.md's examples, 3,200 runs with random options and crashes checked
  against the status and cause that they should give, 41 processes on one folder, a linked folder,
  odd arguments, a stray file in a log, and lost files.

### For the owner to decide
Each of these was seen, with three stores. The ticket or README.md allows them all, but each could
hurt a user. The likeliest come first.

1. **A store that restarts while it's staging can't cancel until it's asked for its vote again.**
   Begin run 1 with a patience of 5. Stores 1 and 3 vote yes, and store 2 restarts while staging. A
   cancel there is refused with `not_open`, "the node hasn't heard of this run". The coordinator's
   next timeout asks again, store 2 votes yes, and the run is posted. It's the same if store 2's
   cancel had succeeded, a crash lost its record, and the staff repeat it. The ticket refuses a run
   that isn't open, but README.md and NOTES.md said that a store can cancel from its `prepare` until
   its promise is confirmed. README.md is now corrected, and NOTES.md still says so. Should a store
   be able to cancel such a run?
2. **A store that has promised can't cancel, or ask for a cancel.** Store 1 has promised, and store
   3 is staging. Store 1's cancel is refused with `in_doubt`, and the run is posted when store 3
   votes. A quick store only has moments to cancel. This is the open question in NOTES.md.
3. **A store's cancel can still take the whole patience, and be blamed on a timeout.** The patience
   is 359. Store 2 cancels, its `no` is lost, and it then goes down. All three stores have abandoned
   the run, and stores 1 and 3 keep telling the coordinator `done`. The coordinator still waits for
   360 timeouts, and gives the cause `timed_out` with store 2. README.md's advice for that cause is
   to allow more time and try again, which would post the mistake. Should the peers pass the cancel
   on?
4. **A crash can lose a cancel that succeeded at the coordinator.** Begin run 1, cancel it before
   `begun` is written, and restart. Beginning run 1 again succeeds, and it's posted. A caller that
   retries lost runs has to keep its own record of cancels, and nothing tells it when to save one.
5. **A cancel at a store can end a coordinator that hasn't been upgraded.** Given a `no` whose
   refusal is `canceled`, the library from b14548b aborts its process. Only the order of the
   upgrade prevents that.
6. **An old copy of the coordinator's log can split a run.** Only store 3 hears the commit, and
   posts. The coordinator restarts from a log that has just `begun`. Stores 1 and 2 abandon the run,
   and the only warning is a `contradiction` at store 3. Likewise, with all four logs deleted, the
   payroll program reports a posted run 1 as abandoned under `1 --refuse tax`, though its
   `1.posted` files are still there. Keeping the logs is the caller's stated duty.
7. **`too_late` at the coordinator doesn't mean that the run will be posted.** Cancel while
   `committed` is being written, and crash before it lands. The run is abandoned, with the cause
   `restart`. Staff who took the refusal as final could correct a payroll that was never posted.
