# Notes

## Open questions
None.

## Rules that must always hold
These hold whatever number of stores the coordinator is given at each start, and whatever a run's
patience is.
1. No two stores ever reach opposite outcomes for one run.
2. A run is posted only if all of its own stores have promised that they can finish it.
3. A yes vote or a commit decision is sent only after its log write is confirmed.
4. A store that voted yes never gives up merely because time has passed.
5. No record is released while anybody could still need it.
6. Once the crashes and lost messages stop, every run ends at each of its own stores, and its
   records go. Its release waits for all of those stores, and for no other. At a store that's
   written off, a run ends when it's listed for staff to repair.
7. A run's own stores are 1 to the number that the coordinator had when it began the run, through
   every restart of any node. Only they vote on it, are asked about it, or are told its outcome.
8. A run with a patience p above 0 is abandoned only if a store's program votes no, the coordinator
   restarts, some node has had more than p timeouts for it, or it's canceled.
9. A node that's named as having refused, given up or canceled did just that, whoever brought the
   news.
10. A run whose cancel has succeeded is never posted. At a store, that counts from when its
    `aborted` record is confirmed.
11. If no message is lost and the coordinator stays up, a cancel on a store's disk abandons the run
    everywhere with no timeout, however that store restarts.
12. Writing off a store never makes two stores reach opposite outcomes, or posts a run that it
    hadn't promised.

## Other rules that a user would notice
- A run goes to every one of its stores, and one with nothing to post votes yes.
- The caller numbers the runs, and each number has to be higher than the last. An abandoned payroll
  is tried again under a new number. One that's mistyped too high uses up all those below it.
- A run has a patience p of 0 or more, which its stores learn from the run. Each node counts its own
  timeouts for each open run, whatever the run is doing, and the first p are patient. A store that
  restarts keeps the patience of a run that it has promised, and counts from zero again.
- While votes are missing, the coordinator asks for just those again at a patient timeout, and
  abandons the run at a later one. Its count starts at `begin`, but it asks nobody until `begun` is
  confirmed.
- A store that hasn't voted gives up at a timeout that isn't patient, or when a peer in doubt asks
  it. A question from a patient timeout, or from a restart when p is above 0, has no effect on it. A
  vote that comes after it has given up is ignored.
- A store that's asked for its vote again repeats its yes if it's in doubt, and its no if it has
  logged its own refusal, giving up or cancel. One that was only told the outcome never says no. No
  store stages a run twice between restarts.
- The coordinator can cancel a run from `begin` until the last yes arrives. A store can from the
  `prepare` until its `promised` record is confirmed, even if its program has voted yes. The run is
  then abandoned at all of its stores, with no timeout. If `begun` isn't confirmed yet, that waits
  until it is, and no store is asked for its vote.
- A store in doubt refuses a cancel, and doesn't ask the coordinator for one. Nor can a store cancel
  a run that it has forgotten in a restart.
- A store tells nobody of its cancel until that's logged, and then tells the coordinator and its
  peers. It tells them again at each restart until the run is released, and does the same for a
  refusal or giving up. A vote, or the confirmation of a promise, that comes after the cancel is
  ignored.
- A store that knows who refused, gave up or canceled says so in each `abort` and `done`, until it
  restarts. It names itself if it did, and otherwise the first store that it heard of. Such a `done`
  abandons a run that's waiting for votes, and one that names nobody doesn't. A message that blames
  a store outside the run is refused, as a `bad_address`.
- Canceling an open run that the node is abandoning, or has abandoned, succeeds and changes nothing.
  Any other cancel that can't be carried out is refused, as is one for a run that isn't open there.
- A run waits for the stores whose votes are missing, and once it's decided, for those that haven't
  said `done`. A `done` from before the decision, or before the coordinator's restart, has to be
  said again.
- An abandoned run has a cause from its decision until its release. It's the first that the
  coordinator learned of, but a restart replaces it. A `no` from a store whose library is too old to
  say why gives the cause `said_no`.
- A coordinator that restarts abandons every run that has no `committed` record.
- If a crash loses a run's `begun` record, no store has heard of the run, and it gets no outcome.
  Its stage is `unknown` after the restart, and it can be begun again, under the same number if
  that's above `highest_run`. That's a new run, which no earlier cancel applies to, and it has the
  stores that the coordinator has at that time.
- Runs are released oldest first, so one that's unfinished anywhere holds back the records of all
  later ones. It doesn't stop them from being posted. Each log keeps one `released` record for good.
- A record or a message that gives an open run another number of stores is refused, as a
  `contradiction`. A store won't start from a log with an open run that it isn't in.
- A store refuses a `prepare`, or an open run's record, whose patience is negative.
- A log goes with its address, and a retired store is stopped by README.md's steps. A lost one is
  written off and replaced by its steps too, which cancel any of its runs that still lack a vote.
- The library doesn't remember a released run's outcome. The coordinator's caller has to record it.
- The coordinator refuses a message about a run that it has no record of, and doesn't answer
  "abort", so that a lost log gets noticed if a store asks before another run is begun. Messages
  about released runs are ignored, so after that only the caller can notice, as the payroll program
  does when it starts.
- The payroll program's `--miss` may be given once for each store, and its N may be 0.
- Open runs are independent. If two touch the same data, the stores have to keep them apart.
