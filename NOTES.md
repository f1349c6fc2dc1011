# Notes

## Open questions
- May a different store take a retired store's address with an empty log? The library can't tell
  that from a lost log. A late `prepare` for the old store would leave the new one in doubt for
  good, or have it abandon a run that the others posted. So the log goes with the address, and only
  an address that has never been used starts empty. The alternative is for each store to have an
  identity besides its address, which every message and record would carry.
- When may a retired store be stopped? The ticket says once it has no open run, but a store that
  missed a run's `prepare` has none, and the run's release still waits for it. Stopping it then
  holds back every later release until it's started again. So its runs count as open for as long as
  either it or the coordinator lists them.

## Rules that must always hold
These hold whatever number of stores the coordinator is given at each start.
1. No two stores ever reach opposite outcomes for one run.
2. A run is posted only if all of its own stores have promised that they can finish it.
3. A yes vote or a commit decision is sent only after its log write is confirmed.
4. A store that voted yes never gives up merely because time has passed.
5. No record is released while anybody could still need it.
6. Once the crashes and lost messages stop, every run ends at each of its own stores, and its
   records go. Its release waits for all of those stores, and for no other.
7. A run's own stores are 1 to the number that the coordinator had when it began the run, through
   every restart of any node. Only they vote on it, are asked about it, or are told its outcome.

## Other rules that a user would notice
- A run goes to every one of its stores, and one with nothing to post votes yes.
- The caller numbers the runs, and each number has to be higher than the last. An abandoned payroll
  is tried again under a new number. One that's mistyped too high uses up all those below it.
- The coordinator asks for each vote once. If its timer goes off before all are in, it abandons the
  run, so calling `timeout` early is also how to cancel one. That works from the moment of `begin`.
- A store that hasn't voted gives up when its timer goes off, or when a peer in doubt asks it. A
  vote that comes after that is ignored.
- A coordinator that restarts abandons every run that has no `committed` record.
- If a crash loses a run's `begun` record, no store has heard of the run, and it gets no outcome.
  Its stage is `unknown` after the restart, and it can be begun again, under the same number if
  that's above `highest_run`. It then has the stores that the coordinator has at that time.
- Runs are released oldest first, so one that's unfinished anywhere holds back the records of all
  later ones. It doesn't stop them from being posted. Each log keeps one `released` record for good.
- A record or a message that gives an open run another number of stores is refused, as a
  `contradiction`. A store won't start from a log with an open run that it isn't in.
- The library doesn't remember a released run's outcome. The coordinator's caller has to record it.
- The coordinator refuses a message about a run that it has no record of, and doesn't answer
  "abort", so that a lost log gets noticed while a store has an open run. Messages about released
  runs are ignored, so after that only the caller can notice, as the payroll program does when it
  starts.
- Open runs are independent. If two touch the same data, the stores have to keep them apart.
