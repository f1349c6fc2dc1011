# Notes

## Open questions
- Does every run go to every store? The spec says that each run is posted to all three, so a group
  has a fixed set of stores, and one with nothing to post votes yes.
- Will a store ever be added or removed? The number of stores may only change while no node has an
  open run, and nothing checks that, or that the nodes agree on it. A mistake breaks rule 1. If the
  coordinator is told 2 and the stores 3, the third can talk the second into abandoning a run that
  the first has posted. To refuse that, each message and record would have to carry the number,
  which changes what callers send and store.
- Who numbers the runs? The caller does, and each number has to be higher than the last. An
  abandoned payroll is tried again under a new number. So one that's mistyped too high uses up all
  the numbers below it for good. The alternative is for `begin` to choose the number.
- Should the library notice a lost log, or a message with a damaged `kind`? Both are the caller's
  job. A coordinator that starts from an empty or old log can abandon a run that every store has
  posted and released, and a bad `kind` ends the process. The alternatives are a new message, by
  which a store says what it has released, and a call that decodes a message and checks its sum.

## Rules that must always hold
1. No two stores ever reach opposite outcomes for one run.
2. A run is posted only if every store has promised that it can finish it.
3. A yes vote or a commit decision is sent only after its log write is confirmed.
4. A store that voted yes never gives up merely because time has passed.
5. No record is released while anybody could still need it.
6. Once the crashes and lost messages stop, every run ends at every store, and its records go.

## Other rules that a user would notice
- The coordinator asks for each vote once. If its timer goes off before all are in, it abandons the
  run, so calling `timeout` early is also how to cancel one. That works from the moment of `begin`.
- A store that hasn't voted gives up when its timer goes off, or when a peer in doubt asks it. A
  vote that comes after that is ignored.
- A coordinator that restarts abandons every run that has no `committed` record.
- If a crash loses a run's `begun` record, no store has heard of the run, and it gets no outcome.
  Its stage is `unknown` after the restart, and it can be begun again under a new number.
- Runs are released oldest first, so one that's unfinished anywhere holds back the records of all
  later ones. It doesn't stop them from being posted. Each log keeps one `released` record for good.
- The library doesn't remember a released run's outcome. The coordinator's caller has to record it.
- The coordinator refuses a message about a run that it has no record of, and doesn't answer "abort",
  so that a lost log gets noticed while a store has an open run. Messages about released runs are
  ignored, so after that only the caller can notice, as the payroll program does when it starts.
- Open runs are independent. If two touch the same data, the stores have to keep them apart.
