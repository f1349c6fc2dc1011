# Notes

## Open questions
None.

## Rules that must always hold
1. No two stores ever reach opposite outcomes for one run, and a run is posted only if all of its
   own stores have promised that they can finish it. That counts a store that's written off.
2. A yes vote or a commit decision is sent only after its log write is confirmed.
3. A store that voted yes never gives up merely because time has passed.
4. No record is released while anybody could still need it.
5. Once the crashes and lost messages stop, every run ends at each of its own stores, and its
   records go. At a store that's written off, a run ends when it's listed for staff to repair.
6. A run's own stores are 1 to the number that the coordinator had when it began the run, through
   every restart of any node. Only they vote on it, are asked about it, or are told its outcome. Its
   release waits for all of them, and for no other.
7. A run with a patience p above 0 is abandoned only if a store's program votes no, the coordinator
   restarts, some node has had more than p timeouts for it, or it's canceled.
8. A node that's named as having refused, given up or canceled did just that, whoever brought the
   news.
9. A run whose cancel has succeeded is never posted. At a store, that counts from when its `aborted`
   record is confirmed. If no message is lost and the coordinator stays up, a cancel on a store's
   disk abandons the run everywhere with no timeout, however that store restarts.

## Other rules that a user would notice
- A run goes to every one of its stores, and one with nothing to post votes yes.
- Open runs are independent. If two touch the same data, the stores have to keep them apart.
- An abandoned payroll is tried again under a new number. One that's mistyped too high uses up all
  those below it.
- If a crash loses a run's `begun` record, no store has heard of the run, and it gets no outcome.
  Its stage is `unknown` after the restart. If it's begun again, it has the stores that the
  coordinator has at that time.
- A node counts every timeout for an open run, whatever the run is doing. The coordinator's count
  starts at `begin`, but it asks nobody for a vote until `begun` is confirmed.
- A store that restarts in doubt asks its peers patiently, unless the run's patience is 0.
- A vote, or the confirmation of a promise, is ignored once the store has given up or canceled.
- A store in doubt that refuses a cancel doesn't ask the coordinator for one.
- A `done` that names nobody as having refused doesn't abandon a run. A `done` from before the
  decision, or before the coordinator's restart, has to be said again.
- Runs are released oldest first, so one that's unfinished anywhere holds back the records of all
  later ones. It doesn't stop them from being posted. Each log keeps one `released` record for good.
- A message that blames a store outside its run is refused, as a `bad_address`.
- A record or a message that gives an open run another number of stores is refused, as a
  `contradiction`. A store won't start from a log with an open run that it isn't in.
- A store refuses a `prepare`, or an open run's record, whose patience is negative.
- The coordinator refuses a message about a run that it has no record of, and doesn't answer
  "abort", so that a lost log gets noticed if a store asks before another run is begun. Messages
  about released runs are ignored, so after that only the caller can notice.
- The payroll program's `--miss` may be given once for each store, and its N may be 0.
