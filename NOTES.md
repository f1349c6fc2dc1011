# Notes

## Open questions
- Does every run go to every store? The spec says that each run is posted to all three, so a group
  has a fixed set of stores, and one with nothing to post votes yes. The log doesn't record how
  many there are, so the number may only change while no node has an open run.
- Who numbers the runs? The caller does, and each number has to be higher than the last. An
  abandoned payroll is tried again under a new number.

## Rules that must always hold
1. No two stores ever reach opposite outcomes for one run.
2. A run is posted only if every store has promised that it can finish it.
3. A yes vote or a commit decision is sent only after its log write is confirmed.
4. A store that voted yes never gives up merely because time has passed.
5. No record is released while anybody could still need it.
6. Once the crashes and lost messages stop, every run ends at every store, and its records go.
