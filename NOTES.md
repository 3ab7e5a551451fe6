# Notes

## Open questions about the spec
- **Does the rule for discards cover intact entries too?** I took it to cover every entry. So where
  Raft would overwrite a follower's conflicting entry, this waits until two machines have said that
  they lack it. The price is that a follower with such an entry can't take new ones while the
  machine whose answer is needed is away.
- **Is an interrupted write an entry?** I took it not to be. Its label was never written, so its
  machine never told anyone that it had it, and drops it without asking.
- **What if a machine loses both an entry and its label?** It can't tell what it had, so it halts
  and names the position. It answers nothing, so it never counts as lacking.

## Rules that must always hold
1. A tremor that was reported as committed is never erased or replaced.
2. An entry is discarded only when a majority definitely lacks it. A damaged copy never counts as
   lacking, and nor does silence.
3. A repair restores the exact original record.
4. Damage to a saved entry is never mistaken for an interrupted write.
5. If every copy of a committed entry is damaged, the cluster stops and names it.
6. While every entry has an intact copy or can be discarded, a connected cluster recovers and goes
   on recording.
