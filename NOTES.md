# Notes

## Open questions
SPEC.md is a brief, so these were decided here.

- **Must the board be sound after every action?** No, only when it's saved. An app may pass through
  a broken state, as when it removes a group and then moves its notes out. So an action is harmful
  only if what it broke stays broken until the save. A voter who goes over the allowance, comes back
  and goes over again loses the later vote, since the first can't be told from moving a dot.
- **Does an edit count as deliberately deleting the old text?** Yes. Adding a note under an id that
  another text has doesn't, so that's a harmful action.
- **What depends on a harmful action?** A later action that names a note or a group that it added,
  and so on from there. A resent line adds nothing. Votes don't depend on one another: each is kept
  if the counts allow it.
- **Should it save on a timer?** It doesn't. A timer could fire halfway through a change, or rebuild
  the board under an app that's still sending actions for the old one. The app says when to save,
  and the journal keeps every acknowledged action until then.

## Rules that must always hold
1. A save that can't be read back, or that fails its checks, never replaces my good one.
2. My saved board has no lost notes, no circular groups and no impossible vote counts.
3. Every note that was acknowledged is on the board or in the set-aside list, unless I deleted or
   rewrote it.
4. Only harmful actions, and those that depend on them, are set aside. The rest are kept, in the
   order that I made them.
5. A crash, a power cut or a full disk loses nothing that was acknowledged.

## Other rules
- An `ungroup` that isn't harmful doesn't answer for a note or a group that's moved from there to
  another missing group. The move does.
- A last line with no line feed is refused, since its sender may have died partway through it.
- An action that was blamed gets one more try if an earlier one then turns out to be harmful. If
  it's blamed again, it stays set aside. A resent line that turns out to be harmful doesn't use up
  that try: the actions after it start afresh, up to 8 times each.
- A voter who was never given an allowance has none. Deleting a note gives its dots back.
- A journal line that a crash cut short is listed as set aside, though it was never acknowledged,
  because it can't be told from one that the disk spoiled later.
- A file in a format that this version doesn't know is never replaced.
