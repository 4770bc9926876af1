# Notes

## Open questions
- **Should a blamed action be retried without limit?** It isn't, since that can take exponential
  time. But the limits under "Other rules" can break rule 4. With note n and group g on the board,
  `move n h; nest g h; group h g H` sets all three aside, though the last does no harm by itself.

## Rules that must always hold
1. A save that can't be read back, or that fails its checks, never replaces my good one.
2. My saved board has no lost notes, no circular groups and no impossible vote counts.
3. Every note that was acknowledged is on the board or in the set-aside list, unless I deleted or
   rewrote it.
4. Only harmful actions, and those that depend on them, are set aside. The rest are kept, in the
   order that I made them.
5. A crash, a power cut or a full disk loses nothing that was acknowledged.

## Other rules
- The board need only be sound at a save, so an action is harmful only if what it broke stays broken
  until then. A voter who goes over the allowance, comes back and goes over again loses the later
  vote, since the first can't be told from moving a dot.
- An action depends on the last line to add a note or a group that it names, and so on from there.
  A resent line that's set aside doesn't count. Votes don't depend on one another.
- There's no timed save.
- An `ungroup` that isn't harmful doesn't answer for a note or a group that's moved from there to
  another missing group. The move does.
- The reason for an `ungroup` names something that's in its group at the save, and of those, one
  that has been lost for longest.
- A last line with no line feed is refused, since its sender may have died partway through it.
- An action that was blamed gets one more try if an earlier one then turns out to be harmful. If
  it's blamed again, it stays set aside. A resent line that turns out to be harmful doesn't use up
  that try: the actions after it start afresh, up to 8 times each.
- A voter who was never given an allowance has none. Deleting a note gives its dots back.
- A journal line that a crash cut short is listed as set aside, though it was never acknowledged,
  because it can't be told from one that the disk spoiled later.
- A file in a format that this version doesn't know is never replaced.
