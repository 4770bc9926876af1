# Notes

## Rules that must always hold
Comments in src/ cite these by number.

1. A save that can't be read back, or that fails its checks, never replaces my good one.
2. My saved board has no lost notes, no circular groups and no impossible vote counts.
3. Every note's text that was acknowledged is on the board or in the set-aside list, unless I deleted
   or rewrote that note. So a restore loses a text only to a delete or a rewrite that it restores, and
   dismissing a note doesn't count as deleting it.
4. Apart from rule 13, only harmful actions, and those that depend on them, are set aside. The rest
   are kept, in the order that I made them. There are three limits. The first harmful action stays
   out even if losing a later one would do, an action comes back only with its dependents, and
   unrelated mistakes can use up an action's one more try.
5. A crash, a power cut or a full disk loses nothing that was acknowledged.
6. A recording never changes another board, whatever happens to its folder's name, and even if that
   board's files are hard links to its own.
7. A note's text is never lost to a delete or rewrite sent after another note reused its id, unless
   I've since resent that note. There's one limit: a damaged journal line puts no note in doubt, so
   this doesn't hold if the id was reused on such a line.
8. A file that's refused as someone else's is never changed.
9. A crash or a power cut, even during a board's first action, never gets my folder refused.
10. A listed action is made at most once, and leaves the list only when it's made, outdated or
    dismissed.
11. After a crash, a restore or a dismissal has happened wholly or not at all, and wholly if it was
    acknowledged. That holds of a dismissal after a rebuild from the journal too, with one limit: a
    rebuild may undo it if the journal is damaged, or if an older version judged its actions by other
    rules. That never overrides rule 13.
12. A dismissal changes no note, group, dot or allowance on the board.
13. A dismissed delete or rewrite is never made, so long as the dismissal's journal line is intact.
    If a rebuild has left it on the list, a restore sets it aside again, even with `as`.
14. In a folder with no `board`, a journal is private to its owner before anything is written to it.
15. Whatever a recording prints on standard output begins with `ready N`.

## Other rules

### Lines
- A last line with no line feed is refused, since its sender may have died partway through it.
- A NUMBER is malformed if it's negative.
- A voter who was never given an allowance has none.
- Control characters other than tabs, and marks that change the direction of text, are saved as they
  were sent, but are shown as U+FFFD. `show --json` has the exact text.

### What a save sets aside
- The board need only be sound at a save. So a voter who goes over the allowance, comes back and goes
  over again loses the later vote, since the first can't be told from moving a dot.
- An action depends on the last line to add a note or a group that it names, and so on from there.
  Votes don't depend on one another. Only a delete or a rewrite of a note in doubt depends on a line
  from before the last save.
- An `ungroup` that isn't harmful doesn't answer for a note or a group that's moved from there to
  another missing group. The move does.
- The reason for an `ungroup` names something that's in its group at the save, and of those, one
  that has been lost for longest.
- A resent line that turns out to be harmful doesn't use up a later action's one more try. The actions
  after it start afresh, up to 8 times each.
- An action gets a last look if it was blamed while a later one was out, or if an earlier one's
  verdict has changed since. It's put back with its dependents, unless that would spoil the rebuilt
  day. A dependent that's harmful itself is then set aside in its own right.

### Restores and dismissals
- The action that a restore names never waits and is never outdated, even if it's listed as a
  dependent. It's judged as if just sent, so without `as`, a delete or a rewrite of a note that's still
  in doubt is set aside again.
- A restored line that counts as resent ends a doubt, whenever it was first sent, since an app reloads
  after a restore.
- A line that a restore finds harmful is no longer a dependent of anything. One that it sets aside as
  a dependent depends on the lines that it would have if they had all just been sent.
- `as` changes a `group` line's own id, and not its parent, even if the two were the same.
- Whether a move is outdated goes by the board before the restore, and not by whether its group comes
  back. The action that put a thing where it is now is the last one made that adds, moves or nests
  it, even a resent line or a move to the same place. A move of something that has gone isn't
  outdated.
- A line may still give as its reason one that has been restored or dismissed, if it's listed for a
  doubt or comes from an older board.
- Whether a dismissal would lose a text goes by the board as it is now. So a resent line can't be
  dismissed once its note has changed or gone.

### Damaged journals
- A journal line that a crash cut short is listed as set aside, though it was never acknowledged,
  because it can't be told from one that the disk spoiled later.
- A damaged journal line is listed as one action, however many it had. If it's the last line, the
  numbers of its other actions are given out again. A request to save that was on it is forgotten,
  so a board that's rebuilt from that journal may have other verdicts. If that's all that the line
  had, and it isn't the last, it isn't listed.
- A journal that's missing, or ends before the saved board does, gets a warning on standard error,
  and the run goes on from the board. A cut at the end of a later line can't be noticed.
- A rebuild repeats a dismissal on just the actions that it took when it was sent, even on an older
  board. If a damaged journal, or an older version's verdicts, leave only some of them listed, those
  go, and any that the rebuild has kept stay on the board.
- A `restore` or `dismiss` line that a rebuild would now refuse is set aside, and can't itself be
  restored. For a dismissal, that's if none of its actions is listed, or a text would now be lost.
- Once a dismissed delete or rewrite is out, the rest of its day is judged as if it had never been sent.
  It still comes along with a listed line that it depends on, and goes in that line's dismissal.
  Dismissing a damaged line doesn't count as dismissing the action that had its number.
- To clear a dismissed rewrite that a rebuild has left on the list, give a spare note the same text,
  restore the rewrite onto that, and dismiss it, as in
  `note spare - Two; restore 3 as spare; dismiss 3; delete spare`.

### Older boards
- A board that was saved with no `in_doubt` opens with no note in doubt. A rebuild from its journal
  finds them, and so may bring back a note that was deleted or rewritten while it was in doubt.
- An older list's line is like any other once a restore has judged it afresh. A rebuild repeats a
  restore of such lines as it was made. But if the board is rebuilt before its first restore, its list
  is like any other from then on.

### Files
- A journal is made private by replacing it, so it then belongs to whoever ran `record` or `save`, and
  has mode 600.
- The hex digits that mark a journal as ours are in lower case, as the program writes them.
- A file in a format that this version doesn't know is never replaced.
