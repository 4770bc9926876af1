# Reviews

## 2027-01-09, of cc334d5, after `dismiss` was added
**No bug found.** Lines that are joined by `;` below were sent to `record` on a new board.

### What was tried
- About 3,000 drawn sessions of actions, restores and dismissals, through the built program. Each
  dismissal was compared with a restore on a copy of the board, and checked for lost text and other
  changes. Each board was then rebuilt from its journal, both intact and with a bit flipped.
- The same on boards that three earlier versions saved. A rebuild differed only where the version had
  no `in_doubt`, as NOTES.md says that it may.
- 150 kills during a dismissal of 20,000 dependents. Each was made wholly or not at all, and wholly
  if it got its `ok`.
- A second writer, and files that were removed, cut short, replaced or turned into links during a
  run. The program's own output and journal as its input.
- Odd numbers and text, a note of 50 MB, a million dependents, and 2,000 dismissals in a row.

### For the owner to decide
README.md or NOTES.md names each of these gaps, so none counts as a bug. Each was seen, and could
hurt a user. The worst come first.

1. **README.md's way to be rid of a listed `rewrite` can cost a good note.** After
   `note a - One; note a - Clash; save; rewrite a Clash2`, `dismiss 3` is refused, and README.md says
   to "restore it and delete the note". That takes `note a - One; restore 3; delete a`, which wipes out
   One, since a `rewrite` can't be restored under another id. A `rewrite` of a note that isn't on the
   board can't be dismissed or restored at all, until you make a note for it. Both follow from the
   refusal that the ticket doesn't give, which is the first question in NOTES.md.
2. **A rebuild from a damaged journal can make a dismissed `delete`.** Send `note a - One`, then
   `note a - Clash`, then `delete a; dismiss 3`, in three runs. Change a byte of Clash in the journal,
   remove `board`, and run `save`. One is then neither on the board nor in the list. The replies list
   the damaged line and `dismiss 3`, and don't say that a note went. With an intact journal, a board
   from 18e3a62 had a dismissed `rename` made in the same way. This is the second question in NOTES.md.
3. **A damaged line can be dismissed with a note's text in plain view.** Send `note b - Precious`,
   change its `add_note` to `add_nose` in the journal, remove `board`, and run `save`. The listed line
   shows Precious, and dismissing it goes ahead. That acknowledged text is then only in the journal.
4. **A damaged line can stay listed for good, though no text is at stake.** After
   `note a - One; save`, change the journal's first byte. The next run lists the line as action 2.
   `dismiss 2` is refused because it "would lose the note's text", though One is on the board.
5. **A rebuild from a journal that has lost its last lines gives no warning.** Save two notes in two
   runs, remove the journal's last line and `board`, and run `save`. It says `saved 1`, exits with 0,
   and the second note is gone.
6. **A line that's meant for a clash can land on the first note, with no warning.** In
   `note a - One; note a - Clash; save; voter v 1; vote v a 1`, One gets the dot. So it goes with a
   `move` that comes along in a restore from an older list, if it also depended on the clash.
7. **Circles among many groups are slower than README.md's figures suggest.** With no save between,
   `group gN - T` and `nest gN gN` for 250, 500 and 1,000 groups took 1, 9 and 67 seconds, though none
   hides another's fault. 1,000 circles among 50 groups and 10,000 notes took 9 seconds.
