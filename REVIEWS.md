# Reviews

## 2027-01-09, of cc334d5, after `dismiss` was added
**No bug found.** Lines that are joined by `;` below were sent to `record` on a new board.

### What was tried
- About 3,000 drawn sessions of actions, restores and dismissals, through the built program. Each
  dismissal was compared with a restore on a copy of the board, and checked for lost text and other
  changes. Each board was then rebuilt from its journal, both intact and with a bit flipped.
- The same on boards that three earlier versions saved. A rebuild differed only where the version had
  no `in_doubt`, as NOTES.md says that it may.
- 150 kills during a dismissal of 20,000 dependents. Each was made wholly or not at all, and wholly
  if it got its `ok`.
- A second writer, and files that were removed, cut short, replaced or turned into links during a
  run. The program's own output and journal as its input.
- Odd numbers and text, a note of 50 MB, a million dependents, and 2,000 dismissals in a row.

### For the owner to decide
README.md or NOTES.md names each of these gaps, so none counts as a bug. Each was seen, and could
hurt a user. The worst come first.

1. **README.md's way to be rid of a listed `rewrite` can cost a good note.** After
   `note a - One; note a - Clash; save; rewrite a Clash2`, `dismiss 3` is refused, and README.md says
   to "restore it and delete the note". That takes `note a - One; restore 3; delete a`, which wipes out
   One, since a `rewrite` can't be restored under another id. A `rewrite` of a note that isn't on the
   board can't be dismissed or restored at all, until you make a note for it. Both follow from the
   refusal that the ticket doesn't give, which is the first question in NOTES.md.
2. **A rebuild from a damaged journal can make a dismissed `delete`.** Send `note a - One`, then
   `note a - Clash`, then `delete a; dismiss 3`, in three runs. Change a byte of Clash in the journal,
   remove `board`, and run `save`. One is then neither on the board nor in the list. The replies list
   the damaged line and `dismiss 3`, and don't say that a note went. With an intact journal, a board
   from 18e3a62 had a dismissed `rename` made in the same way. This is the second question in NOTES.md.
3. **A damaged line can be dismissed with a note's text in plain view.** Send `note b - Precious`,
   change its `add_note` to `add_nose` in the journal, remove `board`, and run `save`. The listed line
   shows Precious, and dismissing it goes ahead. That acknowledged text is then only in the journal.
4. **A damaged line can stay listed for good, though no text is at stake.** After
   `note a - One; save`, change the journal's first byte. The next run lists the line as action 2.
   `dismiss 2` is refused because it "would lose the note's text", though One is on the board.
5. **A rebuild from a journal that has lost its last lines gives no warning.** Save two notes in two
   runs, remove the journal's last line and `board`, and run `save`. It says `saved 1`, exits with 0,
   and the second note is gone.
6. **A line that's meant for a clash can land on the first note, with no warning.** In
   `note a - One; note a - Clash; save; voter v 1; vote v a 1`, One gets the dot. So it goes with a
   `move` that comes along in a restore from an older list, if it also depended on the clash.
7. **Circles among many groups are slower than README.md's figures suggest.** With no save between,
   `group gN - T` and `nest gN gN` for 250, 500 and 1,000 groups took 1, 9 and 67 seconds, though none
   hides another's fault. 1,000 circles among 50 groups and 10,000 notes took 9 seconds.

## 2027-01-09, of 0900db8, a second look
**Two bugs found.** This review looked where the one above didn't. Lines that are joined by `;` were
sent to `record` on a new board.

### Bugs
1. **A recording changes another board, if one folder is a hard-linked copy of the other.** Backup
   tools make such copies, as `cp -al` does.

       echo 'note a - One' | tmp/main record w
       cp -al w copy
       echo 'delete a' | tmp/main record copy
       tmp/main save w
       tmp/main show w

   - **Right answer:** w still has One, whether the recording in `copy` goes ahead or is refused.
     Rule 6 in NOTES.md says that a recording never writes to another board, and nobody sent w a
     `delete`. README.md rules out only symbolic links.
   - **What it did:** every command exits with 0, and none warns. `save w` says `saved 2`, and One is
     then neither on w's board nor in its list. In the same way, a note that's sent to `copy` turns
     up on w's board.
2. **After a crash during a save, `record` doesn't start with `ready N`.** Send
   `note a - One; note a - Clash; save` in one write, kill the program with SIGKILL at its first `ok`,
   and run `record` again. That showed it in 100 tries of 100. A rebuild shows it with no kill:

       echo 'note a - One' | tmp/main record w
       rm w/board
       tmp/main record w < /dev/null

   - **Right answer:** the first line is `ready 2` after the kill, and `ready 1` after the rebuild.
     README.md says that "`record` starts with `ready N`", and gives no exception. An app that reads
     N from the first line needs it most after a crash, to know what to resend.
   - **What it did:** after the kill it prints `set-aside 2 (…): note a - Clash`, then `saved 2`, and
     only then `ready 2`. After the rebuild it prints `saved 1` and then `ready 1`. No data is lost.

### What was tried
- 60,000 pairs of unrelated days, mixed together and compared with one of them alone (gap 1), and
  30,000 days with and without a resent line that's set aside.
- 40,000 sound days with up to three ids made to clash and then restored, compared with the same day
  with no clash. Where the restores went in order and emptied the list, the boards were the same.
- 6,000 sessions of several runs. Between runs, an older `board` was put back, or the journal was cut,
  partly zeroed, doubled or given a repeated line. None lost a note from a saved board or got stuck.
- Pipes that don't block, a socket, a terminal that hangs up, Ctrl-C, closed and full outputs, ignored
  signals, few file descriptors, a limit on file size, and a `dd` that hangs or fails.
- Every Unicode character in an id and a text, odd folder names, one board inside another, and a board
  with a field that this version doesn't know.
- Days of up to 10,000 actions, sent twice, backward, without their start, groups or voters, or with a
  save after each action. The slowest took 20 seconds.

### For the owner to decide
README.md or NOTES.md names the rule behind each of these, so none counts as a bug. Each was seen.

1. **Unrelated mistakes can change an action's verdict,** since they use up its one more try. After
   `group g - Pains; note a g One; voter v 2; save`, the day
   `ungroup g; group g g Pains; group g - Ideas` loses only its middle line. Put `vote v a -1` before
   it and `vote v a 5` after it, and all three are set aside. Rule 4's two limits don't warn of that.
   It took days full of mistakes, and verdicts differed in 14 of the 60,000.
2. **A restore can undo a later `delete` or `move`, through a resent line.** In
   `note a - One; group g typo G; note a g One; delete a; restore 2 in -`, the deleted note comes
   back. A later `move` is undone in the same way, since only a `move` or a `nest` is ever outdated.
3. **A group has no doubt, so a line that's meant for a clash changes the first group.** In
   `group g - Pains; group g - Ideas; save; rename g Notions`, Pains is renamed, and that title is
   then only in the journal. So too, `group g - Pains; group g - Ideas; note b g Two; restore 3` puts
   Two in Pains, and a later `restore 2 as h` leaves it there.
4. **An empty file named `journal` keeps its permissions when it's taken for ours.** If everyone could
   read it, everyone can then read the client's notes, though README.md calls the journal private.
5. **SIGTERM makes no save if the app has stopped reading its replies but keeps the pipe open.** The
   run waits for 30 seconds and ends. The actions are in the journal, for the next run to save.
