# Notes

## Rules that must always hold
1. Once my withdrawal is acknowledged, no restore brings my records back, under any identifier that
   I've had, even if the job was cut short or the registry is backed up again with me still in it.
   That goes for the vault and every mirror, even if the vault is lost the next moment.
2. My withdrawal removes my rows under every identifier that's mine, after any corrections. If it's
   given again after an older ledger is put back, it covers every identifier that the remaining
   backups showed for me, however far the first sweep got.
3. When somebody else withdraws, I keep all my answers, whatever has been corrected, and even if I
   have their old identifier.
4. I get a final receipt only when no backup or temporary file of the keeper's holds my rows, or has
   a row that lists any of my identifiers as issued to me. That goes for the vault, what's set aside
   there, and every mirror that hasn't been forgotten. Each such mirror has to have been told all my
   identifiers, and to have been finished when it was last seen.
5. A restore gives the backup that was saved under that number, less those who have withdrawn, or is
   refused. A generation that I take back restores just as if I had never discarded it.
6. Every restored total is right for the rows beside it, and no family record points at somebody
   who has gone.
7. A crash, a full disk or two commands at once never cost us a backup, an acknowledged notice or a
   correction that was reported. Nor does an update of a mirror, even a killed one, cost either side
   any notice, any correction or a sound generation that wasn't discarded.
8. An update of a mirror copies no withdrawn row.
9. A correction never withdraws anybody or undoes a withdrawal, and changes nobody but the people
   named.
10. A plain discard never deletes from the vault the generation that it names. If that was listed or
    set aside, it's still one or the other after a plain discard or an undiscard, even a killed one.

## Other rules that a user would notice
### Who is who
- A registry corrects a time of issue by listing the wrong one as a former identifier. If it's
  changed in place, the volunteer is taken for somebody else.
- A backup is refused if it joins two known people or splits one, as they are after any corrections.
  The message names `join` and `separate`.
- Somebody who was enrolled twice is two people until they're joined. A withdrawal then removes both
  volunteers, and a registry that still has both is refused.
- If two people who have both withdrawn are joined, both notices keep their numbers, each receipt
  covers all the identifiers, and a repeated withdrawal finds the earlier notice. A mirror counts
  towards an acknowledgement or a receipt only when it does for both notices.
- `join` and `separate` refuse an identifier that no backup has had, and a refusal changes nothing.
  Asking for what's already so succeeds, unless it's refused for another reason.
- The lines that a correction prints give identifiers by time of issue, and by their text at a tie.
  `separate` prints the named identifier's line first.
- In a generation with a wrong link, rows belong to whoever owns the volunteer's present identifier
  there. When the former identifier's owner withdraws, that link's row goes and nothing else does.
  A link is followed only if the ledger has never seen the present identifier.

### Withdrawals
- Nobody can withdraw before their first backup, so that a mistyped identifier isn't acknowledged.
- The keeper remembers who withdrew by their identifiers and times of issue, and nothing else.
  They're in the ledger, and each generation keeps those that it showed for them, apart from a link
  that had been corrected. No restore includes them.
- A withdrawal can't be undone, and repeating it finds the same notice. Somebody who joins again
  needs a newly issued identifier, with no link to their old ones.
- A withdrawal doesn't reach the live registry, or a disk's freed blocks and snapshots. Old files
  are replaced and not overwritten, so keep the vault on an encrypted disk with no snapshots.
- The count in "without 1 withdrawn volunteer" is of the rows that go from volunteers.csv.
- A receipt is about the moment of its check. Putting an old generation's file back reopens it.
  One that appears while a command is running is listed as another file, until the next command.

### The vault
- A backup is refused if the registry's files change while they're read. A refused backup uses no
  number.
- A generation that's damaged or missing, even one that's set aside, holds up every final receipt
  until it's put back, mended or discarded for good.
- A generation is known by its number and the time that it was taken. A file with another time than
  the ledger lists for its number is damaged, as when a lost number was used again. If the number
  isn't listed, such a file is "another backup", which is neither restored nor overwritten.
- A sweep deletes only the keeper's own temporary files, and a generation that a killed discard was
  about to delete. Any other file stays, and holds up every final receipt. `init` refuses a folder
  that has one.
- A generation that has a second hard link, or is a symbolic link, isn't rewritten or discarded,
  since its rows would live on under the other name. Nor is another set aside in its place.
- Nothing is restored from a vault or a mirror whose `ledger` is missing or damaged.
- A generation that the ledger doesn't list joins it once its identifiers are learned, with a
  warning if any are new. If it can't be read or contradicts the ledger, new backups are refused,
  and so are restores of it and of the unlisted generations after it. That lasts until it's put back
  or discarded for good, or a correction ends the contradiction.
- A restore makes no temporary files. If it's killed, its folder is empty, whole, or has a file
  named INCOMPLETE, and is the operator's to delete. One that fails removes its folder if it can,
  unless only the removal of INCOMPLETE failed.
- A command that changes the vault waits for all others, and they wait for it. So a withdrawal is
  acknowledged only after any restore that's under way has ended.
- Everything that the keeper creates is private to its user.

### Discards
- A receipt names the generation that's set aside only while it holds the receipt up. `finished
  generations` has just the listed ones.
- A plain discard is refused even for an intact generation, if it contradicts the ledger or waits
  for an earlier one. So it is for any number that has been used, but is neither listed nor
  discarded here. A `--for-good` that was cut short is repeated with the flag.
- On a full disk a plain discard fails, and deletes nothing.
- If the one that's set aside is damaged, it can still be taken back, and then mended from a mirror
  that hasn't lost it yet. If its file has gone, nothing is set aside.
- An older ledger, put back, also brings back what it said was listed and set aside, as far as the
  files are still there.

### Mirrors
- An older ledger, put back, loses no mirror. If `mirrors.roster` is missing or damaged, only `list`
  and `restore` work in its folder.
- A mirror's path has its symbolic links resolved. Another mirror or a vault at that path isn't the
  mirror, which is away.
- A mirror knows more than the vault if it has a notice, an identifier, a correction, a generation
  or a mirror that the vault doesn't know of. So it does if it has heard that a generation was taken
  back, until the vault takes that back or discards it again.
- For an old vault, a mirror counts as away once the promoted one has reached it.
- After an older ledger is put back, a withdrawal or a correction that's given again counts as one
  that the vault knows of, if the same identifiers end up withdrawn or together. The mirror is then
  updated, and takes the vault's numbers and times for its notices.
- The old vault has "saved" the notices that a promoted mirror got from it, so repeating such a
  withdrawal is acknowledged, though its receipt stays unfinished. It isn't once the volunteer has a
  new identifier, or if `promote` can read the old vault's ledger and finds that it has lost the
  notice or an identifier.
- A mirror sets nothing aside, so a promoted one has nothing to take back.
- `withdraw --no-sweep` brings a mirror the notices and corrections, but no generations or discards.
  So does a backup that shows a new identifier for somebody who has withdrawn, or the next one if
  that failed or was killed. Other backups, `discard`, `undiscard`, `join`, `separate`, `forget` and
  `promote` change no other copy.
- `mirror` tells the other mirrors that aren't away about each other, in case one is promoted. It
  doesn't sweep the vault.
- When a command on the vault finds that a mirror has lost a notice or an identifier, or is no
  longer finished, it records that and tells the other mirrors that aren't away. Only an update
  makes that mirror "finished when last seen" again. `list` and `restore` record nothing, and
  `receipt` writes, and waits for any restore that's under way, only if it has such a finding.
- `mirror` also exits 1 if a generation can't be copied, rewritten or discarded there. A sweep
  reports that on standard error, as it does a mirror that knows more than the vault, and its exit
  code still goes by the receipts.
- A restore into a mirror, or to the path of one that's away, is refused.
- A killed `mirror` may leave a folder with no rows that isn't listed yet, and holds nothing up. It
  gets its number when the command is repeated.
- `list`, `restore` and `promote` work on a mirror wherever it's mounted. A promoted mirror's number
  has no line in receipts.
- `forget` can be repeated. It's also refused if the path can't be read, or has a ledger or a
  generation that may be that copy's. A forgotten mirror that turns up again is refused.
