# Notes

## Open questions about the spec
1. Should a mirror that's away count as told, if its record is from a build that kept no
   identifiers? It doesn't, since rule 13 can't be vouched for. So after the upgrade, earlier
   receipts are `not finished` while such a mirror is away, until it has been updated once.

## Rules that must always hold
1. Once my withdrawal is acknowledged, no restore brings my records back, under any identifier that
   I've had, even if the job was cut short or the registry is backed up again with me still in it.
   That goes for the vault and every mirror, even if the vault is lost the next moment.
2. When somebody else withdraws, I keep all my answers, even if I have their old identifier.
3. I get a final receipt only when no backup or temporary file of the keeper's holds my rows, in
   the vault or in any mirror that hasn't been forgotten. One that's set aside counts too.
4. Every restored total is right for the rows beside it, and no family record points at somebody
   who has gone.
5. A crash, a full disk or two commands at once never cost us a backup, an acknowledged notice or a
   correction that was reported.
6. A correction never withdraws anybody or undoes a withdrawal, and changes nobody but the people
   named.
7. After any corrections, my withdrawal removes my rows under every identifier that's now mine, and
   nobody else's answers.
8. I get a final receipt only when no generation's rows list any of those identifiers as issued to
   me.
9. An update of a mirror, even a killed one, never costs either side a notice, a correction or a
   sound generation that wasn't discarded. It copies no withdrawn row.
10. A generation that I take back restores just as it would have if I had never discarded it.
11. A plain discard never deletes from the vault the generation that it names. If that was listed or
    set aside, it's still one or the other after a plain discard or an undiscard, even a killed one.
12. If my withdrawal is given again after an older ledger is put back, it covers every identifier
    that the remaining backups showed for me, however far the first sweep got.
13. A mirror counts towards my final receipt only if it's forgotten, or was told all my identifiers
    and was finished when last seen.
14. A restore gives the backup that was saved under that number, less those who have withdrawn, or
    is refused.

## Other rules that a user would notice
### Who is who
- The same identifier with another time of issue is somebody else. So a registry corrects that time
  by listing the wrong one as a former identifier, and never in place.
- A backup is refused if it joins two known people or splits one, as they are after any corrections.
  The message names `join` and `separate`. Discarding a generation doesn't change who is who.
- Somebody who was enrolled twice is two people until they're joined. A withdrawal then removes both
  volunteers, and a registry that still has both is refused.
- `join` is refused if exactly one of the two has withdrawn, and says to withdraw the other first.
  If both have, both notices keep their numbers, each receipt covers all the identifiers, and a
  repeated withdrawal finds the earlier notice.
- `separate` is refused if the identifier's owner has withdrawn.
- Both refuse an identifier that no backup has had. A refusal exits 1 and changes nothing. Asking
  for what's already so succeeds, unless one of these refusals applies.
- Once a correction is saved, it prints a line for each resulting person. Identifiers go by time of
  issue, and by their text at a tie. `separate` prints the named identifier's line first.
- A correction rewrites no generation. Until somebody withdraws, each restores as it was backed up,
  mistake included.
- In a generation with a wrong link, rows belong to whoever owns the volunteer's present identifier
  there. When the former identifier's owner withdraws, that link's row goes and nothing else does.
  A link is followed only if the ledger has never seen the present identifier.
- The count in "without 1 withdrawn volunteer" is of the rows that go from volunteers.csv.

### Withdrawals
- Nobody can withdraw before their first backup, so that a mistyped identifier isn't acknowledged.
- The keeper remembers who withdrew by their identifiers and times of issue, and nothing else.
  They're in the ledger, and each generation keeps those that it showed for them, apart from a link
  that had been corrected. No restore includes them.
- A withdrawal can't be undone, and repeating it finds the same notice. Somebody who joins again
  needs a newly issued identifier, with no link to their old ones.
- If the notice can't be saved, as on a full disk, nothing is acknowledged.
- A withdrawal doesn't reach the live registry, or the INCOMPLETE folder of a killed restore.
- Nor does it reach a disk's freed blocks and snapshots. Old files are replaced and not overwritten,
  so keep the vault on an encrypted disk with no snapshots.

### The vault
- A backup is refused if a row refers to an unknown volunteer, a total is wrong, or the files change
  while they're read.
- A generation that's damaged or missing holds up every final receipt until it's put back, mended
  or discarded for good.
- A file from another number or another vault is damaged, and a mend overwrites it. So is one whose
  time isn't the one that the ledger lists for that number, as when a lost number was used again. If
  the number isn't listed, such a file is "another backup", which is neither restored nor
  overwritten.
- A sweep deletes only the temporary files of a ledger, a roster or a generation, and a generation
  that a killed discard was about to delete. Any other file stays, and holds up every final receipt.
  `init` refuses a folder that has one.
- A generation that has a second hard link, or is a symbolic link, isn't rewritten or discarded,
  since its rows would live on under the other name.
- A receipt is about the moment of its check. Putting an old generation's file back reopens it.
  One that appears while a command is running is listed as another file, until the next command.
- Notices and corrections are kept only in the `ledger` file of the vault or a mirror. Nothing is
  restored from one whose ledger is missing or damaged. An older copy learns the links again from
  the generations, however far they've been swept.
- A generation that the ledger doesn't list joins it once its identifiers are learned, with a
  warning if any are new. If it can't be read or contradicts the ledger, new backups are refused,
  and so are restores of it and of the unlisted generations after it. That lasts until it's put back
  or discarded for good, or a correction ends the contradiction.
- A restore makes no temporary files. If it's killed, its folder is empty, whole, or has a file
  named INCOMPLETE, and is the operator's to delete. One that fails removes its folder if it can,
  unless only the removal of INCOMPLETE failed.
- A command that changes the vault waits for all others, and they wait for it. So a withdrawal is
  acknowledged only after any restore that's under way has ended.
- The number of a discarded generation isn't used again.
- Everything that the keeper creates is private to its user.

### Discards
- A receipt names the generation that's set aside only while it holds the receipt up. `finished
  generations` has just the listed ones.
- A plain discard is refused for any generation that `list` says can't be read, even an intact one
  that contradicts the ledger or waits for an earlier one. So it is for a number that has been used,
  but is neither listed nor discarded here. A `--for-good` that was cut short is repeated with the
  flag.
- The generation that's set aside is deleted only once the next one has taken its place. So on a
  full disk a plain discard fails and deletes nothing. It's refused if either has a second link.
- If the one that's set aside is damaged, it holds up every final receipt until it's discarded for
  good. It can still be taken back, and then mended from a mirror that hasn't lost it yet. If its
  file has gone, nothing is set aside.
- An older ledger, put back, also brings back what it said was listed and set aside, as far as the
  files are still there.

### Mirrors
- Mirrors are listed in `mirrors.roster`, so an older ledger, put back, loses none of them. If that
  file is missing or damaged, only `list` and `restore` work in its folder.
- A mirror's path has its symbolic links resolved. Another mirror or a vault at that path isn't the
  mirror, which is away. So is one whose own ledger or roster can't be read.
- A mirror also counts as away if it knows of an identifier or a mirror that the vault doesn't, and
  for an old vault, once the promoted one has reached it.
- After an older ledger is put back, a withdrawal or a correction that's given again counts as one
  that the vault knows of, if the same identifiers end up withdrawn or together. The mirror is then
  updated, and takes the vault's numbers and times for its notices.
- The old vault has "saved" the notices that a promoted mirror got from it, so repeating such a
  withdrawal is acknowledged, though its receipt stays unfinished. It isn't once the volunteer has a
  new identifier, or if `promote` can read the old vault's ledger and finds that it has lost the
  notice or an identifier.
- A generation is known by its number and the time that it was taken. A mirror loses one only if the
  vault has a record of discarding it. If the mirror has heard that it was taken back since, and the
  vault hasn't, the mirror counts as away until the vault takes it back or discards it again.
- A mirror sets nothing aside, so a promoted one has nothing to take back.
- `withdraw --no-sweep` brings a mirror the notices and corrections, but no generations or discards.
  So does a backup that shows a new identifier for somebody who has withdrawn, or the next one if
  that failed or was killed. Other backups, `discard`, `undiscard`, `join`, `separate`, `forget` and
  `promote` change no other copy.
- `mirror` tells the other mirrors that aren't away about each other, in case one is promoted. It
  doesn't sweep the vault.
- When a command on the vault finds that a mirror has lost a notice or an identifier, or is no
  longer finished, it records that and tells the other mirrors that aren't away. Only an update
  makes that mirror "finished when last seen" again. `list` and `restore` record nothing.
- `receipt` writes only when it has such a finding, and then waits for any restore that's under way.
- `mirror` also exits 1 if a generation can't be copied, rewritten or discarded there. A sweep
  reports that on standard error, as it does a mirror that knows more than the vault, and its exit
  code still goes by the receipts.
- Somebody who has two notices, after a join, is acknowledged or finished on a mirror only when both
  are.
- A restore into a mirror, or to the path of one that's away, is refused.
- A killed `mirror` may leave a folder with no rows that isn't listed yet, and holds nothing up. It
  gets its number when the command is repeated.
- `list`, `restore` and `promote` work on a mirror wherever it's mounted. A promoted mirror's number
  has no line in receipts.
- `forget` can be repeated. It's also refused if the path can't be read, or has a ledger or a
  generation that may be that copy's. A forgotten mirror that turns up again is refused.
