# Notes

## Open questions about the spec
- **What does the registry look like?** SPEC.md doesn't say. The keeper takes a folder of five CSV
  files, which README.md describes.
- **How is a changed identifier told from a recycled one?** Backups alone can't show it, so the
  registry has to say when each identifier was issued, and list a volunteer's former ones. The same
  identifier with another time of issue is taken for somebody else, so that time must never be
  corrected in place: list the wrong one as a former identifier.
- **May the operator correct who is who?** Taken as no, since a wrong correction would withdraw a
  bystander. So one backup's mistake is permanent, even if that generation is discarded:
  - After a missing link, or a time of issue that has changed, Ann is two people. One gets a final
    receipt while the other's rows stay, even if she had already withdrawn.
  - After a wrong link, Cleo is taken for Ann, and is left out of the backups if Ann withdraws.
  - Either way, the corrected registry is refused by every later backup. The alternative is a
    command that joins or separates two people.
- **Is the registry at rest during a backup?** Taken as yes. If an export pauses between two files
  while identifiers are swapped, the backup is accepted, and a withdrawal then removes the wrong
  answers. To rule that out, the exporter has to take a lock or rename a finished folder into place.
- **Should notices be kept outside the vault too?** Taken as no. An older ledger that's put back has
  lost the later notices, so those volunteers return in unswept generations and new backups. There's
  a warning only if a newer generation has a new identifier. A link that only a lost generation had
  is lost too. And with no copy of the ledger at all, nothing can be restored.
- **Can somebody withdraw before their first backup?** Taken as no, so that a mistyped identifier
  isn't acknowledged. Their rows have to be backed up, and then swept.
- **Is a restored folder "managed"?** Taken as no. It belongs to whoever asked for it, and a later
  withdrawal doesn't reach into it, or into the live registry. So a final receipt doesn't cover the
  INCOMPLETE folder of a killed restore, though the spec's "temporary file" could be read to.
- **May the keeper remember who withdrew?** Taken as yes: it keeps their identifiers and when those
  were issued, and nothing else. It couldn't keep them out of later backups otherwise.
- **What about free text?** A family's note, or an extra column in somebody else's row, is kept as
  it is, even if it mentions the volunteer.
- **Does "holds" include a disk's freed blocks and snapshots?** Taken as no. Old files are replaced
  and not overwritten, so keep the vault on an encrypted disk with no snapshots.

## Rules that must always hold
1. Once my withdrawal is acknowledged, no restore brings my records back, under any identifier that
   I've had, even if the job was cut short or the registry is backed up again with me still in it.
2. When somebody else withdraws, I keep all my answers, even if I have their old identifier.
3. I get a final receipt only when no backup or temporary file of the keeper's holds my rows.
4. Every restored total is right for the rows beside it, and no family record points at somebody
   who has gone.
5. A crash, a full disk or two commands at once never cost us a backup or an acknowledged notice.

## Other rules that a user would notice
- A backup is refused if a row refers to an unknown volunteer, a total is wrong, or the files change
  while they're read.
- A backup is refused if it joins two known people or splits one. Somebody who was enrolled twice is
  two people to the keeper, and is withdrawn twice.
- A withdrawal can't be undone, and repeating it finds the same notice. Somebody who joins again
  needs a newly issued identifier, with no link to their old ones.
- If the notice can't be saved, as on a full disk, nothing is acknowledged.
- A generation that's damaged or missing holds up every final receipt until it's put back or
  discarded. So does any file in the vault that isn't the keeper's, which it never deletes,
  unless it's named like one of the keeper's own temporary files.
- A generation that has a second hard link, or is a symbolic link, isn't rewritten or discarded,
  since its rows would live on under the other name.
- A receipt is about the moment of its check. Putting an old generation's file back reopens it.
  One that appears while a command is running is listed as another file, until the next command.
- The notices are in the vault's `ledger` file. Nothing is restored if that's missing or damaged.
  After an older copy is put back, the later withdrawals have to be given again.
- A generation that the ledger doesn't list joins it once its identifiers are learned, with a
  warning if any are new. If it can't be read or contradicts the ledger, then until it's put back or
  discarded, new backups are refused, and so are restores of the unlisted generations after it.
- A restore makes no temporary files. If it's killed, its folder is empty, whole, or has a file
  named INCOMPLETE, and is the operator's to delete. One that fails removes its folder if it can,
  unless only the removal of INCOMPLETE failed.
- A command that changes the vault waits for all others, and they wait for it. So a withdrawal is
  acknowledged only after any restore that's under way has ended.
- The number of a discarded generation isn't used again.
- Everything that the keeper creates is private to its user.
