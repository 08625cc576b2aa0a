# keeper

Keeps numbered backups of a synesthesia registry on Linux, and withdraws a volunteer from all of
them. It saves a withdrawal notice first. From then on every restore and every new backup leaves the
volunteer out, however far the rewriting of the old generations has got. Mirrors on other disks
get the notice too.

## Try it
Build it with `stet release -o out/keeper`. In demo/, Ann is V7 in January. By June she has become
S41, and V7 has gone to Cleo.

```sh
work=$(mktemp -d)
out/keeper init $work/vault
out/keeper backup $work/vault demo/january
out/keeper backup $work/vault demo/june

out/keeper withdraw $work/vault V7 2024-03-01 --no-sweep   # Stop after the notice.
out/keeper restore $work/vault 2 $work/restored
cat $work/restored/volunteers.csv                          # Ben and Cleo, but not Ann.
out/keeper sweep $work/vault
```
```text
Withdrawal 1: FINAL RECEIPT
  volunteer: V7 issued 2024-03-01, S41 issued 2026-02-15
  not the same person as: V7 issued 2026-05-20
  notice saved: 2027-01-08T10:27:13.560834Z
  vault checked: 2027-01-08T10:27:13.581829Z
  finished generations: 1, 2
```

## Commands
| Command | What it does |
|-|-|
| `init VAULT` | Makes a vault in a new or empty folder. |
| `backup VAULT REGISTRY` | Saves the registry's folder as the next generation. If it shows a new identifier for somebody who has withdrawn, it tells the mirrors. |
| `list VAULT` | Shows each generation, and verifies its checksum. Then it names any that's set aside. |
| `restore VAULT GENERATION FOLDER` | Writes a generation into a new folder, without anybody who has withdrawn. |
| `withdraw VAULT ID ISSUED` | Saves a notice in the vault and its mirrors, prints whether it's acknowledged, and then sweeps, unless you add `--no-sweep`. Any identifier that a backup has shown for the volunteer will do. |
| `sweep VAULT` | Removes its own leftover temporary files, rewrites the affected generations, updates the mirrors that aren't away and prints the receipts. Run it again after a crash or a failed write. |
| `receipt VAULT [WITHDRAWAL]` | Rereads the vault, and lists the generations that are finished, are waiting, or couldn't be written or read. Each mirror gets a line, and one that's found unfinished is recorded as such. |
| `discard VAULT GENERATION` | Sets a generation aside, and deletes the one that was aside before. It's refused if the generation can't be read, or hadn't reached a promoted mirror. `--for-good` deletes any generation at once, even those, or one that's set aside. |
| `undiscard VAULT GENERATION` | Brings back the generation that's set aside, with its number and its time. |
| `join VAULT ID ISSUED ID ISSUED` | Makes the two identifiers' owners one person. If one has withdrawn, withdraw the other first. |
| `separate VAULT ID ISSUED` | Makes that one identifier a person of its own, unless its owner has withdrawn. The others stay together. |
| `mirror VAULT FOLDER` | Makes a mirror in a new or empty folder, or updates this vault's mirror there. |
| `promote FOLDER` | Makes a mirror the vault. The old vault becomes a mirror that's away until it's forgotten. |
| `forget VAULT MIRROR` | Records that a copy was destroyed. It's refused while that copy is at its path. |

The exit code is 0 for success, 1 for a failure, 2 for a wrong command line, and 3 if any receipt
that's printed isn't final yet, or a withdrawal isn't acknowledged. `withdraw` prints only its own
volunteer's receipt.

## The registry
A registry is a folder with exactly these five UTF-8 CSV files, each with a header row.

| File | Columns | What a withdrawal does |
|-|-|-|
| volunteers.csv | `id`, `issued`, and any others | Removes their row. |
| former_ids.csv | `volunteer`, `former_id`, `issued`, and any others | Removes their rows, and any link to them that somebody else carries. |
| answers.csv | `volunteer`, `stimulus`, `color`, and any others | Removes their rows. |
| families.csv | `family`, and any that begin with `note`. Every other column holds an id or is blank. | Blanks their id, and removes a record that names nobody else. |
| totals.csv | `measure` (`volunteers`, `families` or `answers`), `stimulus`, `color`, `count`. A blank stimulus or color means any. | Recounts, and removes each row for a stimulus or color whose count is then 0. |

The rest of each file is restored byte for byte. Rows refer to a volunteer by their `id` in the same
folder.

`issued` is when that identifier was given to that volunteer: a date, or an RFC 3339 time if
identifiers can be recycled within a day. That's how Ann's V7 is told from Cleo's. After a change of
identifier, former_ids.csv has to list one that the vault already knows, in the next backup at
least. Otherwise they're two people until they're joined, and withdrawing one leaves the other.

## Correcting who is who
Suppose that June was backed up with Ann's link on Cleo. The keeper then takes Cleo for Ann, and
S41 for a newcomer, and refuses the true registry. Correct both before anybody withdraws:

```text
$ out/keeper separate $work/vault V7 2026-05-20
One volunteer: V7 issued 2026-05-20.
One volunteer: V7 issued 2024-03-01.
$ out/keeper join $work/vault S41 2026-02-15 V7 2024-03-01
One volunteer: V7 issued 2024-03-01, S41 issued 2026-02-15.
```

Later backups and withdrawals go by the correction. The stored generation keeps its wrong link until
Ann or Cleo withdraws.

## Taking back a discard
```text
$ out/keeper discard $work/vault 2
Discarded generation 2.
$ out/keeper list $work/vault
Generation 1: taken 2027-01-08T10:27:13.512203Z
Set aside: generation 2.
$ out/keeper undiscard $work/vault 2
Generation 2 is back.
```

Only one is kept, until another is set aside. Repeating a discard leaves it where it is. While it's
aside it can't be restored, and mirrors lose it at their next update. They get it again after an
undiscard. Withdrawals still reach it: sweeps rewrite it, and it holds up a receipt as any other
generation would. It also still takes up room, so on a full disk use `--for-good`.

## Mirrors
```text
$ out/keeper mirror /srv/vault /mnt/red/mirror
Mirror 1 is up to date, with 2 generations.
$ out/keeper mirror /srv/vault /mnt/blue/mirror
Mirror 2 is up to date, with 2 generations.
```

A mirror is known by its absolute path, so give each disk a mount point of its own. If it isn't
found there, it's *away*, and nothing is written there. `list` and `restore` work on a mirror
without the vault. Apart from `promote`, the other commands are refused.

A generation doesn't reach the mirrors until the next `mirror` or `sweep`. That update brings
notices, corrections, new generations and discards, sweeps the mirror, and mends a generation that's
damaged or missing on either side. A file from another number or another vault counts as damaged.
Repeat an update that was killed. A mirror that knows more than the vault, as after an older ledger
is put back, is left untouched and counts as away. Promote it, or give the lost withdrawals and
corrections again.

While the blue disk is off site, a withdrawal applies in the vault and on the red one, and says:

```text
Withdrawal 2 is saved, but not acknowledged until it reaches mirror 2.
```

Repeat it when the disk is back. Do the same if a backup says:

```text
keeper: mirror 2 hasn't been told a withdrawn volunteer's new identifier
```

That backup has succeeded, but until the mirror is told, it holds up the volunteer's receipt, and a
repeated withdrawal isn't acknowledged. A final receipt needs one of the first three lines for each
mirror:

| Line | Meaning |
|-|-|
| `mirror 1: finished` | It has the notice and all the volunteer's identifiers, and was just reread. |
| `mirror 1: finished when last seen, at TIME` | It's away. It was told all their identifiers, its last update left it finished for them, and no command has found otherwise since. |
| `mirror 1: forgotten, on the operator's word` | It was destroyed. |
| `mirror 1: not finished: WHY` | Anything else. |

### When a disk dies
If it was the vault's, `list` each mirror, and promote the one that has got furthest:

```text
$ out/keeper restore /mnt/red/mirror 2 /srv/registry    # If the registry has gone too.
Restored generation 2, without 1 withdrawn volunteer.
$ out/keeper promote /mnt/red/mirror
Mirror 1 is now the vault. The old vault is mirror 3, until you forget it.
$ out/keeper forget /mnt/red/mirror 3                   # Once the dead disk is destroyed.
Forgot mirror 3.
$ out/keeper mirror /mnt/red/mirror /srv/vault          # On its replacement.
Mirror 4 is up to date, with 2 generations.
```

Then give again any correction that hadn't reached it, and after that any withdrawal that wasn't
acknowledged. If it was a mirror's disk, destroy it, `forget` it and make another. Do the same with
a mirror whose `ledger` or `mirrors.roster` is damaged.

## Limits
- Copies made by hand aren't covered. No withdrawal reaches them, and no receipt speaks for them.
- A promoted mirror knows only what had reached it. It has every withdrawal that was acknowledged,
  but may lack later generations, corrections, discards and other withdrawals. If it was away when
  another mirror was made, it hasn't heard of that one, which is then like a copy made by hand.
  If it missed an undiscard, it passes the discard on to any mirror that missed it too, so update
  the mirrors after an undiscard. If it missed the finding that another mirror is unfinished, it may
  count that one as finished while it's away.
- If you promote a mirror that wasn't told a withdrawn volunteer's new identifier, it takes them for
  a newcomer unless the registry still lists the link, and it may use that backup's number again.
  Put the link back in former_ids.csv before its first backup, or withdraw the new identifier after.
- The export has to be finished before a backup starts. If it's halfway through swapping
  identifiers, the backup may be accepted, and a withdrawal then removes the wrong answers.
- A receipt covers only the identifiers that it lists, and no restored folder or free text. A note
  that mentions the volunteer in somebody else's row is kept as it is.
- An older ledger, put back, loses later withdrawals and corrections, which have to be given again.
  Give the corrections first, and check the lines that they print: an identifier that was issued
  since may need correcting too. Check `list` as well, before the next discard or sweep: a
  generation that was taken back may be set aside again.
- An older ledger can't learn a link that only a lost or discarded generation showed. The two
  identifiers are then two people, so withdraw both.
- Don't put back an older `mirrors.roster`. It hides the mirrors that were made later from
  acknowledgements and receipts, though they still restore the volunteer. So does a mirror's roster
  that's copied into the vault and promoted, or a lost roster together with a ledger from before the
  first mirror. If the vault's roster is lost or damaged, promote a mirror instead.
- A killed update can leave the keeper's own temporary file on a mirror. If that disk is full, the
  file stays, no message names it, and a notice can't reach the mirror. Look in the mirror's folder
  with `ls -A` for a name like `.000002.generation.7540cea5d65714b9.saving~`: a dot, then a
  generation's file name, `ledger` or `mirrors.roster`, then a dot, 16 hex digits and `.saving~`.
  Delete it with `rm` while no command is running, and repeat the withdrawal.
- A bystander who was taken for somebody who has withdrawn needs a newly issued identifier with no
  link.

### Vaults and mirrors from earlier builds
They open and restore, but an earlier build can't read the files that this one writes.
- A generation from which an earlier build removed a volunteer has lost their links. Only the ledger
  has those, so an older ledger loses them.
- An earlier build didn't record which identifiers a mirror was told. So a mirror that's away holds
  up receipts, even ones that were final, until you plug it in and run `sweep`.
- A generation's file doesn't give its number until this build rewrites or copies it. Such a file is
  known only by its time, so a misplaced one goes unnoticed if the ledger has a time neither for
  that number nor for that file. A vault from before there were mirrors has none for its early
  generations.
- Such a vault is told from another one like it by the time of its first backup. If either lacks
  that, the other's file is accepted under its own number, where the ledger has no time for it.

## What's proved, and what isn't
The proofs take the word of the registry, and of your corrections, for who is who. They can't show
that either is true, or that the registry's five files were exported at the same moment.

**It isn't proved that a mirror that's away is free of the volunteer,** even after an
acknowledgement or a final receipt. Those go by the vault's record of the mirror, which misleads if
old files have been put back on it since a command last looked. A mirror that's plugged in counts as
away too, and its generations aren't reread, if its ledger or its list of mirrors is damaged, or if
it knows more than the vault.

**Proved,** of the rows once they're read. Turning CSV text into rows is only tested.
- A registry is accepted only if each row leads to one volunteer and each total is right.
- Removing a volunteer leaves no row or family reference of theirs, and no link to any identifier of
  theirs. Rows go by the volunteer's present identifier, or by a former one if the ledger has never
  seen the present one.
- Everybody else keeps their answers, in order, even with a recycled identifier or a wrong link.
- A family record that named only the departed goes. Each other one stays, once and in order, with
  everybody else in their place.
- The totals that remain are right and in order, none that still counts something is dropped, and
  none names a color that only the departed volunteer chose.

**Proved,** of the ledger, the vault's file that says who is who, who has withdrawn and which
generations there are. That the next command reads back what was saved is only tested.
- All the identifiers that a backup gives for one volunteer lead to one person, and two volunteers
  in it don't, until they're corrected. A notice covers that person's identifiers, including later
  ones, and nobody else's. A notice is only ever given for the volunteer named on the command line.
- No save of an open vault's ledger forgets an identifier, or forgets or renumbers a notice. Only
  `join` and `separate` change whose an identifier is. A mirror takes all that from its vault.
- A correction leaves exactly the same identifiers withdrawn, and each notice covering all that it
  did. It joins or separates just those named on the command line, and everybody else stays together
  or apart as they were.
- A correction is reported only after its save has succeeded. The lines that it prints, and that a
  refused one leaves the vault's files alone, are only tested.
- A withdrawal is acknowledged only after the save of a ledger with its notice has succeeded.
- A backup saves its volunteers' identifiers before it writes their generation, and gives that a
  higher number than any that the vault knew of.
- A generation that the ledger doesn't list joins it only once every identifier in it is known.
  That this links them rightly, after an older ledger is put back, is only tested. So is keeping the
  identifiers of those who were taken out of it.
- A generation is read only if its file has the time that the ledger has on record for that number,
  if any. In a vault that this build made, the file also has to give that number and that vault.
  Telling a misplaced file in an earlier build's vault, beyond that, is only tested.

**Proved,** of receipts. Their wording, their printing and the exit code are only tested.
- A receipt is final exactly when every generation was read and had none of the volunteer's known
  identifiers, no stray file was reported, and every mirror is finished.
- Every file in the vault is read as a generation or reported as a stray, apart from the ledger and
  the roster, which is the list of mirrors.
- Every mirror in the roster is checked. One that's present is finished if it has the volunteer's
  notices and identifiers, and a fresh reading finds neither their identifiers nor a stray file. One
  that's away is finished if the vault's record says that it was, and was told all their
  identifiers. A forgotten one always is. Finding what a mirror's ledger has is only tested.
- Before a receipt is issued, each mirror's record is worked out again, and the new one can't make a
  mirror that's unfinished now count as finished once it's away. Saving it, passing it to the other
  mirrors, and what commands with no receipt record, are only tested.
- A receipt names its own notice's volunteer, and `withdraw` issues only that volunteer's.
- The receipts count as a success exactly when all that were asked for are final.

**Proved,** of mirrors. Finding one at its path, the saving of the roster, `promote` and `forget`
are only tested.
- A withdrawal is acknowledged exactly when every mirror that isn't forgotten is on record as having
  saved all that volunteer's notices and identifiers. Sending those puts them on record only after
  the mirror's save has succeeded. That a backup sends a new identifier is only tested.
- Sending a mirror the ledger never makes it forget an identifier, a withdrawal or a generation.
  That a mirror with a correction or a generation that the vault lacks is left alone is only tested.
- An update doesn't change the vault's notices, or who is who there.
- An update discards nothing from the vault, and from a mirror only a number that the vault has
  discarded. It copies a generation only to a side that has failed to read it, and without anybody
  who has withdrawn.

**Proved,** of discards. Noticing that a discarded file has gone, leaving alone a mirror that has
heard of an undiscard, and that repeating a discard succeeds are only tested.
- A vault deletes only the generation that `discard` names, or one that the ledger marks as
  discarded and that isn't set aside. That no other gets this mark is only tested.
- A plain discard never deletes the generation that it names. If that's listed and the discard
  succeeds, it was read and is set aside.
- A plain discard saves nothing for a listed generation that it couldn't read, or for a number
  that's neither listed nor discarded. That the rest of the command then changes nothing, and the
  wording of its refusal, are only tested.
- A plain discard deletes the one that was aside before only after the new one's place is saved.
- What's set aside stays there when another is discarded for good.
- What's set aside is among the generations that a receipt reads. It's neither restored nor copied.
- An undiscard is refused, and saves nothing, exactly when its number is neither set aside nor
  listed. It writes only the ledger, and leaves the notices, who is who and the other generations as
  they were. If it succeeds, the generation is listed. That this then restores as if it had never
  been discarded is only tested.

**Checked on every run:** rewritten CSV is parsed again and has to equal the proved result. Every
other cell, such as a name, a test date or a note, is compared with the original's. If either check
fails, the command stops before it writes those files. The comparison of cells is itself only
tested. Each vault file has to match its SHA-256.

**Proved, given those checks:** a restore, a backup and a sweep write the files that they read,
without everybody who has withdrawn, and without leaving out anybody else. Beyond the functions that
do that, only those that make a vault or a mirror, save a ledger or a roster, delete a generation
or remove temporary or unfinished files can change the disk. Encoding a generation's file, and what
the disk does with it, are only tested.

**Only tested:** that valid input is accepted, that quotes and line endings are kept byte for byte,
that a sweep finishes the job, which names it takes for its own temporary files, and the reading of
the command line. The whole program is compared with a plain model over generated histories of
backups, renumberings, restores, withdrawals, sweeps, discards and undiscards, with the receipts
checked after each step. A second model does the same for missing and wrong links and their
corrections, and a third for mirrors that come and go, miss new identifiers, are damaged, rolled
back, forgotten and promoted. All behavior under kills, power cuts, failing disks, links and
simultaneous commands is only tested too.

With 10,000 volunteers and a million answers in each of 37 generations, a withdrawal took about 70
seconds and 340 MB, and a backup or a restore under 2 seconds. A correction among 400,000
identifiers took 0.2 seconds. With 12 such generations, making or updating a mirror took 5 seconds,
and a withdrawal took 44 with one mirror and 18 without. A discard or an undiscard took under 0.2
seconds. NOTES.md has the rest of the rules.
