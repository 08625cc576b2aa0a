# keeper

The keeper is a Linux command that keeps numbered backups of a synesthesia registry. When a
volunteer leaves, it removes them from every backup, under every identifier that they've had, and
leaves everybody else's answers alone.

Each backup is called a *generation*, and they're kept in a folder called the *vault*. A *mirror* is
a copy of the vault that the keeper maintains on another disk. A withdrawal has three steps:
1. The keeper saves a *notice* in the vault and its mirrors, and acknowledges it. From then on,
   every restore and every new backup leaves the volunteer out, even if the rest of the job is cut
   short.
2. A *sweep* rewrites the generations that hold the volunteer.
3. A *receipt* says which generations are finished. It's final once none of them holds the
   volunteer.

## Try it
Build the keeper with `stet release -o out/keeper`, and run these examples in order, in one shell,
from the project's folder. Only the times that they print will differ.

In the registries in demo/, Ann's identifier is V7 in January. By June she has become S41, and V7
has gone to Cleo. Back up both months, and then withdraw Ann, by an identifier and the day that it
was issued to her:

```console
$ work=$(mktemp -d)
$ out/keeper init $work/vault
$ out/keeper backup $work/vault demo/january
Saved generation 1.
$ out/keeper backup $work/vault demo/june
Saved generation 2.
$ out/keeper withdraw $work/vault V7 2024-03-01
Withdrawal 1 is acknowledged, for V7 issued 2024-03-01.
Withdrawal 1: FINAL RECEIPT
  volunteer: V7 issued 2024-03-01, S41 issued 2026-02-15
  not the same person as: V7 issued 2026-05-20
  notice saved: 2027-01-08T10:27:13.560834Z
  vault checked: 2027-01-08T10:27:13.581829Z
  finished generations: 1, 2
```

June now restores with Ben and Cleo, but without Ann:

```console
$ out/keeper restore $work/vault 2 $work/restored
Restored generation 2.
$ cat $work/restored/volunteers.csv
id,issued,name
V8,2024-04-12,Ben Okafor
V7,2026-05-20,Cleo Marsh
```

## Commands
| Command | What it does |
|-|-|
| `init VAULT` | Makes a vault in a new or empty folder. |
| `backup VAULT REGISTRY` | Saves the registry's folder as the next generation. If it shows a new identifier for somebody who has withdrawn, it tells the mirrors. |
| `list VAULT` | Shows each generation, and verifies its checksum. Then it names any that's set aside. |
| `restore VAULT GENERATION FOLDER` | Writes a generation into a new folder, without anybody who has withdrawn. |
| `withdraw VAULT ID ISSUED` | Saves a notice in the vault and its mirrors, prints whether it's acknowledged, and then sweeps, unless you add `--no-sweep`. Any identifier that a backup has shown for the volunteer will do. |
| `sweep VAULT` | Removes its own leftover temporary files, rewrites the affected generations, updates the mirrors that aren't away and prints the receipts. Run it again after a crash or a failed write. |
| `receipt VAULT [WITHDRAWAL]` | Rereads the vault, and lists the generations that are finished, are waiting, or couldn't be written or read. Each mirror gets a line, and one that's found unfinished is recorded as such. |
| `discard VAULT GENERATION` | Sets a generation aside, and deletes the one that was aside before. It's refused if the generation can't be read, or hadn't reached a promoted mirror. `--for-good` deletes any generation at once, even those, or one that's set aside. |
| `undiscard VAULT GENERATION` | Brings back the generation that's set aside, with its number and its time. |
| `join VAULT ID ISSUED ID ISSUED` | Makes the two identifiers' owners one person. If one has withdrawn, withdraw the other first. |
| `separate VAULT ID ISSUED` | Makes that one identifier a person of its own, unless its owner has withdrawn. The others stay together. |
| `mirror VAULT FOLDER` | Makes a mirror in a new or empty folder, or updates this vault's mirror there. |
| `promote FOLDER` | Makes a mirror the vault. The old vault becomes a mirror that's away until it's forgotten. |
| `forget VAULT MIRROR` | Records that a copy was destroyed. It's refused while that copy is at its path. |

The exit code is 0 for success, 1 for a failure, 2 for a wrong command line, and 3 if any receipt
that's printed isn't final yet, or a withdrawal isn't acknowledged. `withdraw` prints only its own
volunteer's receipt.

Beside its generations, a vault has a file named `ledger`, which says who is who, who has withdrawn
and which generations there are. If it has mirrors, the file `mirrors.roster` lists them.

## The registry
A registry is a folder with exactly these five UTF-8 CSV files, each with a header row.

| File | Columns | What a withdrawal does |
|-|-|-|
| volunteers.csv | `id`, `issued`, and any others | Removes their row. |
| former_ids.csv | `volunteer`, `former_id`, `issued`, and any others | Removes their rows, and any link to them that somebody else carries. |
| answers.csv | `volunteer`, `stimulus`, `color`, and any others | Removes their rows. |
| families.csv | `family`, and any that begin with `note`. Every other column holds an id or is blank. | Blanks their id, and removes a record that names nobody else. |
| totals.csv | `measure` (`volunteers`, `families` or `answers`), `stimulus`, `color`, `count`. A blank stimulus or color means any. | Recounts, and removes each row for a stimulus or color whose count is then 0. |

The rest of each file is restored byte for byte. Rows refer to a volunteer by their `id` in the same
folder.

`issued` is when that identifier was given to that volunteer: a date, or an RFC 3339 time if
identifiers can be recycled within a day. That's how Ann's V7 is told from Cleo's. After a change of
identifier, former_ids.csv has to list one that the vault already knows, in the next backup at
least. Otherwise they're two people until they're joined, and withdrawing one leaves the other.

## Correcting who is who
The registry in demo/mistaken is June's, with Ann's former identifier listed under Cleo. Once that's
backed up, the keeper takes Cleo for Ann, and S41 for a newcomer, and refuses the true registry.
Correct both mistakes before anybody withdraws:

```console
$ out/keeper init $work/muddled
$ out/keeper backup $work/muddled demo/january
Saved generation 1.
$ out/keeper backup $work/muddled demo/mistaken
Saved generation 2.
$ out/keeper separate $work/muddled V7 2026-05-20
One volunteer: V7 issued 2026-05-20.
One volunteer: V7 issued 2024-03-01.
$ out/keeper join $work/muddled S41 2026-02-15 V7 2024-03-01
One volunteer: V7 issued 2024-03-01, S41 issued 2026-02-15.
$ out/keeper backup $work/muddled demo/june
Saved generation 3.
```

Later backups and withdrawals go by the correction. It rewrites no generation, so the second one
keeps its wrong link until Ann or Cleo withdraws.

## Taking back a discard
```console
$ out/keeper discard $work/vault 2
Discarded generation 2.
$ out/keeper list $work/vault
Generation 1: taken 2027-01-08T10:27:13.512203Z
Set aside: generation 2.
$ out/keeper undiscard $work/vault 2
Generation 2 is back.
```

Only one is kept, until another is set aside. Repeating a discard leaves it where it is. While it's
aside it can't be restored, and mirrors lose it at their next update. They get it again after an
undiscard. Withdrawals still reach it: sweeps rewrite it, and it holds up a receipt as any other
generation would. It also still takes up room, so on a full disk use `--for-good`.

## Mirrors
```console
$ out/keeper mirror $work/vault $work/red
Mirror 1 is up to date, with 2 generations.
$ out/keeper mirror $work/vault $work/blue
Mirror 2 is up to date, with 2 generations.
```

In real use, each of those folders would be on a disk of its own. A mirror is known by its absolute
path, so give each disk its own mount point. If it isn't found there, it's *away*, and nothing is
written there. It also counts as away if its ledger or its roster can't be read. `list` and
`restore` work on a mirror without the vault. Apart from `promote`, the other commands are refused.

A generation doesn't reach the mirrors until the next `mirror` or `sweep`. That update brings
notices, corrections, new generations and discards, sweeps the mirror, and mends a generation that's
damaged or missing on either side. A file from another number or another vault counts as damaged.
Repeat an update that was killed. A mirror that knows more than the vault, as after an older ledger
is put back, is left untouched and counts as away. Promote it, or give the lost withdrawals and
corrections again.

While the blue disk is off site, a withdrawal applies in the vault and on the red one, but isn't
acknowledged. Repeat it when the disk is back:

```console
$ mv $work/blue $work/off-site
$ out/keeper withdraw $work/vault V8 2024-04-12 --no-sweep
Withdrawal 2 is saved, but not acknowledged until it reaches mirror 2.
$ mv $work/off-site $work/blue
$ out/keeper withdraw $work/vault V8 2024-04-12 --no-sweep
Withdrawal 2 is acknowledged, for V8 issued 2024-04-12.
```

Repeat the volunteer's withdrawal too if a backup says:

```text
keeper: mirror 2 hasn't been told a withdrawn volunteer's new identifier
```

That backup has succeeded, but until the mirror is told, it holds up the volunteer's receipt, and a
repeated withdrawal isn't acknowledged. A final receipt needs one of the first three lines for each
mirror:

| Line | Meaning |
|-|-|
| `mirror 1: finished` | It has the notice and all the volunteer's identifiers, and was just reread. |
| `mirror 1: finished when last seen, at TIME` | It's away. It was told all their identifiers, its last update left it finished for them, and no command has found otherwise since. |
| `mirror 1: forgotten, on the operator's word` | It was destroyed. |
| `mirror 1: not finished: WHY` | Anything else. |

### When a disk dies
If it was the vault's, `list` each mirror, and promote the one that has got furthest:

```console
$ rm -r $work/vault
$ out/keeper restore $work/red 2 $work/registry    # If the registry has gone too.
Restored generation 2, without 1 withdrawn volunteer.
$ out/keeper promote $work/red
Mirror 1 is now the vault. The old vault is mirror 3, until you forget it.
$ out/keeper forget $work/red 3                    # Once the dead disk is destroyed.
Forgot mirror 3.
$ out/keeper mirror $work/red $work/vault          # On its replacement.
Mirror 4 is up to date, with 2 generations.
```

Then give again any correction that hadn't reached it, and after that any withdrawal that wasn't
acknowledged. If it was a mirror's disk, destroy it, `forget` it and make another. Do the same with
a mirror whose `ledger` or `mirrors.roster` is damaged.

## Limits
- Copies made by hand aren't covered. No withdrawal reaches them, and no receipt speaks for them.
- A promoted mirror knows only what had reached it. It has every withdrawal that was acknowledged,
  but may lack later generations, corrections, discards and other withdrawals. If it was away when
  another mirror was made, it hasn't heard of that one, which is then like a copy made by hand.
  If it missed an undiscard, it passes the discard on to any mirror that missed it too, so update
  the mirrors after an undiscard. If it missed the finding that another mirror is unfinished, it may
  count that one as finished while it's away.
- If you promote a mirror that wasn't told a withdrawn volunteer's new identifier, it takes them for
  a newcomer unless the registry still lists the link, and it may use that backup's number again.
  Put the link back in former_ids.csv before its first backup, or withdraw the new identifier after.
- The export has to be finished before a backup starts. If it's halfway through swapping
  identifiers, the backup may be accepted, and a withdrawal then removes the wrong answers.
- A receipt covers only the identifiers that it lists, and no restored folder or free text. A note
  that mentions the volunteer in somebody else's row is kept as it is.
- An older ledger, put back, loses later withdrawals and corrections, which have to be given again.
  Give the corrections first, and check the lines that they print: an identifier that was issued
  since may need correcting too. Check `list` as well, before the next discard or sweep: a
  generation that was taken back may be set aside again.
- An older ledger learns the links between identifiers again from the generations, but can't learn
  one that only a lost or discarded generation showed. The two identifiers are then two people, so
  withdraw both.
- Don't put back an older `mirrors.roster`. It hides the mirrors that were made later from
  acknowledgements and receipts, though they still restore the volunteer. So does a mirror's roster
  that's copied into the vault and promoted, or a lost roster together with a ledger from before the
  first mirror. If the vault's roster is lost or damaged, promote a mirror instead.
- A killed update can leave the keeper's own temporary file on a mirror. If that disk is full, the
  file stays, no message names it, and a notice can't reach the mirror. Look in the mirror's folder
  with `ls -A` for a name like `.000002.generation.7540cea5d65714b9.saving~`: a dot, then a
  generation's file name, `ledger` or `mirrors.roster`, then a dot, 16 hex digits and `.saving~`.
  Delete it with `rm` while no command is running, and repeat the withdrawal.
- A bystander who was taken for somebody who has withdrawn needs a newly issued identifier with no
  link.

### Vaults and mirrors from earlier builds
They open and restore, but an earlier build can't read the files that this one writes.
- A generation from which an earlier build removed a volunteer has lost their links. Only the ledger
  has those, so an older ledger loses them.
- An earlier build didn't record which identifiers a mirror was told. So a mirror that's away holds
  up receipts, even ones that were final, until you plug it in and run `sweep`.
- A generation's file doesn't give its number until this build rewrites or copies it. Such a file is
  known only by its time, so a misplaced one goes unnoticed if the ledger has a time neither for
  that number nor for that file. A vault from before there were mirrors has none for its early
  generations.
- Such a vault is told from another one like it by the time of its first backup. If either lacks
  that, the other's file is accepted under its own number, where the ledger has no time for it.

## What's proved, and what's only tested
What's proved holds for every input, and `stet prove` checks it. The proofs take the registry's
word, and yours, for who is who. They can't show that either is true, or that the five files were
exported at the same moment.

**It isn't proved that a mirror that's away is free of the volunteer,** even after an
acknowledgement or a final receipt. Those go by the vault's record of the mirror, which misleads if
old files have been put back on it since a command last looked.

### Removing a volunteer
These are proved, of the rows in the CSV files:
- A registry is accepted only if its rows refer to volunteers who are in it, and its totals are
  right.
- A backup, a restore, a sweep and a copy to a mirror write the registry that they read, without
  everybody who has withdrawn, and without leaving out anybody else.
- No row of theirs is left, and no family record or former identifier refers to them.
- Everybody else keeps their answers and their places in family records, in order, even with a
  recycled identifier or a wrong link.
- The totals that remain are right, and none that still counts something is dropped.

Turning text into rows is only tested, as is keeping quotes and line endings. Rewritten text is
checked on every run: the keeper reads it again, and stops before writing it if its rows aren't the
proved ones, or if a name, a note or any other cell has changed. That comparison of cells is only
tested.

### Withdrawals and corrections
These are proved:
- A withdrawal covers the volunteer whom you named, under every identifier that's linked to them
  then or later, and nobody else.
- It's acknowledged only once the vault has saved its notice, and every mirror that isn't forgotten
  is on record as having saved it too, with all the volunteer's identifiers. Sending them puts a
  mirror on record only after its save has succeeded.
- Once the keeper has read a ledger, it never saves one over it that has lost an identifier or a
  withdrawal. In a vault, only `join` and `separate` change whose an identifier is.
- A correction changes only the people named, and leaves exactly the same identifiers withdrawn.
  It's reported only after it has been saved.

It's only tested that the next command reads back what was saved, that an older ledger learns the
links again, and that a backup tells the mirrors of a new identifier.

### Receipts
These are proved:
- A receipt is final exactly when every generation was just read and had none of the volunteer's
  identifiers, no stray file was reported, and every mirror is finished or forgotten, as the table
  above describes. The generation that's set aside counts too.
- A receipt names its own volunteer, and `withdraw` issues only that volunteer's.

Their wording and the exit code are only tested. So are finding a mirror at its path, reading what
it has been told, and saving what's found against it, so that it still counts once it's away.

### Keeping backups
These are proved:
- A new generation gets a higher number than any that the vault knew of, even a discarded one.
- In a vault that this build made, a generation is read only if its file gives that number and that
  vault, and any time that the ledger has for it.
- A vault deletes only the generation that `discard` names, or one that its ledger marks as
  discarded and that isn't set aside.
- A plain discard never deletes the generation that it names. It sets a listed one aside only if it
  could read it, and saves that before it deletes the one that was aside before.
- What's set aside is neither restored nor copied. After an undiscard it's listed again, and who is
  who and who has withdrawn are as they were.
- An update of a mirror discards nothing from the vault, and from the mirror only what the vault has
  discarded. It replaces a generation with the other side's only if it couldn't read it.

It's only tested that no other generation gets marked as discarded, that misplaced files are noticed
in an earlier build's vault, and that a mirror with a correction, a generation or an undiscard that
the vault lacks is left alone. Each file's SHA-256 is checked whenever it's read.

### The rest is only tested
That includes that valid input is accepted, that a sweep finishes the job, which temporary files the
keeper takes for its own, `promote` and `forget`. So is all behavior under kills, power cuts, full
or failing disks, links and simultaneous commands. The tests run the whole program on a simulated
machine, and compare it with three plain models over generated histories. Two scripts in test/ try
it on a real disk. `stet test --scripts` runs them all.

## Speed
With 10,000 volunteers and a million answers in each of 37 generations, a withdrawal took about 70
seconds and 340 MB, and a backup or a restore under 2 seconds. A correction among 400,000
identifiers took 0.2 seconds. With 12 such generations, making or updating a mirror took 5 seconds,
and a withdrawal took 44 with one mirror and 18 without. A discard or an undiscard took under 0.2
seconds.

## Reading the code
SPEC.md is the owner's brief, and NOTES.md has the rest of the rules. Start at src/main.stet, which
runs each command. Each file begins by saying what it's for. The tests of the whole program are in
src/main.tests and, by subject, in src/end_to_end/.
