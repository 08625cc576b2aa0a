# Reviews

## 2027-01-08, second review, of bf8194f
Six more bugs, each seen in the built program. All are in recovering from a lost file or a failed
disk. The code is as it was for the review below, whose findings aren't repeated here.

**Tried, with nothing wrong:**
- 8,655 runs with a system call failed by strace, at each file call in turn, in `init`, `backup`,
  `restore`, `withdraw`, `sweep`, `receipt`, `discard`, `undiscard`, `separate`, `mirror`, `promote`
  and `forget`. The errors were EIO and ENOSPC, once or from then on, and EACCES. None gave a false
  acknowledgement or receipt, and a second run finished the job. Only gap 1 below lost a backup.
- 17,700 registries with blank lines, cuts, repeated rows and stray bytes. Each was refused, or else
  was withdrawn from and restored rightly.
- Pipes and links in place of files, restores aimed into the vault by links and `..`, closed or full
  output, and 300 backups through a link that kept switching between two registries.
- A 2.2 GB answers.csv, 500 family columns, 100,000 former identifiers, and 2,000 small generations
  with 2,000 withdrawals and three mirrors. No command took over 16 seconds.

I didn't cut the power or fill a real disk. In a trace of `mirror`, every file was synced before its
rename, and its folder after.

### Bugs, worst first
Each starts in an empty folder, after `keeper init v`. `january` and `june` are from demo/, and
`nolink` is `june` with only the header in former_ids.csv. README.md lets a registry drop a link
once it has been backed up, so `nolink` after `june` is correct input.

**1. After a half-done sweep and an older ledger, the vault itself restores Ann past her final
receipt.**
```sh
keeper backup v january; cp v/ledger old
keeper backup v june; keeper backup v nolink
ln v/000003.generation hold             # Stops the sweep at generation 3. A kill does it too.
keeper withdraw v V7 2024-03-01; rm hold
cp old v/ledger
keeper withdraw v V7 2024-03-01         # Given again, as the keeper's warning says to.
keeper restore v 3 out
```
- Right: `out` is without Ann, or at least her receipt isn't final, by rules 1 and 3 in NOTES.md.
  That says an older ledger loses a link "that only a lost generation had", but none was lost here.
- Got: an acknowledgement, and a `FINAL RECEIPT` with `finished generations: 1, 2, 3`, exit 0. `out`
  has Ann's name and both her answers. The only hint is that the receipt no longer names S41.

**2. After a promotion, new backups take Ann in again.**
```sh
keeper backup v january; keeper mirror v red
keeper withdraw v V7 2024-03-01         # Acknowledged and final.
keeper backup v june                    # "without 1 withdrawn volunteer". Red is plugged in.
rm -r v; keeper promote red; keeper forget red 2
keeper backup red nolink; keeper restore red 2 out; keeper receipt red
```
- Right: she stays out. Rule 1 covers "any identifier that I've had", a registry that's backed up
  again with her in it, and a vault that's lost. README.md does say that a promoted mirror knows
  only what had reached it. But its recovery steps give again only corrections and withdrawals, and
  here there are none to give.
- Got: `Saved generation 2.`, Ann's name and answers in `out`, and a `FINAL RECEIPT`. No warning.
- It also happens with no mirror. Back up `january`, copy the ledger, back up `june` and withdraw
  her. Put the ledger back, withdraw her again, and back up `nolink`.

**3. With an older `mirrors.roster` put back, final receipts leave out a mirror that restores Ann.**
```sh
keeper backup v january; keeper mirror v red; cp v/mirrors.roster old
mv red red.off; keeper mirror v blue; mv red.off red
cp old v/mirrors.roster                 # As after "mirrors.roster is damaged".
keeper withdraw v V7 2024-03-01; keeper restore blue 1 out
```
- Right: the withdrawal reaches blue, or isn't acknowledged or final, by rules 1 and 3. A vault with
  a damaged roster takes no withdrawals, so an operator would put one back. Nothing says not to.
- Got: an acknowledgement and a `FINAL RECEIPT` with no line for mirror 2, exit 0, though both
  mirrors are plugged in. `out` has Ann.
- With one mirror, it's the same if the roster is lost and a ledger from before the mirror is put
  back. So it is if the mirror's roster is copied into the vault, and the operator then promotes `v`
  as the keeper suggests, and forgets the "old vault".

**4. A plain discard of a number that isn't listed destroys the last copy of a sound backup.**
```sh
keeper backup v january; keeper mirror v red; keeper mirror v blue
keeper backup v june; keeper mirror v blue; keeper withdraw v V8 2024-04-12 --no-sweep
rm -r v; keeper promote red; keeper forget red 3
keeper list red                         # Only generation 1. Blue has 2 as well.
keeper discard red 2                    # Mistyped.
keeper undiscard red 2; keeper sweep red; keeper list blue
```
- Right: "there's no generation 2", or a discard that can be taken back. The ticket is about a
  mistyped number, and deletes at once only a *listed* generation that can't be read.
- Got: `Discarded generation 2.`, a refused undiscard, and a sweep that deletes June from blue with
  no warning.

**5. README.md's way to bring back a mirror after an older ledger doesn't work.**
```sh
keeper backup v january; keeper mirror v red; cp v/ledger old
keeper backup v june; keeper withdraw v S41 2026-02-15
cp old v/ledger
keeper withdraw v S41 2026-02-15; keeper withdraw v V7 2024-03-01; keeper mirror v red
keeper withdraw v V8 2024-04-12
```
- Right: the mirror is updated. README.md says "Promote it, or give the lost withdrawals and
  corrections again."
- Got: the first is refused with "no backup has had S41". After the second, red still "has a notice
  that the vault doesn't know of". Ben's withdrawal then isn't acknowledged, and red restores him.

**6. A full mirror is never cleared of the keeper's own temporary file.** strace stands in for the
kill and the full disk.
```sh
keeper backup v january; keeper mirror v red; keeper backup v june
on_red() { strace -f -o /dev/null -P "$PWD/red" -e "inject=renameat:$1" keeper "${@:2}"; }
on_red signal=KILL:when=2 mirror v red  # Leaves a temporary file as big as a generation.
on_red error=ENOSPC withdraw v V7 2024-03-01
on_red error=ENOSPC sweep v; on_red error=ENOSPC mirror v red; ls -A red
```
- Right: the file is deleted, as it is in a full vault, which would make room for the notice.
  README.md says that an update sweeps the mirror.
- Got: "the disk is full" each time. The file stays, with Ann's rows, and no message or receipt names
  it. Her withdrawal rightly stays unacknowledged, and `sweep red` is refused.

### Known gaps that could hurt, for the owner to decide
1. **A plain discard deletes an intact backup for good if the keeper is denied permission to read
   it** (open question 3 in NOTES.md). One EACCES was enough. It printed the usual line and exited 0,
   though a `chmod` or a `chown` would have mended such a file.

## 2027-01-08, of 3049f3b
Four bugs, each seen in the built program. I found none in the rewriting of rows, or in `discard`
and `undiscard` beyond the gaps listed last.

**Tried, with nothing wrong:**
- 2,500 random registries against a separate model, withdrawing each volunteer in turn. They had
  byte-order marks, mixed line endings, quoted newlines, shuffled columns and odd identifiers.
- 200 random histories of backups, discards, undiscards, withdrawals and two mirrors that come and
  go, with 1,500 real kills and a second sweep running at times.
- Paths with spaces, newlines and bytes that aren't UTF-8, and such a stray file in the vault.
- A million answers, nearly each with its own total, among 2 volunteers and among 200,000. The
  slowest command was a withdrawal with one mirror, at 12 seconds.

I didn't try power cuts, full or failing disks, or files that the keeper is forbidden to read.

### Bugs, worst first
Each starts in an empty folder, after `keeper init v`. `january` and `june` are from demo/, and
`nolink` is `june` with only the header in former_ids.csv.

**1. After a promotion, Ann gets a final receipt while a mirror still restores her.**
```sh
keeper backup v january; keeper mirror v red; keeper mirror v blue
keeper withdraw v V7 2024-03-01
mv red red.off                                # Red goes off site.
keeper backup v nolink; keeper mirror v blue  # Ann is S41 here, with her link missing.
rm -r v; mv blue blue.off; mv red.off red     # The vault dies, and only red is at hand.
keeper promote red; keeper forget red 3
keeper backup red june                        # The registry has her link again.
keeper withdraw red S41 2026-02-15
keeper restore blue.off 2 out
```
- Right: S41's withdrawal isn't acknowledged or final until it reaches mirror 2, which has never
  been told that S41 has withdrawn. See SPEC.md's last rules, and rules 1, 3 and 8 in NOTES.md.
- Got: `Withdrawal 1 is acknowledged, for S41 issued 2026-02-15.`, then a `FINAL RECEIPT` that names
  S41 and says `mirror 2: finished when last seen`, with exit 0 and no warning. `out` has Ann's name
  and both her answers.
- With blue back at its path, `withdraw` and `sweep` warn that it counts as away, but the receipt
  stays final and her rows stay. `receipt` doesn't warn.
- The same happens with one mirror and no promotion, if generation 2 is discarded for good while
  the mirror is away, and a ledger from before `nolink` is put back.

**2. A receipt that has just found Ann on a mirror turns final when that mirror is unplugged.**
```sh
keeper backup v january; keeper mirror v red; cp red/000001.generation old
keeper withdraw v V7 2024-03-01
cp old red/000001.generation
keeper receipt v      # NOT FINISHED: "generation 1 is waiting for a sweep" on mirror 1.
mv red red.off; keeper receipt v
```
- Right: still not finished, by rule 3, and since "putting an old generation's file back reopens
  it". README.md does go by the mirror's last update, but the volunteer is told "when last seen".
- Got: `FINAL RECEIPT`, `mirror 1: finished when last seen`, exit 0, with her rows on the mirror.
- It's also final if the mirror stays plugged in and its `mirrors.roster` is damaged.
- If the whole mirror was rolled back to before the withdrawal, `receipt` says "the notice hasn't
  reached it". Once it's unplugged, `withdraw` acknowledges her again, and the mirror restores her.

**3. A generation's file that's put back in the wrong place is restored as that generation.**
```sh
keeper backup v january; keeper backup v june; keeper mirror v red
cp v/000001.generation v/000002.generation
keeper list v; keeper restore v 2 out; keeper mirror v red
```
- Right: generation 2 is reported as damaged, or is mended from the mirror. NOTES.md says that "a
  generation is known by its number and the time that it was taken".
- Got: exit 0 from all three, with no warning. `list` shows generation 2 with January's time, `out`
  holds January, and the mirror is "up to date" although its generation 2 is another backup.
- Another vault's `000002.generation` is accepted too, and is copied to a mirror that has lost its
  own. A volunteer who is only in that file can't withdraw: "no backup has had S41".

**4. Piping `receipt` into a script that sweeps hangs both.** With 36 generations and 60
withdrawals given with `--no-sweep`, which makes 96 KB of receipts:
```sh
keeper receipt v | while read -r line; do
  case $line in *"NOT FINISHED") keeper sweep v; break;; esac
done
```
- Right: it ends. The sweep alone takes 0.03 seconds.
- Got: `waiting for the lock on v`, until I ended it after 30 seconds. Any slow reader of long
  receipts, such as a pager, likewise keeps a new withdrawal from being saved.

### Known gaps that could hurt, for the owner to decide
README.md or NOTES.md names each of these. I tried them, and they behave as described.
1. **A plain discard can delete an intact backup for good** (open question 2). Back up three times,
   damage generation 2, and put back the ledger from after the first. `discard v 3` prints the usual
   line, and `undiscard v 3` is refused. The ticket says that a sound one is never lost this way.
2. **A mistyped discard of a damaged generation costs the mirrors' sound copies too.** It's deleted
   at once, with the usual line, and the next sweep takes it off the mirrors. The ticket asks for
   both steps, but nothing tells the operator that this discard can't be taken back.
3. **A generation that's damaged while it's aside loses its sound copy on the mirror** at the next
   sweep, with no warning. It's then "back", but can't be restored.
4. **A generation that was taken back can still be deleted, with no warning.** Put back a ledger
   from while it was aside, and discard another. Or promote a mirror that heard of the discard but
   not the undiscard: its first sweep deleted the last copy, from a mirror that had missed both.
5. **A promoted mirror issues final receipts that leave out a mirror made while it was away.** That
   one still restored Ann.
6. **An older ledger undoes an acknowledged withdrawal** that wasn't swept yet. The restore returned
   Ann, and gave no warning, since no identifier was new.
7. **A half-finished export gives Ann's answers to Cleo.** With June's volunteers, January's answers
   and families, and no totals, the backup is accepted and her answers outlast her final receipt.
8. **A note in a shared family record keeps Ann's name** after her final receipt.
