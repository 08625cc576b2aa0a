# Reviews

## 2027-01-08, of 3049f3b
Four bugs, each seen in the built program. I found none in the rewriting of rows, or in `discard`
and `undiscard` beyond the gaps listed last.

**Tried, with nothing wrong:**
- 2,500 random registries against a separate model, withdrawing each volunteer in turn. They had
  byte-order marks, mixed line endings, quoted newlines, shuffled columns and odd identifiers.
- 200 random histories of backups, discards, undiscards, withdrawals and two mirrors that come and
  go, with 1,500 real kills and a second sweep running at times.
- Paths with spaces, newlines and bytes that aren't UTF-8, and such a stray file in the vault.
- A million answers, nearly each with its own total, among 2 volunteers and among 200,000. The
  slowest command was a withdrawal with one mirror, at 12 seconds.

I didn't try power cuts, full or failing disks, or files that the keeper is forbidden to read.

### Bugs, worst first
Each starts in an empty folder, after `keeper init v`. `january` and `june` are from demo/, and
`nolink` is `june` with only the header in former_ids.csv.

**1. After a promotion, Ann gets a final receipt while a mirror still restores her.**
```sh
keeper backup v january; keeper mirror v red; keeper mirror v blue
keeper withdraw v V7 2024-03-01
mv red red.off                                # Red goes off site.
keeper backup v nolink; keeper mirror v blue  # Ann is S41 here, with her link missing.
rm -r v; mv blue blue.off; mv red.off red     # The vault dies, and only red is at hand.
keeper promote red; keeper forget red 3
keeper backup red june                        # The registry has her link again.
keeper withdraw red S41 2026-02-15
keeper restore blue.off 2 out
```
- Right: S41's withdrawal isn't acknowledged or final until it reaches mirror 2, which has never
  been told that S41 has withdrawn. See SPEC.md's last rules, and rules 1, 3 and 8 in NOTES.md.
- Got: `Withdrawal 1 is acknowledged, for S41 issued 2026-02-15.`, then a `FINAL RECEIPT` that names
  S41 and says `mirror 2: finished when last seen`, with exit 0 and no warning. `out` has Ann's name
  and both her answers.
- With blue back at its path, `withdraw` and `sweep` warn that it counts as away, but the receipt
  stays final and her rows stay. `receipt` doesn't warn.
- The same happens with one mirror and no promotion, if generation 2 is discarded for good while
  the mirror is away, and a ledger from before `nolink` is put back.

**2. A receipt that has just found Ann on a mirror turns final when that mirror is unplugged.**
```sh
keeper backup v january; keeper mirror v red; cp red/000001.generation old
keeper withdraw v V7 2024-03-01
cp old red/000001.generation
keeper receipt v      # NOT FINISHED: "generation 1 is waiting for a sweep" on mirror 1.
mv red red.off; keeper receipt v
```
- Right: still not finished, by rule 3, and since "putting an old generation's file back reopens
  it". README.md does go by the mirror's last update, but the volunteer is told "when last seen".
- Got: `FINAL RECEIPT`, `mirror 1: finished when last seen`, exit 0, with her rows on the mirror.
- It's also final if the mirror stays plugged in and its `mirrors.roster` is damaged.
- If the whole mirror was rolled back to before the withdrawal, `receipt` says "the notice hasn't
  reached it". Once it's unplugged, `withdraw` acknowledges her again, and the mirror restores her.

**3. A generation's file that's put back in the wrong place is restored as that generation.**
```sh
keeper backup v january; keeper backup v june; keeper mirror v red
cp v/000001.generation v/000002.generation
keeper list v; keeper restore v 2 out; keeper mirror v red
```
- Right: generation 2 is reported as damaged, or is mended from the mirror. NOTES.md says that "a
  generation is known by its number and the time that it was taken".
- Got: exit 0 from all three, with no warning. `list` shows generation 2 with January's time, `out`
  holds January, and the mirror is "up to date" although its generation 2 is another backup.
- Another vault's `000002.generation` is accepted too, and is copied to a mirror that has lost its
  own. A volunteer who is only in that file can't withdraw: "no backup has had S41".

**4. Piping `receipt` into a script that sweeps hangs both.** With 36 generations and 60
withdrawals given with `--no-sweep`, which makes 96 KB of receipts:
```sh
keeper receipt v | while read -r line; do
  case $line in *"NOT FINISHED") keeper sweep v; break;; esac
done
```
- Right: it ends. The sweep alone takes 0.03 seconds.
- Got: `waiting for the lock on v`, until I ended it after 30 seconds. Any slow reader of long
  receipts, such as a pager, likewise keeps a new withdrawal from being saved.

### Known gaps that could hurt, for the owner to decide
README.md or NOTES.md names each of these. I tried them, and they behave as described.
1. **A plain discard can delete an intact backup for good** (open question 2). Back up three times,
   damage generation 2, and put back the ledger from after the first. `discard v 3` prints the usual
   line, and `undiscard v 3` is refused. The ticket says that a sound one is never lost this way.
2. **A mistyped discard of a damaged generation costs the mirrors' sound copies too.** It's deleted
   at once, with the usual line, and the next sweep takes it off the mirrors. The ticket asks for
   both steps, but nothing tells the operator that this discard can't be taken back.
3. **A generation that's damaged while it's aside loses its sound copy on the mirror** at the next
   sweep, with no warning. It's then "back", but can't be restored.
4. **A generation that was taken back can still be deleted, with no warning.** Put back a ledger
   from while it was aside, and discard another. Or promote a mirror that heard of the discard but
   not the undiscard: its first sweep deleted the last copy, from a mirror that had missed both.
5. **A promoted mirror issues final receipts that leave out a mirror made while it was away.** That
   one still restored Ann.
6. **An older ledger undoes an acknowledged withdrawal** that wasn't swept yet. The restore returned
   Ann, and gave no warning, since no identifier was new.
7. **A half-finished export gives Ann's answers to Cleo.** With June's volunteers, January's answers
   and families, and no totals, the backup is accepted and her answers outlast her final receipt.
8. **A note in a shared family record keeps Ann's name** after her final receipt.
