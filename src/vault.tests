// These tests put old and misplaced files in a vault, and run the real main on a simulated machine.
import server/scenarios { run_command, write_file }
import ./machine {
  bytes_of, expect_only_ann_is_gone, is_ann_on_disk, make_hard_link, output_of, progress_of,
  remove_tree, restored, write_registry,
}
import ./main as keeper
import ./samples { demo, june_with_links }

const withdraw_ann = "withdraw vault V7 2024-03-01"

fn back_up(files: Sheets, folder: Str = "vault") {
  write_registry("live", files)
  _ = output_of("backup {folder} live")
  remove_tree("live")
}

fn with_january(scene: fn()) {
  scenarios.run(keeper.main, autostart: false, () => {
    _ = output_of("init vault")
    back_up(demo("january"))
    scene()
  })
}

test "after half a sweep and an older ledger, Ann's withdrawal still covers S41" with scenarios {
  with_january(() => {
    older = bytes_of("vault/ledger")
    for files in [demo("june"), june_with_links("")] { back_up(files) }
    make_hard_link("vault/000003.generation", "twin")
    expect progress_of(withdraw_ann)[0] == "finished generations: 1, 2"
    remove_tree("twin")
    write_file("vault/ledger", older)

    expect run_command(withdraw_ann).stdout.lines()[1..3]
      == ["Withdrawal 1: FINAL RECEIPT", "  volunteer: V7 issued 2024-03-01, S41 issued 2026-02-15"]
    expect not is_ann_on_disk() and restored(3) == restored(2)
    expect_only_ann_is_gone()
  })
}
