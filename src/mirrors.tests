// These tests run the real main on a simulated machine.
import server/scenarios { read_file, remove_file, run_command, write_file }
import ./machine {
  bytes_of, clean_refusal_of, files_in, make_demo_vault, make_folder, make_symlink, move_folder,
  output_of, refusal_of, remove_tree, restored_from, shows_ann, write_registry,
}
import ./main as keeper
import ./samples { demo, june_with_links }

const withdraw_ann = "withdraw vault V7 2024-03-01"
const withdraw_ben = "withdraw vault V8 2024-04-12"

// Makes the demo's vault, with a mirror in each of these folders.
fn with_mirrors(folders: [Str], scene: fn()) {
  scenarios.run(keeper.main, autostart: false, () => {
    make_demo_vault()
    for at, folder in folders {
      expect output_of("mirror vault {folder}")
        == "Mirror {at + 1} is up to date, with 2 generations.\n"
    }

    scene()
  })
}

test "a mirror lists and restores what has reached it, without the vault" with scenarios {
  with_mirrors(["a"], () => {
    listing = output_of("list vault")
    _ = output_of("backup vault june")
    remove_tree("vault")
    move_folder("a", "elsewhere")

    expect output_of("list elsewhere") == listing
    expect restored_from("elsewhere", 1) == demo("january")
    expect restored_from("elsewhere", 2) == demo("june")
    expect refusal_of("restore elsewhere 3 out") == "there's no generation 3"
  })
}

test "an update brings new generations, however the path is spelled" with scenarios {
  with_mirrors(["a", "deep/b"], () => {
    make_symlink("deep", "link")
    _ = output_of("backup vault january")
    expect output_of("mirror vault {each("deep/b/", "/here/deep/b", "link/b", "a/../deep/b")}")
      == "Mirror 2 is up to date, with 3 generations.\n"
    expect restored_from("deep/b", 3) == demo("january")
  })
}

test "no withdrawn row is copied, even before the vault is swept" with scenarios {
  with_mirrors([], () => {
    _ = output_of("{withdraw_ann} --no-sweep")
    writes_before = scenarios.count_writes_containing("teal")
    _ = output_of("mirror vault a")
    expect scenarios.count_writes_containing("teal") == writes_before
    for number in 1..=2 {
      expect restored_from("a", number) == restored_from("vault", number)
    }
  })
}

test "the other commands are refused on a mirror" with scenarios {
  with_mirrors(["a"], () => {
    command = each(
      "backup a june",
      "withdraw a V7 2024-03-01",
      "sweep a",
      "receipt a",
      "discard a 1",
      "join a V7 2026-05-20 V8 2024-04-12",
      "separate a V7 2024-03-01",
      "mirror a b",
    )

    expect clean_refusal_of(command) == "a is a mirror. Use its vault, or promote it if that's lost"
    expect clean_refusal_of("init a") == "a isn't empty"
  })
}

test "any other folder is refused, as is one inside the vault or a mirror" with scenarios {
  with_mirrors(["a", "b", "c"], () => {
    for command in ["init other", "mirror other theirs", "init plain"] { _ = output_of(command) }
    move_folder("b", "moved")
    make_symlink("vault", "link")
    not_ours = "isn't empty, and isn't a mirror of this vault"
    (folder, message) = each(
      ("june", not_ours),
      ("other", not_ours),
      ("theirs", not_ours),
      ("moved", not_ours),
      ("vault", "is inside the vault"),
      ("link/new/er", "is inside the vault"),
      ("c/new", "is inside mirror 3"),
      ("b/new", "is inside mirror 2"),
      ("moved/new", "is inside a vault or a mirror"),
    )

    expect clean_refusal_of("mirror vault {folder}") == "{folder} {message}"
    _ = clean_refusal_of("mirror plain {each("june", "a", "june/totals.csv")}")
    expect output_of("mirror vault d").starts_with("Mirror 4 ")
  })
}

test "nothing is restored into a mirror, even one that's away" with scenarios {
  with_mirrors(["a", "b"], () => {
    move_folder("b", "off site")
    expect clean_refusal_of("restore vault 1 a/out") == "a/out is inside mirror 1"
    expect clean_refusal_of("restore vault 1 b") == "b is inside mirror 2"
    expect clean_refusal_of("restore a 1 vault/out") == "vault/out is inside a vault or a mirror"
  })
}

test "a mirror that isn't at its path is away, whatever is there instead" with scenarios {
  with_mirrors(["a", "b"], () => {
    move_folder("a", "off site")
    match each(0..4) {
      0 => {}
      1 => make_folder("a")
      2 => move_folder("b", "a")
      else => _ = output_of("init a")
    }

    expect clean_refusal_of("mirror vault a")
      == "mirror 1 wasn't updated: it's away, and isn't at /here/a"

    remove_tree("a")
    move_folder("off site", "a")
    expect output_of("mirror vault a").starts_with("Mirror 1 ")
  })
}

test "a mirror that knows more than an older ledger is left untouched" with scenarios {
  with_mirrors([], () => {
    before_mirror = bytes_of("vault/ledger")
    _ = output_of("mirror vault a")
    older = each(before_mirror, bytes_of("vault/ledger"))

    // The vault goes on to have as many of them as the mirror.
    (lost, instead, news) = each(
      ("{withdraw_ann} --no-sweep", "{withdraw_ben} --no-sweep", "a notice"),
      ("separate vault V7 2024-03-01", "join vault V7 2026-05-20 V8 2024-04-12", "a correction"),
      ("backup vault june", "backup vault january", "a generation, number 3,"),
    )

    for command in [lost, "mirror vault a"] { _ = output_of(command) }
    write_file("vault/ledger", older)
    remove_file("vault/000003.generation")
    scenarios.wait(1s)
    if each(false, true) { _ = run_command(instead) }
    if each(false, true) { _ = run_command("discard vault 3") }

    expect clean_refusal_of("mirror vault a")
      == "mirror 1 wasn't updated: it counts as away: it has {news} that the vault doesn't know of."
        + " If the vault has lost it, promote /here/a"
  })
}

test "a vault or a mirror that has lost its roster only lists and restores" with scenarios {
  with_mirrors(["a"], () => {
    folder = each("vault", "a")
    path = "{folder}/mirrors.roster"
    fate = each("missing", "damaged")
    if fate == "missing" { remove_file(path) } else { write_file(path, "rot") }

    expect clean_refusal_of("withdraw {folder} V7 2024-03-01") == "{path} is {fate}"
    _ = clean_refusal_of("mirror vault a")
    expect restored_from(folder, 2) == demo("june")
  })
}

test "whatever fails in making a mirror, repeating it finishes the job" with scenarios {
  with_mirrors([], () => {
    first = simulate(() => run_command("mirror vault a"))
    if each(false, true) { scenarios.power_loss() }
    if first.exit_code != 0 {
      expect output_of("mirror vault a") == "Mirror 1 is up to date, with 2 generations.\n"
    }

    scenarios.power_loss()
    expect restored_from("a", 1) == demo("january") and restored_from("a", 2) == demo("june")
    expect output_of("mirror vault a").starts_with("Mirror 1 ")
    expect files_in("a/").size == 4
  })
}
