// Compares the keeper with the model in disks.tests, over generated histories of mirrors that come
// and go, miss new identifiers, and are damaged, rolled back, forgotten and promoted.
import server/scenarios { run_command, write_file }
import ../disks { Disks, Volunteer }
import ../machine {
  back_up, clean_refusal_of, file_in, files_in, move_folder, output_of, refusal_of, remove_tree,
  restored, with_machine, write_registry,
}
import ../samples { june_with_links, missing_link }
import ../sheets { Sheets }

// Each number picks a mirror or a generation.
type Step =
  | back_up(renumbered: Volunteer?)
  | withdraw(Volunteer, sweeps: Bool)
  | update(u8)
  | travel(u8)
  | discard(u8, is_for_good: Bool)
  | undiscard
  | damage(disk: u8, u8)
  | replace(u8)
  | put_back_generation(u8)
  | roll_back_first_mirror

// The first mirror, when it had just been sent the first generation.
data Snapshot { disk: disks.Disk, files: Map<Text, List<u8>> }

fn add_mirror(edit model: Disks) {
  model.mirrors.push(disks.Disk { folder: "m{model.mirrors.size + 1}" })
  expect_update(model.mirrors.size - 1, edit model)
}

fn expect_update(at: Int, edit model: Disks) {
  command = "mirror vault {model.mirrors[at].folder}"
  if model.mirrors[at].is_away {
    _ = clean_refusal_of(command)
  } else if model.update(at) {
    count = model.vault.generations.size.with_noun("generation", "generations")
    expect output_of(command) == "Mirror {at + 1} is up to date, with {count}.\n"
  } else {
    expect refusal_of(command).contains("couldn't be copied")
  }
}

fn expect_withdrawal(volunteer: Volunteer, sweeps: Bool, edit model: Disks) {
  model.give_notice(volunteer)
  unreached = model.unreached_by(volunteer).map(number => "{number}")
  if sweeps { model.sweep() }

  result =
    run_command("withdraw vault {volunteer.arguments}{if sweeps { "" } else { " --no-sweep" }}")
  line = result.stdout.lines()[0]
  expect line.contains(" is acknowledged, for ") == unreached.is_empty()
  if not unreached.is_empty() { expect line.ends_with(" {unreached.join(", ")}.") }
  is_done = unreached.is_empty() and (not sweeps or model.is_final(volunteer))
  expect result.exit_code == if is_done { 0 } else { 3 }
}

// Writes June with the latest identifiers, and a link only for somebody who has just been given
// one.
fn write_live_registry(model: Disks, renumbered: Volunteer?) {
  var files = june_with_links(missing_link)
  for volunteer in Volunteer.all {
    id = model.vault.id_of(volunteer)
    files = Sheets.filled_by(sheet => files.text_of(sheet).replace(volunteer.id_in_june, id))
  }

  if renumbered is some(volunteer) {
    files.former_ids += "{model.vault.id_of(volunteer)},{volunteer.arguments.replace(" ", ",")}\n"
  }

  write_registry("live", files)
}

fn expect_backup(renumbered: Volunteer?, edit model: Disks) {
  unreached = model.back_up(renumbered)
  write_live_registry(model, renumbered)
  result = run_command("backup vault live")
  remove_tree("live")
  expect result.exit_code == 0
  expect result.stderr.lines().map(line => "{line.cut_text(" hasn't been told ").0}")
    == unreached.map(number => "keeper: mirror {number}")
}

// Whoever has withdrawn stays out of its next backup, if it was told all their identifiers.
fn expect_promotion(mirror: disks.Disk, model: Disks) {
  folder = where_is(mirror)
  _ = output_of("promote {folder}")
  expect_same_restores(mirror, model)

  write_live_registry(model, none)
  expect output_of("backup {folder} live").starts_with("Saved generation {mirror.backups + 1}")
  names = restored(mirror.backups + 1, from: folder).volunteers
  for volunteer in Volunteer.all {
    expect names.contains(volunteer.full_name) != model.has_told(mirror, volunteer)
  }
}

fn where_is(disk: disks.Disk) -> Text {
  if disk.is_away { "{disk.folder}-away" } else { disk.folder }
}

fn take_step(step: Step, snapshot: Snapshot, edit model: Disks) {
  kept =
    List.filled_by(model.mirrors.size, at => at).filter(at => not model.mirrors[at].is_forgotten)
  match step {
    :back_up(renumbered) => expect_backup(renumbered, edit model)
    :withdraw(volunteer, sweeps) => expect_withdrawal(volunteer, sweeps, edit model)
    :update(pick) => expect_update(kept[Int(pick) % kept.size], edit model)
    :travel(pick) => {
      edit mirror = model.mirrors[kept[Int(pick) % kept.size]]
      from = where_is(mirror)
      mirror.is_away = not mirror.is_away
      move_folder(from, where_is(mirror))
    }
    :discard(pick, is_for_good) => {
      number = Int(pick) % model.vault.backups + 1
      command = "discard vault {number}{if is_for_good { " --for-good" } else { "" }}"
      if model.discard(number, is_for_good) {
        _ = output_of(command)
      } else {
        expect clean_refusal_of(command).contains("--for-good")
      }
    }
    :undiscard => {
      number = model.aside.generations.keys().first() else 1
      expect run_command("undiscard vault {number}").exit_code
        == if model.undiscard(number) { 0 } else { 1 }
    }
    :damage(disk_pick, pick) => {
      at = kept[Int(disk_pick / 2) % kept.size]
      number = Int(pick) % model.vault.backups + 1
      edit disk = if disk_pick % 2 != 0 {
        model.mirrors[at]
      } else if model.aside.generations.has(number) {
        model.aside
      } else {
        model.vault
      }

      if not disk.generations.has(number) { return }
      disk.generations[number] = none
      write_file(file_in(where_is(disk), number), "rot")
    }
    :replace(pick) => {
      at = kept[Int(pick) % kept.size]
      remove_tree(where_is(model.mirrors[at]))
      model.mirrors[at].is_forgotten = true
      _ = output_of("forget vault {at + 1}")
      add_mirror(edit model)
    }

    // No program could tell if these happened to a mirror that's away.
    :put_back_generation(pick) => {
      edit mirror = model.mirrors[kept[Int(pick) % kept.size]]
      if not mirror.is_present() or not mirror.generations.has(1) { return }
      mirror.generations[1] = snapshot.disk.generations[1]
      write_file("{mirror.folder}/000001.generation", snapshot.files["m1/000001.generation"])
    }
    :roll_back_first_mirror => {
      if not model.mirrors[0].is_present() { return }
      model.mirrors[0] = snapshot.disk
      remove_tree("m1")
      for path, contents in snapshot.files { write_file(path, contents) }
    }
  }
}

fn expect_same_receipts(model: Disks) {
  printed = run_command("receipt vault").stdout
    .lines()
    .filter(line => line.starts_with("Withdrawal") or line.starts_with("  mirror"))
    .map(line => line.split(':').list().first_items(2).join(":"))
  expect printed.map(line => "{line.cut(',').0}") == model.receipts()

  for volunteer in model.vault.notices {
    if model.is_final(volunteer) {
      expect scenarios.count_files_containing(volunteer.full_name) == 0
    }
  }
}

fn expect_same_restores(disk: disks.Disk, model: Disks) {
  for number in 1..=model.vault.backups {
    if disk.restored(number) is some(expected) {
      names = restored(number, from: where_is(disk)).volunteers
      expect Volunteer.all.filter(volunteer => names.contains(volunteer.full_name)) == expected
    } else {
      _ = refusal_of("restore {where_is(disk)} {number} out")
    }
  }
}

fn compare_with_model(steps: [Step]) {
  with_machine(() => {
    var model = Disks {}
    _ = output_of("init vault")
    for _ in 1..=2 { add_mirror(edit model) }
    expect_backup(Volunteer.ann, edit model)
    expect_update(0, edit model)
    snapshot = Snapshot { disk: model.mirrors[0], files: files_in("m1/") }
    for step in steps {
      take_step(step, snapshot, edit model)
      model.reread()
      expect_same_receipts(model)
    }

    expect_same_restores(model.vault, model)
    remove_tree("vault")
    for mirror in model.mirrors {
      if mirror.is_forgotten { continue }
      expect_same_restores(mirror, model)
      expect_promotion(mirror, model)
    }
  })
}

test "acknowledgements, receipts and every disk match the model's, through any history" (
  steps: [Step; 12],
) with scenarios {
  compare_with_model(steps)
}

test "they match when any mishap is seen, and the mirror then goes away" (between: [Step; 2])
    with scenarios {
  mishap = each(Step.put_back_generation(0), :roll_back_first_mirror, :damage(1, 0))
  compare_with_model([
    :withdraw(:ann, true),
    mishap,
    between[0],
    :travel(0),
    between[1],
    :withdraw(:ann, false),
  ])
}

// Few histories get as far as a final receipt in time to put it at risk.
test "they also match through any history that follows final receipts" (steps: [Step; 8])
    with scenarios {
  compare_with_model([Step.withdraw(:ann, true), :withdraw(:ben, true)][..] + steps)
}
