// A plain model of a vault and its mirrors. Every backup is of June, apart from its identifiers, so
// a generation is just the volunteers who are still in it. It calls none of the keeper's logic.

pub table Volunteer | arguments: Str  | full_name: Str | id_in_june: Str {
  ann               | "V7 2024-03-01" | "Ann Okafor"   | "S41"
  ben               | "V8 2024-04-12" | "Ben Okafor"   | "V8"
  cleo              | "V7 2026-05-20" | "Cleo Marsh"   | "V7"
}

pub data Disk {
  folder: Text,
  notices: List<Volunteer> = [],
  renumbered: List<Volunteer> = [],  // Once for each new identifier that it has heard of.
  backups: Int = 0,  // As far as it has heard.
  generations: Map<Int, List<Volunteer>?> = Map(),  // A damaged one is none.
  is_away: Bool = false,
  is_forgotten: Bool = false,
  left_finished: List<Volunteer> = [],  // By its last update, and never found otherwise since.
}

pub data Disks {
  vault: Disk = Disk { folder: "vault" },
  mirrors: List<Disk> = [],
  aside: Disk = Disk { folder: "vault" },  // It has one generation at most.
}

// Who is in a restore. It's none if the restore is refused.
pub fn Disk.restored(self, number: Int) -> List<Volunteer>? {
  rows = try (try @generations.get(number))
  rows.filter(volunteer => not @notices.has(volunteer))
}

pub fn Disk.is_present(self) -> Bool { not @is_away and not @is_forgotten }

// The volunteer's present identifier, as far as it has heard.
pub fn Disk.id_of(self, volunteer: Volunteer) -> Text {
  count = @renumbered.count(each => each == volunteer)
  if count == 0 { volunteer.id_in_june } else { "{volunteer.name}{count}" }
}

fn Disk.hear_from(edit self, vault: Disk) {
  @notices = vault.notices
  @renumbered = vault.renumbered
  @backups = vault.backups
}

// Whether the disk has the volunteer's notice, and all their identifiers.
pub fn Disks.has_told(self, disk: Disk, volunteer: Volunteer) -> Bool {
  disk.notices.has(volunteer) and disk.id_of(volunteer) == @vault.id_of(volunteer)
}

fn Disks.tell_mirrors(edit self) {
  for edit mirror in @mirrors {
    if mirror.is_present() { mirror.hear_from(@vault) }
  }
}

fn Disk.sweep(edit self) {
  for number in @generations.keys() { @generations[number] = @restored(number) }
}

fn Disk.is_finished(self, volunteer: Volunteer) -> Bool {
  @notices.has(volunteer)
    and @generations.all((_, stored) => stored is some(rows) and not rows.has(volunteer))
}

// The backup may show a new identifier for somebody. Returns the mirrors that it has to warn of.
pub fn Disks.back_up(edit self, renumbered: Volunteer?) -> List<Int> {
  @vault.backups += 1
  @vault.generations[@vault.backups] = Volunteer.all.filter(each => not @vault.notices.has(each))
  volunteer = renumbered else return []
  @vault.renumbered.push(volunteer)
  if not @vault.notices.has(volunteer) { return [] }
  @tell_mirrors()
  @unreached_by(volunteer)
}

// Returns false if it's refused.
pub fn Disks.discard(edit self, number: Int, is_for_good: Bool) -> Bool {
  if is_for_good {
    @aside.generations.retain((kept, _) => kept != number)
  } else if @vault.generations.has(number) {
    if @vault.restored(number) is none { return false }
    @aside.generations = Map.of_pairs([(number, @vault.generations[number])])
  }

  @vault.generations.retain((listed, _) => listed != number)
  true
}

// Returns false if it's refused.
pub fn Disks.undiscard(edit self, number: Int) -> Bool {
  if @aside.generations.swap_remove(number) is some(stored) { @vault.generations[number] = stored }
  @vault.generations.has(number)
}

pub fn Disks.give_notice(edit self, volunteer: Volunteer) {
  @vault.notices.push_unique(volunteer)
  @aside.notices = @vault.notices
  @tell_mirrors()
}

pub fn Disks.unreached_by(self, volunteer: Volunteer) -> List<Int> {
  List.filled_by(@mirrors.size, at => at + 1).filter(number => {
    not @mirrors[number - 1].is_forgotten and not @has_told(@mirrors[number - 1], volunteer)
  })
}

// Returns false if a generation couldn't be mended.
pub fn Disks.update(edit self, at: Int) -> Bool {
  var mirror = copy @mirrors[at]
  mirror.hear_from(@vault)
  mirror.generations.retain((number, _) => @vault.generations.has(number))
  mirror.sweep()
  for number in @vault.generations.keys() {
    match (@vault.restored(number), mirror.restored(number)) {
      (some(rows), none) => mirror.generations[number] = rows
      (none, some(rows)) => @vault.generations[number] = rows
      else => {}
    }
  }

  mirror.left_finished = Volunteer.all.filter(volunteer => mirror.is_finished(volunteer))
  @mirrors[at] = mirror
  @vault.generations.all((_, stored) => stored is not none)
}

pub fn Disks.sweep(edit self) {
  @vault.sweep()
  @aside.sweep()

  // The second round passes on what the first has mended.
  for _ in 1..=2 {
    for at in 0..@mirrors.size {
      if @mirrors[at].is_present() { _ = @update(at) }
    }
  }
}

// A receipt rereads each mirror that's present.
pub fn Disks.reread(edit self) {
  for edit mirror in @mirrors {
    if mirror.is_present() {
      mirror.left_finished = mirror.left_finished.filter(volunteer => mirror.is_finished(volunteer))
    }
  }
}

fn Disks.status(self, mirror: Disk, volunteer: Volunteer) -> Str {
  if mirror.is_forgotten { return "forgotten" }
  if not @has_told(mirror, volunteer) { return "not finished" }
  if mirror.is_away and mirror.left_finished.has(volunteer) { return "finished when last seen" }
  if not mirror.is_away and mirror.is_finished(volunteer) { "finished" } else { "not finished" }
}

pub fn Disks.is_final(self, volunteer: Volunteer) -> Bool {
  @vault.is_finished(volunteer)
    and @aside.is_finished(volunteer)
    and @mirrors.all(mirror => @status(mirror, volunteer) != "not finished")
}

// Each receipt's verdict, and then its mirrors' lines as far as any reason or time.
pub fn Disks.receipts(self) -> List<Text> {
  var lines = List<Text>()
  for at, volunteer in @vault.notices {
    verdict = if @is_final(volunteer) { "FINAL RECEIPT" } else { "NOT FINISHED" }
    lines.push("Withdrawal {at + 1}: {verdict}")
    for place, mirror in @mirrors {
      lines.push("  mirror {place + 1}: {@status(mirror, volunteer)}")
    }
  }

  lines
}
