// A plain model of the spec. Unlike the keeper, it's simply told who everybody is, so a withdrawal
// only means leaving a person out when the files are written. It calls none of the keeper's logic.
import ./sheets { Sheets }

// There are few identifiers, so that they're often recycled.
pub type Id = a | b | c | d
pub type Color = red | teal | gold

pub data Issue { id: Id, year: Int }

// `issues` has the present identifier last. The registry lists only the one before it.
pub data Volunteer { person: Int, issues: List<Issue>, colors: List<Color> }

pub data World { volunteers: List<Volunteer> = [], families: List<(Int, Int)> = [] }

pub fn Issue.date(self) -> Text { "{2000 + @year}-01-01" }

pub fn describe(issues: [Issue]) -> Text {
  issues.map(issue => "{issue.id.name} issued {issue.date()}").join(", ")
}

pub fn Volunteer.arguments(self, pick: u8) -> Text {
  listed = @issues.last_items(2)
  issue = listed[Int(pick) % listed.size]
  "{issue.id.name} {issue.date()}"
}

pub fn Volunteer.present(self) -> Issue { @issues[@issues.size - 1] }

pub fn World.any_id(self, pick: u8) -> Id { @volunteers[Int(pick) % @volunteers.size].present().id }

fn World.position_of(self, id: Id) -> Int? {
  @volunteers.find_where(volunteer => volunteer.present().id == id)
}

// Whoever had the identifier leaves the live registry.
pub fn World.enroll(edit self, id: Id, colors: [Color], year: Int) {
  @volunteers.retain(volunteer => volunteer.present().id != id)
  if @volunteers.last() is some(relative) { @families.push((relative.person, year)) }
  @volunteers.push(Volunteer { person: year, issues: [Issue { id, year }], colors })
}

// If both identifiers are in use, their holders swap.
pub fn World.renumber(edit self, from: Id, to: Id, year: Int) {
  (mover, other) = (@position_of(from), @position_of(to))
  if mover is some(at) { @volunteers[at].issues.push(Issue { id: to, year }) }
  if other is some(at) and from != to { @volunteers[at].issues.push(Issue { id: from, year }) }
}

fn World.without(self, withdrawn: [Int]) -> World {
  World { ..self, volunteers: @volunteers.filter(volunteer => not withdrawn.has(volunteer.person)) }
}

pub fn World.files(self) -> Sheets {
  var files = Sheets {
    volunteers: "id,issued,name\n",
    former_ids: "volunteer,former_id,issued\n",
    answers: "volunteer,stimulus,color,by\n",
    families: "family,first,second\n",
    totals: "measure,stimulus,color,count\n",
  }

  var ids = Map<Int, Text>()
  for volunteer in @volunteers {
    id = volunteer.present().id.name
    ids[volunteer.person] = id
    files.volunteers += "{id},{volunteer.present().date()},{name_of(volunteer.person)}\n"
    if volunteer.issues.last_items(2) is [former, _] {
      files.former_ids += "{id},{former.id.name},{former.date()}\n"
    }

    for color in volunteer.colors {
      files.answers += "{id},A,{color.name},{name_of(volunteer.person)}\n"
    }
  }

  families = @families.filter(((first, second)) => ids.has(first) or ids.has(second))
  for (first, second) in families {
    files.families += "F{second},{ids.get(first) else ""},{ids.get(second) else ""}\n"
  }

  files.totals += "volunteers,,,{@volunteers.size}\nfamilies,,,{families.size}\n"
  for color in Color.all {
    count = @volunteers.sum(volunteer => volunteer.colors.count(chosen => chosen == color))
    if count > 0 { files.totals += "answers,A,{color.name},{count}\n" }
  }

  files
}

// This is in each of a person's own rows.
pub fn name_of(person: Int) -> Text { "<person {person}>" }

// What the vault should hold.
pub data Archive {
  worlds: List<World> = [],         // All that was ever backed up, as it was handed over.
  stored: Map<Int, World> = Map(),  // What each generation's file holds now.
  withdrawn: List<Int> = [],
  set_aside: Int? = none,  // It's still stored.
}

// The lines leave out the times.
pub data ExpectedReceipt { person: Int, is_final: Bool, lines: List<Text> }

pub fn Archive.any_world(self, pick: u8) -> World { @worlds[Int(pick) % @worlds.size] }

pub fn Archive.any_volunteer(self, generation: u8, pick: u8) -> Volunteer? {
  volunteers = @any_world(generation).volunteers
  if volunteers.is_empty() { none } else { volunteers[Int(pick / 2) % volunteers.size] }
}

pub fn Archive.listed(self) -> List<Int> { @stored.keys().filter(number => @set_aside != number) }

pub fn Archive.any_generation(self, pick: u8) -> Int { @listed()[Int(pick) % @listed().size] }

pub fn Archive.back_up(edit self, world: World) -> Int {
  @worlds.push(world)
  @stored[@worlds.size] = world.without(@withdrawn)
  @worlds.size
}

pub fn Archive.restored(self, number: Int) -> World { @worlds[number - 1].without(@withdrawn) }

pub fn Archive.withdraw(edit self, person: Int) -> Int {
  @withdrawn.push_unique(person)
  (@withdrawn.find(person) else panic("it was just added")) + 1
}

pub fn Archive.sweep(edit self) {
  for number in @stored.keys() { @stored[number] = @restored(number) }
}

pub fn Archive.discard(edit self, number: Int, is_for_good: Bool) {
  if is_for_good {
    @stored.retain((stored, _) => stored != number)
    if @set_aside == number { @set_aside = none }
  } else if @listed().has(number) {
    @stored.retain((stored, _) => @set_aside != stored)
    @set_aside = number
  }
}

// Returns false if it's refused.
pub fn Archive.undiscard(edit self, number: Int) -> Bool {
  if @set_aside == number { @set_aside = none }
  @stored.has(number)
}

// Returns the identifiers that the backups have shown for these people, in order of first sight.
fn Archive.issues_of(self, is_wanted: fn(Int) -> Bool) -> List<Issue> {
  volunteers = @worlds.flat_map(world => world.volunteers).filter(each => is_wanted(each.person))
  Set.of(volunteers.map(volunteer => volunteer.present())).keys()
}

pub fn Archive.receipts(self) -> List<ExpectedReceipt> {
  List.filled_by(@withdrawn.size, at => @receipt(at + 1, @withdrawn[at]))
}

fn Archive.receipt(self, number: Int, person: Int) -> ExpectedReceipt {
  waiting = @stored.keys()
    .filter(generation => @stored[generation].volunteers.any(each => each.person == person))
  own = @issues_of(holder => holder == person)
  others = @issues_of(holder => holder != person)
  lines = receipt_lines(number, own, others, @listed(), waiting)
  ExpectedReceipt { person, is_final: waiting.is_empty(), lines }
}

pub fn receipt_lines(
  number: Int,
  own: [Issue],
  others: [Issue],
  generations: [Int],
  waiting: [Int],
) -> List<Text> {
  finished = generations.filter(generation => not waiting.has(generation)).map(each => "{each}")
  namesakes =
    Set.of(own.map(issue => issue.id)).keys().flat_map(id => others.filter(issue => issue.id == id))

  verdict = if waiting.is_empty() { "FINAL RECEIPT" } else { "NOT FINISHED" }
  var lines: List<Text> = ["Withdrawal {number}: {verdict}", "  volunteer: {describe(own)}"]
  if not namesakes.is_empty() {
    lines.push("  not the same person as: {describe(namesakes)}")
  }

  lines.push(
    "  finished generations: {if finished.is_empty() { "none" } else { finished.join(", ") }}"
  )
  for generation in waiting {
    kind = if generations.has(generation) { "generation" } else { "set-aside generation" }
    lines.push("  {kind} {generation} is waiting for a sweep")
  }

  lines
}
