// A plain model of who is who, for registries whose links may be missing or wrong. It's told only
// what the keeper is told, and calls none of the keeper's logic.
import ./model { Color, Id, Issue, Volunteer, World }

// There are twelve identifiers, so that they often meet, and often tie on the time of issue.
pub type Year = Int where 0 <= it <= 2
pub data Name { id: Id, year: Year }
pub data Entry { present: Name, former: Name? }

pub fn Name.issue(self) -> Issue { Issue { id: @id, year: @year } }

// Each volunteer is related to the one before. An entry whose id is taken is skipped.
pub fn world_of(entries: [Entry]) -> World {
  var world = World {}
  for Entry { present, former } in entries {
    if world.volunteers.any(each => each.present().id == present.id) { continue }
    person = present.year * Id.all.size + Int(present.id)
    if world.volunteers.last() is some(relative) { world.families.push((relative.person, person)) }

    var issues: List<Issue> = [present.issue()]
    if former is some(link) { issues.insert(0, link.issue()) }
    world.volunteers.push(Volunteer { person, issues, colors: [Color.all[present.year]] })
  }

  world
}

pub data Census {
  seen: List<Issue> = [],
  people: List<List<Issue>> = [],
  notices: List<Issue> = [],  // The identifier that each was given under.
  stored: List<World> = [],
}

// Returns an identifier that a backup has had, or now and then one that none has.
pub fn Census.any_issue(self, pick: u8) -> Issue {
  @seen.get(Int(pick) % (@seen.size + 1)) else Issue { id: :a, year: 9 }
}

// Returns all the identifiers of whoever has this one.
fn Census.owner_of(self, issue: Issue) -> List<Issue> {
  @people.first_where(person => person.has(issue)) else []
}

fn Census.notice_of(self, issue: Issue) -> Int? {
  (try @notices.find_where(named => @owner_of(named).has(issue))) + 1
}

fn Census.has_withdrawn(self, issue: Issue) -> Bool { @notice_of(issue) is not none }

// Makes one person of these identifiers, and takes them from whoever had them.
fn Census.group(edit self, issues: [Issue]) {
  for edit person in @people { person.retain(issue => not issues.has(issue)) }
  @people.push(Set.of(issues).keys())
}

// Rows go with the present identifier. A link goes with either of its ends.
fn Census.without_withdrawn(self, world: World) -> World {
  var left = copy world
  left.volunteers.retain(volunteer => not @has_withdrawn(volunteer.present()))
  for edit volunteer in left.volunteers {
    volunteer.issues.retain(issue => not @has_withdrawn(issue))
  }

  left
}

pub fn Census.restored(self, number: Int) -> World { @without_withdrawn(@stored[number - 1]) }

// Returns false if it's refused.
pub fn Census.back_up(edit self, world: World) -> Bool {
  var next = copy self, persons = List<Issue>()
  for volunteer in world.volunteers {
    known = Set.of(volunteer.issues.flat_map(issue => @owner_of(issue))).keys()
    if known.any(issue => not @owner_of(issue).has(known[0])) { return false }

    issues = known + volunteer.issues
    if issues.any(issue => persons.has(issue)) { return false }
    persons.extend(issues)
    next.group(issues)
    for issue in volunteer.issues.reversed() { next.seen.push_unique(issue) }
  }

  next.stored.push(next.without_withdrawn(world))
  self = next
  true
}

// Returns the notice's number, or none if it's refused.
pub fn Census.withdraw(edit self, issue: Issue) -> Int? {
  if @seen.has(issue) and not @has_withdrawn(issue) { @notices.push(issue) }
  @notice_of(issue)
}

pub fn Census.sweep(edit self) { @stored = @stored.map(world => @without_withdrawn(world)) }

fn line_for(person: [Issue]) -> Text {
  "One volunteer: {model.describe(person.sorted_by(issue => (issue.year, Int(issue.id))))}.\n"
}

// Returns what's printed, or none if it's refused.
pub fn Census.join(edit self, first: Issue, second: Issue) -> Text? {
  if not @seen.has(first) or not @seen.has(second) { return none }
  if @has_withdrawn(first) != @has_withdrawn(second) { return none }
  @group(@owner_of(first) + @owner_of(second))
  line_for(@owner_of(first))
}

// Returns what's printed, or none if it's refused.
pub fn Census.separate(edit self, issue: Issue) -> Text? {
  if not @seen.has(issue) or @has_withdrawn(issue) { return none }
  others = @owner_of(issue).filter(other => other != issue)
  @group([issue])
  line_for([issue]) + if others.is_empty() { "" } else { line_for(others) }
}

// Returns the lines of all the receipts, apart from their times.
pub fn Census.receipts(self) -> List<Text> {
  generations = List.filled_by(@stored.size, at => at + 1)
  var lines = List<Text>()
  for at, named in @notices {
    own = @seen.filter(issue => @owner_of(named).has(issue))
    waiting = generations.filter(number => {
      @stored[number - 1].volunteers.any(each => each.issues.any(issue => own.has(issue)))
    })

    others = @seen.filter(issue => not own.has(issue))
    lines.append(model.receipt_lines(at + 1, own, others, generations, waiting))
  }

  lines
}
