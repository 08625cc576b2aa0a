// A plain model of the spec. Unlike the keeper, it's simply told who everybody is, so a withdrawal
// only means leaving a person out when the files are written. It calls none of the keeper's logic.
import ./sheets { Sheets }

// There are few identifiers, so that they're often recycled.
pub type Id = a | b | c | d
pub type Color = red | teal | gold

data Issue { id: Id, year: Int }

// `issues` has the present identifier last. The registry lists only the one before it.
pub data Volunteer { person: Int, issues: List<Issue>, colors: List<Color> }

pub data World { volunteers: List<Volunteer> = [], families: List<(Int, Int)> = [] }

fn Issue.date(self) -> Text { "{2000 + @year}-01-01" }

pub fn Volunteer.arguments(self, pick: u8) -> Text {
  listed = @issues.last_items(2)
  issue = listed[Int(pick) % listed.size]
  "{issue.id.name} {issue.date()}"
}

fn Volunteer.present(self) -> Issue { @issues[@issues.size - 1] }

fn World.position_of(self, id: Id) -> Int? {
  @volunteers.find_where(volunteer => volunteer.present().id == id)
}

// Whoever had the identifier leaves the live registry.
pub fn World.enroll(edit self, id: Id, colors: [Color], year: Int) {
  @volunteers.retain(volunteer => volunteer.present().id != id)
  if @volunteers.last() is some(relative) { @families.push((relative.person, year)) }
  @volunteers.push(Volunteer { person: year, issues: [Issue { id, year }], colors })
}

// If both identifiers are in use, their holders swap.
pub fn World.renumber(edit self, from: Id, to: Id, year: Int) {
  (mover, other) = (@position_of(from), @position_of(to))
  if mover is some(at) { @volunteers[at].issues.push(Issue { id: to, year }) }
  if other is some(at) and from != to { @volunteers[at].issues.push(Issue { id: from, year }) }
}

pub fn World.files(self, withdrawn: [Int]) -> Sheets {
  var files = Sheets {
    volunteers: "id,issued,name\n",
    former_ids: "volunteer,former_id,issued\n",
    answers: "volunteer,stimulus,color,by\n",
    families: "family,first,second\n",
    totals: "measure,stimulus,color,count\n",
  }

  staying = @volunteers.filter(volunteer => not withdrawn.has(volunteer.person))
  var ids = Map<Int, Text>()
  for volunteer in staying {
    id = volunteer.present().id.name
    ids[volunteer.person] = id
    files.volunteers += "{id},{volunteer.present().date()},{name_of(volunteer.person)}\n"
    if volunteer.issues.last_items(2) is [former, _] {
      files.former_ids += "{id},{former.id.name},{former.date()}\n"
    }

    for color in volunteer.colors {
      files.answers += "{id},A,{color.name},{name_of(volunteer.person)}\n"
    }
  }

  families = @families.filter(((first, second)) => ids.has(first) or ids.has(second))
  for (first, second) in families {
    files.families += "F{second},{ids.get(first) else ""},{ids.get(second) else ""}\n"
  }

  files.totals += "volunteers,,,{staying.size}\nfamilies,,,{families.size}\n"
  for color in Color.all {
    count = staying.sum(volunteer => volunteer.colors.count(chosen => chosen == color))
    if count > 0 { files.totals += "answers,A,{color.name},{count}\n" }
  }

  files
}

// This is in each of a person's own rows.
pub fn name_of(person: Int) -> Text { "<person {person}>" }
