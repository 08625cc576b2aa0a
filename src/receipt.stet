// Says how far a withdrawal has got. No progress is stored: a receipt rests on what was just read
// from the disk, so it can't be out of date after a crash or after somebody puts an old file back.
// The exception is a mirror that's away, whose line says when it was last seen.
import printf
import ./badge { Badge, describe_all }
import ./ledger { Ledger, Notice, NoticeTimes, Number, WriteFailures }
import ./people { Directory }
import ./problem { Problem }
import ./roster { Progress }

// Whom a generation's file holds.
pub type Holdings = holds(Set<Badge>) | unreadable(Text)
pub data Inspection { generation: Number, holdings: Holdings }

// `other_files` has every name in the folder but the ledger, the roster and those generations.
pub data Survey { time: Moment, inspections: List<Inspection>, other_files: List<Text> }

pub type Sighting =
  | present(survey: Survey, found: Progress, failures: WriteFailures)
  | away(reason: Text, recorded: Progress)
  | forgotten

// `record` is what this sighting leaves of the vault's record of the mirror (findings.stet).
pub data MirrorCheck { number: Number, sighting: Sighting, record: Progress }

type MirrorStatus = finished | finished_when_seen(Moment) | unfinished(Text) | forgotten
data MirrorLine { number: Number, status: MirrorStatus }

type Status = finished | waiting | unwritable(Text) | unreadable(Text)
data Line { generation: Number, status: Status }

pub type Receipt {
  number: Number,
  given: Moment,
  checked: Moment,
  badges: List<Badge>,
  namesakes: List<Badge>,  // Other people's badges that have one of the same identifiers.
  lines: List<Line>,
  set_aside: Number?,
  other_files: List<Text>,
  mirrors: List<MirrorLine>,
}

spec fn Holdings.is_free_of(self, ledger: Ledger, notice: Notice) -> Bool {
  self is :holds(found) and every held in found { ledger.people.owners.get(held) != notice.person }
}

pub spec fn Survey.is_free_of(self, ledger: Ledger, notice: Notice) -> Bool {
  @other_files.is_empty()
    and every inspection in @inspections { inspection.holdings.is_free_of(ledger, notice) }
}

pub spec fn Sighting.is_free_of(self, ledger: Ledger, notice: Notice) -> Bool {
  match self {
    :present(survey, found, _) => ledger.has_badges_among(notice.person, found.told)
      and ledger.is_covered(notice.person, found.saved)
      and survey.is_free_of(ledger, notice)
    :away(_, recorded) => ledger.has_badges_among(notice.person, recorded.told)
      and recorded.last_update is some(update)
      and ledger.is_covered(notice.person, update.finished)
    :forgotten => true
  }
}

pub spec fn are_free_of(checks: [MirrorCheck], ledger: Ledger, notice: Notice) -> Bool {
  every check in checks { check.sighting.is_free_of(ledger, notice) }
}

pub fn issue(
  ledger: Ledger,
  number: Number,
  survey: Survey,
  checks: [MirrorCheck],
  directory: Directory,
) -> Receipt {
  proved require directory.describes(ledger.people)
  claim succeeds == (number <= ledger.notices.size)
  claim if succeeds {
    result.is_final()
      == (survey.is_free_of(ledger, ledger.notices[number - 1])
        and are_free_of(checks, ledger, ledger.notices[number - 1]))
  }

  // It names the volunteer who gave this notice, and nobody else.
  claim if succeeds {
    result.number == number
      and every held: Badge { result.badges.has(held) == ledger.is_notice_of(number, held) }
  }

  // It has a line for each generation, which says whether that one is finished.
  claim if succeeds {
    result.lines.size == survey.inspections.size and every at, inspection in survey.inspections {
      result.lines[at].generation == inspection.generation
        and (result.lines[at].status is :finished)
          == inspection.holdings.is_free_of(ledger, ledger.notices[number - 1])
    }
  }

  notice = ledger.notices.get(number - 1) else fail Problem("there's no withdrawal {number}")
  badges = directory.badges_of(notice.person)
  var lines = List<Line>()
  for at, inspection in survey.inspections {
    invariant lines.size == at
    invariant every done in 0..at {
      lines[done].generation == survey.inspections[done].generation
    }

    invariant every done in 0..at {
      (lines[done].status is :finished)
        == survey.inspections[done].holdings.is_free_of(ledger, notice)
    }

    lines.push(Line {
      generation: inspection.generation,
      status: status_of(inspection, badges, ledger.write_failures),
    })
  }

  Receipt {
    number,
    given: notice.given,
    checked: survey.time,
    badges: badges.keys(),
    namesakes: namesakes_of(badges, directory),
    lines,
    set_aside: ledger.set_aside,
    other_files: survey.other_files,
    mirrors: checks.map(check => MirrorLine {
      number: check.number,
      status: mirror_status(check.sighting, ledger, notice, badges),
    }),
  }
}

fn mirror_status(
  sighting: Sighting,
  ledger: Ledger,
  notice: Notice,
  badges: Set<Badge>,
) -> MirrorStatus {
  proved require every held: Badge {
    badges.has(held) == (ledger.people.owners.get(held) == notice.person)
  }

  claim (result is not :unfinished(_)) == sighting.is_free_of(ledger, notice)

  match sighting {
    :present(_, found, _) if not ledger.is_covered(notice.person, found.saved) =>
      :unfinished("the notice hasn't reached it")
    :present(_, found, _) if not found.told.has_all(badges) =>
      :unfinished("it hasn't been told all their identifiers")
    :present(survey, _, _) if survey.holds_none_of(badges) => :finished
    :present(survey, _, failures) => {
      lines = survey.inspections.map(inspection => Line {
        generation: inspection.generation,
        status: status_of(inspection, badges, failures),
      })

      :unfinished(obstacles(lines, none, survey.other_files).join("; "))
    }
    :away(_, Progress { last_update: some(update), told, .. })
      if told.has_all(badges) and ledger.is_covered(notice.person, update.finished) =>
        :finished_when_seen(update.time)
    :away(reason, _) => :unfinished(reason)
    :forgotten => :forgotten
  }
}

fn Survey.holds_none_of(self, badges: Set<Badge>) -> Bool {
  @other_files.is_empty()
    and @inspections.all(each => each.holdings is :holds(found) and not found.has_any(badges))
}

// Returns the notices whose volunteers are in none of the surveyed files.
pub fn Survey.finished_notices(self, ledger: Ledger) -> NoticeTimes {
  claim every number, given in result {
    ledger.notices.get(number - 1) is some(notice)
      and notice.given == given
      and @is_free_of(ledger, notice)
  }

  directory = ledger.people.directory()
  var finished = NoticeTimes()
  for at, notice in ledger.notices {
    if @holds_none_of(directory.badges_of(notice.person)) { finished[at + 1] = notice.given }
  }

  finished
}

fn namesakes_of(badges: Set<Badge>, directory: Directory) -> List<Badge> {
  ids = Set.of(badges.map(held => held.id)).keys()
  ids.flat_map(id => directory.issues_of(id)).filter(held => not badges.has(held))
}

fn status_of(inspection: Inspection, badges: Set<Badge>, failures: WriteFailures) -> Status {
  match inspection.holdings {
    :unreadable(reason) => :unreadable(reason)
    :holds(found) if not found.has_any(badges) => :finished
    :holds(_) if failures.get(inspection.generation) is some(why) => :unwritable(why)
    :holds(_) => :waiting
  }
}

pub fn Receipt.is_final(self) -> Bool {
  @other_files.is_empty()
    and @lines.all(line => line.status is :finished)
    and @mirrors.all(line => line.status is not :unfinished(_))
}

pub fn Receipt.report(self) -> Text {
  verdict = if @is_final() { "FINAL RECEIPT" } else { "NOT FINISHED" }
  var report: List<Text> = ["Withdrawal {@number}: {verdict}", "volunteer: {describe_all(@badges)}"]

  if not @namesakes.is_empty() {
    report.push("not the same person as: {describe_all(@namesakes)}")
  }

  report.push("notice saved: {@given}")
  report.push("vault checked: {@checked}")

  finished = @lines
    .filter(line => line.status is :finished and @set_aside != line.generation)
    .map(line => "{line.generation}")
  report.push(
    "finished generations: {if finished.is_empty() { "none" } else { finished.join(", ") }}"
  )
  report.append(obstacles(@lines, @set_aside, @other_files))
  for line in @mirrors {
    report.push("mirror {line.number}: {line.status.describe()}")
  }

  report.map(line => printf.replace_control_chars(line)).join("\n  ")
}

fn MirrorStatus.describe(self) -> Text {
  match self {
    :finished => "finished"
    :finished_when_seen(time) => "finished when last seen, at {time}"
    :unfinished(reason) => "not finished: {reason}"
    :forgotten => "forgotten, on the operator's word"
  }
}

// Says what holds up a receipt in one folder.
fn obstacles(lines: [Line], set_aside: Number?, other_files: [Text]) -> List<Text> {
  var report = List<Text>()
  for Line { generation, status } in lines {
    subject = "{if set_aside == generation { "set-aside " } else { "" }}generation {generation}"
    match status {
      :finished => {}
      :waiting => report.push("{subject} is waiting for a sweep")
      :unwritable(reason) => report.push("{subject} couldn't be written: {reason}")
      :unreadable(reason) => report.push("{subject} couldn't be read: {reason}")
    }
  }

  for name in other_files { report.push("another file may hold their rows: {name}") }
  report
}
