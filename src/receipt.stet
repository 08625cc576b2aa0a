// Says how far a withdrawal has got. No progress is stored: a receipt rests on what was just read
// from the disk, so it can't be out of date after a crash or after somebody puts an old file back.
import printf
import ./badge { Badge, describe_all }
import ./ledger { Ledger, Notice, Number }
import ./people { Directory }
import ./problem { Problem }

pub type Finding = holds(Set<Badge>) | unreadable(Text)
pub data Inspection { generation: Number, finding: Finding }

// `other_files` has every name in the folder but the ledger, the roster and those generations.
pub data Survey { time: Moment, inspections: List<Inspection>, other_files: List<Text> }

type Status = finished | waiting | unwritable(Text) | unreadable(Text)
data Line { generation: Number, status: Status }

pub type Receipt {
  number: Number,
  given: Moment,
  checked: Moment,
  badges: List<Badge>,
  namesakes: List<Badge>,  // Other people's badges that have one of the same identifiers.
  lines: List<Line>,
  other_files: List<Text>,
}

spec fn Finding.is_free_of(self, ledger: Ledger, notice: Notice) -> Bool {
  self is :holds(found) and every held in found { ledger.people.owners.get(held) != notice.person }
}

pub spec fn Survey.is_free_of(self, ledger: Ledger, notice: Notice) -> Bool {
  @other_files.is_empty()
    and every inspection in @inspections { inspection.finding.is_free_of(ledger, notice) }
}

pub fn issue(ledger: Ledger, number: Number, survey: Survey, directory: Directory) -> Receipt {
  proved require directory.describes(ledger.people)
  claim succeeds == (number <= ledger.notices.size)
  claim if succeeds {
    result.is_final() == survey.is_free_of(ledger, ledger.notices[number - 1])
  }

  // It names the volunteer who gave this notice, and nobody else.
  claim if succeeds {
    result.number == number
      and every held: Badge { result.badges.has(held) == ledger.is_notice_of(number, held) }
  }

  // It has a line for each generation, which says whether that one is finished.
  claim if succeeds {
    result.lines.size == survey.inspections.size and every at, inspection in survey.inspections {
      result.lines[at].generation == inspection.generation
        and (result.lines[at].status is :finished)
          == inspection.finding.is_free_of(ledger, ledger.notices[number - 1])
    }
  }

  notice = ledger.notices.get(number - 1) else fail Problem("there's no withdrawal {number}")
  badges = directory.badges_of(notice.person)
  var lines = List<Line>()
  for at, inspection in survey.inspections {
    invariant lines.size == at
    invariant every done in 0..at {
      lines[done].generation == survey.inspections[done].generation
    }

    invariant every done in 0..at {
      (lines[done].status is :finished)
        == survey.inspections[done].finding.is_free_of(ledger, notice)
    }

    lines.push(Line {
      generation: inspection.generation,
      status: status_of(inspection, badges, ledger),
    })
  }

  Receipt {
    number,
    given: notice.given,
    checked: survey.time,
    badges: badges.keys(),
    namesakes: namesakes_of(badges, directory),
    lines,
    other_files: survey.other_files,
  }
}

fn namesakes_of(badges: Set<Badge>, directory: Directory) -> List<Badge> {
  ids = Set.of(badges.map(held => held.id)).keys()
  ids.flat_map(id => directory.issues_of(id)).filter(held => not badges.has(held))
}

fn status_of(inspection: Inspection, badges: Set<Badge>, ledger: Ledger) -> Status {
  match inspection.finding {
    :unreadable(reason) => :unreadable(reason)
    :holds(found) if not found.has_any(badges) => :finished
    :holds(_) if ledger.write_failures.get(inspection.generation) is some(why) => :unwritable(why)
    :holds(_) => :waiting
  }
}

pub fn Receipt.is_final(self) -> Bool {
  @other_files.is_empty() and @lines.all(line => line.status is :finished)
}

pub fn Receipt.report(self) -> Text {
  verdict = if @is_final() { "FINAL RECEIPT" } else { "NOT FINISHED" }
  var report: List<Text> = ["Withdrawal {@number}: {verdict}", "volunteer: {describe_all(@badges)}"]

  if not @namesakes.is_empty() {
    report.push("not the same person as: {describe_all(@namesakes)}")
  }

  report.push("notice saved: {@given}")
  report.push("vault checked: {@checked}")

  finished = @lines.filter(line => line.status is :finished).map(line => "{line.generation}")
  report.push(
    "finished generations: {if finished.is_empty() { "none" } else { finished.join(", ") }}"
  )
  for Line { generation, status } in @lines {
    match status {
      :finished => {}
      :waiting => report.push("generation {generation} is waiting for a sweep")
      :unwritable(reason) => report.push("generation {generation} couldn't be written: {reason}")
      :unreadable(reason) => report.push("generation {generation} couldn't be read: {reason}")
    }
  }

  for name in @other_files { report.push("another file may hold their rows: {name}") }
  report.map(line => printf.replace_control_chars(line)).join("\n  ")
}
