// All that a vault knows apart from the backups themselves. It holds no names and no answers.
import bytes { Bytes }
import ./badge { History }
import ./people { People }
import ./problem { Problem }

// Generations are numbered from 1.
pub type Number = Int where it >= 1

pub type Ledger {
  pub readonly people: People,
  pub readonly generations: List<Number> = [],  // In order, so that a missing one is noticed.
  highest_generation: Int = 0,
}

pub Ledger is Bytes { is_saved = true }

pub fn Ledger.new() -> Ledger { Ledger { people: People() } }

pub fn Ledger.learn(edit self, volunteers: [History]) {
  @people.learn(volunteers) catch conflict { fail Problem("{conflict}") }
}

pub fn Ledger.next_generation(self) -> Number {
  next = @highest_generation.checked_add(1) else fail Problem("no generation numbers are left")
  Number(next)
}

pub fn Ledger.add_generation(edit self, number: Number) {
  @generations.push_unique(number)
  @generations.sort()
  @highest_generation = max(@highest_generation, number)
}
