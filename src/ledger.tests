import ./samples { badge_of }

type Who = a | b | c | d

fn Who.badge(self) -> Badge { badge_of(@name, "2024-01-01") }

type Event = enroll(Who) | link(Who, Who) | join(Who, Who) | separate(Who) | withdraw(Who)

// One that's refused changes nothing.
fn Ledger.after(self, events: [Event]) -> Ledger {
  var ledger = copy self
  for event in events {
    var next = copy ledger
    {
      match event {
        :enroll(who) => next.learn([[who.badge()]])
        :link(who, former) => next.learn([[who.badge(), former.badge()]])
        :join(first, second) => next.join(first.badge(), second.badge())
        :separate(who) => next.separate(who.badge())
        :withdraw(who) => _ = next.withdraw(who.badge(), Moment.epoch())
      }
    } catch _ {
      continue
    }

    ledger = next
  }

  ledger
}

fn three_people() -> Ledger { Ledger().after([:enroll(:a), :enroll(:b), :enroll(:c)]) }

test "an earlier ledger has no news for a later one" (first: List<Event>, then: List<Event>) {
  earlier = three_people().after(first)
  expect earlier.after(then).news_in(earlier) is none
}

test "a later ledger has news, unless it says the same of everybody" (
  first: List<Event>,
  then: List<Event>,
) {
  earlier = three_people().after(first)
  later = earlier.after(then)
  kin = Who.all.map(who => [earlier, later].map(ledger => {
    owner = ledger.people.owners.get(who.badge())
    (
      ledger.withdrawn_badges().has(who.badge()),
      Who.all.map(other => owner is not none and ledger.people.owners.get(other.badge()) == owner),
    )
  }))

  expect (earlier.news_in(later) is none) == kin.all(both => both[0] == both[1])
}

test "as many notices or corrections aren't the same ones" {
  start = three_people()
  expect start.after([:withdraw(:a)]).news_in(start.after([:withdraw(:b)])) == :notice

  joined = start.after([:join(:a, :b)])
  expect start.after([:join(:a, :c)]).news_in(joined) == :correction
  expect start.after([:join(:a, :c), :separate(:c)]).news_in(joined) == :correction
}

test "what was lost and then given again is no news" {
  lost = three_people().after([:withdraw(:c), :join(:a, :b)])
  again = three_people().after([:join(:b, :a), :withdraw(:a), :withdraw(:c)])
  expect again.news_in(lost) is none
  expect again.after([:enroll(:d), :separate(:d)]).news_in(lost) is none
}

test "a number that was used twice stands for two generations" {
  var first = Ledger(), second = Ledger()
  first.add_generation(1, Moment.epoch())
  expect first.means_same_generation(second, 1) and first.means_same_generation(first, 1)

  second.add_generation(1, Moment.epoch() + 1us)
  second.remove_generation(1)
  expect not second.means_same_generation(first, 1)
}

test "an undiscard is news to just the ledgers before it, whatever the clock says" (
  seconds: [u8; 6],
) {
  var ledger = Ledger(), history = List<Ledger>()
  ledger.add_generation(1, Moment.epoch())
  for second in seconds {
    now = Moment.from_seconds(second)
    if ledger.set_aside == 1 { ledger.take_back(1, now) } else { ledger.mark_set_aside(1, now) }
    history.push(ledger)
  }

  // The second, fourth and sixth changes are the undiscards.
  for first, earlier in history {
    for second, other in history {
      expect earlier.has_missed_undiscard(other, 1) == ((first + 1) / 2 < (second + 1) / 2)
    }
  }
}
