// Compares the keeper with the model in census.tests, over generated registries whose links may be
// missing or wrong, and their corrections.
import server/scenarios { run_command }
import ../census { Census, Entry }
import ../machine {
  back_up, expect_answer, output_of, read_registry, remove_tree, with_machine, write_registry,
}
import ../model { Issue, World }

// Each number picks an identifier.
type Request = back_up([Entry; 3]) | join(u8, u8) | separate(u8) | withdraw(u8) | sweep

fn arguments(issue: Issue) -> Text { "{issue.id.name} {issue.date()}" }

fn remark(listed: World, kept: World) -> Text {
  match listed.volunteers.size - kept.volunteers.size {
    0 => ""
    1 => ", without 1 withdrawn volunteer"
    count => ", without {count} withdrawn volunteers"
  }
}

fn make_request(request: Request, edit expected: Census) {
  match request {
    :back_up(entries) => {
      world = census.world_of(entries)
      write_registry("live", world.files())
      if not expected.back_up(world) { return expect_answer("backup vault live", none) }
      number = expected.stored.size
      expect output_of("backup vault live")
        == "Saved generation {number}{remark(world, expected.restored(number))}.\n"
    }
    :join(first_pick, second_pick) => {
      (first, second) = (expected.any_issue(first_pick), expected.any_issue(second_pick))
      command = "join vault {arguments(first)} {arguments(second)}"
      expect_answer(command, expected.join(first, second))
    }
    :separate(pick) => {
      issue = expected.any_issue(pick)
      expect_answer("separate vault {arguments(issue)}", expected.separate(issue))
    }
    :withdraw(pick) => {
      issue = expected.any_issue(pick)
      output = expected.withdraw(issue)
        .map(number => "Withdrawal {number} is acknowledged, for {model.describe([issue])}.\n")
      expect_answer("withdraw --no-sweep vault {arguments(issue)}", output)
    }
    :sweep => {
      expected.sweep()
      _ = output_of("sweep vault")
    }
  }
}

fn expect_same_vault(expected: Census) {
  printed = run_command("receipt vault").stdout.lines().filter(line => not line.ends_with("Z"))
  expect printed.map(line => "{line}") == expected.receipts()

  for at, stored in expected.stored {
    kept = expected.restored(at + 1)
    expect output_of("restore vault {at + 1} out")
      == "Restored generation {at + 1}{remark(stored, kept)}.\n"
    expect read_registry("out") == kept.files()
    remove_tree("out")
  }
}

test "whatever the links said, corrections and withdrawals match the model's" (
  first: [Entry; 3],
  requests: [Request; 10],
) with scenarios {
  with_machine(() => {
    var expected = Census {}
    _ = output_of("init vault")
    make_request(:back_up(first), edit expected)
    for request in requests[..] + [Request.sweep] {
      make_request(request, edit expected)
      expect_same_vault(expected)
    }
  })
}

// The model is never told of the discard.
test "whatever happens while it's aside, a generation comes back as if it had never gone" (
  first: [Entry; 3],
  earlier: [Request; 3],
  pick: u8,
  meanwhile: [Request; 7],
) with scenarios {
  with_machine(() => {
    var expected = Census {}
    _ = output_of("init vault")
    for request in [Request.back_up(first)][..] + earlier { make_request(request, edit expected) }
    if expected.stored.is_empty() { return }

    number = Int(pick) % expected.stored.size + 1
    _ = output_of("discard vault {number}")
    for request in meanwhile { make_request(request, edit expected) }
    _ = output_of("undiscard vault {number}")
    expect_same_vault(expected)
  })
}
