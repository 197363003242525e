import ./buried
import ./command
import ./playing { play, unwrapped }
import ./questions { Question }

// For tests that want one line of each kind.
pub fn example_command(at: Size) -> Text { commands[at % commands.size].0 }

test "each example in the help is a command" {
  (example, purpose) = each(commands)
  expect unwrapped(play(each("help", "?"))).contains("{example} {purpose}")
  expect command.parse(example) succeeds
}

test "the welcome and the help tell of footnotes" {
  expect welcome(7).contains(
    "stopped to think what they say. When a line tells you more than it tells\nher, 'cite' it.\n"
  )
  expect unwrapped(play("help"))
    .contains(each("Half the gaps", "as many points again", "five footnotes"))
}

test "the help lists clue" {
  expect unwrapped(play("help")).contains(" clue 1a ask which line")
}

test "the line that's cited as an example is no gap's clue" {
  examples = unwrapped(play("help") + play("cite")).split_text("cite 1a ").list()[1..]
  expect examples.size == 2
  for clue in Question.all.filter_map(question => buried.clue_line(question)) {
    expect examples.all(rest => not rest.starts_with(clue.label()))
  }
}
