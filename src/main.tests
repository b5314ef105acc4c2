// Runs the real main on a simulated machine. The files in src/sessions share these helpers, and
// each tests one subject. Only the tests of the options and of README.md's example are here.
import server/scenarios { run_command }

// Seed 1 deals A: 8 cm, 700 g; B: 12 cm, 500 g; and C: 10 cm, 600 g.
pub const two_players = "--seed 1 --rival human"

pub const game_over = "Game over. Type undo, moves, save FILE or quit:"

pub fn with_tool(scene: fn()) { scenarios.run(main, autostart: false, scene) }

// Every line of every game that these tests play has to fit in 80 columns.
pub fn output_of(arguments: Str, input: Str) -> Text {
  result = run_command(arguments, input: input)
  expect result.exit_code == 0 and result.stderr == ""
  for line in result.stdout.lines() { expect line.size <= 80 }

  result.stdout
}

pub fn error_of(arguments: Str) -> Text {
  result = run_command(arguments)
  expect result.exit_code == 2 and result.stdout == ""
  result.stderr
}

// All that's printed for these lines, if they're typed after the earlier ones.
pub fn reply_to(arguments: Str, lines: Str, earlier: Str = "") -> Text {
  (before, _) = output_of(arguments, earlier).cut_text("The books go back on their shelves")
  output_of(arguments, earlier + lines).strip_prefix(before) else panic("the games differ")
}

// All that's printed after the title and the help.
pub fn after_help(output: Str) -> Text {
  (_, some(rest)) = output.cut_text("{screen.help}\n") else panic("there's no help")
  rest
}

// What's said in reply to these lines, which have "; " between them. It leaves out the prompts, the
// pile and the cart, which other tests compare in full.
pub fn dialogue(arguments: Str, lines: Str) -> Text {
  output = after_help(output_of(arguments, lines.replace("; ", "\n")))
  said = output.lines().filter(line => {
    is_picture = line.is_empty() or line.starts_with(" ") or line.starts_with("level weight")
    not is_picture and not line.ends_with(" to move:") and line != game_over
  })

  said.join("\n")
}

test "with no seed, deals differ, and the seed that's printed repeats the game" with scenarios {
  with_tool(() => {
    output = output_of("--second", "")
    seed = output.lines()[0].trim_prefix("BOOKS OVER THE EDGE (seed ").trim_suffix(")")
    expect output_of("--second --seed {seed}", "") == output
    expect output_of("--second", "") != output
  })
}

test "a bad option is refused" with scenarios {
  with_tool(() => {
    expect run_command(each("--seed x", "--rival cat")).exit_code == 2
  })
}

const readme: [u8] = embed "../README.md"

test "the example in README.md runs as shown" with scenarios {
  with_tool(() => {
    printed = output_of("--seed 1 --rival easy", "B 5\nquit\n").lines().last_items(19).join("\n")
    command_line = `printf 'B 5\nquit\n' | tmp/main --seed 1 --rival easy | tail -n 19`
    expect readme.contains("{command_line}\n```\n\n```\n{printed}\n```\n")
  })
}
