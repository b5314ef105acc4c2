import file_details
import system { FakeDisk }
import ./duel { Setup, TakeBacks }
import ./game { Move }
import ./rival { Skill }
import ./samples { save_text }

with Fs, Disk, FileInfo, FileControl = FakeDisk.new()

const fresh = Duel.new(Setup { seed: 1, rival: :easy, seat: :first })
const new_text = save_text(1, "easy")
const old_text = save_text(2, "hard", moves: "B 6\n")

test "a good save of a different game is replaced" {
  io.save("duel", old_text.replace("\n", each("\n", "\r\n")))
  save("duel", fresh)
  expect io.read_text("duel") == new_text
}

fn expect_round_trip(duel: Duel) {
  save("duel", duel)
  expect load("duel") == duel
}

// Each save goes over the one before. A person may end the game at any turn by toppling the pile.
test "every save resumes as it was, and can be saved over" (
  setup: Setup,
  take_backs: TakeBacks,
  slips_more: Bool,
  toppling_turn: u8,
) {
  var duel = Duel.new(setup, take_backs)
  expect_round_trip(duel)
  while duel.game.ending is none {
    var move = rival.choose(duel.game, if slips_more { Skill.normal } else { Skill.easy })
    if duel.turns.size == toppling_turn and duel.computer_to_move() is none {
      level = duel.game.pile.size
      move = Move { slot: :a, level, offset: duel.game.pile[level - 1].offset + 5 }
    }

    duel.play(move)
    expect_round_trip(duel)
  }

  expect_round_trip(fresh)
}

test "a save with the largest numbers resumes, and can be saved over" {
  seed = each(Int.min_value(), Int.max_value())
  expect_round_trip(Duel.new(Setup { ..fresh.setup, seed }, take_backs: Int.max_value()))
  expect_round_trip(fresh)
}

test "the heading doesn't make a file a saved game" {
  rest = each("", "\n", "\r\n", "\nnonsense", "\r\n".pad_end(4077))
  contents = "Books Over the Edge{rest}"
  io.save("notes", contents)
  expect save("notes", fresh) fails :other_file
  expect io.read_text("notes") == contents
}

fn would_resume(path: Path) -> Bool {
  _ = load(path) catch _ { return false }
  true
}

test "however a save is edited or cut, it's replaced just when it would resume" {
  text = each(old_text, old_text.replace("\n", "\r\n"))
  added = each("", "1", " ", "\n", "\r", "B 7\n", "A 99\n", "My remark\n")
  for at in 0..=text.size {
    for rest in [text[at..], text[min(at + 1, text.size)..], ""] {
      edited = text[..at] + added + rest
      io.save("duel", edited)
      if would_resume("duel") {
        save("duel", fresh)
        expect io.read_text("duel") == new_text
      } else {
        expect save("duel", fresh) fails :other_file
        expect io.read_text("duel") == edited
      }
    }
  }
}

test "any other file is left alone, whatever its size" {
  start = each(
    "",
    "Books Over the Edg",
    "Books Over the Edge\r",
    "Books Over the Edge\rx",
    "Books Over the Edge \n",
    "Books Over the Edges\n",
    "books over the edge\n",
    "\nBooks Over the Edge\n",
    "\u{feff}Books Over the Edge\n",
  )
  contents = concat([start, List.filled(each(0, 5000), u8(0xff))])
  Fs.files["notes"] = contents
  expect save("notes", fresh) fails :other_file
  expect io.read("notes") == contents
}

test "a file of over 4,096 bytes is left alone, however it begins" {
  contents = old_text.pad_end(each(4097, 5000))
  io.save("large", contents)
  expect save("large", fresh) fails :other_file
  expect io.read_text("large") == contents
}

test "a link is judged by the file that it leads to" {
  (contents, is_game) = each((old_text, true), ("Overdue\n", false))
  io.save("target", contents)
  file_details.make_symlink("target", "link")
  if is_game { save("link", fresh) } else { expect save("link", fresh) fails :other_file }
  expect io.read_text("target") == if is_game { new_text } else { contents }
}

test "a device isn't a saved game" { expect save("/dev/null", fresh) fails :other_file }

test "a name that can't be saved to changes nothing" {
  secret = old_text.pad_end(each(0, 5000))
  Fs.files["folder/secret"] = copy secret.bytes
  Fs.denied = ["folder/secret"]
  expect save(
    each("folder", "folder/secret", "missing/duel", "a\u{0}b", "caf\u{fffd}"),
    fresh,
  ) fails :failed
  expect Fs.files.keys() == ["folder/secret"] and Fs.files["folder/secret"] == secret.bytes
}

// Returns what the file holds, or none if this is the first save under its name.
fn earlier_save() -> Text? {
  if each(false, true) { return none }
  io.save("duel", old_text)
  old_text
}

fn saved_text() -> Text? {
  io.read_text("duel") catch io.Error { reason: :missing, .. } { return none }
}

fn tries_to_save() -> Bool {
  save("duel", fresh) catch _ { return false }
  true
}

test "a full disk leaves the earlier save whole" {
  earlier = earlier_save()
  Fs.free_bytes = each(0, 10)
  expect save("duel", fresh) fails :failed
  expect saved_text() == earlier
}

test "whichever step of a save fails, the file holds one whole game" {
  earlier = earlier_save()
  step = each(0..=60)
  Fs.failing_calls = [step]
  is_saved = tries_to_save()
  Fs.failing_calls = []
  expect saved_text() == new_text or (not is_saved and saved_text() == earlier)

  if step == 0 { expect saved_text() == earlier }
  if step == 60 { expect is_saved }  // So no step was left out.
}

test "a file that couldn't be looked at isn't taken for a missing one" {
  notes = each("Overdue", "Overdue".pad_end(5000), old_text.pad_end(5000))
  io.save("duel", notes)
  Fs.failing_calls = [each(0..20)]
  expect not tries_to_save()
  expect Fs.files["duel"] == notes.bytes
}

test "whenever the power fails, the file holds one whole game, and it can be saved again" {
  earlier = earlier_save()
  step = each(0..=20)
  Disk.power_loss_after = step
  is_saved = tries_to_save()
  Disk.restart(each(0..10))
  expect saved_text() == new_text or (not is_saved and saved_text() == earlier)

  if step == 0 { expect saved_text() == earlier }
  if step == 20 { expect is_saved }
  expect tries_to_save() and saved_text() == new_text
}
