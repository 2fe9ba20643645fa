// These tests run the real main on a fake terminal. Time is simulated, so waiting takes no time.
import file_details
import sockets { FakeSignals }
import system { FakeDisk, FakeEnv, FakeLog, FakeStdin, FakeStdout }
import unix { FakeTerminal }
import ./fixtures { is_same_ring, last_drawn, read_from_top, ring_on, some_journey }
import ./keyboard { escape, interrupt, new_ring, open_list, paste, quit, restart }

const home_journey = "/tmp/.ants-journey"

with Env = FakeEnv { vars: Map.of_pairs([("HOME", "/tmp")]) },
  Fs, Disk, FileInfo, FileControl = FakeDisk.new(),
  Log = FakeLog.new(),
  Signals = FakeSignals.new(),
  Stdin = FakeStdin { input: [], stays_open: true },
  Stdout, Console = FakeStdout.new(),
  Terminal = FakeTerminal.new()

test "Ctrl-Q quits, and the terminal is put back" {
  // If the key were lost, the program would rightly keep running.
  run_as_written()
  Stdin.after(1s, quit)
  expect main() == 0 and Terminal.mode is :normal
  expect Stdout.out.contains("Syrup")
}

test "Ctrl-C isn't a success" {
  run_as_written()
  Stdin.after(1s, interrupt)
  expect main() == 130
}

test "the terminal is put back after SIGTERM" {
  run_as_written()  // If the signal were lost, the program would rightly keep running.
  Signals.after(1s, :term)
  _ = main()
  expect Terminal.mode is :normal and Signals.exit_signal == :term
}

test "it says so if there's no terminal" {
  Terminal.attached = false
  expect main() == 1 and Log.lines.any(line => line.contains("can't use the terminal"))
}

// Runs the game, types the keys, and returns what's on the screen when it's quit.
fn last_screen(keys: Str) -> Text {
  Stdout.out = []
  Stdin.after(1s, keys)
  Stdin.after(2s, quit)
  expect main() == 0
  last_drawn(Stdout.out)
}

fn screen_with(options: Str, keys: Str) -> Text {
  Env.arguments = options.words().map(word => "{word}")
  last_screen(keys)
}

test "--level and --seed choose the ring" {
  run_as_written()
  Env.arguments = ["--level", "9", "--seed", "5"]
  screen = last_screen("x")
  expect screen.contains("Level 9") and screen.contains("0 of 25 fed")
}

test "--seed may be negative, or the largest Int" {
  run_as_written()
  (seed, letters) = each(("-1", "hbeeiptbees"), ("9223372036854775807", "pinlkpinbel"))
  expect read_from_top(screen_with("--level 3 --seed {seed}", "")) == letters
}

test "a seed that's out of range is refused" {
  Env.arguments = ["--seed", "9223372036854775808"]
  expect main() == 2 and Log.lines is [line] and line.contains("--seed is out of range")
}

test "--seed also chooses the ring that Ctrl-N deals" {
  run_as_written()
  seed = each(5, 6)
  Env.arguments = ["--seed", "{seed}"]
  var app = App.new(Frozen.of(words.built_in()), 1, seed)
  app.deal()
  expect is_same_ring(ring_on(last_screen(new_ring)), app.game.dealt)
}

test "friends with one seed get the same next level, though one gave up on a ring" {
  run_as_written()
  Env.arguments = ["--seed", "42"]
  win = "??\r??\r\r"
  mine = last_screen(win)
  theirs = last_screen("{new_ring}{win}")
  expect mine.contains("Level 2") and theirs.contains("Level 2")
  expect is_same_ring(ring_on(mine), ring_on(theirs))
}

test "without --seed, each practice and each new journey has other rings" {
  run_as_written()
  if each(true, false) { Env.arguments = ["--level", "1"] }
  first = ring_on(last_screen("x"))
  io.remove(home_journey)
  second = ring_on(last_screen("x"))
  expect first.size >= 6 and second.size >= 6 and not is_same_ring(first, second)
}

test "Esc erases the word even if the next one is typed at once" {
  run_as_written()
  expect last_screen("xyz{escape}cat").contains("> CAT_")
}

test "a level that's out of range is refused" {
  Env.arguments = ["--level", each("0", "10")]
  expect main() == 2
}

test "a new journey starts at level 1, in the home folder, and goes on with the same ring" {
  run_as_written()
  first = last_screen("")
  expect first.contains("Level 1") and Fs.files.has(home_journey)
  expect last_screen("") == first
}

test "a new journey has the permissions of any new file" {
  run_as_written()
  _ = last_screen("")
  io.save("other", "hello")
  mode = file_details.metadata(home_journey, follow: false)?.mode
  expect mode is not none and mode == file_details.metadata("other", follow: false)?.mode
}

test "--save keeps a journey of its own" {
  run_as_written()
  Env.arguments = ["--save", "ann"]
  expect last_screen("?").contains("2 stars") and not Fs.files.has(home_journey)
  Env.arguments = ["--save", "bob"]
  expect last_screen("").contains("3 stars")
  Env.arguments = ["--save", "ann"]
  expect last_screen("").contains("2 stars")
}

test "practice reads and writes no journey" {
  run_as_written()
  Fs.files[home_journey] = copy "hello".bytes
  Env.arguments = each("--level 1", "--seed 42", "--level 6 --seed 42", "--ring docatg")
    .words()
    .map(word => "{word}")
  expect last_screen("??\r").contains("1 star")
  expect Fs.files.keys() == [home_journey] and Fs.files[home_journey] == "hello".bytes
}

test "--save can't go with practice" {
  Env.arguments = [each("--seed", "--level"), "1", "--save", "ann"]
  expect main() == 2 and Fs.files.is_empty()
}

fn expect_refusal(file: Str, reason: Str) {
  Env.arguments = ["--save", file]
  expect main() == 1 and Stdout.out.is_empty()
  expect Log.lines is [line] and line.contains(file) and line.contains(reason)
}

test "a damaged journey is refused, and left as it was" {
  run_as_written()
  whole = some_journey()
  contents = each(copy "hello".bytes, [], copy whole[..whole.size / 2])
  Fs.files["ann"] = contents
  expect_refusal("ann", "damaged")
  expect Fs.files["ann"] == contents
}

test "a journey that can't be read or created is refused" {
  run_as_written()
  Fs.files["ann"] = some_journey()
  io.make_folders("folder")
  (Fs.denied, Fs.free_bytes) = (["ann"], 0)
  (file, reason) =
    each(("ann", "denied"), ("bob", "full"), ("nowhere/bob", "no such"), ("folder", "a folder"))
  expect_refusal(file, reason)
  expect Fs.files["ann"] == some_journey() and not Fs.files.has("bob")
}

test "a pipe or a folder is refused, and gets no lock file" {
  run_as_written()
  file_details.make_pipe("pipe", 0o600)
  io.make_folders("d")
  (file, reason) = each(
    ("pipe", "it's a pipe, a socket or a device that can't be used here"),
    ("d", "it's a folder"),
  )
  expect_refusal(file, reason)
  expect io.list_names(".") == ["d", "pipe"]
}

test "a path that names a missing folder isn't taken for a file" {
  run_as_written()
  io.make_folders("d")
  expect_refusal(each("ann/", "d/ann/", "d/ann/.", "d/ann/.."), "no such")
  expect Fs.files.is_empty()
}

test "a journey that's in use is refused, by whatever name" {
  run_as_written()
  Fs.files["ann"] = some_journey()
  file_details.make_symlink("ann", "link")
  save_file.with_journey(
    "ann",
    () => panic("it's missing"),
    (_, _) => { expect_refusal(each("ann", "./ann", "link"), "another game") },
  )

  expect Fs.files["ann"] == some_journey()
}

test "it says so if there's no home folder" {
  Env.vars.clear()
  expect main() == 1 and Log.lines is [line] and line.contains("HOME")
}

test "--ring starts on those letters, and winning them opens level 2" {
  run_as_written()
  screen = screen_with("--ring docatg", "")
  expect read_from_top(screen) == "docatg"
  for part in ["Level 1", "0 of 6 fed", "★★★ 3 stars"] { expect screen.contains(part) }
  expect screen_with("--ring docatg", "cat\rdog\r").contains("Every ant is fed!")

  list = screen_with("--ring docatg", "cat\rdog\r{open_list}")
  expect list.contains("Level 1  ★★★") and list.contains("Level 2  ☆☆☆")
}

test "--ring takes either case, a word reads across its top, and Ctrl-R gives it back" {
  run_as_written()
  expect read_from_top(screen_with("--ring ATGdoC", "")) == "atgdoc"
  expect screen_with("--ring ATGdoC", "cat\rdog\r").contains("Every ant is fed!")

  restarted = screen_with("--ring ATGdoC", "cat\rdog\r{restart}")
  expect read_from_top(restarted) == "atgdoc" and restarted.contains("★★☆ 2 stars")
}

test "a word that --ring has twice asks which one leaves" {
  run_as_written()
  screen = screen_with("--ring catcat", "cat\r")
  expect screen.contains("Which one leaves?") and screen.contains("0 of 6 fed")
}

test "a word that's marked as pasted is ignored" {
  run_as_written()
  pasted = screen_with("--ring docatg", paste("cat\r"))
  expect pasted.contains("> _") and pasted.contains("0 of 6 fed")
  expect screen_with("--ring docatg", "cat\r").contains("3 of 6 fed")
}

test "CR and then LF count as two presses of Enter" {
  run_as_written()
  expect screen_with("--ring catcat", "cat\r\n").contains("3 of 6 fed")
}

test "Tab chooses between the copies of one letter, which is still too short to feed" {
  run_as_written()
  expect screen_with("--ring bobcat", "b\t").contains("Which one leaves? This is 1 of 2.")
  refused = screen_with("--ring bobcat", "b\t\r")
  expect refused.contains("A word needs at least 3 letters.") and refused.contains("> _")
}

test "the last --ring counts" {
  run_as_written()
  expect read_from_top(screen_with("--ring cat --ring dog", "")) == "dog"
}

test "--ring may spell a word that isn't listed, if shorter ones empty it" {
  run_as_written()
  expect screen_with("--ring sunday", "sunday\r").contains("The ants don't know SUNDAY.")
  won = screen_with("--ring sunday", "sunday\rsun\rday\r")
  expect won.contains("Every ant is fed!") and won.contains("★★★ 3 stars")
}

test "--ring takes the place of the first ring of its level and seed" {
  run_as_written()
  (keys, level, letters) = each(
    ("", "Level 6", "docatg"),
    (new_ring, "Level 6", "nphogituhogbftuseeca"),
    ("cat\rdog\r\r", "Level 7", "tmumplbroochirrestones"),
  )
  screen = screen_with("--ring docatg --level 6 --seed 42", keys)
  expect screen.contains(level) and read_from_top(screen) == letters
}

test "--ring may have a rude word inside a harmless one" {
  run_as_written()
  expect screen_with("--ring grass", "grass\r").contains("Every ant is fed!")
}

test "the smallest and the largest --ring can be won" {
  run_as_written()
  animals = each("cat ", "cat dog hen pig cow fox owl bee ant elk ")
  screen = screen_with("--ring {animals.replace(" ", "")}", animals.replace(" ", "\r"))
  expect screen.contains("Every ant is fed!")
}

fn expect_usage_error(message: Str) {
  expect main() == 2 and Stdout.out.is_empty() and Fs.files.is_empty()
  expect Log.lines == [message]
}

test "--ring is refused unless it's 3 to 30 of the letters A to Z" {
  (size, alphabet) = ("needs 3 to 30 letters", "takes only the letters A to Z")
  (given, reason) = each(
    ("", size),
    ("at", size),
    ("catdoghenpigcowfoxowlbeeantfrog", size),
    ("do cat g", alphabet),
    ("café", alphabet),
    ("cat\ndog", alphabet),
    ("cat5", alphabet),
  )
  Env.arguments = ["--ring", given]
  expect_usage_error("ants: --ring: {reason} (see --help)")
}

test "a ring that can't be emptied is refused" {
  // These have no word, an ant left over, a word that's too long and only a rude way out.
  Env.arguments = ["--ring", each("xyz", "docatgq", "beautiful", "crap")]
  expect_usage_error("ants: that ring can't be emptied with the words that the ants know")
}

test "--save can't go with --ring" {
  Env.arguments = ["--ring", "docatg", "--save", "ann"]
  expect_usage_error("ants: --save can't go with --ring (see --help)")
}
