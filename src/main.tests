// These tests run the real main on a simulated machine. A command's output is read as text here, so
// test/run.sh checks the recordings that `send` writes.
import server/scenarios { CommandResult, run_command, start_command, write_file }
import ./whole { record }

const bedtime = "Good night, moon.\n"

// Every scene starts with these three files.
fn with_tool(scene: fn()) {
  scenarios.run(
    main,
    autostart: false,
    files: [("story", bedtime), ("fox", "Fox\n"), ("bear", "Bear 22\n")],
    scene,
  )
}

fn refusal(reason: Str) -> CommandResult {
  CommandResult { exit_code: 1, stderr: "nightlight: refused: {reason}\n" }
}

test "invent makes up one story, or as many as are asked for" with scenarios {
  with_tool(() => {
    one = run_command("invent")
    expect one.exit_code == 0 and one.stdout.count("Once upon a time") == 1
    expect run_command("invent --seed 2").stdout != one.stdout
    expect 3000 <= run_command("invent --bytes 3000").stdout.size < 4000
    expect run_command("invent --bytes 0") == CommandResult {}
  })
}

test "the bear tells a story from a file or from standard input" with scenarios {
  with_tool(() => {
    write_file("light", record(bedtime, 5))
    expect run_command("receive light") == CommandResult { stdout: bedtime }
    expect run_command("receive", input: record(bedtime, 60)) == CommandResult { stdout: bedtime }
    expect run_command("receive", input: record("", 32)) == CommandResult {}
  })
}

test "a refused story prints nothing but the reason" with scenarios {
  with_tool(() => {
    clean = record(bedtime, 1)
    expect run_command("receive") == refusal("there's no light")
    expect run_command("receive", input: clean[..clean.size - 1])
      == refusal("the light stops partway through a block")
    expect run_command("receive", input: clean[..clean.size - 8])
      == refusal("the light stops before the story ends")

    var brighter = copy clean
    brighter[3 * 8 + 7] = 1
    expect run_command("receive", input: brighter)
      == refusal("block 3 has 2 lit slots, but block 0 has 1")

    var moved = copy clean
    moved.store_le64(20 * 8, clean.load_le64(20 * 8).rotate_left(1))
    expect run_command("receive", input: moved) == refusal("the checksum doesn't match")
  })
}

fn light_with(blocks: [u64]) -> List<u8> {
  var light = List<u8>()
  light.put_le64s(blocks, block => block)
  light
}

// The recording of "Fox\n" at dimmer 2. It's written out so that it doesn't depend on the lamp.
const fox_blocks: List<u64> = [
  0xa, 0x3, 0x3, 0x3, 0x3, 0x3, 0x4020, 0x40000400, 0x1000000004, 0x100040000, 0x42000000, 0x11,
  0x1400000000, 0x200000002, 0x2000020000, 0x4400000000,
]

test "a known recording is told, unless a slot is added or a block is changed" with scenarios {
  with_tool(() => {
    write_file("light", light_with(fox_blocks))
    expect run_command("receive light") == CommandResult { stdout: "Fox\n" }

    var brighter = copy fox_blocks, changed = copy fox_blocks
    brighter[5] |= 1 << 40
    changed[7] = 0b101
    expect run_command("receive", input: light_with(brighter))
      == refusal("block 5 has 3 lit slots, but block 0 has 2")
    expect run_command("receive", input: light_with(changed))
      == refusal("the checksum doesn't match")
  })
}

// The bear comes in late, a slot is flipped, and the dial is turned partway through a telling.
fn broken_evening() -> List<u8> {
  (fox, bear) = ("Fox\n", "Bear 22\n")
  var damaged_fox = record(fox, 2)
  damaged_fox[0] ^= 0x40
  late = record(bear, 1)[160..] + damaged_fox
  concat([
    late,
    record(bear, 1),
    record(fox, 2),
    record(bear, 1)[..224],
    record(bear, 2),
    record("Cat!\n", 3),
  ])
}

test "listen tells each story once, and says how many slots were lost" with scenarios {
  with_tool(() => {
    write_file("evening", broken_evening())
    heard = CommandResult {
      stdout: "Bear 22\nFox\nCat!\n",
      stderr: "nightlight: 3584 slots lost\n",
    }

    expect run_command("listen evening") == heard
    expect run_command("listen", input: broken_evening()) == heard
    expect run_command("listen", input: record(bedtime, 5) + record(bedtime, 60))
      == CommandResult { stdout: bedtime }
    expect run_command("listen", input: record("", 32)) == CommandResult {}
  })
}

test "listen can tell one story, or print its log" with scenarios {
  with_tool(() => {
    write_file("evening", broken_evening())
    lost = "nightlight: 3584 slots lost\n"
    expect run_command("listen evening --story 2")
      == CommandResult { stdout: "Fox\n", stderr: lost }
    expect run_command("listen evening --story 3")
      == CommandResult { stdout: "Cat!\n", stderr: lost }
    refused = refusal("the light has no story 4")
    expect run_command("listen evening --story 4")
      == CommandResult { ..refused, stderr: lost + refused.stderr }

    log = """
      0-1791 lost
      1792-3839 story 1, 8 bytes, dimmer 1
      3840-4863 story 2, 4 bytes, dimmer 2
      4864-6655 lost
      6656-8191 story 1, 8 bytes, dimmer 2, again
      8192-9215 story 3, 5 bytes, dimmer 3
      3 stories, 4 tellings, 3584 slots lost

      """
    expect run_command("listen evening --log") == CommandResult { stdout: log, stderr: lost }
  })
}

test "the log is printed even if no story was found" with scenarios {
  with_tool(() => {
    refused = refusal("the light has no whole telling")
    expect run_command("listen --log", input: "abc") == CommandResult {
      exit_code: 1,
      stdout: "0-23 lost\n0 stories, 0 tellings, 24 slots lost\n",
      stderr: "nightlight: 24 slots lost\n{refused.stderr}",
    }
  })
}

test "there's no story 0, and no log of one story" with scenarios {
  with_tool(() => {
    for options in ["--story 0", "--story 1 --log"] {
      result = run_command("listen {options}", input: record(bedtime, 5))
      expect result.exit_code == 2 and result.stdout == "" and result.stderr.contains("--story")
    }

    write_file("light", light_with(fox_blocks))
    both = run_command("listen light --story 1 --log")
    expect both.exit_code == 2 and both.stdout == "" and both.stderr.contains("together")
  })
}

test "listen is refused if no telling is whole" with scenarios {
  with_tool(() => {
    refused = refusal("the light has no whole telling")
    expect run_command("listen") == refused

    var damaged = record("Fox\n", 2) + record("Fox\n", 2)
    damaged.store_le64(7 * 8, 0b101)
    damaged.store_le64(25 * 8, 0b101)
    expect run_command("listen", input: damaged)
      == CommandResult { ..refused, stderr: "nightlight: 2048 slots lost\n{refused.stderr}" }
  })
}

test "show draws the blocks that are asked for" with scenarios {
  with_tool(() => {
    write_file("light", record(bedtime, 1))
    expect run_command("show light").stdout.count("1 lit\n") == 16
    expect run_command("show light --from 1 -n 1")
      == CommandResult { stdout: " 1  ●{"·".repeat(63)}  1 lit\nThe recording has 48 blocks.\n" }
  })
}

test "a last group of four blocks keeps the setting before it" with scenarios {
  with_tool(() => {
    var blocks = fox_blocks[..8] + [0b10101, 0b111, 0b111, 0b111]
    blocks[0] = 0
    write_file("light", light_with(blocks))
    drawing = """
       0  ································································  0 lit  <- wrongly lit
       1  ●●······························································  2 lit
       2  ●●······························································  2 lit
       3  ●●······························································  2 lit
       4  ●●······························································  2 lit
       5  ●●······························································  2 lit
       6  ·····●········●·················································  2 lit
       7  ··········●···················●·································  2 lit
       8  ●·●·●···························································  3 lit  <- wrongly lit
       9  ●●●·····························································  3 lit  <- wrongly lit
      10  ●●●·····························································  3 lit  <- wrongly lit
      11  ●●●·····························································  3 lit  <- wrongly lit
      The recording has 12 blocks.

      """
    expect run_command("show light") == CommandResult { stdout: drawing }
  })
}

test "show refuses light that stops partway through a block" with scenarios {
  with_tool(() => {
    expect run_command("show", input: light_with(fox_blocks)[..125])
      == refusal("the light stops partway through a block")
  })
}

// The numbers of the blocks that `show` marks.
fn marked(light: [u8], options: Str) -> List<Int> {
  result = run_command("show {options}", input: light)
  expect result.exit_code == 0 and result.stderr == ""
  result.stdout.lines()
    .filter(line => line.ends_with(" lit  <- wrongly lit"))
    .map(line => line.trim().cut(' ').0.to_int() else panic("a line starts with its number"))
}

test "show marks a damaged first block, and not the good ones" with scenarios {
  with_tool(() => {
    var light = record("Fox\n", 2)
    light[2] ^= 1
    expect marked(light, "-n 3") == [0] and marked(light, "") == [0]
  })
}

test "show follows a turn of the dial, wherever it starts to draw" with scenarios {
  with_tool(() => {
    expect marked(record("Fox\n", 2) + record("Bear\n", 32), "-n 99") == []

    var light = record("Fox\n", 2) + record("Cat!\n", 3)
    expect marked(light, "--from 14 -n 4") == []
    for block in 24..=28 { light.store_le64(block * 8, 0) }
    light.store_le64(29 * 8, 0b11)
    expect marked(light, "--from 27 -n 5") == [27, 28, 29]
  })
}

test "report has a line for every setting" with scenarios {
  with_tool(() => {
    result = run_command("report story")
    expect result.exit_code == 0 and result.stderr == ""
    expect result.stdout.starts_with("A story of 18 bytes")
    expect result.stdout.count("  arrived  ") == 63
    expect result.stdout.ends_with("It arrived whole at 63 of 63 settings.\n")
  })
}

test "the whole report on a story of four bytes" with scenarios {
  with_tool(() => {
    printed = """
      A story of 4 bytes, in blocks of 64 slots, at 1,000,000 slots a second.

      dimmer   glow  bits/block  blocks  seconds  story
           1   1.6%           6      32    0.002  arrived  ███
           2   3.1%          10      16    0.001  arrived  █████
           3   4.7%          15      16    0.001  arrived  ███████▌
           4   6.3%          19      16    0.001  arrived  █████████▌
           5   7.8%          22       8    0.001  arrived  ███████████
           6   9.4%          26       8    0.001  arrived  █████████████
           7  10.9%          29       8    0.001  arrived  ██████████████▌
           8  12.5%          32       8    0.001  arrived  ████████████████
           9  14.1%          34       8    0.001  arrived  █████████████████
          10  15.6%          37       8    0.001  arrived  ██████████████████▌
          11  17.2%          39       8    0.001  arrived  ███████████████████▌
          12  18.8%          41       8    0.001  arrived  ████████████████████▌
          13  20.3%          43       8    0.001  arrived  █████████████████████▌
          14  21.9%          45       8    0.001  arrived  ██████████████████████▌
          15  23.4%          47       8    0.001  arrived  ███████████████████████▌
          16  25.0%          48       8    0.001  arrived  ████████████████████████
          17  26.6%          50       8    0.001  arrived  █████████████████████████
          18  28.1%          51       8    0.001  arrived  █████████████████████████▌
          19  29.7%          52       8    0.001  arrived  ██████████████████████████
          20  31.3%          54       8    0.001  arrived  ███████████████████████████
          21  32.8%          55       8    0.001  arrived  ███████████████████████████▌
          22  34.4%          56       8    0.001  arrived  ████████████████████████████
          23  35.9%          57       8    0.001  arrived  ████████████████████████████▌
          24  37.5%          57       8    0.001  arrived  ████████████████████████████▌
          25  39.1%          58       8    0.001  arrived  █████████████████████████████
          26  40.6%          59       8    0.001  arrived  █████████████████████████████▌
          27  42.2%          59       8    0.001  arrived  █████████████████████████████▌
          28  43.8%          59       8    0.001  arrived  █████████████████████████████▌
          29  45.3%          60       8    0.001  arrived  ██████████████████████████████
          30  46.9%          60       8    0.001  arrived  ██████████████████████████████
          31  48.4%          60       8    0.001  arrived  ██████████████████████████████
          32  50.0%          60       8    0.001  arrived  ██████████████████████████████
          33  51.6%          60       8    0.001  arrived  ██████████████████████████████
          34  53.1%          60       8    0.001  arrived  ██████████████████████████████
          35  54.7%          60       8    0.001  arrived  ██████████████████████████████
          36  56.3%          59       8    0.001  arrived  █████████████████████████████▌
          37  57.8%          59       8    0.001  arrived  █████████████████████████████▌
          38  59.4%          59       8    0.001  arrived  █████████████████████████████▌
          39  60.9%          58       8    0.001  arrived  █████████████████████████████
          40  62.5%          57       8    0.001  arrived  ████████████████████████████▌
          41  64.1%          57       8    0.001  arrived  ████████████████████████████▌
          42  65.6%          56       8    0.001  arrived  ████████████████████████████
          43  67.2%          55       8    0.001  arrived  ███████████████████████████▌
          44  68.8%          54       8    0.001  arrived  ███████████████████████████
          45  70.3%          52       8    0.001  arrived  ██████████████████████████
          46  71.9%          51       8    0.001  arrived  █████████████████████████▌
          47  73.4%          50       8    0.001  arrived  █████████████████████████
          48  75.0%          48       8    0.001  arrived  ████████████████████████
          49  76.6%          47       8    0.001  arrived  ███████████████████████▌
          50  78.1%          45       8    0.001  arrived  ██████████████████████▌
          51  79.7%          43       8    0.001  arrived  █████████████████████▌
          52  81.3%          41       8    0.001  arrived  ████████████████████▌
          53  82.8%          39       8    0.001  arrived  ███████████████████▌
          54  84.4%          37       8    0.001  arrived  ██████████████████▌
          55  85.9%          34       8    0.001  arrived  █████████████████
          56  87.5%          32       8    0.001  arrived  ████████████████
          57  89.1%          29       8    0.001  arrived  ██████████████▌
          58  90.6%          26       8    0.001  arrived  █████████████
          59  92.2%          22       8    0.001  arrived  ███████████
          60  93.8%          19      16    0.001  arrived  █████████▌
          61  95.3%          15      16    0.001  arrived  ███████▌
          62  96.9%          10      16    0.001  arrived  █████
          63  98.4%           6      32    0.002  arrived  ███

      It arrived whole at 63 of 63 settings.

      """
    expect run_command("report", input: "Fox\n") == CommandResult { stdout: printed }
  })
}

test "the dimmer can't be set fully off or fully on" with scenarios {
  with_tool(() => {
    for setting in ["0", "64", "-1", "half"] {
      result = run_command("send story --dimmer {setting}")
      expect result.exit_code == 2 and result.stdout == "" and result.stderr.contains("--dimmer")
    }
  })
}

test "an evening has at least one round" with scenarios {
  with_tool(() => {
    for times in ["0", "-1", "often"] {
      result = run_command("send story --times {times}")
      expect result.exit_code == 2 and result.stdout == "" and result.stderr.contains("--times")
    }
  })
}

// With two lit slots, these two stories' light happens to be ASCII.
test "send blinks the stories in order, round after round" with scenarios {
  with_tool(() => {
    (fox, bear) = (record("Fox\n", 2), record("Bear 22\n", 2))
    evening = run_command("send fox bear --times 2 -d 2")
    expect evening.exit_code == 0 and evening.stdout.bytes == concat([fox, bear, fox, bear])
    expect run_command("send --times 3 -d 2", input: "Fox\n").stdout.bytes
      == concat([fox, fox, fox])
    expect run_command("send fox bear ./fox fox bear -d 2").stdout.bytes
      == concat([fox, bear, fox, fox, bear])
  })
}

// The light has to be ASCII, as it is for these stories at the dimmest settings.
fn expect_light(command: Str, light: [u8], input: Str = "") {
  result = run_command(command, input: input)
  expect result.exit_code == 0 and result.stderr == ""
  expect result.stdout.bytes == light
}

test "with a timer, the lamp goes round until the time is up" with scenarios {
  with_tool(() => {
    (fox, bear) = (record("Fox\n", 2), record("Bear 22\n", 2))
    expect_light("send fox -d 2", fox)
    expect_light("send fox -d 2 --timer 3072", concat([fox, fox, fox]))
    expect_light("send fox bear -d 2 --timer 3584", concat([fox, bear, fox]))
    expect_light("send bear -d 1 --timer 2048", record("Bear 22\n", 1))
  })
}

test "the lamp stops when the rounds or the time run out, whichever is first" with scenarios {
  with_tool(() => {
    (fox, bear, cat) = (record("Fox\n", 2), record("Bear 22\n", 2), record("Cat!\n", 3))
    expect_light("send fox bear -d 2 --times 1 --timer 60000000", fox + bear)
    expect_light("send fox -d 2 --times 2 --timer {"9".repeat(40)}", fox + fox)
    expect_light("send -d 3 --times 1000000000000 --timer 2048", cat + cat, input: "Cat!\n")
  })
}

test "the timer lets through just the tellings that end in time" with scenarios {
  with_tool(() => {
    round = record("Fox\n", 2) + record("Bear 22\n", 2)
    for slots in [1, 8, 63, 64, 65, 1023] {
      expect run_command("send fox story -d 2 --timer {slots}") == too_short(1024)
    }

    for slots in [1024, 1025, 1088, 2559, 2560, 2623, 2624, 5119] {
      end = [1024, 2560, 3584].last_where(end => end <= slots) else panic("the first one fits")
      expect_light("send fox bear -d 2 --timer {slots}", (round + round)[..end / 8])
    }
  })
}

test "the lamp starts no telling that can't end in time, even if a later one would" with scenarios {
  with_tool(() => {
    fox = record("Fox\n", 2)
    expect_light("send fox -d 2 --timer 3000", fox + fox)
    expect_light("send fox bear -d 2 --timer 2559", fox)
    expect_light("send -d 3 --times 5 --timer 2047", record("Cat!\n", 3), input: "Cat!\n")
  })
}

fn too_short(slots: Int) -> CommandResult {
  CommandResult {
    exit_code: 2,
    stderr: "nightlight: --timer is too short: the first telling needs {slots} slots\n",
  }
}

test "there's no light if the first telling can't end in time" with scenarios {
  with_tool(() => {
    expect run_command("send bear fox -d 2 --timer 1500") == too_short(1536)
    expect run_command("send fox --timer 1") == too_short(512)
  })
}

test "the timer is a whole number from 1 up" with scenarios {
  with_tool(() => {
    for timer in ["0", "-1", "1.5", "1m", "soon", ""] {
      result = run_command("send story --timer={timer}")
      expect result.exit_code == 2 and result.stdout == "" and result.stderr.contains("--timer")
    }

    expect run_command("send --help").stdout.contains("--timer N")
  })
}

test "send doesn't garble a terminal" with scenarios {
  with_tool(() => {
    expect run_command("send story", has_terminal: true) == CommandResult {
      exit_code: 2,
      stderr: "nightlight: a recording isn't text: save it, or pipe it to show\n",
    }
  })
}

test "a missing file, and help" with scenarios {
  with_tool(() => {
    missing = CommandResult { exit_code: 2, stderr: "nightlight: \"x\": no such file or folder\n" }
    expect run_command("send x") == missing
    expect run_command("send story x -d 2") == missing
    expect run_command("send story x -d 2 --timer 1") == missing
    expect run_command("send story x -d 2 --timer 1024") == missing
    expect run_command("receive x") == missing
    expect run_command("listen x") == missing
    expect run_command("show x") == missing
    expect run_command("report x") == missing
    expect run_command("--help").stdout.contains("usage")
  })
}

test "a reader that goes away ends the tool with 141" with scenarios {
  with_tool(() => {
    write_file("light", record(bedtime, 5))
    for command in ["send story", "receive light", "listen light", "listen light --log"] {
      process = start_command(command)
      process.close_output()
      expect process.wait_for_exit(1m) == 141
    }
  })
}
