// These tests run the real main on a simulated machine.
import server/scenarios { CommandResult, read_file, run_command }
import ./player { attribute, of_class, unprefixed }

fn with_tool(scene: fn()) {
  scenarios.run(main, autostart: false, files: [("old.svg", "an earlier window")], scene)
}

// Choosing the spores and the glass.

test "a seed always gives the same game, and another seed gives another" with scenarios {
  with_tool(() => {
    expect run_command("--seed 7") == run_command("--seed 7")
    expect unprefixed(run_command("--seed 7").stdout) != unprefixed(run_command("--seed 8").stdout)
    expect run_command("") == run_command("--seed 1")
  })
}

test "--spore places the spore, whatever the seed" with scenarios {
  with_tool(() => {
    expect run_command("--seed 7 --spore 30,20.5").stdout.contains("cx=\"30000\" cy=\"20500\"")
  })
}

test "the seed drops the spore, and with --spore it changes only the glass" with scenarios {
  with_tool(() => {
    spore = Spore.from_seed(7)
    seeded = run_command("--seed 7").stdout
    expect run_command("--seed 7 --spore {spore}").stdout == seeded

    reglazed = run_command("--seed 8 --spore {spore}").stdout
    expect of_class(unprefixed(reglazed), "pane") != of_class(unprefixed(seeded), "pane")
    expect without_glass(unprefixed(reglazed)) == without_glass(unprefixed(seeded))
  })
}

fn without_glass(picture: Str) -> List<Str> {
  picture.lines().filter(line => not line.contains("class=\"pane\""))
}

// Returns the centers of a window's rings, in the order that they're played.
fn spores_of(arguments: Str) -> List<Text> {
  of_class(run_command(arguments).stdout, "ring")
    .map(ring => "{attribute(ring, "cx")},{attribute(ring, "cy")}")
}

test "a seed's spores don't depend on how many are played or placed" with scenarios {
  with_tool(() => {
    nine = spores_of("--seed 12 --match 9")
    expect nine.size == 9 and nine[0] == "32384,55146"
    expect spores_of("--seed 12 --match 2") == nine[..2]
    expect spores_of("--seed 12 --match 4 --spore 1,2 --spore 3,4")
      == ["1000,2000", "3000,4000", nine[2], nine[3]]
  })
}

test "without --match, it plays the spores that are placed, or one" with scenarios {
  with_tool(() => {
    expect run_command("") == run_command("--match 1")
    expect spores_of("--spore 3,4 --spore 1,2") == ["3000,4000", "1000,2000"]
    expect spores_of("--spore 3,4 ".repeat(9).trim()).size == 9
  })
}

// Saving.

test "--out saves what would have been printed" with scenarios {
  with_tool(() => {
    printed = run_command("")
    expect printed.exit_code == 0 and printed.stdout.starts_with("<svg ")
    expect run_command("--out old.svg") == CommandResult {}
    expect read_file("old.svg") == printed.stdout
  })
}

test "-s and -o are short for --seed and --out" with scenarios {
  with_tool(() => {
    expect run_command("-s 12 -o window.svg") == CommandResult {}
    expect read_file("window.svg") == run_command("--seed 12").stdout
  })
}

test "a window that can't be saved is reported" with scenarios {
  with_tool(() => {
    expect run_command("-o nowhere/a.svg") == CommandResult {
      exit_code: 1,
      stderr: "touchline: \"nowhere/a.svg\": no such file or folder\n",
    }
  })
}

test "--report with --out prints the report, and saves the window with that loop" with scenarios {
  (arguments, duration, lines) = each(
    (
      "--match 2 --seed 7 --spore 105,68 --spore 0,0",
      "55s",
      """
        spore 1 at 105,68
        6.06 s: amber in the right goal, 0-1
        spore 2 at 0,0
        32.06 s: amber in the left goal, 0-2
        amber wins 0-2, loop 55 s
        """,
    ),
    (
      "--spore 105,68 --spore 0.03,34 --turn 60",
      "123s",
      """
        spore 1 at 105,68
        6.06 s: amber in the right goal, 0-1
        spore 2 at 0.03,34
        61.01 s: ruby and amber in the left goal, 1-2
        amber wins 1-2, loop 123 s
        """,
    ),
  )
  with_tool(() => {
    expect run_command("{arguments} --report --out match.svg")
      == CommandResult { stdout: "{lines}\n" }
    picture = run_command(arguments).stdout
    expect read_file("match.svg") == picture and attribute(picture, "dur") == duration
  })
}

// Refusals.

test "a spore off the pitch is refused, and nothing is saved" with scenarios {
  with_tool(() => {
    refused = run_command("--spore 106,3 --out old.svg")
    expect refused.exit_code == 2 and refused.stderr.contains("top left corner to 105,68")
    expect read_file("old.svg") == "an earlier window"
  })
}

test "any integer is a seed, and nothing else is" with scenarios {
  with_tool(() => {
    expect run_command("--seed -9223372036854775808").exit_code == 0
    expect run_command("--seed toadstool") == CommandResult {
      exit_code: 2,
      stderr: "touchline: --seed has to be an integer (see --help)\n",
    }
  })
}

test "a wrong number of spores is refused, and nothing is saved" with scenarios {
  (arguments, message) = each(
    ("--match 0", "--match: has to be from 1 to 9"),
    ("--match -1", "--match: has to be from 1 to 9"),
    ("--match 10", "--match: has to be from 1 to 9"),
    ("--match 2.5", "--match has to be an integer"),
    ("--match 1 --spore 1,1 --spore 2,2", "--spore is given more times than --match allows"),
    ("--spore 1,1 ".repeat(10).trim(), "--spore: can't be given more than 9 times"),
  )
  with_tool(() => {
    expect run_command("{arguments} --out old.svg")
      == CommandResult { exit_code: 2, stderr: "touchline: {message} (see --help)\n" }
    expect read_file("old.svg") == "an earlier window"
  })
}

test "--turn takes only a whole number from 10 to 60" with scenarios {
  seconds = each("9", "61", "30.5", "0", "-30", "30s", "ten", "99999999999999999999", "")
  with_tool(() => {
    refused = run_command("--turn {seconds} --report")
    expect refused.exit_code == 2 and refused.stdout == "" and refused.stderr.contains("--turn")
  })
}

test "there's no report if saving fails or an option is wrong" with scenarios {
  (arguments, exit_code, word) = each(
    ("--match 3 --out missing/match.svg", 1, "missing"),
    ("--match 10", 2, "--match"),
    ("--spore 105.001,34", 2, "--spore"),
    ("--seed toadstool", 2, "--seed"),
    ("--match 2 --spore 20,10 --spore 90,20 --spore 30,60", 2, "--spore"),
  )
  with_tool(() => {
    refused = run_command("{arguments} --report")
    expect refused.exit_code == exit_code and refused.stdout == "" and refused.stderr.contains(word)
  })
}

// Reports.

fn expect_report(arguments: Str, lines: Str) {
  with_tool(() => {
    expect run_command("{arguments} --report".trim()) == CommandResult { stdout: "{lines}\n" }
  })
}

test "a report gives each goal that counts, for either color, and the score after it"
    with scenarios {
  expect_report(
    "--spore 20,10 --spore 11,34",
    """
      spore 1 at 20,10
      5.75 s: amber in the left goal, 0-1
      spore 2 at 11,34
      24.83 s: ruby and amber in the left goal, 1-2
      amber wins 1-2, loop 47 s
      """,
  )
  expect_report(
    "--spore 20,10 --spore 90,20 --spore 30,60",
    """
      spore 1 at 20,10
      5.75 s: amber in the left goal, 0-1
      spore 2 at 90,20
      26.04 s: ruby in the right goal, 1-1
      spore 3 at 30,60
      51.23 s: ruby in the left goal, 2-1
      ruby wins 2-1, loop 68 s
      """,
  )
}

test "one spore has a report too, and no full time" with scenarios {
  expect_report(
    "--seed 12",
    """
      spore 1 at 32.384,55.146
      7.13 s: ruby in the left goal, 1-0
      ruby wins 1-0, loop 20 s
      """,
  )
}

test "a seed fixes its spores and their games, and is 1 unless it's chosen" with scenarios {
  expect_report(
    "",
    """
      spore 1 at 73.807,35.39
      6.20 s: ruby and amber in the right goal, 1-1
      draw 1-1, loop 19 s
      """,
  )
  expect_report(
    "--seed 84",
    """
      spore 1 at 65.753,56.073
      8.23 s: amber in the right goal, 0-1
      amber wins 0-1, loop 20 s
      """,
  )
  expect_report(
    "--seed 367",
    """
      spore 1 at 44.554,7.329
      9.36 s: amber in the left goal, 0-1
      amber wins 0-1, loop 19 s
      """,
  )
  expect_report(
    "--seed 741",
    """
      spore 1 at 40.183,63.991
      9.01 s: ruby in the left goal, 1-0
      ruby wins 1-0, loop 20 s
      """,
  )
  expect_report(
    "--seed -5 --match 2",
    """
      spore 1 at 50.042,19.65
      9.53 s: amber in the left goal, 0-1
      spore 2 at 84.473,48.31
      21.85 s: amber in the right goal, 0-2
      amber wins 0-2, loop 41 s
      """,
  )
  expect_report(
    "--seed 3 --match 9",
    """
      spore 1 at 72.517,43.56
      6.50 s: amber in the right goal, 0-1
      spore 2 at 1.174,47.221
      21.61 s: ruby in the left goal, 1-1
      spore 3 at 14.33,66.048
      49.30 s: ruby in the left goal, 2-1
      spore 4 at 78.219,14.98
      73.15 s: ruby in the right goal, 3-1
      spore 5 at 3.475,40.391
      89.74 s: ruby in the left goal, 4-1
      spore 6 at 18.756,6.426
      117.07 s: amber in the left goal, 4-2
      spore 7 at 31.513,11.966
      141.08 s: amber in the left goal, 4-3
      spore 8 at 83.49,46.471
      159.87 s: amber in the right goal, 4-4
      spore 9 at 24.659,29.262
      181.11 s: amber in the left goal, 4-5
      amber wins 4-5, loop 199 s
      """,
  )
}

test "a spore is placed to the nearest millimeter" with scenarios {
  expect_report(
    "--spore 20.0004,9.9996",
    """
      spore 1 at 20,10
      5.75 s: amber in the left goal, 0-1
      amber wins 0-1, loop 22 s
      """,
  )
}

test "a spore between the posts scores for both colors as it lands" with scenarios {
  expect_report(
    "--spore 0,34",
    """
      spore 1 at 0,34
      1.00 s: ruby and amber in the left goal, 1-1
      draw 1-1, loop 23 s
      """,
  )
}

test "goals that light at the same instant both count, even in a turn that rests or just fits"
    with scenarios {
  expect_report(
    "--spore 11,34 --spore 52.5,10 --spore 52.5,34",
    """
      spore 1 at 11,34
      2.83 s: ruby and amber in the left goal, 1-1
      spore 2 at 52.5,10
      32.38 s: amber in the left goal, 1-2
      32.38 s: ruby in the right goal, 2-2
      spore 3 at 52.5,34
      49.75 s: ruby and amber in the left goal, 3-3
      49.75 s: ruby and amber in the right goal, 4-4
      draw 4-4, loop 59 s
      """,
  )
  expect_report(
    "--spore 52.5,34 --spore 52.5,10 --turn 18",
    """
      spore 1 at 52.5,34
      9.75 s: ruby and amber in the left goal, 1-1
      9.75 s: ruby and amber in the right goal, 2-2
      spore 2 at 52.5,10
      28.38 s: amber in the left goal, 2-3
      28.38 s: ruby in the right goal, 3-3
      draw 3-3, loop 39 s
      """,
  )
}

test "a millimeter breaks a tie, and half a hundredth rounds up" with scenarios {
  expect_report(
    "--spore 52.499,10 --spore 52.501,10 --spore 20,30.34 --spore 0.03,34",
    """
      spore 1 at 52.499,10
      10.38 s: amber in the left goal, 0-1
      spore 2 at 52.501,10
      28.38 s: ruby in the right goal, 1-1
      spore 3 at 20,30.34
      40.33 s: amber in the left goal, 1-2
      spore 4 at 0.03,34
      58.01 s: ruby and amber in the left goal, 2-3
      amber wins 2-3, loop 83 s
      """,
  )
}

test "with --turn, one spore loops in just that time" with scenarios {
  expect_report(
    "--seed 12 --turn 30",
    """
      spore 1 at 32.384,55.146
      7.13 s: ruby in the left goal, 1-0
      ruby wins 1-0, loop 30 s
      """,
  )
  expect_report(
    "--spore 20,10 --turn 30",
    """
      spore 1 at 20,10
      5.75 s: amber in the left goal, 0-1
      amber wins 0-1, loop 30 s
      """,
  )
  expect_report(
    "--spore 90,50 --turn 30 --out slide.svg",
    """
      spore 1 at 90,50
      4.24 s: amber in the right goal, 0-1
      amber wins 0-1, loop 30 s
      """,
  )
}

test "with --turn, a match has that time for each spore, placed or dropped, and then full time"
    with scenarios {
  expect_report(
    "--spore 20,10 --spore 90,20 --spore 30,60 --turn 25",
    """
      spore 1 at 20,10
      5.75 s: amber in the left goal, 0-1
      spore 2 at 90,20
      29.04 s: ruby in the right goal, 1-1
      spore 3 at 30,60
      57.23 s: ruby in the left goal, 2-1
      ruby wins 2-1, loop 78 s
      """,
  )
  expect_report(
    "--seed 3 --match 3 --spore 11,34 --turn 26",
    """
      spore 1 at 11,34
      2.83 s: ruby and amber in the left goal, 1-1
      spore 2 at 1.174,47.221
      28.61 s: ruby in the left goal, 2-1
      spore 3 at 14.33,66.048
      58.30 s: ruby in the left goal, 3-1
      ruby wins 3-1, loop 81 s
      """,
  )
}

test "a game that's too long for its turn is sped up, and its goals come sooner" with scenarios {
  expect_report(
    "--spore 90,50 --turn 10",
    """
      spore 1 at 90,50
      2.39 s: amber in the right goal, 0-1
      amber wins 0-1, loop 10 s
      """,
  )
  expect_report(
    "--spore 20,10 --spore 90,20 --turn 10",
    """
      spore 1 at 20,10
      3.04 s: amber in the left goal, 0-1
      spore 2 at 90,20
      12.30 s: ruby in the right goal, 1-1
      draw 1-1, loop 23 s
      """,
  )

  // These games have 25 and 15 seconds of play, and their goals are 30.34 and 52.5 meters away.
  expect_report(
    "--spore 0,0 --spore 52.5,34 --turn 10",
    """
      spore 1 at 0,0
      2.82 s: amber in the left goal, 0-1
      spore 2 at 52.5,34
      16.25 s: ruby and amber in the left goal, 1-2
      16.25 s: ruby and amber in the right goal, 2-3
      amber wins 2-3, loop 23 s
      """,
  )
}
