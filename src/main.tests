// These tests run the real main on a simulated machine.
import server/scenarios { CommandResult, read_file, run_command }
import ./player { attribute, of_class }

fn with_tool(scene: fn()) {
  scenarios.run(main, autostart: false, files: [("old.svg", "an earlier window")], scene)
}

test "--out saves what would have been printed" with scenarios {
  with_tool(() => {
    printed = run_command("")
    expect printed.exit_code == 0 and printed.stdout.starts_with("<svg ")
    expect run_command("--out old.svg") == CommandResult {}
    expect read_file("old.svg") == printed.stdout
  })
}

test "a window that can't be saved is reported" with scenarios {
  with_tool(() => {
    expect run_command("-o nowhere/a.svg") == CommandResult {
      exit_code: 1,
      stderr: "touchline: \"nowhere/a.svg\": no such file or folder\n",
    }
  })
}

test "a seed always gives the same game, and another seed gives another" with scenarios {
  with_tool(() => {
    expect run_command("--seed 7") == run_command("--seed 7")
    expect run_command("--seed 7").stdout != run_command("--seed 8").stdout
    expect run_command("") == run_command("--seed 1")
  })
}

test "--spore places the spore, whatever the seed" with scenarios {
  with_tool(() => {
    expect run_command("--seed 7 --spore 30,20.5").stdout.contains("cx=\"30000\" cy=\"20500\"")
  })
}

test "the seed drops the spore, and with --spore it changes only the glass" with scenarios {
  with_tool(() => {
    spore = Spore.from_seed(7)
    seeded = run_command("--seed 7").stdout
    expect run_command("--seed 7 --spore {spore}").stdout == seeded

    reglazed = run_command("--seed 8 --spore {spore}").stdout
    expect of_class(reglazed, "pane") != of_class(seeded, "pane")
    expect without_glass(reglazed) == without_glass(seeded)
  })
}

fn without_glass(picture: Str) -> List<Str> {
  picture.lines().filter(line => not line.contains("class=\"pane\""))
}

test "a spore off the pitch is refused, and nothing is saved" with scenarios {
  with_tool(() => {
    refused = run_command("--spore 106,3 --out old.svg")
    expect refused.exit_code == 2 and refused.stderr.contains("top left corner to 105,68")
    expect read_file("old.svg") == "an earlier window"
  })
}

test "any integer is a seed, and nothing else is" with scenarios {
  with_tool(() => {
    expect run_command("--seed -9223372036854775808").exit_code == 0
    expect run_command("--seed toadstool") == CommandResult {
      exit_code: 2,
      stderr: "touchline: --seed has to be an integer (see --help)\n",
    }
  })
}

// Returns the centers of a window's rings, in the order that they're played.
fn spores_of(arguments: Str) -> List<Text> {
  of_class(run_command(arguments).stdout, "ring")
    .map(ring => "{attribute(ring, "cx")},{attribute(ring, "cy")}")
}

test "a seed's spores don't depend on how many are played or placed" with scenarios {
  with_tool(() => {
    nine = spores_of("--seed 12 --match 9")
    expect nine.size == 9 and nine[0] == "32384,55146"
    expect spores_of("--seed 12 --match 2") == nine[..2]
    expect spores_of("--seed 12 --match 4 --spore 1,2 --spore 3,4")
      == ["1000,2000", "3000,4000", nine[2], nine[3]]
  })
}

test "without --match, it plays the spores that are placed, or one" with scenarios {
  with_tool(() => {
    expect run_command("") == run_command("--match 1")
    expect spores_of("--spore 3,4 --spore 1,2") == ["3000,4000", "1000,2000"]
    expect spores_of("--spore 3,4 ".repeat(9).trim()).size == 9
  })
}

test "a wrong number of spores is refused, and nothing is saved" with scenarios {
  (arguments, message) = each(
    ("--match 0", "--match: has to be from 1 to 9"),
    ("--match -1", "--match: has to be from 1 to 9"),
    ("--match 10", "--match: has to be from 1 to 9"),
    ("--match 2.5", "--match has to be an integer"),
    ("--match 1 --spore 1,1 --spore 2,2", "--spore is given more times than --match allows"),
    ("--spore 1,1 ".repeat(10).trim(), "--spore: can't be given more than 9 times"),
  )
  with_tool(() => {
    expect run_command("{arguments} --out old.svg")
      == CommandResult { exit_code: 2, stderr: "touchline: {message} (see --help)\n" }
    expect read_file("old.svg") == "an earlier window"
  })
}
