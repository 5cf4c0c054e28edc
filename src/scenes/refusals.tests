// Bad input is refused, with its place, and nothing else is printed.
import server/scenarios { CommandResult, run_command, write_file }
import ../main { refusal, with_tool }
import ./finding_keys { twins_write }
import ./folding { explain_lender }

test "a missing or malformed layout is refused" with scenarios {
  with_tool(() => {
    write_file("bad", "module A \{\n  x u8\n}")
    expect run_command("layout bad") == refusal("bad:2:5: expected `:`")
    expect run_command("layout nothing") == refusal("nothing: no such file or folder")
  })
}

test "a struct that's declared below its use is refused" with scenarios {
  with_tool(() => {
    write_file("late", "module Pool \{\n  loans: map<u256, Loan>\n}\nstruct Loan \{ amount: u256 }")
    expect run_command("explain late -", input: "0 0 1\n")
      == refusal("late:2:20: expected a type, or a struct declared above")
  })
}

test "a byte that isn't UTF-8 is refused with its place, unless it's in a comment" with scenarios {
  with_tool(() => {
    write_file("bad", concat(["module A \{\n  caf", [0xe9], ": u8\n}"]))
    expect run_command("layout bad") == refusal("bad:2:6: expected `:`")
    write_file("good", concat(["module A \{ x: u8 }  # caf", [0xe9]]))
    expect run_command("layout good").exit_code == 0
  })
}

test "one bad write stops the whole report" with scenarios {
  with_tool(() => {
    expect run_command("explain token -", input: "0 0 1\n0 1\n")
      == refusal("-:2: expected three numbers: SLOT OLD NEW")
    expect run_command("explain token nothing") == refusal("nothing: no such file or folder")
  })
}

test "keys refuses what explain does, and prints nothing" with scenarios {
  with_tool(() => {
    write_file("layout", `module T { balances: map<address, u256> }`)
    write_file("writes", twins_write + "5 0\n")
    write_file("keys", "ann = 1\nann = 2\n")
    expect run_command("keys layout writes")
      == refusal("writes:2: expected three numbers: SLOT OLD NEW")
    expect run_command("keys layout writes -k keys") == refusal("keys:2: another key has this name")
    expect run_command("keys nothing writes") == refusal("nothing: no such file or folder")
    expect run_command("keys layout -", input: "") == CommandResult {}
  })
}

test "layout refuses the keys and the reaches that explain does" with scenarios {
  with_tool(() => {
    write_file("keys", "ann = 1\nann = 2\n")
    expect run_command("layout token -k keys") == refusal("keys:2: another key has this name")
    expect run_command("layout token -k nothing") == refusal("nothing: no such file or folder")
    for reach in ["-1", "4294967297"] {
      refused = run_command("layout token --reach {reach}")
      expect refused.exit_code == 2 and refused.stdout == ""
      expect refused.stderr.lines()[0]
        == run_command("explain token - --reach {reach}", input: "").stderr.lines()[0]
    }
  })
}

test "--fold refuses anything but a declared variable with its module" with scenarios {
  with_tool(() => {
    unknown: List<Text> = ["Pool.balance", "Bonus.owner", "Loan.amount", "pool.owner", "supply"]
    not_variables: List<Text> = ["Bonus", "Pool.", "Pool.balances[ann]", "Pool.holders.length"]
    for name in unknown + not_variables {
      expect explain_lender("-k keys --fold Pool.supply --fold {name}", "1 0 5")
        == refusal("--fold {name}: expected a declared variable, as MODULE.VARIABLE")
    }
  })
}

test "only explain takes --find-keys and --fold" with scenarios {
  with_tool(() => {
    for command in ["keys token -", "layout token", "locate token Token"] {
      for option in ["--find-keys", "--fold Token.owner"] {
        expect run_command("{command} {option}", input: "")
          is CommandResult { exit_code: 2, stdout: "", .. }
      }
    }
  })
}

test "a long search isn't announced if any input is refused" with scenarios {
  with_tool(() => {
    write_file("deep", `module A { x: [[[[[[u8]]]]]] }`)
    write_file("keys", "ann = 1\nann = 2\n")
    for command in ["explain deep -", "explain deep - --find-keys", "keys deep -"] {
      expect run_command(command, input: "0 1\n")
        == refusal("-:1: expected three numbers: SLOT OLD NEW")
    }

    expect run_command("layout deep -k keys") == refusal("keys:2: another key has this name")
    expect run_command("explain deep - --fold A", input: "")
      == refusal("--fold A: expected a declared variable, as MODULE.VARIABLE")

    // Neither of these has a long search to make.
    for command in ["locate deep A.x", "layout deep --reach 2", "explain deep - --reach 2"] {
      expect run_command(command, input: "") is CommandResult { exit_code: 0, stderr: "", .. }
    }
  })
}
