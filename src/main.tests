// Tests the command line, the output and the exit codes. The tests of an option's own rules are in
// the file for that subject.
import server/scenarios { CommandResult, run_command, start_command, write_file }

// Lets the scene run the real main on a simulated machine, which starts with the module a.
pub fn with_tool(scene: fn()) {
  scenarios.run(
    main,
    autostart: false,
    files: [("a.yang", "module a \{ prefix a; leaf x \{ type string; } }")],
    scene,
  )
}

test "the tree is printed" with scenarios {
  with_tool(() => {
    expect run_command("a.yang") == CommandResult { stdout: "module: a\n  +--rw x?   string\n" }
  })
}

test "features come from files and from the command line" with scenarios {
  with_tool(() => {
    write_file(
      "b.yang",
      "module b \{ prefix p; feature f; feature g; container y \{ if-feature 'f and g'; } }",
    )
    write_file("list", "b:f\nc:h\n")
    warning = "yangtree: list:2: warning: c:h is ignored, because c wasn't supplied\n"
    expect run_command("b.yang") == CommandResult {}
    expect run_command("b.yang --features list") == CommandResult { stderr: warning }
    expect run_command("b.yang -f list --enable b:g")
      == CommandResult { stdout: "module: b\n  +--rw y\n", stderr: warning }
    expect run_command("b.yang -e b:f -e b:h")
      == CommandResult { exit_code: 1, stderr: "yangtree: --enable:2: b has no feature named h\n" }
  })
}

test "a path is explained, and one that no module defines exits with 4" with scenarios {
  with_tool(() => {
    about_x = "/a:x is present\n  defined as leaf x (a.yang:1)\n  type string (a.yang:1)\n"
    about_y = "y isn't defined\n  no supplied module puts y in the tree\n"
    expect run_command("a.yang --explain /a:x") == CommandResult { stdout: about_x }
    expect run_command("-x y -x x a.yang")
      == CommandResult { exit_code: 4, stdout: "{about_y}\n{about_x}" }
    expect run_command("a.yang -x /") == CommandResult {
      exit_code: 2,
      stderr: "yangtree: --explain takes a name or a path such as /radio/cell/id, not \"/\"\n",
    }
  })
}

test "a mistake in a module exits with 1, and prints no tree" with scenarios {
  with_tool(() => {
    write_file("b.yang", "module b \{ prefix b;\n leef y; }")
    expect run_command("a.yang b.yang")
      == CommandResult { exit_code: 1, stderr: "yangtree: b.yang:2: unknown statement leef\n" }
  })
}

test "a module or a feature list in another encoding is refused at its line" with scenarios {
  with_tool(() => {
    latin_1: List<u8> = [0xa9]
    write_file("b.yang", concat(["module b \{ prefix b; // é\n\n// ", latin_1, " Vendor\n}"]))
    write_file("list", latin_1)
    expect run_command(each("b.yang list", "list b.yang"))
      == CommandResult { exit_code: 1, stderr: "yangtree: b.yang:3: this line isn't UTF-8 text\n" }
    expect run_command("a.yang -f list")
      == CommandResult { exit_code: 1, stderr: "yangtree: list:1: this line isn't UTF-8 text\n" }
  })
}

test "a wrong command line or an unreadable file exits with 2" with scenarios {
  with_tool(() => {
    expect run_command("x")
      == CommandResult { exit_code: 2, stderr: "yangtree: \"x\": no such file or folder\n" }
    expect run_command("").exit_code == 2
    expect run_command("--help").stdout.contains("usage")
  })
}

test "a reader that goes away ends the tool with 141" with scenarios {
  with_tool(() => {
    process = start_command("a.yang")
    process.close_output()
    expect process.wait_for_exit(1m) == 141
  })
}
