// These tests run the real main on a simulated machine.
import server/scenarios { CommandResult, run_command, start_command, write_file }

fn with_tool(scene: fn()) {
  scenarios.run(
    main,
    autostart: false,
    files: [("a.yang", "module a \{ prefix a; leaf x \{ type string; } }")],
    scene,
  )
}

test "the tree is printed" with scenarios {
  with_tool(() => {
    expect run_command("a.yang") == CommandResult { stdout: "module: a\n  +--rw x?   string\n" }
  })
}

test "a mistake in a module exits with 1, and prints no tree" with scenarios {
  with_tool(() => {
    write_file("b.yang", "module b \{ prefix b;\n leef y; }")
    expect run_command("a.yang b.yang")
      == CommandResult { exit_code: 1, stderr: "yangtree: b.yang:2: unknown statement leef\n" }
  })
}

test "a wrong command line or an unreadable file exits with 2" with scenarios {
  with_tool(() => {
    expect run_command("x")
      == CommandResult { exit_code: 2, stderr: "yangtree: \"x\": no such file or folder\n" }
    expect run_command("").exit_code == 2
    expect run_command("--help").stdout.contains("usage")
  })
}

test "a reader that goes away ends the tool with 141" with scenarios {
  with_tool(() => {
    process = start_command("a.yang")
    process.close_output()
    expect process.wait_for_exit(1m) == 141
  })
}
