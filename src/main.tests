// These tests run the real main on a simulated machine.
import server/scenarios { CommandResult, run_command, start_command, write_file }

const example_book: [u8] = embed "../example/book.json"

fn with_tool(scene: fn()) {
  scenarios.run(main, autostart: false, () => {
    write_file("book.json", example_book)
    scene()
  })
}

fn refusal(message: Str) -> CommandResult {
  CommandResult { exit_code: 1, stderr: "royalties: {message}\n" }
}

test "shows the shares of an edition, and of a chapter" with scenarios {
  with_tool(() => {
    expect run_command("shares book.json --edition 4") == CommandResult {
      stdout: """
        Practical Parsing, edition 4 (pages: 160)
        Author  Status              Pages  Contribution     Share  Exactly
        Ann     active                 61      38.1250%  41.4014%  8479/20480
        Bo      retired, keeps 50%     26      16.2500%   8.1250%  13/160
        Cy      retired, keeps 50%      6       3.7500%   5.0000%  1/20
        Di      active                 67      41.8750%  45.4736%  9313/20480

        """,
    }

    expect run_command("shares book.json --edition 4 --chapter Tools") == CommandResult {
      stdout: """
        Practical Parsing, edition 4, chapter "Tools" (pages: 30)
        Author  Status              Pages  Contribution     Share  Exactly
        Ann     active                  8      26.6667%  31.4323%  1207/3840
        Bo      retired, keeps 50%      0       0.0000%   0.0000%  0
        Cy      retired, keeps 50%      6      20.0000%  10.0000%  1/10
        Di      active                 16      53.3333%  58.5677%  2249/3840

        """,
    }
  })
}

test "shows every edition unless it's told which, and what each one cut" with scenarios {
  with_tool(() => {
    shown = run_command("shares book.json").stdout
    expect shown.count("Practical Parsing, edition") == 4
    expect shown.count("Cut: ") == 1
    expect shown.contains("Cut: 20 pages of Tools\n\nPractical Parsing, edition 4")
  })
}

fn shares_after_edit(old_text: Str, new_text: Str) -> CommandResult {
  write_file("book.json", example_book.replace(old_text, new_text))
  run_command("shares book.json")
}

test "a mistake in the book is reported with its place" with scenarios {
  with_tool(() => {
    expect shares_after_edit(`"floor"`, `"flor"`) == refusal(
      `book.json: "editions[0].contracts[2]": line 10: flor isn't allowed here. Did you mean floor?`
    )
    expect shares_after_edit(`"10%"`, `"110%"`)
      == refusal(`book.json: "editions[0].royalty": can't be more than 100%`)
    expect shares_after_edit(`"pages": 36`, `"pages": 37`) == refusal(
      `book.json: edition "2", chapter "Bottom-Up": it takes 37 pages from "Grammars", which has 36 left`
    )
  })
}

test "each other exit code" with scenarios {
  with_tool(() => {
    expect run_command("shares book.json --edition 5") == refusal(`there's no edition "5"`)
    expect run_command("shares x")
      == CommandResult { exit_code: 2, stderr: "royalties: \"x\": no such file or folder\n" }
    expect run_command("shares book.json --chapter Tools").exit_code == 2
    expect run_command("--help").stdout.contains("usage")
  })
}

test "a reader that goes away ends the tool with 141" with scenarios {
  with_tool(() => {
    process = start_command("shares book.json")
    process.close_output()
    expect process.wait_for_exit(1m) == 141
  })
}
