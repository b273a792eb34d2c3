// The command `shares`, and how it reports a mistake in the book.
import server/scenarios { CommandResult, run_command, write_file }
import ./main { column, refusal, shares_after_edit, with_tool }

test "shows the shares of an edition, and of a chapter" with scenarios {
  with_tool(() => {
    expect run_command("shares book.json --edition 4") == CommandResult {
      stdout: """
        Practical Parsing, edition 4 (pages: 160)
        Author  Status              Pages  Contribution     Share  Exactly
        Ann     active                 61      38.1250%  41.4014%  8479/20480
        Bo      retired, keeps 50%     26      16.2500%   8.1250%  13/160
        Cy      retired, keeps 50%      6       3.7500%   5.0000%  1/20
        Di      active                 67      41.8750%  45.4736%  9313/20480

        """,
    }

    expect run_command("shares book.json --edition 4 --chapter Tools") == CommandResult {
      stdout: """
        Practical Parsing, edition 4, chapter "Tools" (pages: 30)
        Author  Status              Pages  Contribution     Share  Exactly
        Ann     active                  8      26.6667%  31.4323%  1207/3840
        Bo      retired, keeps 50%      0       0.0000%   0.0000%  0
        Cy      retired, keeps 50%      6      20.0000%  10.0000%  1/10
        Di      active                 16      53.3333%  58.5677%  2249/3840

        """,
    }
  })
}

test "shows every edition unless it's told which, and what each one cut" with scenarios {
  with_tool(() => {
    shown = run_command("shares book.json").stdout
    expect shown.count("Practical Parsing, edition") == 4
    expect shown.count("Cut: ") == 1
    expect shown.contains("Cut: 20 pages of Tools\n\nPractical Parsing, edition 4")
  })
}

test "a chapter that takes one author's pages keeps them through later editions" with scenarios {
  with_tool(() => {
    shown =
      shares_after_edit(`"pages": 24`, `"pages": 24, "by": "Bo"`).stdout.split_text("\n\n").list()
    expect column(shown[1], 1) == "2/5 4/15 1/3"
    expect column(shown[3], 1) == "441/1040 3/40 1/20 469/1040"
    expect column(shown[3], 4) == "63 24 6 67"
    expect column(run_command("shares book.json --edition 2 --chapter Top-Down").stdout, 4)
      == "0 24 0"
    expect column(run_command("shares book.json --edition 2 --chapter Bottom-Up").stdout, 4)
      == "20 16 0"
    expect run_command("statements book.json sales.csv").stdout.contains("""
      Ann     3,104.94
      Bo        554.71
      Cy        394.69
      Di      3,303.87
      """)
  })
}

test "a mistake in the book is reported with its place" with scenarios {
  with_tool(() => {
    expect shares_after_edit(`"floor"`, `"flor"`) == refusal(
      `book.json: "editions[0].contracts[2]": line 10: flor isn't allowed here. Did you mean floor?`
    )
    expect shares_after_edit(`"10%"`, `"110%"`)
      == refusal(`book.json: "editions[0].royalty": can't be more than 100%`)
    expect shares_after_edit(`"pages": 36`, `"pages": 37`) == refusal(
      `book.json: edition "2", chapter "Bottom-Up": it takes 37 pages from "Grammars", which has 36 left`
    )
  })
}
