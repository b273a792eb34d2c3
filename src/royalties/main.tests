// These tests run the real main on a simulated machine.
import server/scenarios { CommandResult, run_command, start_command, write_file }

const example_book: [u8] = embed "../../example/book.json"
const example_sales: [u8] = embed "../../example/sales.csv"

fn with_tool(scene: fn()) {
  scenarios.run(main, autostart: false, () => {
    write_file("book.json", example_book)
    write_file("sales.csv", example_sales)
    scene()
  })
}

fn refusal(message: Str) -> CommandResult {
  CommandResult { exit_code: 1, stderr: "royalties: {message}\n" }
}

test "shows the shares of an edition, and of a chapter" with scenarios {
  with_tool(() => {
    expect run_command("shares book.json --edition 4") == CommandResult {
      stdout: """
        Practical Parsing, edition 4 (pages: 160)
        Author  Status              Pages  Contribution     Share  Exactly
        Ann     active                 61      38.1250%  41.4014%  8479/20480
        Bo      retired, keeps 50%     26      16.2500%   8.1250%  13/160
        Cy      retired, keeps 50%      6       3.7500%   5.0000%  1/20
        Di      active                 67      41.8750%  45.4736%  9313/20480

        """,
    }

    expect run_command("shares book.json --edition 4 --chapter Tools") == CommandResult {
      stdout: """
        Practical Parsing, edition 4, chapter "Tools" (pages: 30)
        Author  Status              Pages  Contribution     Share  Exactly
        Ann     active                  8      26.6667%  31.4323%  1207/3840
        Bo      retired, keeps 50%      0       0.0000%   0.0000%  0
        Cy      retired, keeps 50%      6      20.0000%  10.0000%  1/10
        Di      active                 16      53.3333%  58.5677%  2249/3840

        """,
    }
  })
}

test "shows every edition unless it's told which, and what each one cut" with scenarios {
  with_tool(() => {
    shown = run_command("shares book.json").stdout
    expect shown.count("Practical Parsing, edition") == 4
    expect shown.count("Cut: ") == 1
    expect shown.contains("Cut: 20 pages of Tools\n\nPractical Parsing, edition 4")
  })
}

test "a statement leads from the surviving pages to the payment" with scenarios {
  with_tool(() => {
    write_file("sales.csv", "edition,chapter,copies,receipts\n4,,50,2000\n4,Errors,1,5\n")
    expect run_command("statements book.json sales.csv --author Cy") == CommandResult {
      stdout: """
        Practical Parsing: statement for Cy
        Payment: 15.00

          edition 4 (copies: 50)
            Royalty, 15% of 2,000.00         300.00
            Contribution (pages: 6)         3.7500%
            Step-down to 50% of that       -1.8750%
            Adjustment to the floor of 5%  +3.1250%
            Share                           5.0000%
            Payment                           15.00
            Surviving pages: 2.4 of the 20 that you wrote for edition 1, "Lex"
              then edition 2, "Tools"
              then edition 3, "Tools"
              then edition 4, "Tools"
            Surviving pages: 3.6 of the 30 that you wrote for edition 1, "Yacc"
              then edition 2, "Tools"
              then edition 3, "Tools"
              then edition 4, "Tools"

        """,
    }
  })
}

test "all the statements come after a summary" with scenarios {
  with_tool(() => {
    shown = run_command("statements book.json sales.csv").stdout
    expect shown.starts_with("""
      Practical Parsing: royalties

      Product                     Copies   Receipts   Royalty
      edition 3                       40   1,199.60    143.95
      edition 4                    1,185  47,388.15  7,108.22
      edition 4, chapter "Tools"      85     424.15    106.04
      Total                                          7,358.21

      Author   Payment
      Ann     3,031.38
      Bo        600.93
      Cy        394.87
      Di      3,331.03
      """)
    expect shown.contains("Redistribution             +3.2764%")
    expect shown.contains(`then edition 2, "Top-Down", "Bottom-Up"`)
    for name in ["Ann", "Bo", "Cy", "Di"] {
      own = run_command("statements book.json sales.csv --author {name}").stdout
      expect own.starts_with("Practical Parsing: statement for {name}\n") and shown.contains(own)
    }
  })
}

test "a mistake in the sales is reported, and no statement is printed" with scenarios {
  with_tool(() => {
    expect run_command("statements book.json sales.csv --author Ed")
      == refusal("Ed has no contract")
    write_file("sales.csv", "edition,chapter,copies,receipts\n4,,1,5\n4,Lex,1,5\n")
    expect run_command("statements book.json sales.csv")
      == refusal(`sales.csv: edition "4" has no chapter "Lex"`)
    write_file("sales.csv", "edition,chapter,copies,receipts\n4,,1,1.005\n")
    expect run_command("statements book.json sales.csv")
      == refusal("sales.csv: receipts: must be a number with at most 2 decimal places, on line 2")
    write_file("sales.csv", concat(["edition,chapter,copies,receipts\n4,Caf", [0xe9], ",1,5\n"]))
    expect run_command("statements book.json sales.csv") == refusal("sales.csv: isn't UTF-8")
  })
}

fn statements_for(sales: Str) -> CommandResult {
  write_file("sales.csv", sales)
  run_command("statements book.json sales.csv")
}

test "a sale whose copies and receipts have opposite signs is refused" with scenarios {
  with_tool(() => {
    for row in ["4,,-15,599.85", "4,,15,-599.85"] {
      expect statements_for("edition,chapter,copies,receipts\n4,,1,39.99\n{row}\n")
        == refusal("sales.csv: copies and receipts can't have opposite signs, on line 3")
    }
  })
}

test "sales with a currency column are refused" with scenarios {
  with_tool(() => {
    sales = "edition,chapter,copies,receipts,currency\n4,,1,5.00,USD\n4,,1,500,JPY\n"
    expect statements_for(sales) == refusal(
      "sales.csv: currency: the only columns allowed are edition, chapter, copies and receipts, "
        + "on line 1"
    )
  })
}

fn shares_after_edit(old_text: Str, new_text: Str) -> CommandResult {
  write_file("book.json", example_book.replace(old_text, new_text))
  run_command("shares book.json")
}

test "a chapter that takes one author's pages keeps them through later editions" with scenarios {
  with_tool(() => {
    shown =
      shares_after_edit(`"pages": 24`, `"pages": 24, "by": "Bo"`).stdout.split_text("\n\n").list()
    expect column(shown[1], 1) == "2/5 4/15 1/3"
    expect column(shown[3], 1) == "441/1040 3/40 1/20 469/1040"
    expect column(shown[3], 4) == "63 24 6 67"
    expect column(run_command("shares book.json --edition 2 --chapter Top-Down").stdout, 4)
      == "0 24 0"
    expect column(run_command("shares book.json --edition 2 --chapter Bottom-Up").stdout, 4)
      == "20 16 0"
    expect run_command("statements book.json sales.csv").stdout.contains("""
      Ann     3,104.94
      Bo        554.71
      Cy        394.69
      Di      3,303.87
      """)
  })
}

// Returns a column of a table of shares, counting from the right.
fn column(table: Str, place: Size) -> Text {
  rows = table.lines()[2..].map(row => row.words().list())
  rows.map(cells => cells[cells.size - place]).join(" ")
}

test "a mistake in the book is reported with its place" with scenarios {
  with_tool(() => {
    expect shares_after_edit(`"floor"`, `"flor"`) == refusal(
      `book.json: "editions[0].contracts[2]": line 10: flor isn't allowed here. Did you mean floor?`
    )
    expect shares_after_edit(`"10%"`, `"110%"`)
      == refusal(`book.json: "editions[0].royalty": can't be more than 100%`)
    expect shares_after_edit(`"pages": 36`, `"pages": 37`) == refusal(
      `book.json: edition "2", chapter "Bottom-Up": it takes 37 pages from "Grammars", which has 36 left`
    )
  })
}

test "a mistake in the contracts is reported with its edition" with scenarios {
  with_tool(() => {
    expect shares_after_edit(`{"author": "Di"}`, `{"author": "Di"}, {"author": "Di"}`)
      == refusal(`book.json: edition "3": Di has two contracts`)
    expect shares_after_edit(`"retiring": ["Cy"]`, `"retiring": ["Bo"]`)
      == refusal(`book.json: edition "4": Bo has already retired`)
    expect shares_after_edit(`"retiring": ["Cy"]`, `"returning": ["Cy"]`)
      == refusal(`book.json: edition "4": Cy is returning, but hadn't retired`)
    expect shares_after_edit(`"retiring": ["Cy"]`, `"retiring": ["Ann", "Cy", "Di"]`)
      == refusal(`book.json: edition "4": there has to be an active author`)

    // Bo keeps 75% of 104/3 pages in 160, which is 13/80.
    expect shares_after_edit(`"floor": "5%"`, `"floor": "90%"`) == refusal(
      `book.json: edition "3": the floors and the retired authors' shares come to 17/16, `
        + "which is more than the whole"
    )
  })
}

test "a contract under a name that looks like another author's is refused" with scenarios {
  with_tool(() => {
    pasted = `{"author": "Di"}, {"author": "Cy\u200b", "floor": "8%"}`
    expect shares_after_edit(`{"author": "Di"}`, pasted) == refusal(
      `book.json: edition "3": a contract's name looks like that of Cy, but is typed differently`
    )
  })
}

// Gives the example's fourth edition a contract that was meant for Cy, and these other fields.
fn statements_with_typo(fields: Str) -> CommandResult {
  typo = `"contracts": [{"author": "Cyy", "step_down": ["50%"], "floor": "8%"}], `
  retiring = `"retiring": ["Cy"]`
  write_file("book.json", example_book.replace(retiring, typo + fields + retiring))
  run_command("statements book.json sales.csv")
}

test "a contract under a new name is refused, unless they write or are joining" with scenarios {
  with_tool(() => {
    expect statements_with_typo("") == refusal(
      `book.json: edition "4": a contract has the new name Cyy, `
        + `which is neither among this edition's writers nor in "joining"`
    )
    expect statements_with_typo(`"joining": ["Cyy"], `).stdout
      .contains("statement for Cyy\nPayment: 568.66\n")
    expect statements_with_typo(`"joining": ["Cyy", "Cy"], `)
      == refusal(`book.json: edition "4": Cy is joining, but isn't getting a first contract`)
  })
}

test "each other exit code" with scenarios {
  with_tool(() => {
    expect run_command("shares book.json --edition 5") == refusal(`there's no edition "5"`)
    expect run_command("shares x")
      == CommandResult { exit_code: 2, stderr: "royalties: \"x\": no such file or folder\n" }
    expect run_command("shares book.json --chapter Tools").exit_code == 2
    expect run_command("--help").stdout.contains("usage")
  })
}

test "a reader that goes away ends the tool with 141" with scenarios {
  with_tool(() => {
    process = start_command("shares book.json")
    process.close_output()
    expect process.wait_for_exit(1m) == 141
  })
}
