// The command `statements`, and how it reports a mistake in the sales.
import server/scenarios { CommandResult, run_command, write_file }
import ../helpers { sales_header }
import ./main { example_sales, payments, refusal, statements_for, with_tool }

test "a statement leads from the surviving pages to the payment" with scenarios {
  with_tool(() => {
    write_file("sales.csv", sales_header + "4,,50,2000\n4,Errors,1,5\n")
    expect run_command("statements book.json sales.csv --author Cy") == CommandResult {
      stdout: """
        Practical Parsing: statement for Cy
        Payment: 15.00

          edition 4 (copies: 50)
            Royalty, 15% of 2,000.00         300.00
            Contribution (pages: 6)         3.7500%
            Step-down to 50% of that       -1.8750%
            Adjustment to the floor of 5%  +3.1250%
            Share                           5.0000%
            Payment                           15.00
            Surviving pages: 2.4 of the 20 that you wrote for edition 1, "Lex"
              then edition 2, "Tools"
              then edition 3, "Tools"
              then edition 4, "Tools"
            Surviving pages: 3.6 of the 30 that you wrote for edition 1, "Yacc"
              then edition 2, "Tools"
              then edition 3, "Tools"
              then edition 4, "Tools"

        """,
    }
  })
}

test "all the statements come after a summary" with scenarios {
  with_tool(() => {
    shown = run_command("statements book.json sales.csv").stdout
    expect shown.starts_with("""
      Practical Parsing: royalties

      Product                     Copies   Receipts   Royalty
      edition 3                       40   1,199.60    143.95
      edition 4                    1,185  47,388.15  7,108.22
      edition 4, chapter "Tools"      85     424.15    106.04
      Total                                          7,358.21

      Author   Payment
      Ann     3,031.38
      Bo        600.93
      Cy        394.87
      Di      3,331.03
      """)
    expect shown.contains("Redistribution             +3.2764%")
    expect shown.contains(`then edition 2, "Top-Down", "Bottom-Up"`)
    for name in ["Ann", "Bo", "Cy", "Di"] {
      own = run_command("statements book.json sales.csv --author {name}").stdout
      expect own.starts_with("Practical Parsing: statement for {name}\n") and shown.contains(own)
    }
  })
}

test "a tied cent goes to the author whose first contract was entered earlier" with scenarios {
  book = """
    \{"title": "T", "editions": [
      \{"name": "1", "royalty": "10%", "contracts": [\{"author": "Zed"}, \{"author": "Ann"}],
       "chapters": [\{"title": "A", "added": 10, "writers": \{"Ann": 1, "Zed": 1}}]},
      \{"name": "2", "royalty": "10%",
       "contracts": [\{"author": "Ann", "floor": "1%"}, \{"author": "Zed", "floor": "1%"}],
       "chapters": [\{"title": "A", "from": [\{"chapter": "A"}]}]}]}
    """
  with_tool(() => {
    write_file("book.json", book)
    expect statements_for(sales_header + "2,,1,10.10").stdout
      .contains("Zed        0.51\nAnn        0.50\n")
  })
}

test "a product's total copies and receipts may differ in sign" with scenarios {
  with_tool(() => {
    outcome = statements_for(sales_header + "4,,10,100.00\n4,,-1,-300.00\n")
    expect outcome.stdout.contains("edition 4       9   -200.00   -30.00\n")
    expect payments(outcome) == "-12.42 -2.44 -1.50 -13.64"
  })
}

test "sales can have a byte order mark, and CRLF at the end of each line" with scenarios {
  with_tool(() => {
    saved = "\u{feff}" + example_sales.utf8_lossy().replace("\n", "\r\n")
    expect payments(statements_for(saved)) == "3,031.38 600.93 394.87 3,331.03"
    expect statements_for(saved + "4,,1,5.000\r\n")
      == refusal("sales.csv: receipts: must be a number with at most 2 decimal places, on line 6")
  })
}

test "a mistake in the sales is reported, and no statement is printed" with scenarios {
  with_tool(() => {
    expect run_command("statements book.json sales.csv --author Ed")
      == refusal("Ed has no contract")
    write_file("sales.csv", sales_header + "4,,1,5\n4,Lex,1,5\n")
    expect run_command("statements book.json sales.csv")
      == refusal(`sales.csv: edition "4" has no chapter "Lex"`)
    write_file("sales.csv", sales_header + "4,,1,1.005\n")
    expect run_command("statements book.json sales.csv")
      == refusal("sales.csv: receipts: must be a number with at most 2 decimal places, on line 2")
    write_file("sales.csv", concat([sales_header + "4,Caf", [0xe9], ",1,5\n"]))
    expect run_command("statements book.json sales.csv") == refusal("sales.csv: isn't UTF-8")
  })
}

test "a refusal names the sales file as it was typed" with scenarios {
  with_tool(() => {
    write_file("sales.csv", [0xe9])
    expect run_command("statements book.json ././sales.csv")
      == refusal("././sales.csv: isn't UTF-8")
  })
}

test "a sale whose copies and receipts have opposite signs is refused" with scenarios {
  with_tool(() => {
    for row in ["4,,-15,599.85", "4,,15,-599.85"] {
      expect statements_for(sales_header + "4,,1,39.99\n{row}\n")
        == refusal("sales.csv: copies and receipts can't have opposite signs, on line 3")
    }
  })
}

test "sales with a currency column are refused" with scenarios {
  with_tool(() => {
    sales = "edition,chapter,copies,receipts,currency\n4,,1,5.00,USD\n4,,1,500,JPY\n"
    expect statements_for(sales) == refusal(
      "sales.csv: currency: the only columns allowed are edition, chapter, copies and receipts, "
        + "on line 1"
    )
  })
}

test "of several mistakes, the one that's reported goes by its kind, and not its line"
    with scenarios {
  with_tool(() => {
    mistakes: List<(Text, Text)> = [
      ("9,,1,1.00", `there's no edition "9"`),
      ("4,,1,5.000", "receipts: must be a number with at most 2 decimal places, on line 3"),
      ("4,,-1,5.00", "copies and receipts can't have opposite signs, on line 4"),
      ("4,,x,5.00", "copies: must be a whole number, on line 5"),
    ]
    var sales: Text = sales_header
    for (row, reason) in mistakes {
      sales += "{row}\n"
      expect statements_for(sales) == refusal("sales.csv: {reason}")
    }
  })
}
