// The command `accounts`, and how it reports a mistake in the ledger or its sales.
import server/scenarios { CommandResult, run_command, write_file }
import ../helpers { example_json, sales_header }
import ./main { add_editions, example_sales, payments, refusal, statements_for, with_tool }

const example_ledger: [u8] = embed "../../example/ledger.json"
const example_returns: [u8] = embed "../../example/returns.csv"
const example_autumn: [u8] = embed "../../example/autumn.csv"

// The ledger and its sales are in books/. The working folder has a sales.csv too, with no rows.
fn with_ledger(scene: fn()) {
  with_tool(() => {
    write_file("sales.csv", sales_header)
    write_file("books/ledger.json", example_ledger)
    write_file("books/sales.csv", example_sales)
    write_file("books/returns.csv", example_returns)
    write_file("books/autumn.csv", example_autumn)
    scene()
  })
}

fn accounts(options: Str) -> CommandResult {
  run_command("accounts book.json books/ledger.json {options}")
}

test "keeps the accounts of every period, from the sales beside the ledger" with scenarios {
  with_ledger(() => {
    expect accounts("").stdout == """
      Practical Parsing: accounts for H1
      Author  Brought    Earned  Released      Held  Recouped      Paid  Carried  Unearned
      Ann        0.00  3,031.38      0.00    606.27      0.00  2,425.11     0.00      0.00
      Bo         0.00    600.93      0.00    120.17      0.00    480.76     0.00      0.00
      Cy         0.00    394.87      0.00     78.97      0.00    315.90     0.00      0.00
      Di         0.00  3,331.03      0.00    666.20  2,635.59     29.24     0.00  2,364.41
      Total      0.00  7,358.21      0.00  1,471.61  2,635.59  3,251.01     0.00  2,364.41

      Practical Parsing: accounts for H2
      Author  Brought   Earned  Released    Held  Recouped    Paid  Carried  Unearned
      Ann        0.00    95.55    606.27  101.83      0.00  599.99     0.00      0.00
      Bo         0.00   -77.96    120.17   19.49      0.00   22.72     0.00      0.00
      Cy         0.00  -156.45     78.97   11.99      0.00    0.00   -89.47      0.00
      Di         0.00   271.40    666.20  109.11  1,095.33    0.00  -266.84  1,269.08
      Total      0.00   132.54  1,471.61  242.42  1,095.33  622.71  -356.31  1,269.08

      Practical Parsing: accounts for H3
      Author  Brought    Earned  Released  Held  Recouped      Paid  Carried  Unearned
      Ann        0.00  2,483.46    101.83  0.00      0.00  2,585.29     0.00      0.00
      Bo         0.00    487.38     19.49  0.00      0.00    506.87     0.00      0.00
      Cy       -89.47    299.92     11.99  0.00      0.00    222.44     0.00      0.00
      Di      -266.84  2,727.74    109.11  0.00  1,269.08  1,300.93     0.00      0.00
      Total   -356.31  5,998.50    242.42  0.00  1,269.08  4,615.53     0.00      0.00

      """
    expect accounts("") == CommandResult {
      stdout: ["H1", "H2", "H3"].map(name => accounts("--period {name}").stdout).join("\n"),
    }
  })
}

test "an author's own accounts name nobody else" with scenarios {
  with_ledger(() => {
    shown = accounts("--period H2 --author Di").stdout
    expect shown.starts_with("""
      Practical Parsing: accounts for H2
      Author  Brought  Earned  Released    Held  Recouped  Paid  Carried  Unearned
      Di         0.00  271.40    666.20  109.11  1,095.33  0.00  -266.84  1,269.08

        On          Earned    Held  Advanced  Unearned
        edition 3  -274.15    0.00      0.00      0.00
        edition 4   545.55  109.11  5,000.00  1,269.08

        edition 3 (copies: -300)
      """)
    entry = shown.split_text("\n\n").list()[2]
    expect entry.words().list().join(" ").contains("Earned -274.15")
    expect entry.contains(`Surviving pages: 24 of the 24 that you wrote for edition 3, "Errors"`)
    expect not shown.contains(each("Ann", "Bo ", "Bo\n", "Cy", "Total", "Payment"))
  })
}

test "a period's accounts don't depend on later periods or editions" with scenarios {
  with_ledger(() => {
    options = "--period H1" + each("", " --author Di")
    shown = accounts(options)
    expect shown.exit_code == 0

    write_file("books/ledger.json", concat([example_ledger.cut_bytes("]},").0, "]}]}"]))
    expect accounts(options) == shown and accounts("--period H2").exit_code == 1

    fifth = `{"name": "5", "royalty": "10%", "contracts": [{"author": "Evangeline"}], `
      + `"chapters": [{"title": "New", "added": 9, "writers": {"Evangeline": 1}}]}`
    add_editions([fifth])
    write_file("books/ledger.json", example_ledger)
    expect accounts(options) == shown and accounts("--author Evangeline").exit_code == 0
  })
}

// Writes the example ledger, with more fields in one of its periods.
fn add_to_period(name: Str, fields: Str) {
  write_file("books/ledger.json", example_ledger.replace("\"{name}\"", "\"{name}\", {fields}"))
}

// Returns the figures of each printed row that has this label.
fn figures(label: Str, options: Str = "") -> List<Text> {
  shown = accounts(options).stdout
  shown.lines()
    .filter_map(line => line.trim().strip_prefix("{label}  "))
    .map(rest => rest.words().list().join(" "))
}

test "an author is paid out, and the others' rows stay as they were" with scenarios {
  with_ledger(() => {
    first = accounts("--period H1")
    others = ["Ann", "Cy", "Di"].map(name => figures(name))

    add_to_period("H2", `"least_payment": "50.00", "pay_out": ["Bo"]`)
    expect figures("Bo")[1..] == [
      "0.00 -77.96 120.17 0.00 0.00 42.21 0.00 0.00",
      "0.00 487.38 0.00 0.00 0.00 487.38 0.00 0.00",
    ]
    expect figures("Total")[1] == "0.00 132.54 1,471.61 222.93 1,095.33 642.20 -356.31 1,269.08"
    expect accounts("--period H1") == first
    expect ["Ann", "Cy", "Di"].map(name => figures(name)) == others
  })
}

test "an empty list pays nobody out" with scenarios {
  with_ledger(() => {
    add_to_period("H2", `"least_payment": "50.00", "pay_out": []`)
    expect figures("Bo")[1] == "0.00 -77.96 120.17 19.49 0.00 0.00 22.72 0.00"
  })
}

test "an author who's paid out earns their advance back with nothing held" with scenarios {
  with_ledger(() => {
    add_to_period("H1", `"pay_out": ["Di"]`)
    own = "--period H1 --author Di"
    expect figures("Di", own) == ["0.00 3,331.03 0.00 0.00 3,294.48 36.55 0.00 1,705.52"]
    expect figures("edition 3", own) == ["36.55 0.00 0.00 0.00"]
    expect figures("edition 4", own) == ["3,294.48 0.00 5,000.00 1,705.52"]
  })
}

test "paying an author out neither collects their debt nor writes it off" with scenarios {
  with_ledger(() => {
    add_to_period("H2", `"pay_out": ["Cy"]`)
    expect figures("Cy")[1..] == [
      "0.00 -156.45 78.97 0.00 0.00 0.00 -77.48 0.00",
      "-77.48 299.92 0.00 0.00 0.00 222.44 0.00 0.00",
    ]
  })
}

// Returns why the edited ledger is refused, even though only its first period is asked for.
fn refusal_after_edit(old_text: Str, new_text: Str) -> Text {
  write_file("books/ledger.json", example_ledger.replace(old_text, new_text))
  outcome = accounts("--period H1")
  message = outcome.stderr.trim_prefix("royalties: books/ledger.json: ").trim()
  expect outcome == refusal("books/ledger.json: {message}")
  message
}

test "a mistake anywhere in the ledger is refused with its period" with scenarios {
  with_ledger(() => {
    late = `"H2", "advances": [{"author": "Di", "edition": "4", "amount": "1.00"}]`
    expect refusal_after_edit(`"H2"`, late)
      == `period "H2", advance 1: it's too late, as edition "4" had sales in period "H1"`
    expect refusal_after_edit(`"4"`, `"2"`)
      == `period "H1", advance 1: Di has no contract in edition "2"`
    expect refusal_after_edit("5000.00", "0.00")
      == `period "H1", advance 1: the amount has to be above zero`
    expect refusal_after_edit("5000.00", "1.005")
      .starts_with(`period "H1": "periods[0].advances[0].amount": must be an amount`)
    expect refusal_after_edit("autumn.csv", "sales.csv")
      == `period "H3": period "H1" has the same sales file`
    expect refusal_after_edit("H3", "H1") == `period "H1": an earlier period has this name`
    expect refusal_after_edit(`"H3"`, `"H3", "reserves": "1%"`)
      == `period "H3": "periods[2]": line 5: reserves isn't allowed here. Did you mean reserve?`
    expect refusal_after_edit(`"H3"`, `"H3", "reserve": "101%"`)
      == `period "H3": "periods[2].reserve": can't be more than 100%`
    expect refusal_after_edit(`"H3"`, `"H3", "least_payment": "-1"`)
      == `period "H3": the least payment can't be negative`
    expect refusal_after_edit(`"H3"`, `"H3", "pay_out": ["Bob"]`)
      == `period "H3": Bob is in "pay_out", but isn't one of the book's authors`
    expect refusal_after_edit(`"H3"`, `"H3", "pay_out": ["Bo", "Bo"]`)
      == `period "H3": Bo is in "pay_out" twice`
  })
}

test "an amount in the ledger can't have a third decimal, or an exponent" with scenarios {
  with_ledger(() => {
    for amount in ["5.000", "1e3", "1.23457E+06"] {
      expect refusal_after_edit("5000.00", amount)
        .starts_with(`period "H1": "periods[0].advances[0].amount": must be an amount`)
    }

    expect refusal_after_edit(`"H1"`, `"H1", "least_payment": "1.500"`)
      .starts_with(`period "H1": "periods[0].least_payment": must be an amount`)

    for amount in ["5000", "5000.0"] {
      edited = example_ledger.replace("5000.00", amount).replace("20%", "0.200")
      write_file("books/ledger.json", edited)
      expect figures("Di")[0] == "0.00 3,331.03 0.00 666.20 2,635.59 29.24 0.00 2,364.41"
    }
  })
}

test "receipts can't have a third decimal, even a zero" with scenarios {
  with_ledger(() => {
    reason = "sales.csv: receipts: must be a number with at most 2 decimal places, on line 2"
    expect statements_for(sales_header + "4,,1000,39.990\n") == refusal(reason)
    write_file("books/sales.csv", sales_header + "4,,1000,39.990\n")
    expect accounts("") == refusal(`books/ledger.json: period "H1": books/` + reason)

    expect payments(statements_for(sales_header + "4,,1000,39990\n4,,-1,-39.9\n"))
      == "2,480.98 486.89 299.63 2,725.02"
  })
}

test "one sales file can't be paid twice, but a copy of it can" with scenarios {
  with_ledger(() => {
    expect refusal_after_edit("autumn.csv", "./sales.csv")
      == `period "H3": period "H1" has the same sales file`

    write_file("books/ledger.json", example_ledger)
    write_file("books/autumn.csv", example_sales)
    expect figures("Total")[2] == "-356.31 7,358.21 242.42 0.00 1,269.08 5,975.24 0.00 0.00"
  })
}

test "a mistake in any period's sales is refused with that period" with scenarios {
  with_ledger(() => {
    write_file("books/autumn.csv", concat([example_autumn, "9,,1,1.00\n"]))
    expect accounts("--period H1")
      == refusal(`books/ledger.json: period "H3": there's no edition "9"`)
    write_file("books/autumn.csv", concat([example_autumn, "4,,-1,1.00\n"]))
    expect accounts("--period H1") == refusal(
      `books/ledger.json: period "H3": books/autumn.csv: `
        + "copies and receipts can't have opposite signs, on line 3"
    )
    write_file("books/autumn.csv", concat([example_autumn, [0xe9]]))
    expect accounts("--period H1")
      == refusal(`books/ledger.json: period "H3": books/autumn.csv: isn't UTF-8`)
  })
}

test "an unknown period or author is refused, and a file that can't be read exits with 2"
    with scenarios {
  with_ledger(() => {
    expect accounts("--period H4") == refusal(`there's no period "H4"`)
    expect accounts("--author Ed") == refusal("Ed has no contract")
    expect run_command("accounts book.json x")
      == CommandResult { exit_code: 2, stderr: "royalties: \"x\": no such file or folder\n" }

    write_file(
      "books/ledger.json",
      example_ledger.replace("autumn.csv", each("fall.csv", "", `\u0000`)),
    )
    outcome = accounts("--period H1")
    expect outcome.exit_code == 2
      and outcome.stdout == ""
      and outcome.stderr.contains(`period "H3"`)
  })
}
