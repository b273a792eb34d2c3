// These tests run the real main on a simulated machine. So do those in the files beside this one,
// which share its helpers.
import server/scenarios { CommandResult, run_command, start_command, write_file }
import ../helpers { example_json, sales_header }

pub const example_sales: [u8] = embed "../../example/sales.csv"

pub fn with_tool(scene: fn()) {
  scenarios.run(main, autostart: false, () => {
    write_file("book.json", example_json)
    write_file("sales.csv", example_sales)
    scene()
  })
}

pub fn refusal(message: Str) -> CommandResult {
  CommandResult { exit_code: 1, stderr: "royalties: {message}\n" }
}

// Writes the example book, with these editions after its own.
pub fn add_editions(editions: [Text]) {
  write_file("book.json", concat([example_json.cut_last(']').0, ",", editions.join(","), "]}"]))
}

pub fn shares_after_edit(old_text: Str, new_text: Str) -> CommandResult {
  write_file("book.json", example_json.replace(old_text, new_text))
  run_command("shares book.json")
}

// Returns a column of a table of shares, counting from the right.
pub fn column(table: Str, place: Size) -> Text {
  rows = table.lines()[2..].map(row => row.words().list())
  rows.map(cells => cells[cells.size - place]).join(" ")
}

pub fn statements_for(sales: Str) -> CommandResult {
  write_file("sales.csv", sales)
  run_command("statements book.json sales.csv")
}

pub fn payments(outcome: CommandResult) -> Text {
  outcome.stdout.lines().filter_map(line => line.strip_prefix("Payment: ")).join(" ")
}

test "each other exit code" with scenarios {
  with_tool(() => {
    expect run_command("shares book.json --edition 5") == refusal(`there's no edition "5"`)
    expect run_command("shares x")
      == CommandResult { exit_code: 2, stderr: "royalties: \"x\": no such file or folder\n" }
    expect run_command("shares book.json --chapter Tools").exit_code == 2
    expect run_command("--help").stdout.contains("usage")
  })
}

test "a reader that goes away ends the tool with 141" with scenarios {
  with_tool(() => {
    process = start_command("shares book.json")
    process.close_output()
    expect process.wait_for_exit(1m) == 141
  })
}
