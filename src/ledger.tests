import csv
import random
import ./helpers { ratio, sales_of, verdict }

// Reads a ledger whose second period, "H2", has these other fields.
fn with_fields(fields: Str) -> Ledger {
  Ledger.from_json(
    `{"periods": [{"name": "H1", "sales": "a.csv"}, {` + fields + `, "name": "H2"}]}`
  )
}

fn verdict_on(fields: Str) -> Text { verdict(() => with_fields(fields)) }

fn advance_of(amount: Str) -> Text {
  `"advances": [{"author": "Di", "edition": "4", "amount": ` + amount + "}]"
}

test "a period has what was entered for it, and nothing of another's" {
  fields = `"sales": "b.csv", "reserve": "1/3", "least_payment": "50", ` + advance_of(`"12.5"`)
  periods = with_fields(fields + `, "pay_out": ["Cy", "Bo"]`).periods
  sold = [Sale { edition: "4", copies: 1, receipts: 5.00 }]
  expect periods.map(period => period.sales) == ["a.csv", "b.csv"]
  expect periods[0].entry([]) == PeriodEntry { name: "H1" }
  expect periods[1].entry(sold) == PeriodEntry {
    name: "H2",
    sales: sold,
    advances: [Advance { author: "Di", edition: "4", amount: 12.50 }],
    reserve: ratio(1, 3),
    least_payment: 50.00,
    pay_out: ["Cy", "Bo"],
  }
}

test "a mistake in a period is refused with its name" {
  expect verdict_on(`"reserves": "1"`)
    == `period "H2": "periods[1]": line 1: reserves isn't allowed here. Did you mean reserve?`
  expect verdict_on(`"reserve": "101%"`)
    == `period "H2": "periods[1].reserve": can't be more than 100%`
  expect verdict_on(`"pay_out": ["Bo", ""]`)
    .starts_with(`period "H2": "periods[1].pay_out[1]": can't be blank`)
  expect verdict_on(advance_of("5"))
    == `period "H2": "periods[1].advances[0].amount": must be a string`
  expect verdict_on(advance_of(each(`"1.005"`, `"92233720368547758.08"`)))
    == `period "H2": "periods[1].advances[0].amount": must be an amount `
      + `with at most two decimals, such as "12.50"`
  expect verdict_on(
    each(`"least_payment": 5`, `"reserve": "0", "reserve": "1"`, advance_of(`"1", "paid": true`))
  ).starts_with(`period "H2": `)
}

type Place = receipts | advance | least_payment

// Returns what the text is read as there, or none if it's refused with its line or its period.
fn read_as(place: Place, text: Str) -> Money? {
  if place is :receipts {
    rows = "4,,0,1\n\n4,,0, {text}\n"
    sold = sales_of(rows) catch csv.RecordError { column: "receipts", line: 4, .. } { return none }

    return sold[1].receipts
  }

  quoted = json.quote(text)
  fields = if place is :advance { advance_of(quoted) } else { `"least_payment": ` + quoted }
  ledger = with_fields(fields) catch LedgerError { period: some("H2"), .. } { return none }
  entry = ledger.periods[1].entry([])
  if place is :advance { entry.advances[0].amount } else { entry.least_payment }
}

test "any amount is read as it's written, unless it has a third decimal or an exponent" (
  whole: u32,
  seed: u64,
) {
  var rng = random.new(seed)
  digits = List.filled_by(rng.below(6), _ => rng.below(2) * rng.below(10))
  sign = ["", "+", "-"][rng.below(3)]
  point = if digits.is_empty() and rng.below(2) == 0 { "" } else { "." }
  exponent = if rng.below(3) > 0 { "" } else { ["e0", "E3", "e-1", "E+06"][rng.below(4)] }
  text = "{sign}{whole}{point}{digits.map(digit => "{digit}").join("")}{exponent}"

  found = read_as(each(Place.all), text)
  if digits.size > 2 or exponent != "" {
    expect found is none
  } else {
    cents = 100 * Int(whole) + 10 * (digits.get(0) else 0) + (digits.get(1) else 0)
    expect found == Money.units(if sign == "-" { -cents } else { cents })
  }
}

test "a sales path can't be given twice, as it's written" {
  expect verdict_on(`"sales": "a.csv"`) == `period "H2": period "H1" has the same sales file`
  expect verdict_on(`"sales": "./a.csv"`) == "accepted"
}

test "a mistake that's in no named period is refused too" {
  text = each(
    "",
    "\{}",
    `{"periods": []}`,
    `{"periods": [{}]}`,
    `{"periods": [{"name": " "}]}`,
    `{"periods": [{"name": "H1"}], "reserve": "0"}`,
  )
  expect Ledger.from_json(text) fails LedgerError { period: none, .. }
}
