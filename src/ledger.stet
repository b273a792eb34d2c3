// Reads a ledger file. Its periods name their sales files, which it's for the caller to read. A
// path that's repeated is refused, but only the caller can tell if two others lead to one file.
import json { Json }
import ./accounts { Advance, PeriodEntry }
import ./fraction { Fraction, Portion }
import ./money { Money }
import ./names { Name }
import ./problems { PeriodRefusal }
import ./sales { Sale }

pub type Ledger { pub readonly periods: Periods }
pub type Periods = List<LedgerPeriod> where not it.is_empty(), "can't be empty"

Ledger is Json

pub type LedgerPeriod {
  pub readonly name: Name,
  pub readonly sales: Text? = none,  // a path, from the ledger's folder
  advances: List<LedgerAdvance> = [],
  reserve: Portion = Fraction.zero(),
  least_payment: Amount = Amount { value: 0 },
  pay_out: List<Name> = [],
}

LedgerPeriod is Json

data LedgerAdvance { author: Name, edition: Name, amount: Amount }

// Money would be read from a number too, which whatever wrote the file may have rounded.
data Amount { value: Money }

Amount is Shown {
  fn text(self) -> Text { @value.text() }
}

Amount is FromText {
  misfit = "must be an amount with at most two decimals, such as \"12.50\""

  fn read(text: Str) -> Amount? {
    if not money.is_plainly_written(text) { return none }
    Amount { value: try Money.read(text) }
  }
}

// A mistake in the JSON, and the period that it's in, if that has a name.
pub data LedgerError { period: Name?, error: json.Error }

pub LedgerError is Shown {
  fn text(self) -> Text {
    period = @period.map(name => "period \"{name}\": ") else ""
    "{period}{@error}"
  }
}

// An unknown field is refused, since a misspelled "reserve" would pay out what should be held.
pub fn Ledger.from_json(text: [u8]) -> Ledger fails LedgerError | PeriodRefusal {
  ledger = json.decode_strict<Ledger>(text) catch error {
    fail LedgerError { period: period_with(error, text), error }
  }

  var periods_by_path = Map<Text, Name>()
  for period in ledger.periods {
    path = period.sales else continue
    if periods_by_path.get(path) is some(earlier) {
      fail PeriodRefusal { period: period.name, problem: :same_sales(earlier) }
    }

    periods_by_path[path] = period.name
  }

  ledger
}

fn period_with(error: json.Error, text: [u8]) -> Name? {
  (position, _) = (try error.path.strip_prefix("periods[")).cut(']')
  document = json.parse_with(text, json.Options { allow_duplicates: true }) catch _ { return none }
  Name.of(try document.at("periods").item(try position.to_int()).at("name").as_text())
}

// `sold` is what the period's sales file holds.
pub fn LedgerPeriod.entry(self, take sold: List<Sale>) -> PeriodEntry {
  PeriodEntry {
    name: @name,
    sales: sold,
    advances: @advances.map(advance => Advance {
      author: advance.author,
      edition: advance.edition,
      amount: advance.amount.value,
    }),
    reserve: @reserve,
    least_payment: @least_payment.value,
    pay_out: @pay_out,
  }
}
