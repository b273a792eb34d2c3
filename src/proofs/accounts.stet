// The rules of the accounts, in the words of their claims.
part of accounts

// Says that this is the period that the entry gives, after the earlier ones.
spec fn Period.follows(self, earlier: [Period], book: Book, entry: PeriodEntry) -> Bool {
  @name == entry.name
    and entry.least_payment >= 0
    and are_distinct_authors(entry.pay_out, book)
    and @settlement.is_of(book, entry.sales)
    and @total.is_total_of(@accounts.map(account => account.row))
    and @accounts.size == book.authors().size
    and every author, account in @accounts {
      account.follows(latest(earlier, author), book, author, entry, @settlement)
    }
}

spec fn Account.follows(
  self,
  before: Account,
  book: Book,
  author: Int,
  entry: PeriodEntry,
  settlement: Settlement,
) -> Bool {
  name = book.authors().get(author)?.contract.author else return false
  @row.earned.units == sales.cents_at(settlement.payments, author)
    and @row.follows(before, @editions, entry.least_payment_for(name))
    and @editions.size == book.editions.size
    and every edition, standing in @editions {
      standing.follows(
        before.on(edition),
        earned_on(edition, author, settlement.lines),
        advanced_to(name, book.editions[edition].name, entry.advances),
        entry.reserve_for(name),
      )
    }
}

spec fn PeriodEntry.reserve_for(self, author: Name) -> Portion {
  if @pay_out.has(author) { Fraction.zero() } else { @reserve }
}

spec fn PeriodEntry.least_payment_for(self, author: Name) -> Money {
  if @pay_out.has(author) { 0 } else { @least_payment }
}

spec fn are_distinct_authors(listed: [Name], book: Book) -> Bool {
  every at, name in listed {
    not listed[..at].has(name) and any author in book.authors() { author.contract.author == name }
  }
}

spec fn earned_on(edition: Int, author: Int, lines: [Line]) -> Int {
  lines.sum(line => if line.product.edition == edition {
    sales.cents_at(line.payments, author)
  } else {
    0
  })
}

spec fn advanced_to(author: Str, edition: Name, advances: [Advance]) -> Int {
  advances.sum(advance => if advance.author == author and advance.edition == edition {
    advance.amount.units
  } else {
    0
  })
}

spec fn Standing.follows(
  self,
  before: Standing,
  earned: Int,
  new_advances: Int,
  reserve: Portion,
) -> Bool {
  @earned.units == earned
    and money.is_reserve(@held.units, earned, reserve)
    and @earned_so_far.units == before.earned_so_far.units + earned
    and @advanced.units == before.advanced.units + new_advances
    and @earned_back.units == min(max(@earned_so_far.units - @held.units, 0), @advanced.units)
}

spec fn Row.follows(self, before: Account, editions: [Standing], least_payment: Money) -> Bool {
  back = editions.sum(standing => standing.earned_back.units)
  balance = @brought.units + @earned.units + @released.units - @held.units - @recouped.units
  @brought == before.row.carried
    and @released == before.row.held
    and @held.units == editions.sum(standing => standing.held.units)
    and @recouped.units == back - before.editions.sum(standing => standing.earned_back.units)
    and @paid.units == (if balance >= least_payment.units { balance } else { 0 })
    and @carried.units == balance - @paid.units
    and @unearned.units
      == editions.sum(standing => standing.advanced.units - standing.earned_back.units)
}

spec fn Row.is_total_of(self, rows: [Row]) -> Bool {
  @brought.units == rows.sum(row => row.brought.units)
    and @earned.units == rows.sum(row => row.earned.units)
    and @released.units == rows.sum(row => row.released.units)
    and @held.units == rows.sum(row => row.held.units)
    and @recouped.units == rows.sum(row => row.recouped.units)
    and @paid.units == rows.sum(row => row.paid.units)
    and @carried.units == rows.sum(row => row.carried.units)
    and @unearned.units == rows.sum(row => row.unearned.units)
}

spec fn is_unsold(edition: Int, periods: [Period]) -> Bool {
  every period in periods {
    every line in period.settlement.lines { line.product.edition != edition }
  }
}

// Says that the advance is above zero, is under a contract, and is for an edition not yet sold.
spec fn Advance.is_allowed(self, book: Book, earlier: [Period]) -> Bool {
  @amount > 0 and any at, edition in book.editions {
    edition.name == @edition
      and is_unsold(at, earlier)
      and any author in edition.authors { author.contract.author == @author }
  }
}

// Says that what's earned back comes out of this author's earnings on this edition, and no other.
spec fn Standing.is_own(self, periods: [Period], author: Int, edition: Int) -> Bool {
  @earned_so_far.units == periods.sum(period => earned_on(edition, author, period.settlement.lines))
    and @held >= 0
    and @advanced >= 0
    and @earned_back.units == min(max(@earned_so_far.units - @held.units, 0), @advanced.units)
}

spec fn Standing.takes_only_its_own(self, before: Standing) -> Bool {
  @earned_back.units - before.earned_back.units
    <= max(@earned.units + before.held.units - @held.units, 0)
}

// An edition's advances only grow while it has earned nothing, so there's never a backlog to
// recoup.
proof fn recoups_its_own(
  book: Book,
  earlier: [Period],
  entry: PeriodEntry,
  period: Period,
  author: Int,
  edition: Int,
) {
  require 0 <= author < book.authors().size, 0 <= edition < book.editions.size
  require period.follows(earlier, book, entry)
  require every advance in entry.advances { advance.is_allowed(book, earlier) }
  require latest(earlier, author).on(edition).is_own(earlier, author, edition)
  claim period.of(author).on(edition).is_own(earlier + [period], author, edition)
  claim period.of(author).on(edition).takes_only_its_own(latest(earlier, author).on(edition))

  (before, now) = (latest(earlier, author).on(edition), period.of(author).on(edition))
  name = book.authors()[author].contract.author
  added = advanced_to(name, book.editions[edition].name, entry.advances)
  prove period.of(author).follows(latest(earlier, author), book, author, entry, period.settlement)
  prove now.follows(
    before,
    earned_on(edition, author, period.settlement.lines),
    added,
    entry.reserve_for(name),
  )
  prove added >= 0 and now.held >= 0
  if is_unsold(edition, earlier) {
    prove every each in earlier { earned_on(edition, author, each.settlement.lines) == 0 }
    prove before.earned_so_far == 0
  } else {
    prove every advance in entry.advances { advance.edition != book.editions[edition].name }
    prove added == 0
  }
}

proof fn keeps_nothing_back(
  book: Book,
  earlier: [Period],
  entry: PeriodEntry,
  period: Period,
  author: Int,
) {
  require 0 <= author < book.authors().size
  require period.follows(earlier, book, entry)
  require entry.pay_out.has(book.authors()[author].contract.author)
  claim period.of(author).row.held == 0 and period.of(author).row.carried <= 0

  prove period.of(author).follows(latest(earlier, author), book, author, entry, period.settlement)
  prove every standing in period.of(author).editions { standing.held == 0 }
}

// Paying other authors out doesn't change this one's figures. If two ledgers have given them the
// same figures so far, so does the next period, whoever else is in its list.
pub proof fn ignores_others_paid_out(
  book: Book,
  author: Int,
  entry: PeriodEntry,
  earlier: [Period],
  period: Period,
  other_list: List<Name>,
  other_earlier: [Period],
  other_period: Period,
) {
  require 0 <= author < book.authors().size
  require entry.pay_out.has(book.authors()[author].contract.author)
    == other_list.has(book.authors()[author].contract.author)
  require period.follows(earlier, book, entry)
  require other_period.follows(other_earlier, book, PeriodEntry { ..entry, pay_out: other_list })
  require identical(period.settlement, other_period.settlement)
  require latest(earlier, author).has_figures_of(latest(other_earlier, author))
  claim period.of(author).has_figures_of(other_period.of(author))

  (one, other) = (period.of(author), other_period.of(author))
  reserve = entry.reserve_for(book.authors()[author].contract.author)
  prove one.follows(latest(earlier, author), book, author, entry, period.settlement)
  prove other.follows(latest(other_earlier, author), book, author, entry, period.settlement)
  prove every at in 0..book.editions.size { one.editions[at] == other.editions[at] } by {
    (a, b) = (one.editions[at], other.editions[at])
    has_one_reserve(a.held.units, b.held.units, a.earned.units, reserve)
  }
}

spec fn Account.has_figures_of(self, other: Account) -> Bool {
  @row == other.row and @editions == other.editions
}

proof fn has_one_reserve(held: Int, other: Int, earned: Int, reserve: Portion) {
  require money.is_reserve(held, earned, reserve), money.is_reserve(other, earned, reserve)
  claim held == other
}
