// The rules of the accounts, in the words of their claims.
part of accounts

// Says that this is the period that the entry gives, after the earlier ones.
spec fn Period.follows(self, earlier: [Period], book: Book, entry: PeriodEntry) -> Bool {
  @name == entry.name
    and entry.least_payment >= 0
    and @settlement.is_of(book, entry.sales)
    and @total.is_total_of(@accounts.map(account => account.row))
    and @accounts.size == book.authors().size
    and every author, account in @accounts {
      account.follows(latest(earlier, author), book, author, entry, @settlement)
    }
}

spec fn Account.follows(
  self,
  before: Account,
  book: Book,
  author: Int,
  entry: PeriodEntry,
  settlement: Settlement,
) -> Bool {
  name = book.authors().get(author)?.contract.author else return false
  @row.earned.units == sales.cents_at(settlement.payments, author)
    and @row.follows(before, @editions, entry.least_payment)
    and @editions.size == book.editions.size
    and every edition, standing in @editions {
      standing.follows(
        before.on(edition),
        earned_on(edition, author, settlement.lines),
        advanced_to(name, book.editions[edition].name, entry.advances),
        entry.reserve,
      )
    }
}

spec fn earned_on(edition: Int, author: Int, lines: [Line]) -> Int {
  lines.sum(line => if line.product.edition == edition {
    sales.cents_at(line.payments, author)
  } else {
    0
  })
}

spec fn advanced_to(author: Name, edition: Name, advances: [Advance]) -> Int {
  advances.sum(advance => if advance.author == author and advance.edition == edition {
    advance.amount.units
  } else {
    0
  })
}

spec fn Standing.follows(
  self,
  before: Standing,
  earned: Int,
  new_advances: Int,
  reserve: Portion,
) -> Bool {
  @earned.units == earned
    and money.is_reserve(@held.units, earned, reserve)
    and @earned_so_far.units == before.earned_so_far.units + earned
    and @advanced.units == before.advanced.units + new_advances
    and @earned_back.units == min(max(@earned_so_far.units - @held.units, 0), @advanced.units)
}

spec fn Row.follows(self, before: Account, editions: [Standing], least_payment: Money) -> Bool {
  back = editions.sum(standing => standing.earned_back.units)
  balance = @brought.units + @earned.units + @released.units - @held.units - @recouped.units
  @brought == before.row.carried
    and @released == before.row.held
    and @held.units == editions.sum(standing => standing.held.units)
    and @recouped.units == back - before.editions.sum(standing => standing.earned_back.units)
    and @paid.units == (if balance >= least_payment.units { balance } else { 0 })
    and @carried.units == balance - @paid.units
    and @unearned.units
      == editions.sum(standing => standing.advanced.units - standing.earned_back.units)
}

spec fn Row.is_total_of(self, rows: [Row]) -> Bool {
  @brought.units == rows.sum(row => row.brought.units)
    and @earned.units == rows.sum(row => row.earned.units)
    and @released.units == rows.sum(row => row.released.units)
    and @held.units == rows.sum(row => row.held.units)
    and @recouped.units == rows.sum(row => row.recouped.units)
    and @paid.units == rows.sum(row => row.paid.units)
    and @carried.units == rows.sum(row => row.carried.units)
    and @unearned.units == rows.sum(row => row.unearned.units)
}

spec fn is_unsold(edition: Int, periods: [Period]) -> Bool {
  every period in periods {
    every line in period.settlement.lines { line.product.edition != edition }
  }
}

// Says that the advance is above zero, is under a contract, and is for an edition not yet sold.
spec fn Advance.is_allowed(self, book: Book, earlier: [Period]) -> Bool {
  @amount > 0 and any at, edition in book.editions {
    edition.name == @edition
      and is_unsold(at, earlier)
      and any author in edition.authors { author.contract.author == @author }
  }
}

// Says that what's earned back comes out of this author's earnings on this edition, and no other.
spec fn Standing.is_own(self, periods: [Period], author: Int, edition: Int) -> Bool {
  @earned_so_far.units == periods.sum(period => earned_on(edition, author, period.settlement.lines))
    and @held >= 0
    and @advanced >= 0
    and @earned_back.units == min(max(@earned_so_far.units - @held.units, 0), @advanced.units)
}

spec fn Standing.takes_only_its_own(self, before: Standing) -> Bool {
  @earned_back.units - before.earned_back.units
    <= max(@earned.units + before.held.units - @held.units, 0)
}

// An edition's advances only grow while it has earned nothing, so there's never a backlog to
// recoup.
proof fn recoups_its_own(
  book: Book,
  earlier: [Period],
  entry: PeriodEntry,
  period: Period,
  author: Int,
  edition: Int,
) {
  require 0 <= author < book.authors().size, 0 <= edition < book.editions.size
  require period.follows(earlier, book, entry)
  require every advance in entry.advances { advance.is_allowed(book, earlier) }
  require latest(earlier, author).on(edition).is_own(earlier, author, edition)
  claim period.of(author).on(edition).is_own(earlier + [period], author, edition)
  claim period.of(author).on(edition).takes_only_its_own(latest(earlier, author).on(edition))

  (before, now) = (latest(earlier, author).on(edition), period.of(author).on(edition))
  added =
    advanced_to(book.authors()[author].contract.author, book.editions[edition].name, entry.advances)
  prove period.of(author).follows(latest(earlier, author), book, author, entry, period.settlement)
  prove now.follows(
    before,
    earned_on(edition, author, period.settlement.lines),
    added,
    entry.reserve,
  )
  prove added >= 0 and now.held >= 0
  if is_unsold(edition, earlier) {
    prove every each in earlier { earned_on(edition, author, each.settlement.lines) == 0 }
    prove before.earned_so_far == 0
  } else {
    prove every advance in entry.advances { advance.edition != book.editions[edition].name }
    prove added == 0
  }
}
