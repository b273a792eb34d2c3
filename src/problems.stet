import ./fraction { Fraction }
import ./names { Name }

// The reasons for which the library refuses what it's given.
pub type Problem =
  | no_contract(Name)
  | two_contracts(Name)
  | left_out(author: Name, terms: List<Term>)
  | looks_like(Name)
  | not_joining(Name)
  | not_new(Name)
  | already_retired(Name)
  | not_retired(Name)
  | nobody_active
  | overpromised(total: Fraction)
  | two_editions
  | no_chapters
  | two_chapters
  | no_earlier_edition
  | unknown_edition(Name)
  | unknown_chapter(edition: Name, title: Name)
  | too_few_pages(title: Name, wanted: Int, left: Int)
  | too_few_pages_by(title: Name, author: Name, wanted: Int, left: Int)
  | no_page_count(title: Name, author: Name)
  | no_pages
  | too_long
  | nothing_to_rewrite
  | no_writers
  | nothing_written
  | retired_writer(Name)
  | opposite_signs(sale: Size)
  | sales_too_large
  | different_book
  | two_periods
  | unknown_period(Name)
  | same_sales(period: Name)
  | negative_least_payment
  | not_above_zero
  | no_contract_in(author: Name, edition: Name)
  | already_sold(edition: Name, period: Name)
  | unknown_payee(Name)
  | paid_out_twice(Name)
  | total_too_large

// A term of a contract, and the value that ends it.
pub table Term | ending: Str {
  floor        | `"0"`
  step_down    | "[]"
}

pub Problem is Shown {
  fn text(self) -> Text {
    match self {
      :no_contract(author) => "{author} has no contract"
      :two_contracts(author) => "{author} has two contracts"
      :left_out(author, terms) => "the new contract for {author} leaves out the old one's "
        + terms.map(term => "\"{term.name}\" (write {term.ending} to end it)").join(" and ")
      :looks_like(author) =>
        "a contract's name looks like that of {author}, but is typed differently"
      :not_joining(author) => "a contract has the new name {author}, "
        + "which is neither among this edition's writers nor in \"joining\""
      :not_new(author) => "{author} is joining, but isn't getting a first contract"
      :already_retired(author) => "{author} has already retired"
      :not_retired(author) => "{author} is returning, but hadn't retired"
      :nobody_active => "there has to be an active author"
      :overpromised(total) =>
        "the floors and the retired authors' shares come to {total}, which is more than the whole"
      :two_editions => "an earlier edition has this name"
      :no_chapters => "it has no chapters"
      :two_chapters => "another chapter of this edition has this title"
      :no_earlier_edition => "a first edition has nothing to take pages from"
      :unknown_edition(name) => "there's no edition \"{name}\""
      :unknown_chapter(edition, title) => "edition \"{edition}\" has no chapter \"{title}\""
      :too_few_pages(title, wanted, left) =>
        "it takes {wanted.with_noun("page", "pages")} from \"{title}\", which has {left} left"
      :too_few_pages_by(title, author, wanted, left) =>
        "it takes {wanted.with_noun("page", "pages")} by {author} from \"{title}\", "
          + "which has {left.with_noun("whole page", "whole pages")} of theirs left"
      :no_page_count(title, author) =>
        "it takes pages by {author} from \"{title}\", but doesn't say how many"
      :no_pages => "it neither takes nor adds any pages"
      :too_long => "it has too many pages to count"
      :nothing_to_rewrite => "it's rewritten, but takes no pages from an earlier chapter"
      :no_writers => "it has rewritten or added pages, but no writers"
      :nothing_written => "it has writers, but no rewritten or added pages"
      :retired_writer(author) => "{author} has retired, and can't be one of its writers"
      :opposite_signs(sale) => "the copies and receipts of sale {sale + 1} have opposite signs"
      :sales_too_large => "the sales add up to more than can be counted"
      :different_book => "the sales were settled with a different book"
      :two_periods => "an earlier period has this name"
      :unknown_period(name) => "there's no period \"{name}\""
      :same_sales(period) => "period \"{period}\" has the same sales file"
      :negative_least_payment => "the least payment can't be negative"
      :not_above_zero => "the amount has to be above zero"
      :no_contract_in(author, edition) => "{author} has no contract in edition \"{edition}\""
      :already_sold(edition, period) =>
        "it's too late, as edition \"{edition}\" had sales in period \"{period}\""
      :unknown_payee(name) => "{name} is in \"pay_out\", but isn't one of the book's authors"
      :paid_out_twice(author) => "{author} is in \"pay_out\" twice"
      :total_too_large => "a total is too large to hold"
    }
  }
}

// A problem with an edition's entry, and where it is.
pub data Refusal { edition: Name, chapter: Name? = none, problem: Problem }

pub Refusal is Shown {
  fn text(self) -> Text {
    chapter = @chapter.map(title => ", chapter \"{title}\"") else ""
    "edition \"{@edition}\"{chapter}: {@problem}"
  }
}

// A problem with a period's entry, and the position of the advance that has it, if one does.
pub data PeriodRefusal { period: Name, advance: Size? = none, problem: Problem }

pub PeriodRefusal is Shown {
  fn text(self) -> Text {
    advance = @advance.map(at => ", advance {at + 1}") else ""
    "period \"{@period}\"{advance}: {@problem}"
  }
}
