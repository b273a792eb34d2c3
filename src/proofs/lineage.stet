// Why the same credits give the same contributions.
part of lineage

proof fn same_parts(before: [Fraction], after: [Fraction], credits: [Credit]) {
  require are_parts_of(before, credits), are_parts_of(after, credits)
  require pages_credited(credits) != rational.whole(0), before.size <= after.size
  claim are_unchanged(before, after)

  prove every author, part in before { after[author].value() == part.value() } by {
    rational.times_cancels(after[author].value(), part.value(), pages_credited(credits))
  }

  prove every author in before.size..after.size { after[author].value() == rational.whole(0) } by {
    has_no_pages(author, credits)
    rational.times_cancels(after[author].value(), rational.whole(0), pages_credited(credits))
  }
}

proof fn has_no_pages(author: Int, credits: [Credit]) {
  require every credit in credits { credit.author != author }
  claim pages_credited_to(author, credits) == rational.whole(0)
}
