// Why taking an edition's sources in two rounds leaves the stocks that its chapters account for.
part of chapters

spec fn flattened(lists: [List<Source>]) -> [Source] { lists.flat_map(list => list) }

// A chapter's other sources go after those that were picked for it, and before the next chapter's.
proof fn takes_others(
  start: [Stock],
  before: [Stock],
  after: [Stock],
  done: [Chapter],
  made: Chapter,
  picked: [List<Source>],
  others: [Source],
  chapters: [Chapter],
) {
  require picked.size > 0, identical(made.sources, picked[0] + others)
  require stocks.is_left(before, start, lineage.sources_of(done) + flattened(picked), chapters)
  require stocks.is_left(after, before, others, chapters)
  claim stocks.is_left(
    after,
    start,
    lineage.sources_of(done + [made]) + flattened(picked[1..]),
    chapters,
  )

  (front, back) = (lineage.sources_of(done) + picked[0], flattened(picked[1..]))
  stocks.takes_between(start, before, after, front, others, back, chapters)
}
