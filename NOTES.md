# Notes

## Open questions about the spec
- **Which queries are searched?** The spec names joins and filters. We search `SELECT DISTINCT` over
  inner joins along declared references, with filters joined by `AND`. There is no `OR`, grouping or
  arithmetic.
- **May the candidates grow again?** An answer only removes candidates. But filters are derived from
  the examples, so a new example can suggest a query that no earlier search had a reason to try.
  When the answers have used up the simplest candidates, we search again and say so. A query that an
  answer ruled out never comes back.
- **What if the tables change during a session?** The examples are kept, and the search is redone.

## Rules that must always hold
1. Every query I'm offered returns all the rows I want, and none that I rejected.
2. I'm only asked about a row that some remaining candidates return and others don't, so either
   answer rules one out, and I'm never asked what I've already said.
3. When the search stops at a limit I'm told so, and I'm never told that no query exists.
4. The simplest query that fits is shown first.
5. Once my answer or my table is acknowledged, it's still there after a kill or a power cut. A command
   that's cut short happens completely or not at all.
6. My answer counts for the question that I was shown, even if I send it twice.
7. A reference never points at a missing row, and a damaged file is reported instead of believed.
