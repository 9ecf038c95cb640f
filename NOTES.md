# Notes

## Open questions about the spec
- **How recent is a recent coauthor?** Taken as 48 months, counting the day itself. A date in the
  future is recent.
- **What does a referee's limit count?** Taken as the reviews that they have accepted and not yet
  reported, and not reviews in a year.
- **What does it mean to expect a panel?** Taken as an average: the chances of the open offers add
  up to the empty seats, and to one reader for each subject that lacks one.
- **May a panel be larger than required?** Yes, when its seats are taken and a subject still lacks
  a reader.
- **Who is the same person, and what is the same workplace?** Editors give each person one id and
  each workplace one name. The service can't tell that "MIT" is also spelled out in full elsewhere,
  and would miss that conflict.
- **May an editor be an author?** Every editor sees every manuscript and its referees, so an
  editor's own paper should be handled somewhere else.

## Rules that must always hold
1. Nobody is offered, or goes on reviewing, a paper by themselves, a current colleague or a recent
   coauthor.
2. A referee never has more accepted reviews than the limit that they stated.
3. A panel is complete only when it has the required number of people, and every subject has a
   qualified reader.
4. A wave is enough to expect such a panel, if there are enough referees, and has nobody to spare.
5. Only the invited referee can accept, decline or report, and a report is never changed or lost.
6. A referee sees only the papers offered to them, and never who else was asked or what they wrote.
