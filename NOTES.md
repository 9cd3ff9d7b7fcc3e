# Notes

## Open questions
- **When is repeated text a banner, and when is it advice that several pages give?** The spec doesn't
  say. Where it's unclear, the text counts as the page's own, since a missed change of dose does more
  harm than a date that's too new.
- **Is a date that happens to be today's a build stamp?** "Boil water until January 9" may be extended
  on the 10th. It counts as the page's own until something shows that it only follows the build.

## Rules that must always hold
1. A change to a shared banner or a build stamp never advances a page's date.
2. Any changed number in a page's own text always advances it.
3. A page that vanishes and returns the same keeps its earlier date, and so does one that moves.
4. A page's date never goes back.
5. A wipe, a folder swap or a half-written build isn't taken for a change.
6. A crash or a power cut never loses the dates.
7. The site is only read, and never changed.
