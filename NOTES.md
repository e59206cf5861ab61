# Notes

## Open questions
- **May one date settle the order of its whole column?** We say yes: if a column holds `13/04/2026`
  and every cell can be read day first, then month first doesn't fit, and nothing is asked about
  `03/04/2026`. The reply names the line that settled it, and the caller can overrule it. A column
  that mixes orders, where every month-first date happens to have a day of 12 or less, looks the same.
- **Whose are the recipes?** The spec has no accounts, so all callers share one set of names, and
  anyone who can connect can use, replace or delete any recipe.

## Rules that must always hold
1. A date that could mean two different days is never resolved by a silent guess.
2. My identifiers keep their leading zeros.
3. My amounts keep their exact value.
4. Every record that I send is either loaded or rejected, once, with its line number.
5. I'm only asked about a column when my answer changes what's loaded.
6. A recipe that stops fitting my file is questioned, and never applied or changed behind my back.
7. A recipe that was confirmed is still there after a crash.
