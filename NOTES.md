# Notes

## Rules that must always hold
1. A date that could mean two different days is never resolved by a silent guess.
2. My identifiers keep their leading zeros.
3. My amounts keep their exact value, and a currency sign never decides which decimal mark is used.
4. Every record that I send is either loaded or rejected, once, with its line number. If the server
   runs short of memory, my table is still either loaded or gets an `ERR` line.
5. I'm only asked about a column when my answer changes what's loaded, or it has outgrown its recipe.
6. When an order or a mark is inferred without a question, the cells that show it are never
   outnumbered by those that could be read two ways.
7. A column never mixes or changes currencies, and loads them as numbers, unless I was asked.
8. My latest answer about a column is used, until I answer about the separator. Text that I chose
   stays text in later files, and keeps its currency signs.
9. A cell with something in it only loads as `null` if I said that this very text means "no value" in
   that column, now or in its recipe. A table with such markers loads the same values as it would with
   those cells empty, given the same answers, so a marker is never evidence for an order or a mark.
10. A recipe that stops fitting my file, or that a neighboring column contradicts, is questioned. It's
    never applied until I've answered, and never changed behind my back.
11. A recipe that I've confirmed is still there after a crash, and still opens in every later version.

## Other rules
These are the ones that neither SPEC.md nor README.md gives.

### Tables and separators
- A blank or repeated name gets its column's number, as in `amount#5`.
- Spaces around a cell are dropped, even in quotes. A line break inside one is loaded as LF.
- An empty line after the header is rejected like any other record, so that every line is reported.
  That's so even in a table of one column, where a marker loads as `null`.
- A tab or a no-break space outside a cell's quotes makes them stray quotes.
- The separator is one that splits the header. If several do, those under which at least half the
  records have the right number of cells are preferred, and a tie is asked about. A header that none
  splits is one column, and counts as separated by tabs. Markers play no part in this.
- A separator that puts the table over a limit still counts in a tie, and the question says that it
  can't be used. It only drops out if another finds over twice as many columns.
- If a name has a comma and a space, as in `fee, EUR`, and at least half of the cells with a comma are
  numbers, then the separator that keeps them whole is used or offered, even if it finds one column.
  An amount such as `9,90 €` counts as a number there.
- What a recipe knows of its separator outlasts files that load no record, but not other column names.

### Columns
- If no date or number reading fits a column, it's asked about when at least half of its filled cells
  are dates, or are numbers. Otherwise it's text. So is a column whose numbers are all plain digits,
  if any has a leading zero. `$5` isn't plain digits, so `007` beside it is asked about.
- A column of dates is asked about if it would rewrite a cell whose year has a leading zero.
- Thin evidence adds no choices to a question that's asked for another reason. `03/04/26`, `05/06/26`
  and `15/04/26` are asked about for their century, and only day first is offered.
- A question that's dropped comes back if the answers no longer reject its records. While it's dropped,
  its column is loaded as it's written.
- A question cuts each row and value at 120 bytes. Records and rejected rows are never cut.

### Currencies
- The only space that a currency sign allows is between it and the number, so `- $5` and `( $5 )` aren't
  numbers. Nor is `$(5)`. A zero keeps its minus sign, so `($0.00)` loads as `-0.00`.
- A currency sign only speaks for its own cell. So `$5` beside `+4915112345678` or `1 200` is still
  asked about, as `5` would be.
- A recipe learns signs even from records that another column rejects. `forget` drops the saved ones.
- An answer about a column is also an answer about its signs, even if it wasn't asked for, or a later
  decision about a marker uncovers another.
- A new sign only puts its own column in question. When the whole recipe is judged, that column still
  counts as keeping a mark that fits it.

### Markers
- A candidate that's undecided is an ordinary cell, both when a recipe is judged and in the list of
  columns that comes before the question about it.
- The question about a candidate shows the first three records that have it in a column that's asked
  about. The reply to `ANSWER missing` is like the reply to `MISSING`.
- The text of `MISSING` is taken as it's typed, so quotes are part of it.
- A saved marker that `no` has removed isn't brought back by `keep`. Those that `forget` has set aside
  don't count towards the quota, and are gone once `CONFIRM` succeeds.

### Recipes
- A recipe only learns an order or a mark that its file showed or the caller chose. Its columns may move.
- After its saved reading, a column that has outgrown it is offered each other outcome that it would be
  offered, or settled on, with no recipe. So thin evidence gets both orders or marks.
- Only `ANSWER` about a column chooses its text. `ANSWER recipe keep` doesn't, and nor does a leading
  zero in a later file. `ANSWER recipe forget` forgets that an earlier import chose it.
- A date such as `04/25/26` turns its column to the other order, even under a recipe that expects
  four-digit years.
- `keep` isn't remembered. A neighbor that's saved as `date` or `decimal` can put the recipe in question
  with every file, until `ANSWER` gives it an order or a mark.
- An answer about the separator discards `keep`, but `forget` holds until the caller says `keep`.
- A `CONFIRM` that conflicts with another caller's change gets `ERR conflict`. Two recipes aren't the
  same if they differ in which text is open to question, or in what they know of their separator.

### Connections and memory
- A new `IMPORT` ends the one that was open, even if its table is refused.
- Saved recipes and tables that are waiting aren't counted in the half of memory that large imports
  share. If they leave an import too little, it gets `ERR busy` at once, and doesn't wait.
- After `ERR busy`, what the caller is still sending is dropped for about 10 seconds, or until it
  pauses for 2. A caller who goes on longer is reset.
