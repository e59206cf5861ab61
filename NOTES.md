# Notes

## Rules that must always hold
1. A date that could mean two different days is never resolved by a silent guess.
2. My identifiers keep their leading zeros.
3. My amounts keep their exact value, and a currency sign never decides which decimal mark is used.
4. Every record that I send is either loaded or rejected, once, with its line number. If the server
   runs short of memory, my table is still either loaded or gets an `ERR` line.
5. I'm only asked about a column when my answer changes what's loaded, or it has outgrown its recipe.
6. When an order or a mark is inferred without a question, the cells that show it are never
   outnumbered by those that could be read two ways.
7. A column never mixes or changes currencies, and loads them as numbers, unless I was asked.
8. My latest answer about a column is used, until I answer about the separator. Text that I chose
   stays text in later files, and keeps its currency signs.
9. A cell with something in it only loads as `null` if I said that this very text means "no value" in
   that column, now or in its recipe. A table with such markers loads the same values as it would with
   those cells empty, given the same answers, so a marker is never evidence for an order or a mark.
10. A recipe that stops fitting my file, or that a neighboring column contradicts, is questioned. It's
    never applied until I've answered, and never changed behind my back.
11. A recipe that I've confirmed is still there after a crash, and still opens in every later version.

## Other rules
- The first line that isn't empty is always the header. A blank or repeated name gets its column's
  number, as in `amount#5`. A name can have 256 bytes.
- Spaces around a cell are dropped, even in quotes. A line break inside one is loaded as LF.
- An empty line after the header is rejected like any other record, so that every line is reported.
- A tab or a no-break space outside a cell's quotes makes them stray quotes.
- The separator is one that splits the header. If several do, those under which at least half the
  records have the right number of cells are preferred, and a tie is asked about. A header that none
  splits is one column, and counts as separated by tabs.
- What a recipe knows of its separator outlasts `forget` and files that load no record, but not other
  column names. A change in it counts towards a conflict.
- A separator that puts the table over a limit still counts in a tie, and the question says that it
  can't be used. It only drops out if another finds over twice as many columns.
- If a name has a comma and a space, as in `fee, EUR`, and at least half of the cells with a comma are
  numbers, then the separator that keeps them whole is used or offered, even if it finds one column.
  An amount such as `9,90 €` counts as a number there.
- A column is judged by every record that has the right number of cells, even one that another
  column will reject. But its question is dropped for as long as the answers reject every record that
  its choices differ on. It's then loaded as it's written, and the recipe learns nothing about it.
- If no date or number reading fits a column, it's asked about when at least half of its filled cells
  are dates, or are numbers. Otherwise it's text. So is a column whose numbers are all plain digits,
  if any has a leading zero. `$5` isn't plain digits, so `007` beside it is asked about.
- The only space that a currency sign allows is between it and the number, so `- $5` and `( $5 )` aren't
  numbers. Nor is `$(5)`. A zero keeps its minus sign, so `($0.00)` loads as `-0.00`.
- A currency sign only speaks for its own cell. So `$5` beside `+4915112345678` or `1 200` is still
  asked about, as `5` would be.
- A recipe learns the signs of the cells that their column's reading can read, even in records that
  another column rejects. It drops them with any reading that isn't of numbers, and with `forget`.
- An answer about a column is also an answer about its signs, even if it wasn't asked for, or a later
  decision about a marker uncovers another.
- A new sign only puts its own column in question. When the whole recipe is judged, that column still
  counts as keeping a mark that fits it.
- A column of dates is asked about if it would rewrite a cell whose year has a leading zero.
- Thin evidence adds no choices to a question that's asked for another reason. `03/04/26`, `05/06/26`
  and `15/04/26` are asked about for their century, and only day first is offered.
- A column that has outgrown its saved reading is offered that one first, and then each other outcome
  that it would be offered, or settled on, with no recipe. So thin evidence gets both orders or marks.
- A recipe only learns an order or a mark that its file showed or the caller chose, and learns nothing
  from an empty column. Its columns are matched by name, so they may move.
- Only `ANSWER` about a column chooses its text. `ANSWER recipe keep` doesn't, and nor does a leading
  zero in a later file. `ANSWER recipe forget` forgets that an earlier import chose it.
- The whole recipe is questioned if the separator or the column names change, or if a column turns to
  the opposite order or mark while another would go on using a saved one. A date such as `04/25/26`
  shows its order, even to a recipe that expects four-digit years.
- A neighbor that's saved as inferred text counts against a saved order or mark once that text is
  outgrown.
- `keep` isn't remembered. A neighbor that's saved as `date` or `decimal` can put the recipe in question
  with every file, until `ANSWER` gives it an order or a mark.
- An answer about the separator discards the answers about columns, `keep` and this import's decisions
  about markers, but `forget` holds until the caller says `keep`.
- A recipe is judged with its saved markers empty. A candidate that's undecided is an ordinary cell,
  both there and in the list of columns that comes before the question about it.
- The question about a candidate shows the first three records that have it in a column that's asked
  about. The reply to `ANSWER missing` is like the reply to `MISSING`.
- The text of `MISSING` is taken as it's typed, so quotes are part of it. A saved marker that `no` has
  removed isn't brought back by `keep`. What `forget` has set aside is gone once `CONFIRM` succeeds.
- Saved markers don't count towards the quota while `forget` has set them aside.
- Markers play no part in finding the separator. In a table of one column, a marker loads as `null`,
  though an empty line is rejected.
- `CONFIRM` gets `ERR conflict` if someone else has changed or deleted the recipe since the table
  arrived, unless they saved the same one. Text that's open to question isn't the same as text that
  isn't. No record is sent before the recipe is on disk.
- A command can have 1,024 bytes. A longer one gets `ERR too-large`, and closes the connection.
- A new `IMPORT` ends the one that was open, even if its table is refused.
- A recipe's name has 1 to 64 ASCII letters, digits, `-`, `_` or `.`. The server holds 10,000 recipes.
- Large imports share half of the memory limit. One that finds no room in 60 seconds gets `ERR busy`.
- Saved recipes and tables that are waiting aren't counted in that half. If they leave an import too
  little, it gets `ERR busy` at once, and doesn't wait.
- After `ERR busy`, what the caller is still sending is dropped for about 10 seconds, or until it
  pauses for 2. A caller who goes on longer is reset.
- The server takes one connection for each 64 MiB of its memory limit. The next gets `ERR busy`.
- While memory is three quarters full, a `CONFIRM` that adds to the recipes gets `ERR storage`.
- A connection is closed after 30 silent minutes between commands, or 2 within a table, or if it reads
  none of a reply for a minute. A table has 10 minutes to arrive.
- A question cuts each row and value at 120 bytes. Records and rejected rows are never cut.
