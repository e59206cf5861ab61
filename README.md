# Questions Before the Import

A TCP server that infers a pasted table's column types, and asks only about the ambiguities that
would change the values being loaded. It returns clean records and rejected rows, and saves a recipe
for the next file.

    stet build
    tmp/main --listen 127.0.0.1:7070 --data data

There's no sign-in and no encryption, so listen only where you trust every caller. All callers share
the recipes, with no accounts or quotas, so anyone can use, replace or delete any of them.

## A dialogue
Connect with any line client, such as `nc 127.0.0.1 7070`. Lines that you send are marked `>` here.

    > IMPORT orders
    > id;ordered;amount
    > 007;03/04/2026;1.234,50
    > 012;05/05/2026;9,90
    > 013;01/02/2026
    > .
    TABLE 3 records, separated by semicolon
    COLUMN 1 "id" text (inferred: "007" on line 2 can't be integer)
    COLUMN 2 "ordered" open (dmy or mdy or text)
    COLUMN 3 "amount" decimal_comma (inferred: "1.234,50" on line 2 can't be decimal_point)
    QUESTION How should column 2 "ordered" be read?
    CHOICE dmy: a date with the day first; rejects 0
    CHOICE mdy: a date with the month first; rejects 0
    CHOICE text: text, kept as it's written; rejects 0
    ROW 2 "007;03/04/2026;1.234,50" dmy="2026-04-03" mdy="2026-03-04" text="03/04/2026"
    ASK 2 dmy mdy text
    > ANSWER 2 dmy
    TABLE 3 records, separated by semicolon
    COLUMN 1 "id" text (inferred: "007" on line 2 can't be integer)
    COLUMN 2 "ordered" dmy (your answer)
    COLUMN 3 "amount" decimal_comma (inferred: "1.234,50" on line 2 can't be decimal_point)
    OK ready: CONFIRM will load 2 and reject 1
    > CONFIRM
    RECORD 2 {"id":"007","ordered":"2026-04-03","amount":"1234.50"}
    RECORD 3 {"id":"012","ordered":"2026-05-05","amount":"9.90"}
    REJECT 4 {"reason":"it has 2 cells, and the header has 3","text":"013;01/02/2026"}
    OK loaded 2, rejected 1, saved recipe orders

The next `IMPORT orders` uses that recipe, and asks nothing while it fits. This file doesn't:

    > IMPORT orders
    > id;ordered;amount
    > 120;04/25/2026;5,00
    > .
    QUESTION This table no longer fits its recipe. Should the recipe still be used?
    CHANGE column "ordered" was dmy, but "04/25/2026" on line 2 is mdy
    CHOICE keep: use its readings where they fit, and ask about the rest
    CHOICE forget: infer every column again
    ASK recipe keep forget

## Commands
| Command | What it does |
|-|-|
| `IMPORT name` | Begins an import under the recipe `name`. Send the table, and then a line with only `.` |
| `IMPORT name UNTIL marker` | The same, but the table ends at `marker`. A program should pick one that isn't a line of its table |
| `ANSWER 2 dmy` | Gives a column any reading, whether or not it was asked about |
| `ANSWER separator semicolon` | Or `comma`, `tab` or `bar` |
| `ANSWER recipe keep` | Or `forget`, to infer every column again |
| `ANSWER missing yes` | Or `no`, about the candidate that's in question |
| `MISSING 2 yes not set` | Says that the rest of the line means "no value" in column 2, or with `no` that it doesn't. `all` stands for every column |
| `STATUS` | Lists the columns, and repeats the question |
| `CONFIRM` | Saves the recipe, returns the records and ends the import |
| `RECIPES`, `RECIPE name`, `DELETE name` | Lists, shows or deletes saved recipes |
| `HELP`, `QUIT` | |

Each reply ends with one line: `OK …`, `ASK topic choice choice…` or `ERR word …`. The server closes
the connection after a line that isn't a command, a malformed `IMPORT`, or a table with too many
bytes or lines, so that the rest of a table isn't run as commands.

A table is UTF-8 with a header, quoted as CSV is. Its lines are numbered from 1, counting the header.
Each value comes back as a JSON string, so that nothing rounds it, or as `null` if the cell is empty
or is a marker. The server keeps only recipes, and not records. A table can have 16 MiB, 200,000 lines,
1,000 columns and 2,000,000 cells. The largest take up to 8 seconds and about 350 MB, so give the
server at least 512 MB.

An import that finds too little memory gets `ERR busy`, and its connection is closed. That can be the
reply to any command. If it ends a reply to `CONFIRM`, the recipe may have been saved, but discard any
records that came before it. Send the table again once other callers are done. Saved recipes take memory
too, so if that doesn't help, `DELETE` some or give the server more.

Ordinary spaces before a cell's opening quote or after its closing one are dropped, as in
`1, "Smith, J"`. A record with any other stray quote is rejected as one line, and reading goes on with
the next. So if it has a quoted cell of several lines, a line from inside that cell can load as a record.

A lone column headed `fee,EUR`, with no space, is read as two columns, and so `12,50` under it as `12`
and `50`. `ANSWER separator tab` overrules that, and the recipe remembers it.

## Readings
| Reading | Reads | As |
|-|-|-|
| `integer` | `-12` | `-12` |
| `decimal_point`, `decimal_comma` | `1,234.50`, `1.234,50`. Spaces or `'` can group thousands too | `1234.50` |
| `decimal` | either of those, but not `1,234`, which could be two amounts | |
| `dmy`, `mdy` | `3/4/2026`, with `/`, `.` or `-`. Every date reading takes `2026-04-03` as year, month, day | `2026-04-03`, `2026-03-04` |
| `date` | either of those, but not `3/4/2026`, which could be two days | |
| `dmy_20xx`, `mdy_19xx`, `date_20xx`, … | the same, and `3/4/26` in that century | |
| `text` | anything, including `007`, `5 EUR`, `3 Apr 2026` and times of day | what was written |

`decimal_point`, `decimal_comma` and `decimal` also read a number with one currency sign, `$`, `€`, `£`
or `¥`, before or after it, and load it without the sign. One space may stand between them, whether
ordinary, no-break or narrow no-break.

| Written | Loads as |
|-|-|
| `$1,234.50`, `1.234,50 €` | `1234.50` |
| `-$3.10`, `$-3.10`, `-3,10€` | `-3.10` |
| `($12.00)`, `(12,00 €)` | `-12.00` |

Parentheses only make an amount negative if it has a currency sign, and no `-` or `+`. So `(12.00)` and
`(-$5)` aren't numbers, and nor are `US$5`, `5 EUR` and `$007`. `integer` takes no currency sign.

These amounts count as numbers when a column is inferred or its recipe is judged, and numbers with no
sign may stand among them. A sign never decides the mark, so `£1,234` is asked about as `1,234` is. A
cell that has one is never taken for an identifier. Choose `text` to keep the signs.

A column of numbers that has two different signs is asked about, since `$5` and `€5` would both load as
`5`. The question names the signs, shows a row with each, and offers `text` last. Markers and numbers
with no sign don't count.

A column is settled without a question if the date or number readings that fit all its cells agree.
You're asked if they disagree, if a year has two digits, if a few cells spoil a column of dates or
numbers, or if cells such as `+4915112345678` or `01-13-0042` may be identifiers. A question is
dropped if your answers reject every record that its choices differ on.

You're also asked if the evidence for an order or a mark is thin. The server counts the cells that
only fit that one, such as `13/04/2026` or `48,25`, and the cells that the opposite one would load as
a different value, such as `03/04/2026` or `52,000`. Repeats count each time. If the second count is
greater, it offers both orders or marks. Otherwise it settles the column, even on a tie, and the reply
names a cell that shows why. A saved reading that fits isn't put to this count.

No count can always be right. A column with just `52,000` and a mistyped `48,25` is a tie, so it loads
as 52.000 and 48.25, and its recipe learns the decimal comma. `ANSWER` overrules that.

## Markers
A marker is a text that you've said means "no value" in one column. It matches a whole cell exactly,
case and currency sign included, after unquoting and trimming, and never the header. A matching cell
counts as empty in every rule about columns and recipes, and loads as `null` under any reading. Rejected
rows still show what was written.

The usual candidates are `NULL`, `null`, `\N`, `NA`, `N/A`, `n/a`, `#N/A`, `NaN`, `nan`, `None` and `-`.
After the separator and the recipe, you're asked about each one that's in a column where it's undecided:

    QUESTION Does "NULL" mean that a value is missing?
    FOUND 2 "signed": 1 cell, first on line 3
    CHOICE yes: load these cells as null
    CHOICE no: read them like any other cell
    ROW 3 "008;NULL;9,90" yes=null no="NULL"
    ASK missing yes no

The answer is for just the columns that are named. Until then, `CONFIRM` is refused, and an `ANSWER`
about a column gets `ERR topic`.

`MISSING` decides any text of 1 to 64 bytes, even a date or a number, whether or not the table has it.
A column can have ten markers beyond the candidates, and the next gets `ERR quota`. `no` overrules a
candidate, and just removes any other marker. The latest decision wins. While the separator or the
recipe is in question, `MISSING` gets `ERR topic`. The list of columns ends with a line for each
decision, such as `MISSING 2 yes "NULL"`.

After each decision, your answers about columns stand, and the other columns are decided afresh. Unless
you've answered about the recipe, it's judged afresh too, and may now be questioned. An answer about the
separator discards this import's decisions. `keep` and `forget` don't, but `forget` sets aside the saved
ones. `keep` then gets `ERR quota` if they no longer fit beside the new ones, until you remove some.

`CONFIRM` saves each column's decisions under its name, and `RECIPE` shows them. They last through files
that don't have the text, and count towards a conflict. A column with only markers teaches no reading.

A recipe doesn't record which cells taught it an order or a mark, so a new marker doesn't put that
lesson in question. If only `31/12/9999` taught it `dmy`, and a later import makes that text a marker,
`dmy` is still saved and used. `ANSWER recipe forget`, or an `ANSWER` about the column, overrules it.

## Recipes
A column is asked about when its saved reading stops fitting, with that reading as the first choice.

A recipe remembers the currency signs of a column that's read as numbers, though `RECIPE` doesn't show
them. A file with another sign is asked about in the same way, and `CONFIRM` then saves that file's signs
in place of the old. A file with no new sign leaves them alone.

A saved reading with no signs takes one without a question, but not two. That includes every recipe from
before signs were saved. So if dollars taught such a recipe its decimal point, and its next file has only
euros, `52.000 €` still loads as `52.000`. To close that gap, confirm a file with the usual sign first.

A table with the recipe's column names gets its separator, unasked, if you chose that or a loaded record
showed it. Otherwise, as after an export with only a header, the separator is found as if there were no
recipe. A recipe from before the server told these apart is trusted if any of its columns has a reading.

Text that was only inferred stays open to question. It stops fitting when a later file's column would,
with no recipe, be asked about or have a cell rewritten. Text is never questioned if you chose it, if
it was inferred from a column with a cell such as `007`, or if it was saved before the server told
these apart. `RECIPE` shows them all as `text`.

The whole recipe is questioned if the separator or the names change, or if one column turns to the
other order or mark while another would keep its own. It's also questioned if a neighbor contradicts
it, which is when all of these are so:

- A column would go on using its saved order, and has a cell that the opposite order would load as
  another day.
- None of that column's cells fits only its saved order.
- Another column has a cell that only fits the opposite order, with a year of either length. A
  `CHANGE` line names that column, cell and line.
- That other column isn't saved with an order, nor as text that still fits.

The same goes for marks.

This import's answers about columns stand after `keep` or `forget`. An answer about the separator
discards them.

## What's proved
These hold for every table, recipe and series of answers. They say nothing of a call that panics or
runs out of memory, and they rely on Stet's libraries for CSV, dates and storage.

Two jobs that they depend on are only tested. One is finding the separator: the rules are about the
cells that it makes, so they don't stop `12,50` from being split in two. The other is telling which
spellings count as a date, a number or an amount.

- **Markers.** A cell loads as `null` exactly when it's empty or is a marker of its column. The caller's
  latest decision since any answer about the separator says whether it's a marker. If there's none, the
  recipe does, unless it's forgotten. Every rule below treats a marker as an empty cell. No record is
  sent while a column has an undecided candidate. A question names exactly the columns where its
  candidate is undecided, and its answer is for those. A confirmed recipe has each column's decisions
  under its name.
- **Columns.** Each value comes from its own record and column, under that column's reading. The reading
  is the caller's latest answer since any about the separator. Failing that, it's the one saved for the
  column's name, unless the recipe is forgotten. Failing that, it's inferred from every record that has
  the right number of cells. A column's question is only dropped if each of its choices would have
  loaded the same values.
- **No guessing.** Inference never settles a column if a date or number reading that fits all of it would
  load something else. It never assumes a century, and a reading that it settles on rejects no cell.
- **Dates.** With no answer or saved reading, a cell that could be two days is only loaded as a
  date if another cell of its column rules out the other order. A loaded date is the day that its
  cell's three numbers name, in the order and century that the reading's name says.
- **Evidence.** If a column's order or mark is inferred from this table, the cells that rule out the
  opposite one are at least as many as those that could be two days or two amounts.
- **Identifiers.** Every reading loads a cell of plain digits exactly as it is, or rejects it. A code with
  punctuation has no such promise: `+49.1511234` is taken for a number, and loses its `+`.
- **Amounts.** A number keeps every digit, and its fraction begins at the mark that the reading's name
  says. It loads with a `-` exactly when its cell has a `-` or a `(`. A currency sign never decides the
  mark: under either one, an amount is read just as its number is, with a `-` for its parentheses.
  That the number itself only loses a `+` and its separators of thousands is only tested.
- **Records.** The header begins at the first line that isn't empty, and its columns get names that
  all differ. Each line after it is in exactly one record. It's read as CSV, once the ordinary spaces
  around its cells' quotes are dropped. A record has several lines exactly when a quote that's left open
  on its first is closed as CSV allows. Its cells are those of the first CSV row in its lines. That
  those lines never hold a second row is only tested. Each record is loaded or rejected under its own
  line number, and is only rejected for a fault that it really has.
- **Questions.** A question about an inferred column has at least two choices. Any two choices for a
  column differ on one of its cells, and the outcome of every reading that fits is among them. No
  record is sent while a question is open.
- **Text.** `text` loads a cell as it's written, with any currency sign. It's saved as open to question
  exactly when nobody answered about it, and it was open already or has just been inferred from a
  column with no cell such as `007`. A later file keeps such text exactly when inference would ask
  nothing and rewrite no cell. Other saved text is never questioned.
- **Currencies.** If you haven't answered about a column and it's read as numbers, each of its signs is
  one that's saved with its reading. If there are none, or the recipe is forgotten, it has at most one.
  A column that's confirmed as numbers keeps those saved signs, unless the cells that its reading can
  read have a new one. It then has just theirs. Any other column is saved with none.
- **Recipes.** A saved date or number reading is kept if it fits every cell and currency sign, and is
  questioned otherwise. The whole recipe is questioned if the separator or the names have changed, if
  one column has turned to the other order or mark while another would keep its own, or if a neighbor
  contradicts it. No saved reading is then used until the caller has answered about the recipe. A
  confirmed recipe has just its table's columns. Each has its reading, unless that was inferred from an
  empty column or its question was dropped.
- **Saving.** Only the code for `CONFIRM` and `DELETE` changes recipes. A save or a delete leaves the
  other recipes alone. A save is refused as a conflict exactly when the stored recipe is neither the
  one that the import began with nor the one being saved, which includes its having been deleted.
  `CONFIRM` only sends records of its own table, and only once its save has succeeded.

## What's only tested
- Reading commands and tables from the connection, running the right code for each command, and
  handing a dialogue the right table, saved recipe and answers.
- The text of the replies, including the JSON of each record, and that `CONFIRM` sends each record
  once and leaves none out.
- Which texts are candidates, the order of their questions, and the counts and rows that those show.
  That a `no` to a candidate is remembered, and nothing else decides one unasked. When `MISSING` is
  accepted, its quota, and the order in which decisions are listed.
- The question about the separator, and when a recipe's separator is used without one.
- That each question about a column, when it's asked, can still change the records that are loaded.
- That a column isn't asked about when its date or number readings agree on enough evidence, and
  that both orders or marks are offered when it's thin. Which columns are asked about when no reading
  fits, or when cells may be identifiers. The rows that a question shows, and the changes that a
  question about a recipe lists. That a currency sign raises no question about identifiers. The signs
  that a question names, and that `text` is its last choice.
- Saving recipes through crashes, disk faults and simultaneous callers. That recipes from earlier
  versions still open is checked by Stet at each build, against the layouts in saved/.
- The limits on sizes, times and the number of recipes, waiting for memory, that running out of it
  gets an `ERR` line, and that a busy caller doesn't hold up a new one.
