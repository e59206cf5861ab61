# Questions Before the Import

This server turns spreadsheet exports into clean records, without guessing. In an export, `03/04/2026`
could be in March or in April, `1,234` could be two different amounts, and `007` only looks like a
number. You paste a table over TCP, and the server works out how each column can be read. It asks you
only when your answer would change the values that are loaded. It then returns the records and the
rejected rows, and saves what it has learned as a *recipe*, so that the next file needs no questions.

## Your first import
Build the server and start it. It keeps its recipes in the folder `data`.

    stet build
    tmp/main --listen 127.0.0.1:7070 --data data

Anyone who can connect may use it, so listen only where you trust every caller.

In another terminal, connect with any line client, such as `nc 127.0.0.1 7070`. Send `IMPORT` with a
name for the recipe, then the table, and then a line with only a dot. Answer each question, and finish
with `CONFIRM`. The lines that you send are marked `>` here, and you type them without that mark.

    > IMPORT orders
    > id;ordered;amount
    > 007;03/04/2026;1.234,50
    > 012;05/05/2026;9,90
    > 013;01/02/2026
    > .
    TABLE 3 records, separated by semicolon
    COLUMN 1 "id" text (inferred: "007" on line 2 can't be integer)
    COLUMN 2 "ordered" open (dmy or mdy or text)
    COLUMN 3 "amount" decimal_comma (inferred: "1.234,50" on line 2 can't be decimal_point)
    QUESTION How should column 2 "ordered" be read?
    CHOICE dmy: a date with the day first; rejects 0
    CHOICE mdy: a date with the month first; rejects 0
    CHOICE text: text, kept as it's written; rejects 0
    ROW 2 "007;03/04/2026;1.234,50" dmy="2026-04-03" mdy="2026-03-04" text="03/04/2026"
    ASK 2 dmy mdy text
    > ANSWER 2 dmy
    TABLE 3 records, separated by semicolon
    COLUMN 1 "id" text (inferred: "007" on line 2 can't be integer)
    COLUMN 2 "ordered" dmy (your answer)
    COLUMN 3 "amount" decimal_comma (inferred: "1.234,50" on line 2 can't be decimal_point)
    OK ready: CONFIRM will load 2 and reject 1
    > CONFIRM
    RECORD 2 {"id":"007","ordered":"2026-04-03","amount":"1234.50"}
    RECORD 3 {"id":"012","ordered":"2026-05-05","amount":"9.90"}
    REJECT 4 {"reason":"it has 2 cells, and the header has 3","text":"013;01/02/2026"}
    OK loaded 2, rejected 1, saved recipe orders

The server could tell that `id` holds identifiers and that `amount` has decimal commas, so it only asked
about the dates. Line 4 had a cell too few, so it was rejected.

### The next file
Import the next file under the same name. While it fits the recipe, nothing is asked.

    > IMPORT orders
    > id;ordered;amount
    > 014;06/07/2026;1,250
    > .
    TABLE 1 record, separated by semicolon
    COLUMN 1 "id" text (from the recipe)
    COLUMN 2 "ordered" dmy (from the recipe)
    COLUMN 3 "amount" decimal_comma (from the recipe)
    OK ready: CONFIRM will load 1 and reject 0
    > CONFIRM
    RECORD 2 {"id":"014","ordered":"2026-07-06","amount":"1.250"}
    OK loaded 1, rejected 0, saved recipe orders

When a file stops fitting, the recipe is questioned. This one has the month first, so we have the server
forget the recipe and learn a new one.

    > IMPORT orders
    > id;ordered;amount
    > 015;04/25/2026;5,00
    > .
    QUESTION This table no longer fits its recipe. Should the recipe still be used?
    CHANGE column "ordered" was dmy, but "04/25/2026" on line 2 is mdy
    CHOICE keep: use its readings where they fit, and ask about the rest
    CHOICE forget: infer every column again
    ASK recipe keep forget
    > ANSWER recipe forget
    TABLE 1 record, separated by semicolon
    COLUMN 1 "id" text (inferred: "015" on line 2 can't be integer)
    COLUMN 2 "ordered" mdy (inferred: "04/25/2026" on line 2 can't be dmy)
    COLUMN 3 "amount" decimal_comma (inferred: "5,00" on line 2 can't be decimal_point)
    OK ready: CONFIRM will load 1 and reject 0
    > CONFIRM
    RECORD 2 {"id":"015","ordered":"2026-04-25","amount":"5.00"}
    OK loaded 1, rejected 0, saved recipe orders

Before you rely on it, read [Limits](#limits), which lists what the server can get wrong.

## Commands
| Command | What it does |
|-|-|
| `IMPORT name` | Begins an import under the recipe `name`. Send the table, and then a line with only `.` |
| `IMPORT name UNTIL marker` | The same, but the table ends at `marker`. A program should pick one that isn't a line of its table |
| `ANSWER 2 dmy` | Gives a column any reading, whether or not it was asked about |
| `ANSWER separator semicolon` | Or `comma`, `tab` or `bar` |
| `ANSWER recipe keep` | Or `forget`, to infer every column again |
| `ANSWER missing yes` | Or `no`, about the candidate that's in question |
| `MISSING 2 yes not set` | Says that the rest of the line means "no value" in column 2, or with `no` that it doesn't. `all` stands for every column |
| `STATUS` | Lists the columns, and repeats the question |
| `CONFIRM` | Saves the recipe, returns the records and ends the import |
| `RECIPES`, `RECIPE name`, `DELETE name` | Lists, shows or deletes saved recipes |
| `HELP` | Lists the commands and the readings |
| `QUIT` | Closes the connection |

Each reply ends with one line: `OK …`, `ASK topic choice choice…` or `ERR word …`. The server closes
the connection after a line that isn't a command, a malformed `IMPORT`, or a table with too many
bytes or lines, so that the rest of a table isn't run as commands.

A table is UTF-8 with a header, quoted as CSV is. Its lines are numbered from 1, counting the header.
Ordinary spaces before a cell's opening quote or after its closing one are dropped, as in
`1, "Smith, J"`. A record with any other stray quote is rejected as one line, and reading goes on with
the next.

Each value comes back as a JSON string, so that nothing rounds it, or as `null` if the cell is empty
or is a marker. The server keeps only recipes, and not records. It sends no record before the recipe is
on disk.

## Readings
A *reading* is a way to read a column. A date reading may have an *order*, which is day first or month
first. A number reading may have a decimal *mark*, which is a point or a comma.

| Reading | Reads | As |
|-|-|-|
| `integer` | `-12` | `-12` |
| `decimal_point`, `decimal_comma` | `1,234.50`, `1.234,50`. Spaces or `'` can group thousands too | `1234.50` |
| `decimal` | either of those, but not `1,234`, which could be two amounts | |
| `dmy`, `mdy` | `3/4/2026`, with `/`, `.` or `-`. Every date reading takes `2026-04-03` as year, month, day | `2026-04-03`, `2026-03-04` |
| `date` | either of those, but not `3/4/2026`, which could be two days | |
| `dmy_20xx`, `mdy_19xx`, `date_20xx`, … | the same, and `3/4/26` in that century | |
| `text` | anything, including `007`, `5 EUR`, `3 Apr 2026` and times of day | what was written |

`decimal_point`, `decimal_comma` and `decimal` also read a number with one currency sign, `$`, `€`, `£`
or `¥`, before or after it, and load it without the sign. One space may stand between them, whether
ordinary, no-break or narrow no-break.

| Written | Loads as |
|-|-|
| `$1,234.50`, `1.234,50 €` | `1234.50` |
| `-$3.10`, `$-3.10`, `-3,10€` | `-3.10` |
| `($12.00)`, `(12,00 €)` | `-12.00` |

Parentheses only make an amount negative if it has a currency sign, and no `-` or `+`. `integer` takes no
currency sign.

These amounts count as numbers when a column is inferred or its recipe is judged, and numbers with no
sign may stand among them. A sign never decides the mark, so `£1,234` is asked about as `1,234` is. A
cell that has one is never taken for an identifier. Choose `text` to keep the signs.

## When you're asked about a column
A column is settled without a question if the date or number readings that fit all its cells agree.
You're asked if they disagree, if a year has two digits, if a few cells spoil a column of dates or
numbers, or if cells such as `+4915112345678` or `01-13-0042` may be identifiers. A question is
dropped if your answers reject every record that its choices differ on.

You're also asked if the evidence for an order or a mark is thin. The server counts the cells that
only fit that one, such as `13/04/2026` or `48,25`, and the cells that the opposite one would load as
a different value, such as `03/04/2026` or `52,000`. Repeats count each time. If the second count is
greater, it offers both orders or marks. Otherwise it settles the column, even on a tie, and the reply
names a cell that shows why. A saved reading that fits isn't put to this count.

A column of numbers that has two different signs is asked about, since `$5` and `€5` would both load as
`5`. The question names the signs, shows a row with each, and offers `text` last. Markers and numbers
with no sign don't count.

## Markers
A marker is a text that you've said means "no value" in one column. It matches a whole cell exactly,
case and currency sign included, after unquoting and trimming, and never the header. A matching cell
counts as empty in every rule about columns and recipes, and loads as `null` under any reading. Rejected
rows still show what was written.

The usual candidates are `NULL`, `null`, `\N`, `NA`, `N/A`, `n/a`, `#N/A`, `NaN`, `nan`, `None` and `-`.
After the separator and the recipe, you're asked about each one that's in a column where it's undecided:

    QUESTION Does "NULL" mean that a value is missing?
    FOUND 2 "signed": 1 cell, first on line 3
    CHOICE yes: load these cells as null
    CHOICE no: read them like any other cell
    ROW 3 "008;NULL;9,90" yes=null no="NULL"
    ASK missing yes no

The answer is for just the columns that are named. Until then, `CONFIRM` is refused, and an `ANSWER`
about a column gets `ERR topic`.

`MISSING` decides any text, even a date or a number, whether or not the table has it. `no` overrules a
candidate, and just removes any other marker. The latest decision wins. While the separator or the
recipe is in question, `MISSING` gets `ERR topic`. The list of columns ends with a line for each
decision, such as `MISSING 2 yes "NULL"`.

After each decision, your answers about columns stand, and the other columns are decided afresh. Unless
you've answered about the recipe, it's judged afresh too, and may now be questioned. An answer about the
separator discards this import's decisions. `keep` and `forget` don't, but `forget` sets aside the saved
ones. `keep` then gets `ERR quota` if they no longer fit beside the new ones, until you remove some.

`CONFIRM` saves each column's decisions under its name, and `RECIPE` shows them. They last through files
that don't have the text, and count towards a conflict. A column with only markers teaches no reading.

## Recipes
A column is asked about when its saved reading stops fitting, with that reading as the first choice.

A recipe remembers the currency signs of a column that's read as numbers, though `RECIPE` doesn't show
them. A file with another sign is asked about in the same way, and `CONFIRM` then saves that file's signs
in place of the old. A file with no new sign leaves them alone. A saved reading with no signs takes one
without a question, but not two.

A table with the recipe's column names gets its separator, unasked, if you chose that or a loaded record
showed it. Otherwise, as after an export with only a header, the separator is found as if there were no
recipe. A recipe from before the server told these apart is trusted if any of its columns has a reading.

Text that was only inferred stays open to question. It stops fitting when a later file's column would,
with no recipe, be asked about or have a cell rewritten. Text is never questioned if you chose it, if
it was inferred from a column with a cell such as `007`, or if it was saved before the server told
these apart. `RECIPE` shows them all as `text`.

The whole recipe is questioned if the separator or the names change, or if one column turns to the
other order or mark while another would keep its own. It's also questioned if a neighbor contradicts
it, which is when all of these are so:

- A column would go on using its saved order, and has a cell that the opposite order would load as
  another day.
- None of that column's cells fits only its saved order.
- Another column has a cell that only fits the opposite order, with a year of either length. A
  `CHANGE` line names that column, cell and line.
- That other column isn't saved with an order, nor as text that still fits.

The same goes for marks.

This import's answers about columns stand after `keep` or `forget`. An answer about the separator
discards them.

## Limits
### What the server can get wrong
These are the known ways for it to load a value that you didn't mean, mostly with no question. An `ANSWER`
about the column or the separator overrules many of them, so look at the list of columns before you confirm.

**Orders and marks**
- A tie in the evidence settles a column. One with just `52,000` and a mistyped `48,25` loads as 52.000
  and 48.25, and its recipe learns the decimal comma.
- A record that another column rejects still counts as evidence. So the footer `Printed;04/25/2026` makes
  `03/04/2026` above it the 4th of March, even though the footer isn't loaded.
- A date that's spelled another way counts too. `13.04.2026` makes `03/04/2026` the 3rd of April, though
  the two may come from different sources.
- `26-04-13` is never offered with the year first. All of a column's two-digit years share one century,
  so it can't hold both 1999 and 2001.

**Splitting a table**
- A lone column headed `fee,EUR`, with no space, is read as two, and so `12,50` under it as `12` and `50`.
  `12,5%` under `rate, %` and `12,50 EUR` under `fee, EUR` are split at their commas too.
  `ANSWER separator tab` overrules that, and the recipe remembers it.
- `ANSWER recipe forget` keeps a separator that the recipe knows. To change it, answer about the
  separator, or `DELETE` the recipe.
- Two lone quotes, such as ditto marks, can swallow the records between them. Those lines become one
  quoted cell, and nothing is rejected.
- If a record with a stray quote also has a quoted cell of several lines, a line from inside that cell
  can load as a record.

**Codes and amounts**
- Some codes are taken for numbers or dates. `101,102,103` loads as `101102103`, `4010-1-1` as
  `4010-01-01`, and `2024.1.2` as `2024-01-02`. `+49.1511234` loses its `+`.
- A saved reading skips the question about identifiers. Under a saved `date`, `01-13-0042` loads as
  `0042-01-13`, and under a saved `decimal`, `+4915112345678` loses its `+`.
- The accounting formats `$ (12.00)`, `$ -` and `$   5.00` aren't numbers. Nor are `(12.00)`, `(-$5)`,
  `US$5`, `5 EUR` and `$007`. A column that's mostly like these loads as it's written.

**Recipes**
- A column that's absent from one confirmed file loses its reading, even text that you chose, and even if
  you answer `keep`.
- A column with a blank or repeated name is known by its number. So when columns move, it can get its
  neighbor's reading.
- A recipe doesn't record which cells taught it an order or a mark. If only `31/12/9999` taught it `dmy`,
  and a later import makes that text a marker, `dmy` is still saved and used.
- A recipe from before currency signs were saved has none. If dollars taught it the decimal point, and
  its next file has only euros, `52.000 €` loads as `52.000`. To close that gap, confirm a file with the
  usual sign first.

### Callers
There's no sign-in and no encryption. All callers share the recipes, with no accounts or quotas, so
anyone can use, replace or delete any of them.

A large import holds its share of memory until its dialogue ends. So an idle caller with the largest
table can keep others out, for as long as its connection stays open.

### Sizes and times
| What | Limit |
|-|-|
| A table | It can have 16 MiB, 200,000 lines, 1,000 columns and 2,000,000 cells |
| A column's name | It can have 256 bytes |
| A command | It can have 1,024 bytes. A longer one gets `ERR too-large`, and closes the connection |
| Markers | Each has 1 to 64 bytes. A column can have ten beyond the candidates, and the next gets `ERR quota` |
| Recipes | The server holds 10,000. A name has 1 to 64 ASCII letters, digits, `-`, `_` or `.` |
| Connections | The server takes one for each 64 MiB of its memory limit. The next gets `ERR busy` |
| Silence | A connection is closed after 30 silent minutes between commands, or 2 within a table |
| Slow callers | A table has 10 minutes to arrive. A caller who takes none of a reply for a minute is cut off, which can happen to one who reads very slowly |

### Memory
The largest tables take up to 8 seconds and about 350 MB, so give the server at least 512 MB. Large imports
share half of its memory limit, and one waits up to 60 seconds for room.

An import that finds too little memory gets `ERR busy`, and its connection is closed. That can be the
reply to any command. If it ends a reply to `CONFIRM`, the recipe may have been saved, but discard any
records that came before it. Send the table again once other callers are done. Saved recipes take memory
too, so if that doesn't help, `DELETE` some or give the server more. While memory is three quarters full,
a `CONFIRM` that adds to the recipes gets `ERR storage`.

## What's proved
Stet's prover has checked the statements below for every table, recipe and series of answers. They say
nothing of a call that panics or runs out of memory, and they rely on Stet's libraries for CSV, dates and
storage. `stet prove` checks them again.

They depend on two jobs that are only tested. One is finding the separator, so nothing here stops `12,50`
from being split in two. The other is telling which spellings count as a date, a number or an amount.

**No record is lost.**
- The header begins at the first line that isn't empty, and its columns get names that all differ.
- Each line after the header is in exactly one record. A record has several lines exactly when a quote
  that's left open on its first line is closed as CSV allows.
- A record's cells are those of the first CSV row in its lines, once the ordinary spaces around its quotes
  are dropped.
- Each record is loaded or rejected under its own line number. It's only rejected for a fault that it
  really has.

**Each value is read as was decided.**
- A value comes from its own record and column, under that column's reading.
- That reading is your latest answer about the column, since any answer about the separator. If you gave
  none, it's the one that's saved under the column's name, unless you had the recipe forgotten. Failing
  that, it's inferred from every record that has the right number of cells.

**Nothing is guessed.**
- A column is never settled by inference if another date or number reading fits all of it and would load
  something else. Inference never assumes a century, and a reading that it settles on rejects no cell.
- With no answer or saved reading, a cell that could be two days is only loaded as a date if another cell
  of its column rules out the other order.
- When an order or a mark is inferred, the cells that rule out the opposite one are at least as many as
  those that could be two days or two amounts.

**Dates, identifiers and amounts keep their values.**
- A loaded date is the day that its cell's three numbers name, in its reading's order and century.
- A cell of plain digits is loaded exactly as it's written, or else rejected. A code with punctuation has
  no such promise.
- A number keeps every digit, and its fraction begins at its reading's mark. It loads with a `-` exactly
  when its cell has a `-` or a `(`.
- A currency sign never decides the mark. Under either mark, an amount is read just as its number is,
  with a `-` for its parentheses.
- `text` loads a cell as it's written, with any currency sign.

**Questions offer real choices.**
- No record is sent while a question is open.
- A question about an inferred column has at least two choices.
- Any two choices for a column differ on one of its cells, and the outcome of every reading that fits is
  among them.
- A column's question is only dropped if each of its choices would have loaded the same values.

**Only you say what means "no value".**
- A cell loads as `null` exactly when it's empty or is a marker of its column. Every other statement here
  treats a marker as an empty cell.
- Your latest decision about a text, since any answer about the separator, says whether it's a marker. If
  you made none, the recipe says so, unless you had it forgotten.
- No record is sent while a column has an undecided candidate. The question names exactly the columns
  where it's undecided, and your answer is for those.

**Currencies aren't mixed or changed unasked.**
- If a column is read as numbers and you haven't answered about it, each of its signs is one that's saved
  with its reading. If none is saved, or you had the recipe forgotten, it has at most one sign.
- A column that's confirmed as numbers keeps those saved signs. But if the cells that its reading can read
  have a new one, it's saved with just their signs. Any other column is saved with none.

**A recipe is only used while it fits.**
- A saved date or number reading is kept if it fits every cell and currency sign, and is questioned
  otherwise.
- Text is saved as open to question exactly when nobody answered about it, and it was open already or has
  just been inferred from a column with no cell such as `007`.
- A later file keeps such text exactly when inference would ask nothing and rewrite no cell. Other saved
  text is never questioned.
- The whole recipe is questioned if the separator or the names have changed, if one column has turned to
  the other order or mark while another would keep its own, or if a neighbor contradicts it. No saved
  reading is then used until you've answered about the recipe.

**What you confirm is what's saved.**
- A confirmed recipe has just its table's columns, each with its decisions about markers. Each has its
  reading too, unless that was inferred from an empty column or its question was dropped.
- Only the code for `CONFIRM` and `DELETE` changes recipes, and it leaves the other recipes alone.
- A save is refused as a conflict exactly when the stored recipe is neither the one that the import began
  with nor the one being saved. That includes its having been deleted.
- `CONFIRM` only sends records of its own table, and only once its save has succeeded.

## What's only tested
`stet test --scripts` runs the tests, one of which follows the example above. Nothing below is proved.

- **The protocol.** Tests check that commands and tables are read from the connection, that each command
  runs the right code, and that a dialogue gets the right table, saved recipe and answers.
- **The replies.** They check the text of the replies, including each record's JSON, and that `CONFIRM`
  sends each record once and leaves none out.
- **Splitting.** They check the question about the separator, when a recipe's separator is used without
  one, and that a record's lines never hold a second CSV row.
- **Spellings.** They check which cells count as dates, numbers and amounts, and that a number only loses
  a `+` and its separators of thousands.
- **When a column is asked about.** They check that it isn't when its date or number readings agree on
  enough evidence, and that both orders or marks are offered when the evidence is thin. They check which
  columns are asked about when no reading fits or when cells may be identifiers, and that a currency sign
  raises no question about identifiers. They also check that each question, when it's asked, can still
  change the records that are loaded.
- **What a question shows.** They check its rows, the signs that it names, that `text` is the last choice
  when signs are mixed, and the changes that a question about a recipe lists.
- **Markers.** They check which texts are candidates, the order of their questions, and the counts and
  rows that those show. They check that a `no` to a candidate is remembered, and that nothing else decides
  one unasked. They also check when `MISSING` is accepted, its quota, and the order of its decisions.
- **Saving.** They save recipes through crashes, disk faults and simultaneous callers. At each build, Stet
  also checks against the layouts in saved/ that recipes from earlier versions still open.
- **Limits.** They check the limits on sizes, times and the number of recipes, that an import waits for
  memory and gets an `ERR` line if it runs out, and that a busy caller doesn't hold up a new one.
