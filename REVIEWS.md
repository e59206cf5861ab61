# Reviews

## 2027-01-09, at 49327ea
Two bugs were found, and neither is in the rules for currency signs. A slash with spaces around it
separates a table's lines.

### What was tried
All of it was through the built server.
- 18,000 drawn files, three to a recipe, with amounts, dates, markers and random answers. A separate
  model checked each loaded value, rejection and count of rejects. They all agreed.
- Odd amounts, stray quotes, lone CRs, byte-order marks, bad UTF-8, a table pasted twice, a `.` inside a
  table, a table cut short, and odd arguments to commands.
- Six callers confirming one recipe at once, 100 times, and a second server on the same folder. Twelve
  kills while recipes were being saved lost none that had been confirmed.
- The largest tables in 16 shapes, one at a time in 512 MB. The slowest reply took 6.6 s, and the most
  memory was 344 MB. Then up to 16 callers sent one at once.

### Bugs
**1. After an export with no records, a recipe splits amounts at their decimal commas, unasked.**
- Input: `IMPORT fees` with just the header `fee, EUR`, and `CONFIRM`. Then `IMPORT fees` with
  `fee, EUR` / `12,50` / `9,90`, and `CONFIRM`.
- Right answer: `ASK separator comma tab`, as the second table gets with no recipe. NOTES.md says that
  under such a name the separator that keeps the numbers whole "is used or offered", and that amounts
  keep their exact value. Nobody chose the comma, and no record showed it.
- What it did: it asked nothing either time, and loaded `{"fee":"12","EUR":"50"}` and
  `{"fee":"9","EUR":"90"}`. It does the same with `12,50 €` and `9,90 €`. It also does so if the first
  table is `fee, EUR` / `12` / `7`, though that one's records are rejected, which gives some warning.

**2. At the advised 512 MB, callers that the server has accepted run out of memory, and get no reply.**
- Input: start it with `STET_MEMORY=512M`. Eight callers at once each send `IMPORT` under a name of their
  own, with 10 columns and 199,999 records whose every cell is `($1.50)` or `1234.50`, and then `CONFIRM`.
- Right answer: each waits its turn and is loaded, or gets `ERR busy`. The tables are within the limits,
  README.md advises 512 MB, and NOTES.md says that this takes eight connections and that a large import
  waits for room. Every reply should end with `OK`, `ASK` or `ERR`.
- What it did: in all five runs, two of the eight connections were reset with no `ERR` line. In three of
  those runs, one was reset at `CONFIRM`, after `OK ready`. The log has `task stopped: Memory`. Seven
  callers lost one. Six lost none, and nor did 16 in 1 GB. The server stayed up, and no recipe was lost.

### For the owner to decide
These follow the written rules, but could hurt a user. The likeliest to give a wrong value come first.
- **A recipe doesn't notice a new currency.** After `$1,234.50` is confirmed, a file with `1.234 €` and
  `52.000 €` loads as `1.234` and `52.000`, with no question. That's a thousand times too small.
- **Currencies are mixed without a word.** `$5`, `€5` and `¥5` in one column all load as `5`.
- **Some codes are taken for numbers.** The phone number `+49.1511234` loads as `49.1511234`, and the
  list `101,102,103` as `101102103`. `+4915112345678` loses its `+` if `-$5` is in its column.
- **A saved reading skips the question about identifiers.** Under a saved `date`, `01-13-0042` loads as
  `0042-01-13`. Under a saved `decimal`, `+4915112345678` loses its `+`.
- **A column that's absent from one file loses what I said about it, even with `keep`.** Choose `text`
  for a column, confirm a file without it, and then send one with it, saying `keep` both times. `$5` now
  loads as `5`. The questions say that the column is missing and then new, but not that its text is lost.
- **A spreadsheet's accounting format can stay text, with no question.** `$ (12.00)`, `$ -` and
  `$   5.00` aren't numbers, so a column that's mostly like that loads as it's written.
- **One idle caller can keep out the others.** In 512 MB, while the largest table waits for `CONFIRM`, one
  of 3,000 records and 10 columns gets `ERR busy` after a minute. The idle caller has 30 minutes.

README.md already accepts these, and they're as it says: the tie of `52,000 $` and `48,25 $` loads as
`52.000` and `48.25`; `12,50 €` under `fee,EUR` loads as `12` and `50`; an order that only `31/12/9999`
taught outlasts making that a marker; and any caller can delete any recipe.

## 2027-01-09, at e1fd6c2
This one looked where the review above didn't. It found one more bug, a second way to run out of memory,
and no value that breaks a written rule. The code hasn't changed, so the two bugs above are still open.

### What was tried
All of it was through the built server, and went as written unless it's listed below.
- 30,000 drawn files with all four separators, odd names and commands out of turn. No refused command
  changed what `STATUS` shows. Each file was then sent again, and if nothing was asked, it loaded the same.
  12,000 had no currency sign, and got the very same replies from the server as it was before that ticket.
- Recipes saved by three earlier versions. The store's files cut short, altered, removed, or reached
  through a link. Writes that fail and then work again. 10,001 recipes, and recipes that fill the memory.
- Both sides of the limits on tables, names in the header, commands and connections. The waits of 2, 10 and
  30 minutes, by the clock. Callers that read slowly, close their sending side, or hang up and try again.
  A shutdown during the largest import.
- Whole dialogues about the largest tables in 512 MB, with markers, a new separator, `forget` and `keep`.
  No answer took over 2.1 s. The longest dialogue had 1,000 questions, and took 108 s in all.

### Bugs
**3. At the advised 512 MB, saved recipes can leave no room for a lone caller, who gets no reply.**
- Input: start it with `STET_MEMORY=512M`. Confirm 500 recipes, each from a header of 1,000 names of 250
  bytes. Then, with nobody else calling, `IMPORT` 10 columns and 199,999 records whose every cell is
  `1234.50`. It's the same after 9,999 recipes of 250 names of 30 bytes.
- Right answer: the table is loaded, or gets `ERR busy` or another `ERR`. Every recipe was accepted, the
  table is within the limits, and README.md says that each reply ends with `OK`, `ASK` or `ERR`.
- What it did: it reset the connection with no reply, in six runs of six, four of them after a restart.
  The log has `task stopped: Memory`. The server stayed up, and no recipe was lost.
- It looks like bug 2, but takes just one caller, and trying again doesn't help. Few owners will have so
  many recipes: 300 of the first kind were fine, and so were 9,999 of 100 names of 30 bytes.

### For the owner to decide
These follow the written rules, but could hurt a user. The likeliest to give a wrong value come first.
- **A record that's rejected can choose the order of the others.** Take `id;day` / `1;03/04/2026` /
  `Printed;04/25/2026`, with any number of dates such as `2026-01-02` among them. After `ANSWER 1 integer`
  the footer is rejected, but `03/04/2026` loads as 4 March, unasked. The recipe learns `mdy` from it.
- **A date that's written another way counts as evidence.** `13.04.2026` makes `03/04/2026` in its column
  3 April, unasked, though the two may well come from different sources.
- **Amounts with a unit are split at their commas,** even under a name with a comma and a space.
  `rate, %` / `12,5%` / `9,9%` asks nothing, and loads `{"rate":"12","%":"5%"}`. `fee, EUR` / `12,50 EUR`
  / `9,90 EUR` is split too.
- **Some codes are taken for dates.** The account `4010-1-1` loads as `4010-01-01`, and the version
  `2024.1.2` as `2024-01-02`, with no question.
- **Two ditto marks swallow the records between them.** Paste `id`, `city` and `note` with tabs, where the
  notes on lines 2 and 4 are a lone `"`. Lines 3 and 4 become the note of record 2, and nothing is
  rejected. That's valid CSV, but no reply points out that a record took several lines.
- **A column with a blank or repeated name can get its neighbor's reading.** Confirm `id;;` / `1;1.5;2,5`.
  Then send `id;x;;` / `1;a;1.250;2.500`, and say `keep`. The column that had points is now named `#3`, so
  `1.250` loads as `1250`, and only column 4 is asked about.
- **A question about the recipe drops the text that I just chose, and doesn't say so.** Confirm `a;b;fee` /
  `13/04/2026;13/04/2026;$1`. Then send `a;b;fee` / `04/25/2026;03/04/2026;$5` / `04/26/2026;?;€7`, with
  `ANSWER 3 text`, `MISSING 2 yes ?`, `ANSWER recipe keep` and `ANSWER 1 mdy`. The fees load as `5` and `7`.
  NOTES.md allows this under "Other rules", but its rule 15 says that chosen text keeps its signs.
- **`forget` keeps the recipe's separator.** Once a recipe has the comma for `fee, EUR`, as in bug 1,
  `12,50` is still split after `ANSWER recipe forget`, unasked. It takes `ANSWER separator` or `DELETE`.
- **A space outside a cell's quotes rejects its record,** as in `1, "Smith, J"`, and the header
  `"id", "name"` is refused. If that cell has line breaks, a middle line such as `5, High St` loads as a
  record of its own. NOTES.md says "Spaces around a cell are dropped", which seems to allow such spaces.
- **A caller that reads slowly but steadily is cut off.** At 20 records a second, a reply of 150,000 was
  reset after 1,768, with the recipe already saved. The server saw no reading for a minute, since the
  caller's own buffer held that much. At 50 a second it wasn't cut off.
