# Reviews

## 2027-01-09, at 49327ea
Two bugs were found, and neither is in the rules for currency signs. A slash with spaces around it
separates a table's lines.

### What was tried
All of it was through the built server.
- 18,000 drawn files, three to a recipe, with amounts, dates, markers and random answers. A separate
  model checked each loaded value, rejection and count of rejects. They all agreed.
- Odd amounts, stray quotes, lone CRs, byte-order marks, bad UTF-8, a table pasted twice, a `.` inside a
  table, a table cut short, and odd arguments to commands.
- Six callers confirming one recipe at once, 100 times, and a second server on the same folder. Twelve
  kills while recipes were being saved lost none that had been confirmed.
- The largest tables in 16 shapes, one at a time in 512 MB. The slowest reply took 6.6 s, and the most
  memory was 344 MB. Then up to 16 callers sent one at once.

### Bugs
**1. After an export with no records, a recipe splits amounts at their decimal commas, unasked.**
- Input: `IMPORT fees` with just the header `fee, EUR`, and `CONFIRM`. Then `IMPORT fees` with
  `fee, EUR` / `12,50` / `9,90`, and `CONFIRM`.
- Right answer: `ASK separator comma tab`, as the second table gets with no recipe. NOTES.md says that
  under such a name the separator that keeps the numbers whole "is used or offered", and that amounts
  keep their exact value. Nobody chose the comma, and no record showed it.
- What it did: it asked nothing either time, and loaded `{"fee":"12","EUR":"50"}` and
  `{"fee":"9","EUR":"90"}`. It does the same with `12,50 €` and `9,90 €`. It also does so if the first
  table is `fee, EUR` / `12` / `7`, though that one's records are rejected, which gives some warning.

**2. At the advised 512 MB, callers that the server has accepted run out of memory, and get no reply.**
- Input: start it with `STET_MEMORY=512M`. Eight callers at once each send `IMPORT` under a name of their
  own, with 10 columns and 199,999 records whose every cell is `($1.50)` or `1234.50`, and then `CONFIRM`.
- Right answer: each waits its turn and is loaded, or gets `ERR busy`. The tables are within the limits,
  README.md advises 512 MB, and NOTES.md says that this takes eight connections and that a large import
  waits for room. Every reply should end with `OK`, `ASK` or `ERR`.
- What it did: in all five runs, two of the eight connections were reset with no `ERR` line. In three of
  those runs, one was reset at `CONFIRM`, after `OK ready`. The log has `task stopped: Memory`. Seven
  callers lost one. Six lost none, and nor did 16 in 1 GB. The server stayed up, and no recipe was lost.

### For the owner to decide
These follow the written rules, but could hurt a user. The likeliest to give a wrong value come first.
- **A recipe doesn't notice a new currency.** After `$1,234.50` is confirmed, a file with `1.234 €` and
  `52.000 €` loads as `1.234` and `52.000`, with no question. That's a thousand times too small.
- **Currencies are mixed without a word.** `$5`, `€5` and `¥5` in one column all load as `5`.
- **Some codes are taken for numbers.** The phone number `+49.1511234` loads as `49.1511234`, and the
  list `101,102,103` as `101102103`. `+4915112345678` loses its `+` if `-$5` is in its column.
- **A saved reading skips the question about identifiers.** Under a saved `date`, `01-13-0042` loads as
  `0042-01-13`. Under a saved `decimal`, `+4915112345678` loses its `+`.
- **A column that's absent from one file loses what I said about it, even with `keep`.** Choose `text`
  for a column, confirm a file without it, and then send one with it, saying `keep` both times. `$5` now
  loads as `5`. The questions say that the column is missing and then new, but not that its text is lost.
- **A spreadsheet's accounting format can stay text, with no question.** `$ (12.00)`, `$ -` and
  `$   5.00` aren't numbers, so a column that's mostly like that loads as it's written.
- **One idle caller can keep out the others.** In 512 MB, while the largest table waits for `CONFIRM`, one
  of 3,000 records and 10 columns gets `ERR busy` after a minute. The idle caller has 30 minutes.

README.md already accepts these, and they're as it says: the tie of `52,000 $` and `48,25 $` loads as
`52.000` and `48.25`; `12,50 €` under `fee,EUR` loads as `12` and `50`; an order that only `31/12/9999`
taught outlasts making that a marker; and any caller can delete any recipe.
