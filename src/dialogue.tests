import ./protocol
import ./recipes { RecipeColumn }
import ./replies
import ./samples { Cell, lines_of }
import ./loading

fn begin(table: Str, saved: Recipe? = none) -> Dialogue {
  Dialogue("test", saved, Frozen.of(lines_of(table)))
}

// Begins an import, and answers no about each candidate, so that n/a is an ordinary cell.
fn begin_unmarked(table: Str, saved: Recipe? = none) -> Dialogue {
  var dialogue = begin(table, saved)
  while dialogue.stage is :asking_missing(_, _, _) { dialogue = dialogue.after(:missing(false)) }
  dialogue
}

fn Dialogue.after_command(self, line: Str) -> Dialogue {
  :answer(answer) = protocol.parse(line) else panic("that's not an answer")
  @after(answer)
}

// The recipe that's saved for a table, after a no to each candidate and then these commands.
fn recipe_from(table: Str, commands: [Str] = [], saved: Recipe? = none) -> Recipe {
  var dialogue = begin_unmarked(table, saved)
  for command in commands { dialogue = dialogue.after_command(command) }
  dialogue.recipe() else panic("a question is open")
}

fn Dialogue.last_line(self) -> Text { replies.status(self).lines().last() else "" }

// The rest of each line of the status that begins with this word.
fn Dialogue.listed(self, word: Str) -> List<Text> {
  replies.status(self).lines().filter_map(line => copy try line.strip_prefix("{word} "))
}

fn Dialogue.first_record(self) -> Text {
  plan = @plan() else panic("a question is open")
  :loaded(values) = plan.load()[0].outcome else panic("it was rejected")
  values.join("|")
}

fn orders() -> Recipe {
  recipe_from("id;day;fee\n007;03/04/2026;1,234", ["ANSWER 2 dmy", "ANSWER 3 decimal_comma"])
}

// ## Judging a column

test "a column is judged by all of its records, however far down the odd ones are" {
  table = "day\n" + "13/04/2026\n".repeat(1_500) + "04/25/2026\n03/04/2026"
  expect begin(table).last_line() == "ASK 1 dmy mdy date text"
  expect begin(table, recipe_from("day\n13/04/2026")).last_line() == "ASK 1 dmy mdy date text"
}

test "a column is judged by a record that another column rejects, but not by a flawed one" {
  expect begin("day;fee\n03/04/2026;1\n13/04/2026;x").after(:column(2, :integer)).first_record()
    == "2026-04-03|1"
  expect begin("day;fee\n03/04/2026;1\n13/04/2026").last_line() == "ASK 1 dmy mdy text"
}

const with_totals = "id;count\n1;5\n2;6\nTotal;n/a"

test "a column isn't asked about if its choices only differ on records that are rejected anyway" {
  answered = begin_unmarked(with_totals).after(:column(1, :integer))
  expect answered.last_line() == "OK ready: CONFIRM will load 2 and reject 1"
  expect answered.first_record() == "1|5"
}

test "a question that was waived comes back with its record, and teaches the recipe nothing" {
  answered = begin_unmarked(with_totals).after(:column(1, :integer))
  expect replies.status(answered)
    .contains(`COLUMN 2 "count" text (its readings only differ on records that are rejected)`)
  expect answered.after(:column(1, :text)).last_line() == "ASK 2 integer text"
  expect answered.recipe()?.columns == [
    RecipeColumn { name: "id", reading: :integer },
    RecipeColumn {
      name: "count",
      reading: none,
      rulings: [Ruling { text: "n/a", is_marker: false }],
    },
  ]
}

test "a question isn't waived if one record that's loaded depends on it, or its recipe is outgrown" {
  expect begin_unmarked("{with_totals}\n3;n/a").after(:column(1, :integer)).last_line()
    == "ASK 2 integer text"
  expect begin_unmarked("id;day\n1;03/04/2026\nTotal;n/a").after(:column(1, :integer)).last_line()
    == "ASK 2 dmy mdy text"
  expect begin_unmarked(with_totals, recipe_from("id;count\n1;5"))
      .after(:column(1, :integer))
      .last_line()
    == "ASK 2 integer text"
}

// ## What a recipe learns, and how a later file uses it

test "a later file that fits the recipe needs no question, even if its columns have moved" {
  expect begin("id;day;fee\n120;01/02/2027;9.999", orders()).first_record() == "120|2027-02-01|9999"
  moved = begin("fee;id;day\n9,999;120;01/02/2027", orders())
  expect moved.first_record() == "9.999|120|2027-02-01"
  expect replies.status(moved).contains(`COLUMN 2 "id" text (from the recipe)`)
}

test "a column that stops fitting is questioned, though it could be inferred" {
  recipe = recipe_from("day\n13/04/2026")
  later = begin("day\n01/02/2027\n04/25/2027", recipe)
  expect replies.status(later).contains("The recipe's dmy no longer fits.")
  expect replies.status(later).contains(`ROW 3 "04/25/2027" dmy=rejected mdy="2027-04-25"`)
  expect later.last_line() == "ASK 1 dmy mdy text"
  expect later.after(:column(1, :mdy)).recipe()?.lesson_for("day").reading == :mdy
}

test "a recipe doesn't remember an order or a mark that its first file left open" {
  for (first, later, question) in [
    ("2026-03-04", "03/04/2026", "ASK 1 date dmy mdy text"),
    ("05/05/2026", "03/04/2026", "ASK 1 date dmy mdy text"),
    ("", "03/04/2026", "ASK 1 dmy mdy text"),
    ("13/04/2026", "13/04/26", "ASK 1 dmy dmy_20xx dmy_19xx text"),
    ("12", "1,234", "ASK 1 integer decimal_point decimal_comma text"),
    ("1200", "0042", "ASK 1 integer text"),
  ] {
    expect begin("a;b\n{later};x", recipe_from("a;b\n{first};x")).last_line() == question
  }
}

test "a column that has outgrown its reading is offered both marks if its evidence is thin" {
  recipe = recipe_from("name;salary\nAnn;52000")
  expect begin("name;salary\nAnn;52,000\nBo;61,500\nCy;48,25", recipe).last_line()
    == "ASK 2 integer decimal_point decimal_comma text"
  expect begin("name;salary\nAnn;52,000\nCy;48,25", recipe).last_line()
    == "ASK 2 integer decimal_comma text"
}

test "a column that's empty in one file keeps its reading for the next" {
  expect begin("id;day;fee\n1;;", orders()).recipe() == orders()
}

test "a stray word only puts its own column in question" {
  expect begin_unmarked("id;day;fee\n1;01/02/2027;1,5\n2;;n/a", orders()).last_line()
    == "ASK 3 decimal_comma text"
}

test "a shorter year in the same order only puts its own column in question" {
  recipe = recipe_from("sent;paid\n13/04/2026;14/04/2026")
  expect begin("sent;paid\n25/04/26;03/04/2026", recipe).last_line()
    == "ASK 1 dmy dmy_20xx dmy_19xx text"
}

test "a recipe keeps every answer, even text for a column that looks like numbers or is empty" {
  reading = each(Reading.all)
  cell = each("1200", "")
  recipe = recipe_from("id;note\n{cell};x", ["ANSWER 1 {reading.name}"])
  expect recipe.columns == [
    RecipeColumn { name: "id", reading },
    RecipeColumn { name: "note", reading: :text, is_tentative: true },
  ]
}

// ## Saved text

test "a column that was answered as text stays text in the next file" {
  recipe = recipe_from("id\n1200", ["ANSWER 1 text"])
  expect begin("id\n1 200,5", recipe).first_record() == "1 200,5"
}

test "outgrown text is the first choice, and the answer is what's saved" {
  recipe = recipe_from("id;paid\n1;pending")
  for (cells, question) in [
    ("1;13/04/2026", "ASK 2 text dmy"),
    ("1;5\n2;n/a", "ASK 2 text integer"),
    ("1;52,000\n2;61,500\n3;48,25", "ASK 2 text decimal_point decimal_comma"),
    ("1;12.50\n2;7", "OK ready: CONFIRM will load 2 and reject 0"),
  ] {
    expect begin_unmarked("id;paid\n{cells}", recipe).last_line() == question
  }

  answered = begin("id;paid\n1;13/04/2026", recipe).after(:column(2, :dmy))
  expect answered.recipe() == recipe_from("id;paid\n1;13/04/2026")
}

test "keeping a recipe doesn't choose its text" {
  recipe = recipe_from("id;paid\n1;pending")
  kept = begin("id,paid\n2,soon", recipe).after(:recipe(:keep)).recipe()
  expect begin("id,paid\n3,03/04/2026", kept).last_line() == "ASK 2 text dmy mdy"
}

test "text that was saved with no word on how it came about is never questioned" {
  recipe = Recipe { separator: :tab, columns: [RecipeColumn { name: "paid", reading: :text }] }

  later = begin("paid\n03/04/2026", recipe)
  expect later.first_record() == "03/04/2026"
  expect later.recipe() == Recipe { ..recipe, is_separator_known: true }
}

// A later file's column, and whether the caller answers text although nothing is asked.
data LaterFile { cells: (Cell, Cell, Cell), insists: Bool }

test "a column of text is asked about just when it matters, until its text is chosen" (
  files: List<LaterFile>,
) {
  (first, is_code) =
    each(("pending;x", false), ("0;x\nn/a;x\nn/a;x", false), ("007;x\nn/a;x", true))
  var recipe = recipe_from("a;b\n{first}"), is_chosen = false
  for file in files.first_items(4) {
    (a, b, c) = file.cells
    table = "a;b\n{a.written};x\n{b.written};x\n{c.written};x"
    as_written = begin_unmarked(table).after(:column(1, :text)).plan()?.load()
    matters = begin_unmarked(table).plan()?.load() != as_written

    var later = begin_unmarked(table, recipe)
    is_asked = later.last_line().starts_with("ASK 1 text ")
    expect is_asked == (matters and not is_chosen and not is_code)
    if is_asked or file.insists {
      later = later.after(:column(1, :text))
      is_chosen = true
    }

    expect later.plan()?.load() == as_written
    recipe = later.recipe() else panic("a question is open")
  }
}

// ## A recipe that's in doubt

test "a table with another layout puts the whole recipe in question" {
  later = begin("id,day,total\n120,01/02/2027,5", orders())
  expect later.listed("CHANGE") == [
    "the separator was semicolon, and is now comma",
    `column "fee" is missing`,
    `column "total" is new`,
  ]
  expect later.last_line() == "ASK recipe keep forget"
  expect later.plan() is none
  expect later.after(:column(1, :text)) fails NoSuchTopic {}
  expect later.after(:recipe(:keep)).first_record() == "120|2027-02-01|5"
  expect later.after(:recipe(:forget)).last_line() == "ASK 2 dmy mdy text"
}

test "if one column changes its convention, an ambiguous one beside it isn't read the old way unasked" {
  later = begin("id;day;fee\n120;01/02/2027;12.50", orders())
  expect later.listed("CHANGE")
    == [`column "fee" was decimal_comma, but "12.50" on line 2 is decimal_point`]
  expect later.after(:recipe(:forget)).last_line() == "ASK 2 dmy mdy text"
  expect later.after(:recipe(:keep)).last_line() == "ASK 3 decimal_comma decimal_point"
}

test "if one date column turns to the other order, another isn't read the old way unasked" {
  recipe = recipe_from("sent;paid\n13/04/2026;14/04/2026")
  cell = each("04/25/2026", "04/25/26")
  later = begin("sent;paid\n{cell};03/04/2026", recipe)
  expect later.listed("CHANGE") == ["column \"sent\" was dmy, but \"{cell}\" on line 2 is mdy"]
  expect later.plan() is none
  expect later.after(:recipe(:forget)).after(:column(1, :text)).last_line() == "ASK 2 dmy mdy text"
}

// Whether these rows put in question a recipe that has these readings.
fn is_doubted(saved: [Reading?], rows: [Str]) -> Bool {
  names = List.filled_by(saved.size, i => "c{i}")
  recipe = Recipe {
    separator: :semicolon,
    columns: List.filled_by(saved.size, i => RecipeColumn { name: names[i], reading: saved[i] }),
  }

  begin_unmarked("{names.join(";")}\n{rows.join("\n")}", recipe).last_line()
    == "ASK recipe keep forget"
}

test "whatever a neighbor is saved as, it can contradict an order, unless that's an order or text" {
  (saved, against, alike) = each(
    (Reading.dmy, "04/25/2026", "25/04/2026"),
    (Reading.dmy, "04/25/26", "25/04/26"),
    (Reading.mdy_19xx, "25.04.2026", "2026-04-25"),
  )
  neighbor = each([none] + Reading.all.map(reading => some(reading)))

  // One that's saved with the same order has turned, which is another reason to ask.
  is_excused = neighbor is some(own)
    and (own is :text or own.name.starts_with(if saved is :dmy { "mdy" } else { "dmy" }))
  expect is_doubted([saved, neighbor], ["03/04/2026;", ";{against}"]) == not is_excused
  expect is_doubted([neighbor, saved], ["{against};03/04/2026"]) == not is_excused
  if neighbor?.opposite() is none {
    expect not is_doubted([saved, neighbor], ["03/04/2026;{alike}"])
  }
}

test "whatever a neighbor is saved as, it can contradict a mark, unless that's a mark or text" {
  (saved, against) = each((Reading.decimal_comma, "237.50"), (Reading.decimal_point, "1.234.567"))
  neighbor = each([none] + Reading.all.map(reading => some(reading)))
  is_excused = neighbor == :text or neighbor == saved.opposite()
  expect is_doubted([saved, neighbor], ["1,250;{against}"]) == not is_excused
}

test "a neighbor that's saved as text only contradicts an order or a mark once it's outgrown" {
  (shown, ambiguous, against) =
    each(("13/04/2026", "03/04/2026", "04/25/2026"), ("12,50", "1,250", "1,237.50"))
  first = "a;b\n{shown};pending"
  later = "a;b\n{ambiguous};{against}"
  ready = "OK ready: CONFIRM will load 1 and reject 0"
  expect begin(later, recipe_from(first)).last_line() == "ASK recipe keep forget"
  expect begin(later, recipe_from(first, ["ANSWER 2 text"])).last_line() == ready
  expect begin(later, recipe_from("a;b\n{shown};007")).last_line() == ready
  expect begin("a;b\n{ambiguous};{shown}", recipe_from(first))
    .last_line()
    .starts_with("ASK 2 text ")
}

test "text isn't outgrown by amounts that would be loaded as they're written, so it contradicts nothing" {
  expect begin("a;b\n1,250;237.50", recipe_from("a;b\n12,50;pending")).first_record()
    == "1.250|237.50"
}

test "a neighbor only matters to a column that has nothing but the recipe to go on" {
  expect not is_doubted([:dmy, none], ["05/05/2026;04/25/2026", "2026-03-04;", ";"])
  expect not is_doubted([:dmy, none], ["03/04/2026;04/25/2026", "n/a;"])
  expect not is_doubted([:dmy, none], ["03/04/2026;237.50"])
  expect not is_doubted([:decimal_comma, none], ["1,250;237.50", "1,250;", "1,5;"])
  expect is_doubted([:dmy, :dmy, none], ["13/04/2026;03/04/2026;04/25/2026"])
  expect is_doubted([:dmy, :mdy, none], ["03/04/2026;03/04/2026;25/04/2026"])
}

test "each neighbor that contradicts a saved order is listed once, by its first such cell" {
  recipe = recipe_from("a;b;c;d\n13/04/2026;13/04/2026;;")
  later = begin("a;b;c;d\n03/04/2026;03/04/2026;x;04/26/26\n;;04/25/2026;04/27/26", recipe)
  expect later.listed("CHANGE") == [
    `column "c" has "04/25/2026" on line 3, which doesn't fit the dmy that's saved for "a"`,
    `column "d" has "04/26/26" on line 2, which doesn't fit the dmy that's saved for "a"`,
  ]
}

test "contradictions are listed by the saved reading that's in doubt, and then by the neighbor" {
  recipe = recipe_from("a;b;c;d;e\n;1,5;13/04/2026;pending;")
  later = begin("a;b;c;d;e\n04/25/2026;1,250;03/04/2026;1,237.50;2.5\n;;;04/26/2026;", recipe)
  expect later.listed("CHANGE") == [
    `column "d" has "1,237.50" on line 2, which doesn't fit the decimal_comma that's saved for "b"`,
    `column "e" has "2.5" on line 2, which doesn't fit the decimal_comma that's saved for "b"`,
    `column "a" has "04/25/2026" on line 2, which doesn't fit the dmy that's saved for "c"`,
    `column "d" has "04/26/2026" on line 3, which doesn't fit the dmy that's saved for "c"`,
  ]
}

// ## Which answers stand

test "a recipe that fits can still be forgotten, if there is one" {
  table = "id;day;fee\n120;01/02/2027;1,5"
  expect begin(table, orders()).after(:recipe(:forget)).last_line() == "ASK 2 dmy mdy text"
  expect begin(table).after(:recipe(:forget)) fails NoSuchTopic {}
}

test "an answer about the separator discards the answers about columns, and one about the recipe doesn't" {
  begun = begin("id;day;fee\n120;01/02/2027;1,5", orders())
  answered = begun.after(:column(2, :mdy))
  expect replies.status(answered.after(:separator(:semicolon)))
    == replies.status(begun.after(:separator(:semicolon)))

  again = Answer.recipe(each(RecipeChoice.all))
  expect replies.status(answered.after(again))
    == replies.status(begun.after(again).after(:column(2, :mdy)))
}

test "there's no recipe to save, or to answer about, while the separator is in question" {
  asking = begin("name;fee, EUR\nAnn;1,50", orders())
  expect asking.last_line() == "ASK separator comma semicolon"
  expect asking.recipe() is none
  expect asking.after(:recipe(:keep)) fails NoSuchTopic {}
  expect asking.after(:separator(:semicolon)).last_line() == "ASK recipe keep forget"
}

test "a recipe that the caller said to forget isn't brought back by an answer about the separator" {
  forgotten = begin("id;day;fee\n120;01/02/2027;1,5", orders()).after(:recipe(:forget))
  expect forgotten.after(:separator(:semicolon)).last_line() == "ASK 2 dmy mdy text"

  back_again = forgotten.after(:separator(:tab)).after(:separator(:semicolon))
  expect back_again.last_line() == "ASK 2 dmy mdy text"
  expect back_again.after(:recipe(:keep)).first_record() == "120|2027-02-01|1.5"
}

test "keeping a recipe under one separator doesn't keep it under another" {
  kept = begin("id,day,fee\n120,01/02/2027,5", orders()).after(:recipe(:keep))
  expect kept.after(:separator(:tab)).last_line() == "ASK recipe keep forget"
}

// ## Markers

test "the latest decision wins, and a no is only kept for a candidate" {
  marked = begin("a;b\n?;?").after_command("MISSING all yes ?").after_command("MISSING all yes NA")
  changed = marked.after_command("MISSING 1 no ?").after_command("MISSING 2 no NA")
  expect marked.first_record() == "|" and changed.first_record() == "?|"
  expect changed.listed("MISSING") == [`1 yes "NA"`, `2 yes "?"`, `2 no "NA"`]
}

test "the quota counts neither the candidates, nor a marker that's repeated or removed" {
  var full = begin("a;b\nx;y")
  for n in 1..=10 { full = full.after_command("MISSING 1 yes m{n}") }
  for candidate in markers.candidates { full = full.after_command("MISSING 1 yes {candidate}") }
  expect full.after_command("MISSING 1 yes x") fails TooManyMarkers {}
  expect full.after_command("MISSING 1 yes m1").listed("MISSING") == full.listed("MISSING")
  expect full.after_command("MISSING 1 no x").listed("MISSING") == full.listed("MISSING")
  expect full.after_command("MISSING 2 yes y").first_record() == "x|"
  expect full.after_command("MISSING 1 no m1").after_command("MISSING 1 yes x").first_record()
    == "|y"
}

test "a decision can put the recipe in question, unless the caller has answered about it" {
  begun = begin("a;b\n03/04/2026;04/25/2026\n31/12/9999;", recipe_from("a;b\n13/04/2026;"))
  expect begun.first_record() == "2026-04-03|2026-04-25"

  doubting = begun.after_command("MISSING 1 yes 31/12/9999")
  expect doubting.last_line() == "ASK recipe keep forget"
  expect doubting.after_command("MISSING 1 no 31/12/9999") fails NoSuchTopic {}
  expect begun.after(:recipe(:keep)).after_command("MISSING 1 yes 31/12/9999").first_record()
    == "2026-04-03|2026-04-25"
}

test "an answer about the separator discards the decisions, and one about the recipe doesn't" {
  marked = begin("a;b\n?;y", recipe_from("a;b\nx;y")).after_command("MISSING 1 yes ?")
  expect marked.after(:recipe(each(RecipeChoice.all))).first_record() == "|y"
  expect marked.after(:separator(:semicolon)).first_record() == "?|y"
}

test "a waived question stays so after a decision, until its record is no longer rejected" {
  answered = begin("id;count\n1;5\n2;6\nTotal;some").after(:column(1, :integer))
  expect answered.after_command("MISSING 1 yes ?").last_line() == answered.last_line()
  expect answered.after_command("MISSING 1 yes Total").last_line() == "ASK 2 integer text"
}

test "decisions are saved by name, and last through a file that doesn't have their text" {
  first = recipe_from("a;b\n?;?", ["MISSING 1 yes ?", "MISSING 2 no NA"])
  expect first.lesson_for("a").reading is none

  second = recipe_from("b;a\nx;y", [], first)
  expect begin("b;a\n?;?", second).listed("MISSING") == [`1 no "NA"`, `2 yes "?"`]
  expect begin("b;a\n?;?", second).first_record() == "?|"
  expect begin("c,a\n?,?", second).after(:recipe(:keep)).first_record() == "?|"
}

test "a saved marker doesn't outgrow a reading, turn a column or contradict a neighbor" {
  recipe = recipe_from("a;b;c\n13/04/2026;14/04/2026;x", ["MISSING all yes 12/31/9999"])
  later = begin("a;b;c\n03/04/2026;12/31/9999;12/31/9999", recipe)
  expect later.first_record() == "2026-04-03||" and later.recipe() == recipe
}

test "a saved order or mark outlasts making a marker of the cell that taught it, until it's overruled" {
  (taught_by, ambiguous, as_saved, other, as_other) = each(
    ("31/12/9999", "03/04/2026", "2026-04-03", "mdy", "2026-03-04"),
    ("-9,99", "1,250", "1.250", "decimal_point", "1250"),
  )
  marked = begin("a\n{ambiguous}\n{taught_by}", recipe_from("a\n{taught_by}"))
    .after_command("MISSING 1 yes {taught_by}")
  expect marked.first_record() == as_saved
  expect marked.after_command("ANSWER 1 {other}").first_record() == as_other
  expect marked.after_command("ANSWER recipe forget").last_line().starts_with("ASK 1 ")
}

test "forget sets the saved decisions aside, and keep brings back those that weren't overruled" {
  recipe = recipe_from("a;b;c\nx;y;z", ["MISSING all yes ?"])
  forgotten = begin("a;b;c\n?;?;?", recipe).after_command("MISSING 1 yes ?").after(:recipe(:forget))
  expect forgotten.first_record() == "|?|?"
  expect forgotten.recipe()?.lesson_for("b").rulings == []
  expect forgotten.after_command("MISSING 2 no ?").after(:recipe(:keep)).first_record() == "|?|"
  expect forgotten.after(:separator(:semicolon)).first_record() == "?|?|?"
}

test "saved markers count towards the quota unless they're set aside, and keep can't exceed it" {
  var dialogue = begin("a\nx")
  for n in 1..=10 { dialogue = dialogue.after_command("MISSING 1 yes m{n}") }
  later = begin("a\nx", dialogue.recipe())
  expect later.after_command("MISSING 1 yes x") fails TooManyMarkers {}

  forgotten = later.after(:recipe(:forget)).after_command("MISSING 1 yes x")
  expect forgotten.after(:recipe(:keep)) fails TooManyMarkers {}
  expect forgotten.after_command("MISSING 1 no m1").after(:recipe(:keep)).listed("MISSING").size
    == 10
}

test "a candidate is asked about under any reading, and the answer is for just the columns named" {
  recipe = recipe_from("a;b;c\nx;y;z", ["ANSWER 1 text"])
  begun = begin("a;b;c\nNone;None;z", recipe)
  expect begun.after_command("MISSING 2 no None").after(:missing(true)).listed("MISSING")
    == [`1 yes "None"`, `2 no "None"`]
  expect begun.after(:missing(true)).first_record() == "||z"
  expect begun.after(:missing(false)).first_record() == "None|None|z"
  expect begun.after(:missing(true)).after(:separator(:semicolon)).last_line()
    == "ASK missing yes no"
}

// ## Currencies

test "amounts count as numbers when a recipe is judged" {
  expect begin("fee\n$5", recipe_from("fee\n5")).last_line() == "ASK 1 integer decimal text"
  expect begin("a;b\n$2.50;1,250 €", recipe_from("a;b\n1,5 €;2,5 €")).listed("CHANGE")
    == [`column "a" was decimal_comma, but "$2.50" on line 2 is decimal_point`]

  neighbor = each("", "3", "free")
  expect begin("a;b\n1,250 €;($2.50)", recipe_from("a;b\n1,5;{neighbor}")).listed("CHANGE") == [
    `column "b" has "($2.50)" on line 2, which doesn't fit the decimal_comma that's saved for "a"`,
  ]
}

test "a saved mark is used whichever sign an amount has, unless the recipe has another" {
  (cell, sign, other) = each(("$1,250", "$", "€"), ("1,250 €", "€", "$"))
  for (first, value, choices) in [
    ("9,90", "1.250", "decimal_comma decimal_point"),
    ("9.90", "1250", "decimal_point decimal_comma"),
  ] {
    expect begin("fee\n{cell}", recipe_from("fee\n{first}")).first_record() == value
    expect begin("fee\n{cell}", recipe_from("fee\n{sign}{first}")).first_record() == value
    expect begin("fee\n{cell}", recipe_from("fee\n{other}{first}")).last_line()
      == "ASK 1 {choices} text"
  }
}

test "a question about currencies names them, and shows a row with each, however far down it is" {
  table = "fee\n$1\n$2\n$3\n$4\n5 €"
  expect replies.status(begin(table)).lines()[2..] == [
    `QUESTION How should column 1 "fee" be read? It has amounts in $ and €.`,
    "CHOICE decimal: a number with either mark, if it can only mean one amount; rejects 0",
    "CHOICE text: text, kept as it's written; rejects 0",
    `ROW 2 "$1" decimal="1" text="$1"`,
    `ROW 3 "$2" decimal="2" text="$2"`,
    `ROW 6 "5 €" decimal="5" text="5 €"`,
    "ASK 1 decimal text",
  ]
  expect replies.status(begin(table, recipe_from("fee\n£1")))
    .contains("decimal no longer fits. It has amounts in $ and €. The recipe has £.\n")
}

test "a recipe doesn't learn a sign from a cell that its column's reading rejects" {
  rejected = each("9,90 €", "€ to follow")
  recipe = recipe_from("fee\n$1.50\n{rejected}", ["ANSWER 1 decimal_point"])
  expect begin("fee\n52.000 €", recipe).last_line() == "ASK 1 decimal_point decimal_comma text"
}

test "each column has its own signs, which move with it and outlast keeping the recipe" {
  recipe = recipe_from("a;b\n$1.50;€1.50")
  expect begin("b;a\n€2.50;$2.50", recipe).first_record() == "2.50|2.50"
  expect begin("b,a\n€2.50,€2.50", recipe).after(:recipe(:keep)).last_line()
    == "ASK 2 decimal_point text"
}

test "text isn't asked about for its signs, until it has outgrown what was only inferred" {
  table = "fee\n$5\n€5"
  expect begin(table, recipe_from("fee\n£5", ["ANSWER 1 text"])).first_record() == "$5"
  expect begin(table, recipe_from("fee\nfree")).last_line() == "ASK 1 text decimal"
}

// Only a sign can put a column of these in question. The last is a marker.
table Money   | written: Str | sign: Str? {
  bare        | "5.00"       | none
  dollars     | "$5.00"      | "$"
  euros       | "5.00 €"     | "€"
  pounds_owed | "(£5.00)"    | "£"
  yen         | "-¥5.00"     | "¥"
  blank       | ""           | none
  no_value    | "€0"         | none
}

data Payments { cells: (Money, Money, Money), forgets: Bool, answer: Reply }
type Reply = numbers_if_asked | numbers_anyway | text_if_asked

test "file after file, a column is asked about just when it mixes or changes currencies" (
  files: List<Payments>,
) {
  var saved: Recipe? = none, known = Set<Str>(), is_text = false
  for file in files.first_items(5) {
    (a, b, c) = file.cells
    var current = begin("id;fee\n1;{a.written}\n2;{b.written}\n3;{c.written}", saved)
    if file.forgets and saved is not none {
      current = current.after(:recipe(:forget))
      known.clear()
      is_text = false
    }

    current = current.after_command("MISSING 2 yes €0")
    found = Set.of([a, b, c].filter_map(cell => cell.sign))
    is_due = not is_text
      and if known.is_empty() { found.size > 1 } else { not known.has_all(found) }
    expect current.last_line()
      == if is_due {
        "ASK 2 decimal_point text"
      } else {
        "OK ready: CONFIRM will load 3 and reject 0"
      }

    if is_due or file.answer is :numbers_anyway {
      is_text = file.answer is :text_if_asked
      current = current.after(:column(2, if is_text { :text } else { :decimal_point }))
    }

    if is_text { known.clear() } else if not known.has_all(found) { known = found }

    saved = current.recipe() else panic("a question is open")
  }
}

// ## What a recipe knows of its separator

test "a recipe remembers the answer about the separator" {
  recipe = recipe_from("fee, EUR\n1,50", ["ANSWER separator tab"])
  expect begin("fee, EUR\n2,75", recipe).first_record() == "2.75"
}

test "a lone column headed fee,EUR is read as two, until the caller says that tabs separate it" {
  table = "fee,EUR\n12,50"
  expect begin(table).first_record() == "12|50"
  expect begin(table).after(:separator(:tab)).first_record() == "12.50"
  expect begin(table, recipe_from(table, ["ANSWER separator tab"])).first_record() == "12.50"
}

test "a separator that was saved with no word on how it came about is used if a column has a reading" {
  (reading, expected) = each(
    (some(Reading.integer), "OK ready: CONFIRM will load 1 and reject 0"),
    (none, "ASK separator comma tab"),
  )
  recipe = Recipe {
    separator: :comma,
    columns: [RecipeColumn { name: "fee", reading }, RecipeColumn { name: "EUR", reading: none }],
  }

  expect begin("fee, EUR\n12,50", recipe).last_line() == expected
}

table Header | written: Str {
  fee        | "fee, EUR"
  net        | "net, EUR"
  two_ways   | "id;fee, EUR"
}

table Row   | written: Str {
  whole     | "12"
  amount    | "12,50"
  words     | "a, b"
  both      | "1;9,90"
  semicolon | "1;7"
  blank     | ""
}

// The caller answers about the separator if it's asked, or if they insist. They may reject every
// record by an answer.
data Export {
  header: Header,
  rows: (Row?, Row?),
  pick: Bool,
  insists: Bool,
  choice: RecipeChoice,
  rejects_all: Bool,
}

// The separator that's used, or else those that are offered.
fn Dialogue.separators(self) -> List<Separator> {
  if @stage is :choosing_separator(question) { return question.choices.map(it => it.separator) }
  [(@stage.sheet() else panic("the table is split")).separator]
}

test "a recipe only decides a separator that was chosen, or shown by a loaded record, for its header" (
  exports: List<Export>,
) {
  var saved: Recipe? = none, known: (Header, Separator)? = none
  for export in exports.first_items(5) {
    rows = [export.rows.0, export.rows.1].filter_map(row => "{(try row).written}\n")
    table = "{export.header.written}\n{rows.join("")}"
    if known is some((header, _)) and header != export.header { known = none }

    var current = begin(table, saved)
    offered = current.separators()
    expect offered
      == if known is some((_, separator)) { [separator] } else { begin(table).separators() }

    separator = if export.pick { offered[0] } else { offered[offered.size - 1] }
    is_chosen = offered.size > 1 or export.insists
    if is_chosen { current = current.after(:separator(separator)) }
    if saved is not none { current = current.after(:recipe(export.choice)) }
    :reading_columns(sheet, _) = current.stage else panic("only columns are in question")
    for index, _ in sheet.names {
      current = current.after(:column(index + 1, if export.rejects_all { :date } else { :text }))
    }

    entries = current.plan()?.load() else panic("a question is open")
    if is_chosen or loading.count_loaded(entries) > 0 { known = (export.header, separator) }
    saved = current.recipe()
  }
}
