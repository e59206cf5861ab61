// These tests follow whole dialogues, and check the text that the caller gets back.
import ./samples { Cell, lines_of }

// The topic and the choices that the reply's last line asks about, or none if it says OK.
fn open_question(current: Dialogue) -> (Text, List<Text>)? {
  reply = status(current)
  words = (reply.lines().last() else "").words().map(word => copy word)
  if words[0] == "OK" { return none }

  expect words[0] == "ASK" and words.size >= 4
  (words[1], words[2..])
}

// Answers each question with what `choose` picks, given its topic and its choices. Returns the
// finished dialogue, and the topics that were asked about.
fn finish(
  lines: List<Line>,
  saved: Recipe?,
  choose: fn(Str, [Text]) -> Text,
) -> (Dialogue, List<Text>) {
  var current = Dialogue("test", saved, Frozen.of(lines)), topics = List<Text>()
  while open_question(current) is some((topic, choices)) {
    topics.push(topic)
    :answer(answer) =
      protocol.parse("ANSWER {topic} {choose(topic, choices)}") else panic("that's an answer")
    current = current.after(answer)
  }

  (current, topics)
}

fn confirmed_lines(finished: Dialogue) -> List<Text> {
  plan = finished.plan() else panic("a question is open")
  plan.load().map(each_entry => entry(each_entry, plan, finished.lines.value))
}

// ## A caller who knows what the spreadsheet really held

type Day = Int where 1 <= it <= 15
type Month = Int where 1 <= it <= 12
data Sale { id: u8, day: Day, month: Month, units: u16, thousandths: u8? }
data Style { is_day_first: Bool, has_decimal_comma: Bool, is_grouped: Bool }

fn Sale.fraction(self, mark: Str) -> Text {
  if @thousandths is some(digits) { "{mark}{digits.zero_pad(3)}" } else { "" }
}

fn Sale.written(self, style: Style) -> Text {
  date = if style.is_day_first { "{@day}/{@month}/2026" } else { "{@month}/{@day}/2026" }
  (group, mark) = if style.has_decimal_comma { (".", ",") } else { (",", ".") }
  units = Int(@units).with_commas().replace(",", if style.is_grouped { group } else { "" })
  "{@id.zero_pad(3)};{date};{units}{@fraction(mark)}"
}

fn Sale.true_record(self, line: Int) -> Text {
  "RECORD {line} \{\"id\":\"{@id.zero_pad(3)}\",\"day\":\"2026-{@month.zero_pad(2)}-{@day.zero_pad(2)}\","
    + "\"fee\":\"{@units}{@fraction(".")}\"}\n"
}

table Style.true_reading(self, topic: Str) -> Str {
  Style { is_day_first: true, .. }      | "2" => "dmy"
  _                                     | "2" => "mdy"
  Style { has_decimal_comma: true, .. } | "3" => "decimal_comma"
  _                                     | "3" => "decimal_point"
  _                                     | _   => "text"
}

test "a caller who answers truthfully gets the true values, file after file" (
  style: Style,
  files: List<List<Sale>>,
) {
  var saved: Recipe? = none
  for sales in files.first_items(4) {
    table = "id;day;fee\n" + sales.map(sale => "{sale.written(style)}\n").join("")
    (finished, topics) = finish(lines_of(table), saved, (topic, _) => style.true_reading(topic))
    expect confirmed_lines(finished) == List.filled_by(sales.size, i => sales[i].true_record(i + 2))

    if saved is none {
      is_order_in_doubt = sales.count(sale => sale.day > 12)
        < sales.count(sale => sale.day <= 12 and sale.day != sale.month)
      expect topics.has("2") == is_order_in_doubt
      expect not topics.has("1")
    }

    saved = finished.recipe()
  }
}

// ## A caller who tries every choice

// The records that are loaded if every question that's left is answered with text.
fn loaded_with_text(take current: Dialogue) -> List<Text> {
  while asked_column(current) is some((number, _)) {
    current = current.after(:column(number, :text))
  }

  confirmed_lines(current).filter(line => line.starts_with("RECORD "))
}

fn asked_column(current: Dialogue) -> (Int, List<Reading>)? {
  (topic, choices) = try open_question(current)
  (
    topic.to_int() else panic("it's about a column"),
    choices.filter_map(name => Reading.from_name(name)),
  )
}

test "whatever has been answered, the next question can change what's loaded" (
  rows: List<(Cell, Cell, Cell)>,
  picks: u8,
) {
  body = rows.first_items(4).map(((a, b, c)) => "{a.written};{b.written};{c.written}\n")
  var current = Dialogue("test", none, Frozen.of(lines_of("a;b;c\n" + body.join(""))))
  if current.stage is :asking_missing(_, _, _) {
    current = current.after(:missing(each(false, true)))
  }

  while asked_column(current) is some((number, choices)) {
    outcomes = choices.map(choice => loaded_with_text(current.after(:column(number, choice))))
    expect outcomes.any(outcome => outcome != outcomes[0])
    current = current.after(:column(number, choices[picks % choices.size]))
  }
}

// ## A caller who sends anything at all

table Piece       | bytes: [u8] {
  comma           | ","
  semicolon       | ";"
  quote_mark      | "\""
  line_break      | "\n"
  carriage_return | "\r"
  space           | " "
  digit           | "1"
  padded          | "007"
  thousands       | ".234"
  date            | "03/04/2026"
  short_date      | "13/04/26"
  reply           | "OK "
  latin_1         | [0xe9]
}

test "whatever a table holds, each line after its header is reported once" (
  pieces: List<Piece>,
  picks: u8,
) {
  header = each("a", "a,b", "a;b", "a,b;c")
  body = concat([header, "\n"]) + pieces.flat_map(piece => copy piece.bytes)
  lines = body.split('\n').map(line => copy line)
  (finished, _) = finish(lines, none, (_, choices) => choices[picks % choices.size])

  var next_line = 2
  plan = finished.plan() else panic("a question is open")
  for loaded in plan.load() {
    reply = entry(loaded, plan, lines)
    expect reply.count("\n") == 1
    (_, object) = reply.cut('{')
    _ = json.parse("\{{object else ""}")
    expect reply.starts_with("RECORD {next_line} ") or reply.starts_with("REJECT {next_line} ")
    next_line = loaded.last_line + 1
  }

  expect next_line == lines.size + 1
}

test "a long value is cut in a question, and whole in its record" {
  digits = "1".repeat(200)
  lines = lines_of("fee\n{digits}\n1,234")
  expect preview(digits) == "\"{"1".repeat(120)}…\""
  (finished, _) = finish(lines, none, (_, choices) => choices[0])
  expect confirmed_lines(finished)[0].contains(digits)
}

test "a name or a value can't break out of its record" {
  lines = lines_of("\"a\"\",\"\"b\";c\\\n\"x\"\"}\nOK\";\\")
  (finished, _) = finish(lines, none, (_, choices) => choices[0])
  expect confirmed_lines(finished) == [`RECORD 2 {"a\",\"b":"x\"}\nOK","c\\":"\\"}` + "\n"]
}
