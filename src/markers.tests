// Follows drawn dialogues about markers, and compares each with a plain model of the caller's word.
import ./dialogue { Dialogue }
import ./history { Answer, RecipeChoice }
import ./readings { Reading }
import ./recipes { Recipe, RecipeColumn }
import ./replies
import ./samples { lines_of }

// Each can be a cell or a marker. The candidates are in the order that they're asked about.
table Word     | written: MarkerText | is_candidate: Bool {
  null_word    | "NULL"              | true
  dash         | "-"                 | true
  pending      | "pending"           | false
  day_first    | "31/12/9999"        | false
  month_first  | "04/25/2026"        | false
  either_order | "03/04/2026"        | false
  comma        | "-9,99"             | false
  either_mark  | "1,250"             | false
  padded       | "000"               | false
}

type Index = Int where 0 <= it <= 1
type Rows = List<(Word?, Word?)> where it.size <= 4
type Saved = dmy | mdy | decimal_comma | text
data SavedColumn { reading: Saved?, marker: Word?, is_dash_overruled: Bool }

type Step =
  | decide(column: Index?, word: Word, is_marker: Bool)
  | answer_missing(Bool)
  | answer_column(Index, Reading)
  | answer_recipe(RecipeChoice)
  | answer_separator

type Steps = List<Step> where it.size <= 10

// What the caller has said, in this import and in its recipe.
data Model {
  rows: List<[Word?; 2]>,
  saved: [SavedColumn; 2],
  said: Map<(Int, Word), Bool> = Map(),
  choice: RecipeChoice? = none,
  readings: [Reading?; 2] = [none, none],
}

fn Model.decision(self, column: Int, word: Word) -> Bool? {
  if @said.get((column, word)) is some(is_marker) { return is_marker }
  if @choice == :forget { return none }
  if @saved[column].marker == word { return true }
  if word is :dash and @saved[column].is_dash_overruled { false } else { none }
}

fn Model.undecided_columns(self, word: Word) -> List<Int> {
  [0, 1].filter(column => @decision(column, word) is none and @rows.any(row => row[column] == word))
}

fn Model.next_candidate(self) -> Word? {
  Word.all.first_where(word => word.is_candidate and not @undecided_columns(word).is_empty())
}

fn Model.is_null(self, row: Int, column: Int) -> Bool {
  word = @rows[row][column] else return true
  @decision(column, word) == true
}

fn Model.recipe(self, has_rulings: Bool) -> Recipe {
  columns = List.filled_by(2, index => {
    saved = @saved[index]
    var rulings = List<Ruling>()
    if saved.is_dash_overruled and saved.marker != :dash {
      rulings.push(Ruling { text: "-", is_marker: false })
    }

    if saved.marker is some(word) { rulings.push(Ruling { text: word.written, is_marker: true }) }
    RecipeColumn {
      name: "c{index}",
      reading: Reading.from_name(saved.reading?.name else ""),
      is_tentative: saved.reading == :text,
      rulings: if has_rulings { rulings } else { [] },
    }
  })

  Recipe { separator: :semicolon, columns }
}

// Begins the import as it was sent, or else with its markers empty and none in its recipe.
fn Model.begin(self, has_markers: Bool) -> Dialogue {
  body = List.filled_by(
    @rows.size,
    row => [0, 1]
      .map(column => {
        if has_markers or not @is_null(row, column) {
          @rows[row][column]?.written else ""
        } else {
          ""
        }
      })
      .join(";"),
  )

  Dialogue("test", @recipe(has_markers), Frozen.of(lines_of("c0;c1\n{body.join("\n")}")))
}

// Returns the step's answer, or none if it can't be given now.
fn Model.take_step(edit self, step: Step, is_recipe_in_question: Bool) -> Answer? {
  if is_recipe_in_question and step is not :answer_recipe(_) | :answer_separator { return none }
  match step {
    :decide(column, word, is_marker) => {
      scope: Scope = if column is some(index) { :columns([index + 1]) } else { :all }
      for index in 0..2 {
        if column is none or column == index { @said[(index, word)] = is_marker }
      }

      :ruling(scope, Ruling { text: word.written, is_marker })
    }
    :answer_missing(is_marker) => {
      word = try @next_candidate()
      for column in @undecided_columns(word) { @said[(column, word)] = is_marker }
      :missing(is_marker)
    }
    :answer_column(column, reading) => {
      if @next_candidate() is not none { return none }
      @readings[column] = reading
      :column(column + 1, reading)
    }
    :answer_recipe(choice) => {
      @choice = choice
      :recipe(choice)
    }
    :answer_separator => {
      if @choice == :keep { @choice = none }
      @said.clear()
      @readings = [none, none]
      :separator(:semicolon)
    }
  }
}

// Gives the same answers about the table with its markers empty, and says no to each candidate.
fn Model.twin(self) -> Dialogue {
  var twin = @begin(has_markers: false)
  if @choice is some(choice) { twin = twin.after(:recipe(choice)) }
  while twin.stage is :asking_missing(_, _, _) { twin = twin.after(:missing(false)) }
  for column, answer in @readings {
    if answer is some(reading) and twin.stage is :reading_columns(_, _) {
      twin = twin.after(:column(column + 1, reading))
    }
  }

  twin
}

fn Model.check(self, current: Dialogue) {
  twin = @twin()
  if twin.stage is :doubting_recipe(_, _) {
    expect replies.status(current) == replies.status(twin)
    return
  }

  if @next_candidate() is some(word) {
    :asking_missing(_, _, question) = current.stage else panic("a candidate wasn't asked about")
    expect question.text == word.written
    expect question.found.map(found => found.number - 1) == @undecided_columns(word)
    return
  }

  // The same readings, evidence, questions and records.
  expect current.stage == twin.stage
  plan = current.plan() else return
  for column, answer in @readings { expect answer is none or answer == plan.readings[column] }
  for row, entry in plan.load() {
    :loaded(values) = entry.outcome else continue
    for column, value in values { expect value.is_empty() == @is_null(row, column) }
  }

  recipe = current.recipe() else panic("no question is open")
  for column in 0..2 {
    for word in Word.all {
      ruling = recipe.columns[column].rulings.first_where(it => it.text == word.written)
      decision = @decision(column, word)
      expect ruling?.is_marker
        == if word.is_candidate or decision == true { decision } else { none }
    }
  }
}

test "only the caller's markers load as null, and their table goes as if those cells were empty" (
  rows: Rows,
  saved: [SavedColumn; 2],
  steps: Steps,
) {
  var model = Model { rows: rows.map(((a, b)) => [a, b]), saved }
  var current = model.begin(has_markers: true)
  model.check(current)
  for step in steps {
    answer = model.take_step(step, current.stage is :doubting_recipe(_, _)) else continue
    current = current.after(answer)
    model.check(current)
  }
}
