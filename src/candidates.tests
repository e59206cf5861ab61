import ./samples { lines_of }

fn first_question(table: Str) -> Question? {
  sheet = Sheet(lines_of(table), :semicolon)
  question(sheet, List.filled(sheet.names.size, List<Ruling>()))
}

test "the candidates are asked about in their own order, and not the table's" {
  order: List<Text> = ["NULL", "null", `\N`, "NA", "N/A", "n/a", "#N/A", "NaN", "nan", "None", "-"]
  for i, text in order {
    expect first_question("a\n{order[i..].reversed().join("\n")}")?.text == text
  }
}

test "a header, a flawed record, another case or part of a cell isn't a candidate" {
  expect first_question("NULL;-\nNA\nNA;NA;NA\nNull;none\n--;NULL x\n;-1") is none
}

test "a question counts each column's cells, and shows the first three records that have any" {
  expect first_question("a;b;c\nx;y;-\n-\n-;y;-\n\"x\ny\";y;\" - \"\n-;y;-") == Question {
    text: "-",
    found: [
      Found { number: 1, count: 2, first_line: 4 },
      Found { number: 3, count: 4, first_line: 2 },
    ],
    examples: [2, 4, 5],
  }
}
