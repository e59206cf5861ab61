// A marker is a text that the caller has said means "no value" in one column.

pub type MarkerText = Text where 1 <= it.size <= 64

// The caller's decision about one text in one column.
pub data Ruling { text: MarkerText, is_marker: Bool }

// The texts that exports usually write for "no value", in the order that they're asked about.
pub const candidates: List<MarkerText> = [
  "NULL",
  "null",
  `\N`,
  "NA",
  "N/A",
  "n/a",
  "#N/A",
  "NaN",
  "nan",
  "None",
  "-",
]

// How many markers a column can have beyond the candidates.
pub const max_other_markers = 10

// The columns that a ruling is about. They're numbered from 1.
pub type Scope = all | columns(List<Int>)

pub fn Scope.has(self, number: Int) -> Bool {
  match self {
    :all => true
    :columns(numbers) => numbers.has(number)
  }
}

// Whether these rulings say that this very text means "no value".
pub spec fn marks(rulings: [Ruling], text: Str) -> Bool {
  any ruling in rulings { ruling.is_marker and ruling.text == text }
}

pub fn is_marker(rulings: [Ruling], cell: Str) -> Bool {
  claim result == marks(rulings, cell)

  rulings.any(ruling => ruling.is_marker and ruling.text == cell)
}

pub fn is_over_quota(rulings: [Ruling]) -> Bool {
  rulings.count(ruling => not candidates.has(ruling.text)) > max_other_markers
}

// An import's rulings for each of its columns, both with the saved ones and without them, since the
// caller can forget the recipe and keep it again. A later ruling is applied to both.
pub type Rulings {
  pub readonly own: List<List<Ruling>>,
  pub readonly with_saved: List<List<Ruling>>,
}
  claim @own.size == @with_saved.size

pub fn Rulings.new(take saved: List<List<Ruling>>) -> Rulings {
  Rulings { own: List.filled(saved.size, List<Ruling>()), with_saved: saved }
}

pub fn Rulings.after(self, scope: Scope, latest: Ruling) -> Rulings {
  Rulings { own: applied(@own, scope, latest), with_saved: applied(@with_saved, scope, latest) }
}

fn applied(columns: [List<Ruling>], scope: Scope, latest: Ruling) -> List<List<Ruling>> {
  // **The latest decision wins,** and changes no other text or column.
  claim result.size == columns.size
  claim every i in 0..columns.size {
    every text: Text {
      marks(result[i], text)
        == if scope.has(i + 1) and text == latest.text {
          latest.is_marker
        } else {
          marks(columns[i], text)
        }
    }
  }

  List.filled_by(columns.size, index => {
    if scope.has(index + 1) { with_ruling(columns[index], latest) } else { columns[index] }
  })
}

// A `no` is only kept for a candidate, since nothing else would be asked about. The rulings are in
// the order of their bytes, so that the order in which they were made leaves no trace.
fn with_ruling(rulings: [Ruling], latest: Ruling) -> List<Ruling> {
  claim every text: Text {
    marks(result, text) == if text == latest.text { latest.is_marker } else { marks(rulings, text) }
  }

  var kept = rulings.filter(ruling => ruling.text != latest.text)
  if latest.is_marker or candidates.has(latest.text) { kept.push(latest) }
  kept.sorted_by(ruling => ruling.text[..])
}
