// What a dialogue has come to once no question is open.
import ./columns { Decision }
import ./loading
import ./readings { Reading }
import ./sheets { Sheet }

// All that's needed to load a table. `readings` has one for each column.
pub type Plan { pub readonly sheet: Frozen<Sheet>, pub readonly readings: List<Reading> }
  claim @readings.size == @sheet.names.size

// Whether each column is read as was decided, or as text if its question was waived.
pub spec fn Plan.follows(self, decisions: [Decision]) -> Bool {
  @readings.size == decisions.size and every i in 0..decisions.size {
    match decisions[i] {
      :decided(reading, _) => @readings[i] == reading
      :waived(_) => @readings[i] == :text
      :asking(_) => false
    }
  }
}

// Returns none if a column is still being asked about.
pub fn from_decisions(sheet: Frozen<Sheet>, decisions: [Decision]) -> Plan? {
  require decisions.size == sheet.names.size

  var readings = List<Reading>()
  for decision in decisions { readings.push(try decision.reading()) }
  Plan { sheet, readings }
}

pub fn Plan.load(self) -> List<loading.Entry> { loading.load(@sheet.value, @readings) }
