// Helpers that several modules' tests share.
import ./sheets { Line }

pub fn lines_of(text: Str) -> List<Line> { text.lines().map(line => copy line.bytes) }
