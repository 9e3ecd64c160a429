// Reads the whole file of rates.
import ./rate_line { RateLine }
import ./rates { Rates }
import ./text_file { Mistake, Refused }

// Fails with every line that can't be understood, or that gives a second rate or a name that's
// taken.
pub fn parse(bytes: [u8]) -> Rates {
  claim before rates.collect(lines) { last parse_lines returned (parsed, _) and lines == parsed }
  claim if succeeds {
    last parse_lines returned (_, unreadable) and unreadable.is_empty()
  }

  claim if succeeds {
    last rates.collect returned (collected, clashes)
      and clashes.is_empty()
      and identical(result, collected)
  }

  (lines, unreadable) = parse_lines(text_file.lines(bytes))
  (collected, clashes) = rates.collect(lines)
  mistakes = (unreadable + clashes).sorted_by(mistake => mistake.line)
  if not mistakes.is_empty() { fail Refused { mistakes } }
  collected
}

// A line that can't be understood is returned as a blank one, and as a mistake.
fn parse_lines(texts: [[u8]]) -> (List<RateLine>, List<Mistake>) {
  claim result.0.size == texts.size
  claim every at, text in texts {
    if rate_line.parse(text) returns line { result.0[at] == line }
  }

  claim every at, text in texts {
    rate_line.parse(text) succeeds or any mistake in result.1 { mistake.line == at + 1 }
  }

  claim every mistake in result.1 {
    1 <= mistake.line <= texts.size and rate_line.parse(texts[mistake.line - 1]) fails
  }

  var lines = List<RateLine>(), mistakes = List<Mistake>()
  for index, text in texts {
    line = rate_line.parse(text) catch e {
      mistakes.push(Mistake { line: index + 1, reason: e.reason })
      RateLine {}
    }

    lines.push(line)
  }

  (lines, mistakes)
}
