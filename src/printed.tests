// Writes a report and reads it back, for the tests of the report and of the whole command.
import ./crew { Visits }
import ./readings { Sensor }
import ./report
import ./samples
import ./sewer { Survey }

pub fn reported(
  survey: Survey,
  sensors: [Sensor] = [],
  visits: Visits = Visits {},
  is_short: Bool = false,
  unread: Map<Text, Text> = Map(),
) -> Text {
  report.write(survey, samples.diagnosed(survey, sensors, visits), unread, is_short)
}

pub fn lines_under(text: Str, title: Str) -> List<Text> {
  (_, some(rest)) = text.cut_text("\n{title}\n") else return []
  rest.cut_text("\n\n").0.lines().map(line => copy line)
}

pub fn starting_with(text: Str, start: Str) -> List<Text> {
  text.lines().filter(line => line.starts_with(start)).map(line => copy line)
}

// The words of each line under a title.
pub fn rows_under(text: Str, title: Str) -> List<List<Text>> {
  lines_under(text, title).map(line => line.words().map(word => copy word.trim_chars(punctuation)))
}

const punctuation = ascii_set(",.:")
