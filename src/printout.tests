// Derives a mechanism from its text, and finds the parts of what's printed.
import ./choice { Choice }
import ./parse { parse }
import ./report

// Takes the names as the options do, so one of `plentiful` may be a list such as "A,B".
pub fn derive(text: Str, plentiful: [Text] = [], vary: [Text] = [], without: [Text] = []) -> Text {
  var mechanism = parse(text)
  chosen = Choice.of(mechanism, without, plentiful, vary)
  mechanism.leave_out(chosen.absent)
  report.derivation(mechanism, chosen.plentiful, chosen.varied)
}

// The paragraphs below a heading, as far as the next one.
pub fn section(printed: Str, heading: Str) -> List<Text> {
  rest = printed.cut_text("{heading}\n\n").1 else panic("a section is missing")
  paragraphs = rest.trim_end().split_text("\n\n").map(paragraph => copy paragraph)
  end = paragraphs.find_where(paragraph => not paragraph.starts_with(" ")) else paragraphs.size
  copy paragraphs[..end]
}

pub fn law_in(printed: Str) -> Text {
  [law] = section(printed, "[E]t is the total enzyme)") else panic("the law is one paragraph")
  law
}

// The shares, and then their denominator.
pub fn shares_in(printed: Str) -> (Text, Text) {
  [shares, total] = section(printed, "Share of the enzyme in each state")
    else panic("the shares are two paragraphs")
  (shares, total)
}

// The limit's formula, what the rate grows as, or else the sentence that says why there's neither.
pub fn limit_in(printed: Str, list: Str) -> Text {
  paragraphs = section(printed, "Limiting rate {when_plentiful(list)}")
  paragraphs[paragraphs.size - 1]
}

// How the headings for a list such as "A,B" end.
pub fn when_plentiful(list: Str) -> Text {
  (others, some(last)) = list.cut_last(',') else return "when {list} is plentiful"
  "when {others.replace(",", ", ")} and {last} are plentiful"
}

// The names of a mechanism's substances, in the input's order.
pub fn substances_in(text: Str) -> List<Text> {
  parse(text).symbols
    .filter(quantity => quantity is :concentration(_))
    .map(each => copy each.label())
}

// The names of those that bind in a step that isn't left out.
pub fn binding_in(text: Str, without: [Text] = []) -> List<Text> {
  var mechanism = parse(text)
  mechanism.leave_out(Choice.of(mechanism, without, [], []).absent)
  mechanism.binding_substances().map(substance => copy mechanism.symbols[substance].label())
}
