// The limb counts that the user asks for, as sizes or as thresholds.

// Scratch space has up to four limbs for each of an operand's, and a list holds at most 2^48.
pub type Count = Int where 1 <= it <= 1 << 46

data Span { first: Count, last: Count, step: Count, written: Text } where first <= last

// Written as counts and ranges between commas, as in 4,8..12,16..64:8.
pub type Counts { spans: List<Span> }

pub Counts is Shown {
  fn text(self) -> Text { @spans.map(span => span.written).join(",") }
}

pub Counts is FromText {
  misfit = "must be limb counts from 1 to 2^46, such as 8,16,24 or 8..64 or 8..64:4"

  fn read(text: Str) -> Counts? {
    var spans = List<Span>()
    for part in text.split(',') { spans.push(try parse_span(part)) }
    Counts { spans }
  }
}

pub fn Counts.range(first: Count, last: Count, step: Count) -> Counts {
  require first <= last

  Counts { spans: [Span { first, last, step, written: "{first}..{last}:{step}" }] }
}

// Each count once, in ascending order.
pub fn Counts.list(self) -> List<Count> {
  var counts = @spans.flat_map(span => span.list())
  counts.sort()
  counts.dedup()
  counts
}

// This doesn't list the counts, so a range may be as wide as you like.
pub fn Counts.has(self, count: Count) -> Bool { @spans.any(span => span.has(count)) }

// The first part between commas that names none of these, as it was written.
pub fn Counts.first_uncovered(self, measured: [Count]) -> Text? {
  claim (result is none) == @are_covered_by(measured)

  @spans.first_where(span => not measured.any(count => span.has(count)))?.written
}

// Whether each part between commas names one of these.
pub spec fn Counts.are_covered_by(self, measured: [Count]) -> Bool {
  every span in @spans {
    any count in measured {
      span.first <= count <= span.last and (count - span.first) % span.step == 0
    }
  }
}

fn Span.list(self) -> List<Count> {
  List.filled_by((@last - @first) / @step + 1, i => Count(@first + i * @step))
}

fn Span.has(self, count: Count) -> Bool {
  @first <= count <= @last and (count - @first) % @step == 0
}

fn parse_span(text: Str) -> Span? {
  (first_text, rest) = text.cut_text("..")
  first = try parse_count(first_text)
  range = rest else return Span { first, last: first, step: 1, written: text }
  (last_text, step_text) = range.cut(':')
  last = try parse_count(last_text)
  step = try parse_count(step_text else "1")
  if first <= last { Span { first, last, step, written: text } } else { none }
}

fn parse_count(text: Str) -> Count? { Count.of(try text.parse_digits(10)) }
