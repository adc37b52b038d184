// Sets of days. A worn date such as 3 V 18?2 allows days that are years apart, so a single range
// wouldn't do.
import ./calendar { Day }

// The days from `first` to `last`, both included. It's empty if `last` comes before `first`.
pub data Span { first: Day, last: Day }

pub fn Span.has(self, day: Day) -> Bool { @first <= day <= @last }

pub type DaySet { pub readonly spans: List<Span> }
  // The spans are in order, with a gap between any two, and none is empty.
  claim every span in @spans { span.first <= span.last }
  claim every later in 0..@spans.size {
    every earlier in 0..later { @spans[earlier].last + 1 < @spans[later].first }
  }

pub fn DaySet.has(self, day: Day) -> Bool { @spans.any(span => span.has(day)) }

pub fn DaySet.is_empty(self) -> Bool { @spans.is_empty() }

// The days that are in any of these spans, which may overlap and be in any order.
pub fn DaySet.of(spans: [Span]) -> DaySet {
  claim every day: Day { result.has(day) == spans.any(span => span.has(day)) }
  claim result.is_empty() == every span in spans { span.last < span.first }

  sorted = spans.sorted_by(span => span.first)
  var days = DaySet { spans: [] }
  for at, span in sorted {
    invariant every day: Day { days.has(day) == sorted[..at].any(done => done.has(day)) }

    days.append(span)
  }

  prove every span in spans {
    if span.first <= span.last { days.has(span.first) }
  }

  days
}

fn DaySet.append(edit self, span: Span) {
  proved require every kept in @spans { kept.first <= span.first }
  claim every kept in @spans { kept.first <= span.first }
  claim every day: Day { @has(day) == ((old self).has(day) or span.has(day)) }

  if span.last < span.first { return }
  end = @spans.size - 1
  if end >= 0 and span.first <= @spans[end].last + 1 {
    @spans[end].last = max(@spans[end].last, span.last)
  } else {
    @spans.push(span)
  }
}

pub fn DaySet.intersection(self, other: DaySet) -> DaySet {
  claim every day: Day { result.has(day) == (@has(day) and other.has(day)) }

  var shared = List<Span>(), mine = 0, theirs = 0
  while mine < @spans.size and theirs < other.spans.size {
    invariant every day: Day {
      if shared.any(span => span.has(day)) { @has(day) and other.has(day) }
    }

    // Every pair of spans in which either has been passed is accounted for.
    invariant every day: Day {
      every i in 0..@spans.size {
        every j in 0..other.spans.size {
          if (i < mine or j < theirs) and @spans[i].has(day) and other.spans[j].has(day) {
            shared.any(span => span.has(day))
          }
        }
      }
    }

    (a, b) = (@spans[mine], other.spans[theirs])
    if a.first <= b.last and b.first <= a.last {
      shared.push(Span { first: max(a.first, b.first), last: min(a.last, b.last) })
    }

    if a.last < b.last { mine += 1 } else { theirs += 1 }
  }

  DaySet.of(shared)
}

// From the earliest day to the latest.
pub fn DaySet.range(self) -> Span? {
  claim (result is none) == @is_empty()
  claim if result is some(range) {
    @has(range.first) and @has(range.last) and every day: Day {
      if @has(day) { range.has(day) }
    }
  }

  Span { first: (try @spans.first()).first, last: (try @spans.last()).last }
}

// Numbers in runs, so that 1, 2, 3 and 7 become 1 to 3, and 7 to 7.
pub fn runs_of(numbers: [Int]) -> List<Span> {
  claim every number in numbers { result.any(run => run.first <= number <= run.last) }
  claim every number: Int {
    if result.any(run => run.first <= number <= run.last) { numbers.has(number) }
  }

  DaySet.of(numbers.map(number => Span { first: number, last: number })).spans
}

// Runs of days of the month, such as the 20th to the 29th, as far as a month has them. It begins on
// the day `start`, and the next month on `end`, in either calendar.
pub fn runs_within(start: Int, end: Int, runs: [Span]) -> List<Span> {
  claim every day: Day {
    number = day - start + 1
    result.any(span => span.has(day))
      == (day < end and runs.any(run => run.first <= number <= run.last))
  }

  runs.map(run => Span { first: start + run.first - 1, last: min(start + run.last, end) - 1 })
}
