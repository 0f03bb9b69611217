// Groups the files that share a limit, to show them as one row of the report or one mark on the
// chart. No verdict depends on this.

// The numbers of files from `first` to `last`, and the limit or limits that they share.
pub data LimitSpan<T> { first: Int, last: Int, value: T }

pub fn LimitSpan.files_text(self, to: Str) -> Text {
  if @first == @last { return @first.with_commas() }
  "{@first.with_commas()}{to}{@last.with_commas()}"
}

// Splits the numbers of files from 1 to `last` wherever their value changes.
pub fn limit_spans<T: Equal + Copy>(last: Int, value_at: fn(Int) -> T) -> List<LimitSpan<T>> {
  // They run from 1 to `last`, with no gap and no overlap.
  claim (result.last()?.last else 0) == max(last, 0)
  claim every at, span in result {
    span.first <= span.last and span.first == if at == 0 { 1 } else { result[at - 1].last + 1 }
  }

  claim every span in result {
    1 <= span.first
      and span.last <= last
      and every files in span.first..=span.last { span.value == value_at(files) }
  }

  var found = List<LimitSpan<T>>()
  for files in 1..=last {
    value = value_at(files)
    if found.last() is some(open) and open.value == value {
      found[found.size - 1].last = files
    } else {
      found.push(LimitSpan { first: files, last: files, value })
    }
  }

  found
}
