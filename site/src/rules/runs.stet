// Gaps, rests, overruns and the drawn duty line are all runs of equal minutes, found here.

pub data Run<T> { value: T, from: Int, until: Int }

// Splits the values into the longest runs of equal ones.
pub fn runs<T: Equal + Copy + Owned>(values: [T]) -> List<Run<T>> {
  // The runs go from the first value to the last, and each begins where the one before it ended.
  claim result.is_empty() == values.is_empty()
  claim if not result.is_empty() {
    result[0].from == 0 and result[result.size - 1].until == values.size
  }

  claim every i in 1..result.size {
    result[i].from == result[i - 1].until and result[i].value != result[i - 1].value
  }

  claim every run in result {
    0 <= run.from < run.until <= values.size
      and every at in run.from..run.until { values[at] == run.value }
  }

  claim every at in 0..values.size {
    any run in result { run.from <= at < run.until }
  }

  var found = List<Run<T>>(), from = 0
  for until in 1..=values.size {
    if until == values.size or values[until] != values[from] {
      found.push(Run { value: values[from], from, until })
      from = until
    }
  }

  found
}

expect runs([7, 7, 3, 7]) == [
  Run { value: 7, from: 0, until: 2 },
  Run { value: 3, from: 2, until: 3 },
  Run { value: 7, from: 3, until: 4 },
]

expect runs(List<Int>()).is_empty()
