// Reads the sentence about what's missing as a person would.

import /src/issue { Issue, Series }
import /src/lookup { Query }

fn int(text: Str) -> Int { text.to_int() else panic("{text} isn't a number") }

// Reads "1, 3 to 5/6 and 9" as a person would, as every number that it takes in.
fn numbers_meant(list: Str) -> List<Int> {
  var numbers = List<Int>()
  for item in list.replace(" and ", ", ").split_text(", ") {
    ends = item.replace(" to ", "/").split_text("/").map(int)
    for number in ends[0]..=ends[ends.size - 1] { numbers.push(number) }
  }

  numbers
}

pub fn numbers_on(issues: [Issue]) -> List<Query> {
  var numbers = List<Query>()
  for issue in issues {
    for number in issue.first..=issue.last {
      numbers.push(Query { volume: issue.volume, series: issue.series, number })
    }
  }

  numbers
}

// Returns each number that a reader of the sentence would think is missing.
pub fn reported_missing(sentence: Str, published: [Issue]) -> List<Query> {
  var numbers = List<Query>()
  if sentence == "The library has every issue that was published." { return numbers }

  clauses = sentence.trim_prefix("The library is missing ").trim_suffix(".")
  for clause in clauses.replace("; and ", "; ").split_text("; ") {
    (noun, rest) = clause.trim_prefix("all of ").cut(' ')
    (list, of_volume) = (rest else "").cut_text(" of volume ")
    for number in numbers_meant(list) {
      if of_volume is some(volume) {
        series: Series = if noun.starts_with("number") { :regular } else { :supplement }
        numbers.push(Query { volume: int(volume), series, number })
      } else {
        in_volume = published.filter(issue => issue.volume == number)
        expect not in_volume.is_empty()
        numbers.append(numbers_on(in_volume))
      }
    }
  }

  numbers
}
