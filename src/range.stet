// A range of issues, which is what a statement and a list of gaps are made of.

import ./issue { Issue }

// One end of a range, such as v.3 or v.8 no.9/10.
pub type Place = volume(Int) | issue(Issue)

pub Place is Shown {
  fn text(self) -> Text {
    match self {
      :volume(volume) => "v.{volume}"
      :issue(issue) => "{issue}"
    }
  }
}

// Everything that's shelved from one place to another. With no `to`, as in "v.3-", it runs to the
// latest issue.
pub data Range { from: Place, to: Place? }
