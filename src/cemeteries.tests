// Made-up cemeteries that the tests of several modules use.
import ./survey { Count, Counts }

pub type Few = Int where 0 <= it <= 9

// An open end is beyond every year.
pub table Dating | cell: Str     | first: Int | last: Int {
  unknown        | ""            | 0          | 10_000
  early          | "1700"        | 1700       | 1700
  middle         | "1750"        | 1750       | 1750
  far            | "9999"        | 9999       | 9999
  span           | "1700-1760"   | 1700       | 1760
  lower_bound    | "after 1750"  | 1750       | 10_000
  upper_bound    | "before 1749" | 0          | 1749
}

pub data Tally { date: Dating, skulls: Few, cherubs: Few, urns: u16 }
pub type Tallies = List<Tally> where 1 <= it.size <= 8

// The sections are named by number.
pub fn file_of(tallies: [Tally]) -> Text {
  var file = "section,year,Skull,Cherub,Urn\n"
  for at, tally in tallies {
    file.add("{at},{tally.date.cell},{tally.skulls},{tally.cherubs},{Int(tally.urns) + 1}\n")
  }

  file
}

// Returns the sections of periods that are these sizes, in their true order. Each period has two
// styles of its own, one of which gives way to the other.
pub fn periods_of(sizes: [Size], stones: Count) -> List<Counts> {
  var sections = List<Counts>()
  for period, size in sizes {
    for row in 0..size {
      var counts = List<Count>.filled(2 * sizes.size, 0)
      counts[2 * period + 1] = stones * (row + 1) / (size + 1)
      counts[2 * period] = stones - counts[2 * period + 1]
      sections.push(counts)
    }
  }

  sections
}
