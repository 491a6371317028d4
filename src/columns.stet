// Says which columns a list of blends has, in the ranked list and in the CSV.
import ./costs { Prices }
import ./headings
import ./similarity { Yardstick }
import ./studies { Study }

// A row has each setting's share, what's released at each sampling time, and the gap. Then it has
// f2 if there's a yardstick, and the cost if there are prices.
pub data Columns { names: List<Text>, times: List<Text>, yardstick: Yardstick?, prices: Prices? }

pub fn Columns.of(study: Study, take yardstick: Yardstick?) -> Columns {
  Columns {
    names: study.settings.map(setting => "{setting.name}"),
    times: study.timetable.map(sampling => "{sampling.minute} min"),
    yardstick,
    prices: study.prices(),
  }
}

// The ranked list has this column first, and the CSV doesn't have it.
pub const rank = "rank"

pub fn Columns.headings(self) -> List<Text> { @names + @figure_headings() }

fn Columns.figure_headings(self) -> List<Text> {
  var found = @times + ["gap"]
  if @yardstick is not none { found.push("f2") }
  if @prices is not none { found.push("cost") }
  found
}

// The first setting whose name would repeat another heading, and whether f2 was a column.
pub data RepeatedHeading { name: Text, has_f2: Bool }

pub fn Columns.refuse_repeats(self) {
  if headings.find_repeat(@names, @figure_headings() + [rank]) is some(at) {
    fail RepeatedHeading { name: @names[at], has_f2: @yardstick is not none }
  }
}
