// The rows and columns of the table of levels.
import fields
import extra/data_table
import ../rules/reading { Reading }
import ../rules/river { Level, Month, River, Side, Water }
import ../rules/units { Meters }

pub data Pair<T> { upstream: T, downstream: T }

fn pair_of<T>(make: fn(Side) -> T) -> Pair<T> {
  Pair { upstream: make(:upstream), downstream: make(:downstream) }
}

fn Pair.on(self, side: Side) -> read T {
  if side == :upstream { @upstream } else { @downstream }
}

// The grid reads an entry as its field's type, which is how it knows that only a low or high level
// may be blank.
pub data Line {
  month: Month,
  label: Text,
  usual: Pair<Reading>,
  low: Pair<Reading?>,
  high: Pair<Reading?>,
  fall: Meters,
}

pub Line is fields.Fields

pub fn Line.new(site: River, month: Month) -> Line {
  usual = site.at(month, :usual)
  Line {
    month,
    label: month.label,
    usual: pair_of(side => Reading { level: site.level(month, :usual, side) }),
    low: readings(site, month, :low),
    high: readings(site, month, :high),
    fall: usual.upstream - usual.downstream,
  }
}

fn readings(site: River, month: Month, water: Water) -> Pair<Reading?> {
  pair_of(side => site.entered(month, water, side).map(level => Reading { level }))
}

pub fn Line.entered(self, water: Water, side: Side) -> Level? {
  match water {
    :usual => @usual.on(side).level
    :low => @low.on(side)?.level
    :high => @high.on(side)?.level
  }
}

const waters_and_sides = Water.all.flat_map(water => Side.all.map(side => (water, side)))

// The grid knows a column by the path to its field in a Line, such as "low.upstream".
fn field_for(water: Water, side: Side) -> Text { "{water.name}.{side.name}" }

// The water and side whose levels a column has, or none for the month's and the fall's.
pub fn level_in(field: Str) -> (Water, Side)? {
  waters_and_sides.first_where(((water, side)) => field_for(water, side) == field)
}

const month_column = data_table.column("label", "Month", sortable: false, width: 92)

const level_columns = waters_and_sides.map(
  ((water, side)) => figures(field_for(water, side), "{water.label} {side.name}")
)

pub const columns = [month_column] + level_columns + [figures("fall", "Usual fall")]

fn figures(field: Str, heading: Str) -> data_table.Column {
  data_table.column(field, heading, sortable: false, width: 78, numeric: true)
}
