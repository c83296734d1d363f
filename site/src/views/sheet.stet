// Lays the passenger list out in lines and columns. Each name has one place, so that when a sign
// changes, it can slide there from its last one.
import ../rules/round { Round }
import ../rules/sorting { Pool, groups, pools }

pub const columns = 5

pub type Standing = possible | met | crossed_off

// `edits` is the answer that this name's owner would give to the sign that's being lettered.
pub data Place { line: Int, column: Int, standing: Standing, edits: Int? }

pub type Label = pool(Pool) | group(edits: Int, lines: Int) | title(Text)

pub type Item = label(line: Int, label: Label) | name(name: Text, place: Place)

// A name keeps its element wherever it goes.
pub fn Item.key(self) -> Text {
  match self {
    :label(line, _) => "line {line}"
    :name(name, _) => name
  }
}

// The items run from left to right and then down, which is how a screen reader and Tab take them.
pub type Sheet { pub readonly lines: Int, pub readonly items: List<Item> }

pub fn Sheet.new(round: Round, sign: Text?) -> Sheet {
  var sheet = Sheet { lines: 0, items: [] }
  for pool in pools(round) { sheet.add_pool(pool, sign) }

  sheet.add_section("Met", round.names_met(), :met)
  placed = Set.of(sheet.items.map(item => item.key()))
  rest = round.passengers.list.filter(name => not placed.has(name))
  sheet.add_section("Crossed off", rest, :crossed_off)
  sheet
}

fn Sheet.add_pool(edit self, pool: Pool, sign: Text?) {
  @add_heading(:pool(pool))
  lettered = sign else return @add_names(pool.names, :possible)
  for group in groups(lettered, pool.names) {
    @items.push(:label(@lines, :group(group.edits, group.names.size.ceil_div(columns))))
    @add_names(group.names, :possible, edits: group.edits)
  }
}

fn Sheet.add_section(edit self, title: Str, names: [Text], standing: Standing) {
  if names.is_empty() { return }
  @add_heading(:title(title))
  @add_names(names, standing)
}

fn Sheet.add_heading(edit self, take label: Label) {
  @items.push(:label(@lines, label))
  @lines += 1
}

fn Sheet.add_names(edit self, names: [Text], standing: Standing, edits: Int? = none) {
  for at, name in names {
    place = Place { line: @lines + at / columns, column: at % columns, standing, edits }
    @items.push(:name(name, place))
  }

  @lines += names.size.ceil_div(columns)
}
