// Size classes, and the warp that each allows.
import ./geometry { Warp, WholeMillimetres }

pub type Name = Text
  where not it.is_blank(), "can't be blank", not is_comment(it), "can't begin with #"

// A class that's commented out would otherwise still count, with the mark as part of its name.
fn is_comment(text: Str) -> Bool { text.cut('#') is (before, some(_)) and before.is_blank() }

// A class starts a millimetre above the one before it, and the first starts at 0. So there's no way
// to write a gap or an overlap.
pub data SizeClass { name: Name, max_edge: WholeMillimetres?, max_warp: Warp }

pub type Classes { pub readonly all: List<SizeClass> }
  claim is_ladder(@all)

pub type Problem = empty | out_of_order(Name) | last_is_bounded(Name) | repeated_name(Name)

pub Problem is Shown {
  fn text(self) -> Text {
    match self {
      :empty => "there are no size classes"
      :out_of_order(name) => "class {name} must take longer edges than the class before it"
      :last_is_bounded(name) =>
        "class {name} is the last, so leave its max_edge blank: every length needs a class"
      :repeated_name(name) => "two classes are named {name}"
    }
  }
}

fn SizeClass.takes(self, length: WholeMillimetres) -> Bool {
  if @max_edge is some(max_edge) { length <= max_edge } else { true }
}

fn SizeClass.is_below(self, larger: SizeClass) -> Bool {
  @max_edge is some(max_edge)
    and (if larger.max_edge is some(next) { max_edge < next } else { true })
}

// The classes rise, and the last has no upper end.
spec fn is_ladder(all: [SizeClass]) -> Bool {
  all.size > 0 and all[all.size - 1].max_edge is none and every j in 0..all.size {
    every i in 0..j {
      all[i].max_edge is some(lower) and (if all[j].max_edge is some(upper) { lower < upper })
    }
  }
}

spec fn has_distinct_names(all: [SizeClass]) -> Bool {
  every j in 0..all.size {
    every i in 0..j { all[i].name != all[j].name }
  }
}

// Whether a length falls in the class at this position.
pub spec fn Classes.covers(self, position: Int, length: Int) -> Bool {
  0 <= position < @all.size
    and (position == 0 or (@all[position - 1].max_edge is some(below) and below < length))
    and (if @all[position].max_edge is some(max_edge) { length <= max_edge } else { true })
}

pub fn Classes.new(all: [SizeClass]) -> Classes {
  claim succeeds == (is_ladder(all) and has_distinct_names(all))
  claim if succeeds { result.all == all }

  last = all.last() else fail Problem.empty
  var names = Set<Text>()
  for at, class in all {
    invariant every name in names {
      any i in 0..at { all[i].name == name }
    }

    if at > 0 and not all[at - 1].is_below(class) { fail Problem.out_of_order(class.name) }
    if names.has(class.name) { fail Problem.repeated_name(class.name) }
    names.add(class.name)
  }

  if last.max_edge is not none { fail Problem.last_is_bounded(last.name) }
  Classes { all }
}

// Returns the position of the one class that a length falls in.
pub fn Classes.position_for(self, length: WholeMillimetres) -> Int {
  claim never panics
  claim 0 <= result < @all.size
  claim every position in 0..@all.size { @covers(position, length) == (position == result) }

  @all.find_where(class => class.takes(length)) else panic("the last class has no upper end")
}
