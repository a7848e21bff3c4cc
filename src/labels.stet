// Says which field each of a dump's references is in. A reference's place among its object's can't,
// since the null ones are left out.
import ./packing { PackedNumbers }

// One more than the number of a field's name.
pub type Label = u32

// The label of a reference that isn't in a field, such as an array's item or a class's loader.
pub const unlabeled: Label = 0

// The labels of some consecutive references. They take a byte or two each.
data Run { first: Int, labels: PackedNumbers }

pub type Labels { runs: List<Run> = [] }

pub fn Labels.new() -> Labels { Labels {} }

// Adds the labels of the references from `first` on, which come after any that it has.
pub fn Labels.add(edit self, first: Int, take labels: PackedNumbers) {
  if labels.size > 0 { @runs.push(Run { first, labels }) }
}

pub fn Labels.at(self, place: Int) -> Label {
  run = @runs[..@runs.partition_point(each => each.first <= place)].last() else return unlabeled
  if place - run.first < run.labels.size {
    Label(run.labels.at(place - run.first))
  } else {
    unlabeled
  }
}
