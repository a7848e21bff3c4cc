// What the tests of soft references, --mine and --every share: drawn heaps that have classes of the
// user's, and which links are allowed, by the plain versions alone.
import random
import ../model
import ../plain { KeptChain }
import ../samples { Sample, any_sample }

// Returns what stays alive if the JVM drops all that it may, and has just these roots.
pub fn kept_by(ordinary: Sample, roots: [Int]) -> List<Int> {
  model.reachable(Sample { ..ordinary, roots: copy roots })
}

// Returns the chain that a link to this target would belong to, if there may be such a link.
pub fn chain_allowing(target: Int, chains: [KeptChain], ordinary: Sample) -> KeptChain? {
  chain = try chains.first_where(each => each.objects.has(target))
  keeper = try chain.keeper
  is_further = (try chain.way.find(keeper)) < (try chain.way.find(target))
  if is_further and kept_by(ordinary, [keeper]).has(target) { chain } else { none }
}

// Returns a sample in which some objects are of the classes that begin "my.".
pub fn sample_of_mine(seed: u32, size: u8) -> Sample {
  var rng = random.new(seed), sample = any_sample(seed, size)
  if sample.roots.is_empty() { sample.add(none, "A") }
  (whole_class, rarity) =
    (["A", "Node", "Head", "Record", "Service"][rng.below(5)], 4 << rng.below(8))
  one = rng.below(sample.objects.size)
  for index, edit object in sample.objects {
    if index == one or object.class == whole_class or rng.below(rarity) == 0 {
      object.class = "my.{object.class}"
    }
  }

  sample
}

pub fn chains_of_mine(sample: Sample, workers: Int, min_length: Int) -> List<KeptChain> {
  plain.kept_chains(sample, workers, min_length, (from, to) => {
    object = sample.objects[from]
    if not object.class.starts_with("my.") { return none }
    "{object.class}#{1 + try object.references.find(to)}"
  })
}
