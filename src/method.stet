// The ways to multiply that are checked against each other and timed.
import ./karatsuba
import ./positional { value }
import ./schoolbook

pub type Method = schoolbook | karatsuba | hybrid(threshold: Int)

// Schoolbook, Karatsuba, and then the hybrid at each threshold.
pub fn all_methods(thresholds: [Int]) -> List<Method> {
  var methods: List<Method> = [:schoolbook, :karatsuba]
  for threshold in thresholds { methods.push(:hybrid(threshold)) }
  methods
}

pub fn Method.label(self) -> Text {
  match self {
    :schoolbook => "schoolbook"
    :karatsuba => "Karatsuba"
    :hybrid(threshold) => "threshold {threshold}"
  }
}

// Timings are looked up by label, so two methods must never share one.
pub proof fn labels_differ(first: Method, second: Method) {
  claim if first.label() == second.label() { first == second }
}

// Whether the method is meant to split operands, given the size of the shorter one.
pub spec fn Method.splits(self, size: Int) -> Bool {
  match self {
    :schoolbook => false
    :karatsuba => size >= 2
    :hybrid(threshold) => size >= 2 and size >= threshold
  }
}

// Overwrites `product` with a * b.
pub fn Method.multiply(self, edit product: [u64], a: [u64], b: [u64], edit scratch: [u64]) {
  require product.size == a.size + b.size, scratch.size >= karatsuba.scratch_size(a.size, b.size)
  claim value(product) == value(a) * value(b)

  // It splits where it's meant to, and nowhere else.
  claim before schoolbook.multiply(_, x, y) { not @splits(min(x.size, y.size)) }
  claim before karatsuba.multiply(threshold: used) {
    every size: Int { karatsuba.recurses(size, used) == @splits(size) }
  }

  claim never allocates
  claim never frees
  claim never panics except ["deep recursion"]
  claim terminates

  match self {
    :schoolbook => schoolbook.multiply(edit product, a, b)
    :karatsuba => karatsuba.multiply(edit product, a, b, karatsuba.lowest_threshold, edit scratch)
    :hybrid(threshold) => karatsuba.multiply(edit product, a, b, threshold, edit scratch)
  }
}
