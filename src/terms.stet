// The terms that the rules are stated in. They read a case as it was given, by its names and dates,
// and call none of the code that they judge.
import ./cancellation { Component }

// How many of a part go straight into one unit of the assembly that has this parts list.
pub spec fn per_unit(components: [Component], name: Str) -> Int {
  claim result >= 0

  components.sum(each => if each.part == name { each.quantity } else { 0 })
}
