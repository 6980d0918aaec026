// The term that the claim about reading the targets uses.
part of problem

spec fn means(given: NumberOrRange, range: Range) -> Bool {
  match given {
    :number(number) => range.min == number and range.max == number
    :range(written) => identical(range, written)
  }
}
