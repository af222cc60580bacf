type Small = u8 where it < 3
type Step = add(Small, Small) | leave(Small, Small) | forget(Small)

test "the index has just what a plain list of copies does" (steps: List<Step>) {
  var index = Whereabouts<Int>.new(), copies = List<(Loan, Int)>()
  for step in steps {
    match step {
      :add(loan, place) => {
        index.add(Loan(loan), place)
        copies.push((Loan(loan), place))
      }
      :leave(loan, place) => if copies.find((Loan(loan), Int(place))) is some(at) {
        index.remove(Loan(loan), place, 1)
        _ = copies.remove(at)
      }
      :forget(loan) => {
        index.forget(Loan(loan))
        copies.retain(((each, _)) => each != Loan(loan))
      }
    }

    for loan in [Loan(0), Loan(1), Loan(2)] {
      places = Set.of(copies.filter(((each, _)) => each == loan).map(((_, place)) => place))
      expect index.places(loan).sorted() == places.keys().sorted()
      expect index.loans.has(loan) == not places.is_empty()
    }
  }
}

test "a loan that has left most of its places gives their memory back, and keeps the rest" {
  var index = Whereabouts<Int>.new()
  for place in 0..1000 { index.add(Loan(0), place) }
  for place in 2..1000 { index.remove(Loan(0), place, 1) }
  expect index.places(Loan(0)).sorted() == [0, 1] and index.loans[Loan(0)].peak_size < 24
}

test "an index that most of its loans have left gives their memory back, and keeps the rest" {
  var index = Whereabouts<Int>.new()
  is_recalled = each(true, false)
  for loan in 0..1000 { index.add(Loan(loan), 7) }
  for loan in 2..1000 {
    if is_recalled { index.forget(Loan(loan)) } else { index.remove(Loan(loan), 7, 1) }
  }

  expect index.places(Loan(1)) == [7] and index.loans.size == 2 and index.peak_size < 24
}
