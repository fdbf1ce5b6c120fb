test "a value only counts as saved once that very value has been written" {
  var memo = new("first")
  memo.set("first")
  expect memo.is_saved()

  // It changes back while the second is being written, so the file may have either.
  memo.set("second")
  memo.set("first")
  memo.mark("second", each(:saved, :failed))
  expect memo.is_waiting()

  memo.mark("first", :failed)
  expect not memo.is_saved() and not memo.is_waiting()
  memo.mark("first", :saved)
  expect memo.is_saved()
}
