test "a caveat alone doesn't make a figure new" {
  var said = Remarks()
  plain = Remark { at: 3, fact: :aces(:first, 2) }
  expect said.add(plain)
  expect not said.is_news(Remark { ..plain, at: 5, has_caveat: true })
}
