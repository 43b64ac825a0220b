import ../helpers { listed, paged }

test "a copy has the items from its place on, and the two then grow apart" {
  size = each(0, 1, 127, 128, 129, 600)
  numbers = List.filled_by(size, at => at)
  more = List.filled_by(300, at => size + at)
  for place in [0, 1, 127, 128, 129, 511, 512, 513, 600].filter(place => place <= size) {
    var whole = paged(numbers)
    var rest = whole.rest_from(place)
    for number in more { whole.push(number) }
    expect listed(rest) == numbers[place..]

    for number in more { rest.push(-number) }
    expect listed(rest) == numbers[place..] + more.map(number => -number)
    expect listed(whole) == numbers + more
  }
}
