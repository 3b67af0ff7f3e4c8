import ./machine { Machine }

test "every headline can be set by someone who has the machine to themselves" {
  headline = all[each(0..all.size)]
  var brass = Machine()
  brass.open_line("Ann", headline)
  brass.set("Ann")
  expect machine.reading(brass.line("Ann")) == headline
}

expect all.has(lead_story)
expect shortage("BAKER WINS GOLD CUP", []) == 0
expect shortage("BAKER WINS GOLD CUP", letters_of("BBB PP")) == 2

test "a second player nearly always gets a headline that clashes with the first's" {
  var rng = random.new(1), clashes = 0
  for first in all {
    second = choose([first], [first], [], edit rng)
    expect second != first
    if shortage(second, letters_of(first)) > 0 { clashes += 1 }
  }

  expect clashes * 10 >= all.size * 9
}

test "a crowd that has every headline is handed one again" {
  var rng = random.new(1)
  expect all.has(choose(all, all, [], edit rng))
}

test "no headline is handed out twice until the editor runs out" {
  var rng = random.new(each(0..4)), in_use = List<Text>()
  for _ in all { in_use.push(choose(in_use, in_use, [], edit rng)) }
  expect in_use.sorted() == all.sorted()
}
