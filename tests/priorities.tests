import behaviortree { action, as_long_as, check, fallback, priority, retry, sequence, when }
import ./rig { Rig, Tree }

fn three_levels() -> Tree {
  priority([when('X', action('a')), when('Y', action('b'))], action('c'))
}

test "a higher branch cancels what it displaces before it starts" {
  var rig = Rig(three_levels())
  expect rig.tick() == "start c"
  expect rig.tick(facts: "Y") == "cancel c, start b"
  expect rig.tick(facts: "XY") == "cancel b, start a"
}

test "of two branches that become possible at once, the higher wins" {
  var rig = Rig(three_levels())
  expect rig.tick() == "start c"
  expect rig.tick(facts: "XY") == "cancel c, start a"
}

test "only the conditions of higher branches are rechecked" {
  var rig = Rig(three_levels())
  expect rig.tick(facts: "Y") == "start b"
  expect rig.tick() == "" and rig.asked == "X"
  expect rig.tick(facts: "X") == "cancel b, start a"
  expect rig.tick(facts: "Y") == "" and rig.asked == ""
}

test "a branch that has failed waits for its condition to become true again" {
  var rig = Rig(three_levels())
  expect rig.tick(facts: "X") == "start a"
  expect rig.tick(facts: "X", failed: "a") == "start c"
  expect rig.tick(facts: "X") == ""
  expect rig.tick() == ""
  expect rig.tick(facts: "X") == "cancel c, start a"
}

test "a condition that lapsed while its own branch ran can interrupt right afterward" {
  var rig = Rig(priority([when('X', as_long_as('X', action('a')))], action('b')))
  expect rig.tick(facts: "X") == "start a"
  expect rig.tick() == "cancel a, start b"
  expect rig.tick(facts: "X") == "cancel b, start a"
}

test "a branch that fails at once leaves the bytes that it shares as they were" {
  hopeless: Tree = sequence([retry(5, check('X')), check('Z')])
  var rig = Rig(priority([when('X', hopeless)], retry(2, action('a'))))
  expect rig.fleet.program.bytes_per_robot == 3
  expect rig.tick() == "start a"
  expect rig.tick(failed: "a") == ""
  expect rig.tick() == "start a"
  expect rig.tick(facts: "X") == ""
  expect rig.tick(facts: "X", failed: "a") == "failed"
}

test "a branch that fails at once doesn't hide another interrupt" {
  lower: Tree = fallback([as_long_as('Y', action('a')), action('b')])
  var rig = Rig(priority([when('X', check('Z'))], lower))
  expect rig.tick(facts: "Y") == "start a"
  expect rig.tick(facts: "X") == "cancel a, start b"
}

test "a branch that succeeds at once cancels the lower one" {
  var rig = Rig(priority([when('X', sequence([]))], action('a')))
  expect rig.tick() == "start a"
  expect rig.tick(facts: "X") == "cancel a, succeeded"
}

test "each of many branches interrupts those after it" {
  letters = "ABCDEFGHIJKLMNOPQ"
  branches = letters.chars.map(letter => when(letter, action<Char, Char>(letter.lower_ascii())))
  var rig = Rig(priority(branches, action('r')))
  expect rig.fleet.program.bytes_per_robot == 4
  expect rig.tick() == "start r"
  for i in reverse 0..letters.size {
    expect rig.tick(letters[i..]) == "cancel {Char(u8('a' + i + 1))}, start {Char(u8('a' + i))}"
  }
}

test "a wide priority's flags are apart from its branches' bytes" {
  count = each(8, 9, 24, 25, 64, 65)
  branches = List.filled(count, when<Char, Char>('X', check('Z')))
  var rig = Rig(priority(branches, retry(3, check('Z'))))
  expect rig.fleet.program.bytes_per_robot == 2 + count.ceil_div(8)
  expect rig.tick() == "" and rig.tick(facts: "X") == "" and rig.tick() == "failed"
}
