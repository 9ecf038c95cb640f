test "a chance follows the referee's record" {
  expect chance(0, 0) == 334
  expect chance(7, 0) == 800
  expect chance(0, 7) == 100
  expect chance(0, 500) == 50
}

test "accepting never lowers a chance, and refusing never raises it" (accepted: u16, refused: u16) {
  expect chance(u32(accepted) + 1, refused) >= chance(accepted, refused)
  expect chance(accepted, u32(refused) + 1) <= chance(accepted, refused)
}

fn experts(count: Int, subject: Str, odds: Chance) -> List<Prospect> {
  List.filled_by(count, i => Prospect { id: "{subject} {i}", expertise: [subject], chance: odds })
}

fn ids(wave: [Prospect]) -> List<Text> { wave.map(prospect => prospect.id) }

test "two seats take six newcomers, or four who accept half of the time" {
  expect choose([:seats(2)], [], experts(30, "bees", 334)).size == 6
  expect choose([:seats(2)], [], experts(30, "bees", 500)).size == 4
}

test "open offers count, and the candidates listed last are kept" {
  expect ids(choose([:seats(1)], experts(1, "ants", 500), experts(3, "bees", 500))) == ["bees 2"]
  expect choose([:seats(1)], experts(2, "ants", 500), experts(3, "bees", 500)).is_empty()
}

test "the readers of a rare subject are asked ahead of better choices" {
  candidates = experts(2, "ants", 500) + experts(9, "bees", 500)
  wave = choose([:reader("ants"), :reader("bees"), :seats(2)], [], candidates)
  expect ids(wave) == ["ants 0", "ants 1", "bees 7", "bees 8"]
}

test "a subject that nobody knows doesn't draw in people who can't help" {
  expect choose([:reader("ants"), :seats(1)], [], experts(9, "bees", 500)).size == 2
}

test "returning referees are all asked, however they rank, and others only as needed" {
  returning = experts(2, "ants", certain).map(it => Prospect { ..it, is_returning: true })
  candidates = returning + experts(9, "bees", 500)
  expect ids(choose([:seats(1)], [], candidates)) == ["ants 0", "ants 1"]
  expect ids(choose([each(Need.seats(3), Need.reader("bees"))], [], candidates))
    == ["ants 0", "ants 1", "bees 7", "bees 8"]
}

test "when there are too few, all of them are asked" {
  expect choose([:seats(3)], [], experts(4, "bees", 100)).size == 4
}
