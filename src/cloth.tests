fn cloth_of(length: Int) -> Cloth {
  var cloth = Cloth()
  for number in 1..=length {
    cloth.add(Stamp {
      owner: "Ann",
      headline: "B",
      reading: "B",
      culprits: [],
      never_set: [],
      seed: u32(number),
    })
  }

  cloth
}

fn shown(length: Int, from: Int?) -> List<Int> {
  cloth_of(length).stretch(from).stamps.map(stamp => Int(stamp.seed))
}

expect shown(0, none) == []
expect shown(2, none) == [1, 2]
expect shown(7, none) == [5, 6, 7]
expect shown(7, 1) == [1, 2, 3]
expect shown(7, 6) == [6, 7]
expect shown(7, each(8, Int.max_value())) == []
