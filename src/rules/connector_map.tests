const map = ConnectorMap {
  continuity_limit: 0.5,
  isolation_limit: 1_000_000,
  pins: [
    Pin { name: "A", net: 0 },
    Pin { name: "B", net: 1 },
    Pin { name: "C", net: 0 },
    Pin { name: "D", net: 3 },
  ],
}

test "map order has every two pins once" {
  var names = List<Text>(), next: Pair? = first_pair
  while next is some(pair) {
    names.push(map.pair_name(pair))
    next = map.pair_after(pair)
  }

  expect names.join(", ") == "A B, A C, A D, B C, B D, C D"
  expect map.pair_count() == names.size
}

test "a pair is found by its pins in either order" {
  expect map.find_pair("A", "C") == Pair { first: 0, second: 2 }
  expect map.find_pair("C", "A") == Pair { first: 0, second: 2 }
  expect map.find_pair("A", "A") is none
  expect map.find_pair("A", "c") is none
}

test "only pins of one net should connect" {
  expect map.should_connect(Pair { first: 0, second: 2 })
  expect not map.should_connect(Pair { first: 1, second: 3 })
}

test "a resistance is read exactly or not at all" {
  expect parse_ohms("0.000001") == 0.000001
  expect parse_ohms("+1.5E+09") == 1_500_000_000
  expect parse_ohms(each("", "-0.1", "0.4999999", "1,000", "nan", "9.9e37")) is none
}
