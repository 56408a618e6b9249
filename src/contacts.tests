import ./samples { address, change_address, sign_up }

test "two addresses are one person from the first time that a chain joins them" {
  contacts = Contacts([
    change_address(1, "a", to: "b"),
    change_address(2, "c", to: "d"),
    change_address(3, "c", to: "b"),
    change_address(4, "d", to: "a"),
  ])
  expect contacts.key(address("a")) == contacts.key(address(each("b", "c", "d")))
  expect contacts.key(address("e")) == address("e")
  expect contacts.were_one_before(address("a"), address("b"), sign_up(1, "a", "*"))
  expect not contacts.were_one_before(address("a"), address("d"), sign_up(2, "a", "*"))
  expect contacts.were_one_before(address("a"), address("d"), sign_up(3, "a", "*"))
}
