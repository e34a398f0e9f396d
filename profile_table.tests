test "the same bands get the same key, and other bands get another" {
  var table = ProfileTable<(Text, Text)>.new()
  first = table.find_or_add(("young", "low"))
  second = table.find_or_add(("young", "high"))
  expect first != second
  expect table.find_or_add(("young", "low")) == first
  expect table.size() == 2 and table.keys() == [first, second]
}

test "a key and its bands find each other" {
  var table = ProfileTable<Text>.new()
  key = table.find_or_add("gold")
  expect table.bands_of(key) == "gold" and table.key_of("gold") == key
  expect table.key_of("silver") is none
  expect table.bands_of(Id.from_number(key.number() + 1)) is none
}
