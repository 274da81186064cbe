// Each pair is a name and its issuer's.
fn file_of(pairs: [(Str, Str?)]) -> Text {
  entries = pairs.map(((name, issuer)) => json.encode(Entry {
    name,
    kind: "any",
    issuer,
    not_before: 0,
    not_after: 86_400,
  }))

  `{"kinds": {"any": {"lead_time": "1h", "lifetime": "2h"}}, "certificates": [`
    + entries.join(",")
    + "]}"
}

fn names_in(inventory: Inventory) -> List<Text> { inventory.ids().map(id => inventory.at(id).name) }

test "a certificate is read with its kind, window and issuer" {
  inventory = parse(file_of([("root", none), ("api", "root")]))
  expect inventory.find("api") is some(api)
    and inventory.at(api) == Certificate {
      name: "api",
      kind: Kind { lead_time: 3600, lifetime: 7200 },
      issuer: inventory.find("root"),
      window: Window { not_before: 0, not_after: 86_400 },
    }
}

test "an issuer may be listed after what it issued" {
  inventory = parse(file_of([("api", "east"), ("web", "root"), ("east", "root"), ("root", none)]))
  expect names_in(inventory) == ["root", "east", "api", "web"]
}

test "a certificate that issued itself is a root" {
  inventory = parse(file_of([("root", "root")]))
  expect inventory.ids().map(id => inventory.at(id).issuer is none) == [true]
}

test "a broken chain is refused, and the certificate is named" {
  expect parse(file_of([("a", none), ("a", none)])) fails InventoryError.duplicate_name("a")
  expect parse(file_of([("a", "b"), ("b", "c")])) fails InventoryError.unknown_issuer("b")
  expect parse(file_of([("a", "b"), ("b", "c"), ("c", "b")])) fails EntryError.cycle("b")
}

test "a bad field is refused" {
  good = file_of([("root", none), ("api", "root")])
  expect parse(good.replace(`"any":`, `"other":`)) fails EntryError.unknown_kind("root")
  expect parse(good.replace("1970-01-02", "1969-01-02")) fails EntryError.ends_before_it_starts(
    "root"
  )
  expect parse(good.replace("issuer", "isuer")) fails json.Error { .. }
  expect parse(good.replace("2h", "0s")) fails json.Error { path: "kinds.any.lifetime", .. }
  expect parse(good.replace("1h", "-1h")) fails json.Error { path: "kinds.any.lead_time", .. }
  expect parse(good.replace("api", `a\nb`)) fails json.Error { path: "certificates[1].name", .. }
  expect parse(
    good.replace(`{"any":`, `{"any": {"lead_time": "1s", "lifetime": "1s"}, "any":`)
  ) fails json.Error { .. }
}

test "any four certificates are either read with their links, or have a cycle" {
  names: [Str; 4] = ["a", "b", "c", "d"]
  issuers = [each(0..4), each(0..4), each(0..4), each(0..4)]
  text = file_of([0, 1, 2, 3].map(i => (names[i], some(names[issuers[i]]))))

  // Without a cycle, three links lead from anywhere to a root.
  tops = issuers.map(issuer => issuers[issuers[issuer]])
  if tops.any(top => issuers[top] != top) {
    expect parse(text) fails EntryError.cycle(_)
    return
  }

  inventory = parse(text)
  for i, issuer in issuers {
    expect inventory.find(names[i]) is some(id)
      and inventory.at(id).issuer == if issuer == i { none } else { inventory.find(names[issuer]) }
  }
}

test "a damaged file is read or refused, without a panic" (position: u16, new_byte: u8?) {
  var source = copy file_of([("api", "root"), ("root", none)]).bytes
  index = Int(position) % source.size
  if new_byte is some(byte) { source[index] = byte } else { source.truncate(index) }
  inventory = parse(source) catch _ { return }
  expect inventory.size() == 2
}
