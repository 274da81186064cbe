fn certificate(name: Name, issuer: CertificateId? = none) -> Certificate {
  kind = Kind { lead_time: 10, lifetime: 100 }
  Certificate { name, kind, issuer, window: Window { not_before: 0, not_after: 99 } }
}

test "an issuer link leads to the certificate that replaced the issuer" {
  var inventory = Inventory.new()
  root = inventory.add(certificate("root"))
  leaf = inventory.add(certificate("leaf", root))
  inventory.reissue(root, Window { not_before: 90, not_after: 189 })

  expect inventory.ids() == [root, leaf] and inventory.find("root") == root
  expect inventory.at(leaf).issuer is some(issuer) and inventory.at(issuer).window.not_after == 189
  expect inventory.at(leaf).window.not_after == 99
}

test "a name can't be used twice" {
  var inventory = Inventory.new()
  _ = inventory.add(certificate("root"))
  expect inventory.add(certificate("root")) fails :duplicate_name("root")
  expect inventory.size() == 1
}

test "an issuer has to be added first" {
  var other = Inventory.new(), inventory = Inventory.new()
  stranger = other.add(certificate("root"))
  expect inventory.add(certificate("leaf", stranger)) fails :unknown_issuer("leaf")
  expect inventory.find("leaf") is none
}

test "a name is one printable line" {
  expect Name.of("*.café.example") is not none
  expect Name.of(each("", "a\nb", "\u{1b}[2J")) is none
}
