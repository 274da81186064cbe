// Reads an inventory from JSON, whose certificates may be in any order.
import json { Json }
import ./inventory { Certificate, CertificateId, Inventory, InventoryError, Kind, Name }
import ./times { Time, Window }

data File is Json { kinds: Map<Text, Kind>, certificates: List<Entry> }

data Entry is Json { name: Name, kind: Text, issuer: Name?, not_before: Time, not_after: Time }

// Each case holds the name of the certificate that's at fault.
pub type EntryError = unknown_kind(Name) | ends_before_it_starts(Name) | cycle(Name)

pub EntryError is Shown {
  fn text(self) -> Text {
    match self {
      :unknown_kind(name) => "the kind of {name} isn't listed in kinds"
      :ends_before_it_starts(name) => "{name} ends before it starts"
      :cycle(name) => "{name} is among its own issuers"
    }
  }
}

pub fn parse(source: [u8]) -> Inventory {
  // Unknown fields are refused, since a misspelled "issuer" would turn a leaf into a root.
  file = json.decode_strict<File>(source)
  var inventory = Inventory.new()
  for index in issuers_first(file.certificates) {
    entry = file.certificates[index]
    Entry { name, not_before, not_after, .. } = entry
    kind = file.kinds.get(entry.kind) else fail EntryError.unknown_kind(name)
    if not_after < not_before { fail EntryError.ends_before_it_starts(name) }
    issuer = entry.issuer_name().map(known => inventory.find(known) else panic("issuers go first"))
    _ = inventory.add(Certificate { name, kind, issuer, window: Window { not_before, not_after } })
  }

  inventory
}

// A root leaves its issuer out or, as in X.509, names itself.
fn Entry.issuer_name(self) -> Str? {
  issuer = try @issuer
  if issuer == @name { none } else { issuer }
}

// Returns the index of every entry, in the file's order except that each follows its issuer.
fn issuers_first(entries: [Entry]) -> List<Int> {
  var indexes = Map<Text, Int>()
  for index, entry in entries {
    if indexes.has(entry.name) { fail InventoryError.duplicate_name(entry.name) }
    indexes[entry.name] = index
  }

  var order = Set<Int>()
  for first in 0..entries.size {
    var chain = Set<Int>(), index = first
    while not order.has(index) {
      entry = entries[index]
      if chain.has(index) { fail EntryError.cycle(entry.name) }
      chain.add(index)
      issuer = entry.issuer_name() else break
      index = indexes.get(issuer) else fail InventoryError.unknown_issuer(entry.name)
    }

    order.extend(chain.keys().reversed())
  }

  order.keys()
}
