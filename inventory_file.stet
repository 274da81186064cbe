// Reads an inventory from JSON, whose certificates may be in any order.
pub module

import json { Json }
import ./inventory { Certificate, CertificateId, Inventory, InventoryError, Kind, Name }
import ./times { Time, Window }

data File is Json { kinds: Map<Text, Kind>, certificates: List<Entry> }

data Entry is Json { name: Name, kind: Text, issuer: Name?, not_before: Time, not_after: Time }

// Each case holds the name of the certificate that's at fault.
pub type EntryError = unknown_kind(Name) | ends_before_it_starts(Name) | cycle(Name)

pub EntryError is Shown {
  fn text(self) -> Text {
    match self {
      :unknown_kind(name) => "the kind of {name} isn't listed in kinds"
      :ends_before_it_starts(name) => "{name} ends before it starts"
      :cycle(name) => "{name} is among its own issuers"
    }
  }
}

// The inventory has each entry of the file, with its own kind, window and issuer, and nothing else.
pub spec fn is_copied(file: File, inventory: Inventory) -> Bool {
  has_every_entry = every entry in file.certificates { has_entry(inventory, entry, file.kinds) }
  has_nothing_else = every id: CertificateId {
    if inventory.has(id) {
      any entry in file.certificates { entry.name == inventory.at(id).name }
    }
  }

  has_every_entry and has_nothing_else and has_unique_names(file.certificates)
}

spec fn has_entry(inventory: Inventory, entry: Entry, kinds: Map<Text, Kind>) -> Bool {
  id = inventory.find(entry.name) else return false
  Certificate { name, kind, issuer, window } = inventory.at(id)
  has_its_issuer = if entry.issuer is some(named) and named != entry.name {
    issuer is some(above) and inventory.at(above).name == named
  } else {
    issuer is none
  }

  name == entry.name
    and kinds.get(entry.kind) == kind
    and window.not_before == entry.not_before
    and window.not_after == entry.not_after
    and has_its_issuer
}

spec fn has_unique_names(entries: [Entry]) -> Bool {
  every j in 0..entries.size {
    every i in 0..j { entries[i].name != entries[j].name }
  }
}

pub fn parse(source: [u8]) -> Inventory fails EntryError | InventoryError | json.Error {
  claim if succeeds {
    json.decode_strict<File>(source) returns file and is_copied(file, result)
  }

  // A file that decodes is refused only if it repeats a name, or no inventory could hold it.
  claim if json.decode_strict<File>(source) returns file {
    every possible: Inventory {
      if is_copied(file, possible) { succeeds }
    }
  }

  // Unknown fields are refused, since a misspelled "issuer" would turn a leaf into a root.
  inventory_of(json.decode_strict<File>(source))
}

fn inventory_of(file: File) -> Inventory {
  claim if succeeds { is_copied(file, result) }
  claim every possible: Inventory {
    if is_copied(file, possible) { succeeds }
  }

  claim never panics
  claim terminates

  var inventory = Inventory.new()
  order = issuers_first(file.certificates)
  for done, index in order {
    invariant every earlier in order[..done] {
      has_entry(inventory, file.certificates[earlier], file.kinds)
    }

    invariant every id: CertificateId {
      if inventory.has(id) {
        any earlier in order[..done] { file.certificates[earlier].name == inventory.at(id).name }
      }
    }

    entry = file.certificates[index]
    Entry { name, not_before, not_after, .. } = entry
    kind = file.kinds.get(entry.kind) else fail EntryError.unknown_kind(name)
    if not_after < not_before { fail EntryError.ends_before_it_starts(name) }
    issuer = entry.issuer_name().map(known => inventory.find(known) else panic("issuers go first"))
    _ = inventory.add(Certificate { name, kind, issuer, window: Window { not_before, not_after } })
  }

  inventory
}

// A root leaves its issuer out or, as in X.509, names itself.
fn Entry.issuer_name(self) -> Str? {
  issuer = try @issuer
  if issuer == @name { none } else { issuer }
}

// Returns the index of every entry, in the file's order except that each follows its issuer.
fn issuers_first(entries: [Entry]) -> List<Int> {
  claim if succeeds { has_unique_names(entries) }
  claim if succeeds {
    every index: Int { result.has(index) == (0 <= index < entries.size) }
  }

  claim if succeeds { has_no_repeats(result) and follows_issuers(entries, result) }
  claim every possible: Inventory {
    if has_unique_names(entries) and has_links(possible, entries) { succeeds }
  }

  var indexes = Map<Text, Int>()
  for index, entry in entries {
    invariant every i in 0..index { indexes.get(entries[i].name) == i }
    invariant every name, i in indexes { 0 <= i < index and entries[i].name == name }

    if indexes.has(entry.name) { fail InventoryError.duplicate_name(entry.name) }
    indexes[entry.name] = index
  }

  var order = Set<Int>()
  for first in 0..entries.size {
    invariant every i in 0..first { order.has(i) }
    invariant every i in order { 0 <= i < entries.size }
    invariant follows_issuers(entries, order.keys())

    var chain = Set<Int>(), index = first
    while not order.has(index) {
      invariant 0 <= index < entries.size and (index == first or chain.has(first))
      invariant every i in chain { 0 <= i < entries.size and not order.has(i) }
      invariant every k in 0..chain.size {
        above = chain.keys().get(k + 1) else index
        entries[chain.keys()[k]].issuer == entries[above].name
      }

      invariant every possible: Inventory {
        if has_links(possible, entries) {
          every i in chain {
            place_of(possible, entries[index]) < place_of(possible, entries[i])
          }
        }
      }

      decreases entries.size - chain.size

      entry = entries[index]
      if chain.has(index) { fail EntryError.cycle(entry.name) }
      chain.add(index)
      proof pigeonhole_in_range(chain.keys(), i => i, 0, entries.size)
      issuer = entry.issuer_name() else break
      index = indexes.get(issuer) else fail InventoryError.unknown_issuer(entry.name)
    }

    // The chain goes in from its top. It's a loop because a proof can't see the order of `extend`.
    spec placed = order
    path = chain.keys()
    for step in reverse 0..path.size {
      invariant every i in order { 0 <= i < entries.size }
      invariant every k in step..path.size { order.has(path[k]) }
      invariant every i in placed { order.has(i) }
      invariant follows_issuers(entries, order.keys())

      order.add(path[step])
    }
  }

  order.keys()
}

spec fn has_no_repeats(order: [Int]) -> Bool {
  every j in 0..order.size {
    every i in 0..j { order[i] != order[j] }
  }
}

// Each entry in this order is a root, or comes after its issuer.
spec fn follows_issuers(entries: [Entry], order: [Int]) -> Bool {
  every j, index in order {
    if entries.get(index) is some(entry) and entry.issuer is some(named) and named != entry.name {
      any i in 0..j { entries.get(order[i])?.name == named }
    }
  }
}

spec fn place_of(inventory: Inventory, entry: Entry) -> Int {
  if inventory.find(entry.name) is some(id) { inventory.position_of(id) } else { 0 }
}

// Each issuer is among the entries, and comes first in this inventory.
spec fn has_links(inventory: Inventory, entries: [Entry]) -> Bool {
  every entry in entries {
    if entry.issuer is some(named) and named != entry.name {
      any above in entries {
        above.name == named and place_of(inventory, above) < place_of(inventory, entry)
      }
    }
  }
}
