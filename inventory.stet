// A team's certificates, and who issued each one.
pub module

import idmap { Id, IdMap, NamedIdMap }
import json { Json }
import ./times { Lifetime, Seconds, Window }

// A name is printed in plans, so it can't hold anything that could fake a line there.
pub type Name = Text
  where not it.is_empty() and not it.chars.any(c => c.is_unsafe_to_print()),
    "can't be empty or have control characters"

pub data Kind is Json {
  lead_time: Seconds,  // how long before it expires a certificate is due for renewal
  lifetime: Lifetime,  // how long a new one is meant to last
}

// An id belongs to the inventory that gave it out, and to copies of that inventory.
pub type CertificateId = Id<Certificate>

// A root has no issuer.
pub data Certificate { name: Name, kind: Kind, issuer: CertificateId? = none, window: Window }

pub type InventoryError = duplicate_name(Name) | unknown_issuer(Name)

pub InventoryError is Shown {
  fn text(self) -> Text {
    match self {
      :duplicate_name(name) => "{name} is listed twice"
      :unknown_issuer(name) => "the issuer of {name} isn't in the inventory"
    }
  }
}

// Certificates have positions, in the order that they were added.
pub type Inventory { certificates: NamedIdMap<Text, Certificate> }
  // No issuer link dangles, and since each points to an earlier position, there are no cycles.
  claim every id: CertificateId {
    if @certificates.has(id) and @certificates.at(id).issuer is some(issuer) {
      @certificates.has(issuer)
        and @certificates.by_id.position_of(issuer) < @certificates.by_id.position_of(id)
    }
  }

  // Each certificate is found by its own name, and by no other.
  claim every id: CertificateId {
    if @certificates.has(id) { @certificates.find(@certificates.at(id).name) == id }
  }

  claim every name: Text {
    if @certificates.find(name) is some(id) { @certificates.at(id).name == name }
  }

pub fn Inventory.new() -> Inventory { Inventory { certificates: NamedIdMap.new() } }

pub fn Inventory.size(self) -> Size { @certificates.by_id.size() }

pub fn Inventory.has(self, id: CertificateId) -> Bool { @certificates.has(id) }

pub fn Inventory.find(self, name: Str) -> CertificateId? { @certificates.find(name) }

pub fn Inventory.get(self, id: CertificateId) -> read Certificate? { @certificates.get(id) }

pub fn Inventory.at(self, id: CertificateId) -> read Certificate {
  require @has(id)

  @certificates.at(id)
}

pub fn Inventory.position_of(self, id: CertificateId) -> Size {
  require @has(id)

  @certificates.by_id.position_of(id)
}

pub fn Inventory.id_at(self, position: Size) -> CertificateId {
  require position < @size()

  @certificates.by_id.id_at(position)
}

// Lists every certificate, each after its issuer.
pub fn Inventory.ids(self) -> List<CertificateId> { @certificates.by_id.ids() }

// Adds a certificate, whose issuer has to be here already. It may outlive that issuer, as real ones
// sometimes do.
pub fn Inventory.add(edit self, certificate: Certificate) -> CertificateId fails InventoryError {
  claim succeeds
    == ((old self).find(certificate.name) is none
      and if certificate.issuer is some(issuer) { (old self).has(issuer) })
  claim if succeeds { @has(result) and @at(result) == certificate }
  claim if succeeds {
    not (old self).has(result)
      and every other: CertificateId { other == result or @get(other) == (old self).get(other) }
  }

  claim if fails { identical(self, old self) }

  if certificate.issuer is some(issuer) and not @has(issuer) {
    fail InventoryError.unknown_issuer(certificate.name)
  }

  @certificates.add(certificate.name, certificate)
    else fail InventoryError.duplicate_name(certificate.name)
}

// Replaces a certificate with one that has a new window. It keeps its id, so the links from the
// certificates that it issued lead to the new one.
pub fn Inventory.reissue(edit self, id: CertificateId, window: Window) {
  require @has(id)
  claim every other: CertificateId { @has(other) == (old self).has(other) }
  claim @at(id) == Certificate { ..(old self).at(id), window }
  claim every other: CertificateId {
    if @has(other) and other != id { @at(other) == (old self).at(other) }
  }

  @certificates.at(id).window = window
}
