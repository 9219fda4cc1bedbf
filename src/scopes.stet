// Which components each test depends on, and so which changes are relevant to it.
import server/store
import ./names { Name }
import ./rejection { Rejection }

const max_components = 1_000

// Until a test's components are published, any change could have broken it.
pub type Scope = everything | only(components: Set<Name>)

pub fn Scope.is_touched_by(self, touched: Set<Name>) -> Bool {
  claim result == @meets(touched)

  match self {
    :everything => true
    :only(components) => components.has_any(touched)
  }
}

pub spec fn Scope.meets(self, touched: Set<Name>) -> Bool {
  :only(components) = self else return true
  any component in touched { components.has(component) }
}

pub type Scopes { components: store.Table<Name, Set<Name>> = store.Table() }

pub Scopes is store.Tables { may edit }

pub fn Scopes.new() -> Scopes { Scopes {} }

pub fn Scopes.of(self, test: Name) -> Scope { :only(@components.get(test) else return :everything) }

// Adds to a test's components, and returns false if it had them all. If this replaced them, the
// suspects would depend on which list arrived last.
pub fn Scopes.add(edit self, test: Name, components: Set<Name>) -> Bool {
  claim every other: Name {
    if succeeds and (other != test or not result) { identical(@of(other), (old self).of(other)) }
  }

  known = @components.get(test) else Set()
  if known.has_all(components) { return false }
  combined = known.union(components)
  if combined.size > max_components { fail Rejection.many }
  @components.put(test, combined)
  true
}
