// Which components each test depends on, and so which changes are relevant to it.
import server/store
import ./names { Name }
import ./rejection { Rejection }

const max_components = 1_000

// Until a test's components are published, any change could have broken it.
pub type Scope = everything | only(components: Set<Name>)

pub fn Scope.is_touched_by(self, touched: Set<Name>) -> Bool {
  claim result == @meets(touched)

  match self {
    :everything => true
    :only(components) => components.has_any(touched)
  }
}

pub spec fn Scope.meets(self, touched: Set<Name>) -> Bool {
  :only(components) = self else return true
  any component in touched { components.has(component) }
}

pub type Scopes { components: store.Table<Name, Set<Name>> = store.Table() }

pub Scopes is store.Tables { may edit }

pub fn Scopes.new() -> Scopes { Scopes {} }

pub fn Scopes.of(self, test: Name) -> Scope { :only(@components.get(test) else return :everything) }

// Whether a change to these components is relevant to the test. Unlike `of`, this copies nothing.
pub fn Scopes.is_touched(self, test: Name, touched: Set<Name>) -> Bool {
  claim result == @of(test).meets(touched)

  @components.read(test, components => components.has_any(touched)) else true
}

pub fn Scopes.count_components(self, test: Name) -> Size {
  @components.read(test, components => components.size) else 0
}

// Calls `visit` on each of the test's components, and returns false if it has none yet.
pub fn Scopes.scan(self, test: Name, visit: fn(Name)) -> Bool {
  @components.read(test, components => {
    for component in components { visit(component) }
  }) is not none
}

// Adds to a test's components, and returns false if it had them all. If this replaced them, the
// suspects would depend on which list arrived last.
pub fn Scopes.add(edit self, test: Name, components: Set<Name>) -> Bool {
  claim if (old self).is_valid() { fails == (old self).has_too_many(test, components) }
  claim if fails { identical(self, old self) }

  claim if succeeds and (old self).is_valid() { @is_valid() }
  claim every other: Name, component: Name {
    if succeeds {
      @has(other, component)
        == ((old self).has(other, component) or (other == test and components.has(component)))
    }
  }

  claim every other: Name {
    if succeeds and (other != test or not result) { identical(@of(other), (old self).of(other)) }
  }

  known = @components.get(test) else Set()
  if known.has_all(components) { return false }
  combined = known.union(components)
  if combined.size > max_components { fail Rejection.many }
  @components.put(test, combined)
  true
}

// ## What the claims mean

pub spec fn Scopes.has(self, test: Name, component: Name) -> Bool {
  @components.row(test) is some(components) and components.has(component)
}

// Whether adding these would give the test over 1,000 components.
pub spec fn Scopes.has_too_many(self, test: Name, added: Set<Name>) -> Bool {
  known = @components.row(test) else return added.size > 1_000
  known.size + added.count(component => not known.has(component)) > 1_000
}

pub spec fn Scopes.is_valid(self) -> Bool {
  every test: Name {
    if @components.row(test) is some(components) { 1 <= components.size <= 1_000 }
  }
}
