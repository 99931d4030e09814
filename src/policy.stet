// Where a piece of data may be. Every field and every set of rows carries a Label, which lists the
// restricted source fields that it was derived from.

pub type Country = Text where is_country_code(it), "must be two capital letters, such as JP"

fn is_country_code(text: Str) -> Bool {
  text.size == 2 and text.bytes.all(letter => letter is 'A'..='Z')
}

// One restriction on one source field.
pub data Limit {
  restriction: Text,
  origin: Text,  // The restricted field, as table.field.
  countries: List<Country>,
  approved_for: List<Country> = [],  // More countries, added by the approval of a total.
}

pub fn Limit.permits(self, country: Country) -> Bool {
  @countries.has(country) or @approved_for.has(country)
}

// Lifts one restriction from one total, for the countries in `to`.
pub type Approval { pub readonly restriction: Text, pub readonly to: List<Country> }

// package.stet lets only the planner call this, so a node can't approve anything for itself.
pub fn Approval.new(take restriction: Text, take to: List<Country>) -> Approval {
  Approval { restriction, to }
}

pub data Label { limits: List<Limit> = [] }

pub fn Label.permits(self, country: Country) -> Bool {
  claim result == every limit in @limits { limit.permits(country) }

  @limits.all(limit => limit.permits(country))
}

// Whether each limit either permits the country, or is lifted for it by one of these approvals.
pub spec fn Label.permits_with(self, approvals: [Approval], country: Country) -> Bool {
  every limit in @limits {
    limit.permits(country) or any approval in approvals {
      approval.restriction == limit.restriction and approval.to.has(country)
    }
  }
}

// Whether this has just the limits that those have. Permitting the same countries wouldn't be
// enough, since approvals and waits go by each limit's restriction. It does follow, as
// `union_permits` proves, so a claim that uses this needn't also say which countries are permitted.
pub spec fn Label.is_union_of(self, labels: [Label]) -> Bool {
  every limit: Limit {
    @limits.has(limit) == labels.any(label => label.limits.has(limit))
  }
}

pub spec fn Label.includes(self, other: Label) -> Bool {
  every limit in other.limits { @limits.has(limit) }
}

// Returns the label of something that's derived from both.
pub fn Label.combined(take self, other: Label) -> Label {
  claim result.is_union_of([old self, other])

  added = other.limits.filter(limit => not @limits.has(limit))
  Label { limits: @limits + added }
}

pub fn Label.approved(self, approval: Approval) -> Label {
  // A country is permitted only if each limit either permitted it already, or is the one that was
  // approved for that very country.
  claim every country: Country {
    result.permits(country) == every limit in @limits {
      limit.permits(country)
        or (limit.restriction == approval.restriction and approval.to.has(country))
    }
  }

  // A later total's approvals, and a wait, still find each limit under its own name.
  claim result.limits.size == @limits.size
  claim every at, limit in result.limits {
    limit == Limit { ..@limits[at], approved_for: limit.approved_for }
  }

  Label { limits: @limits.map(limit => limit.approved(approval)) }
}

// A union permits just the countries that all of its parts do, with or without approvals.
pub proof fn union_permits(union: Label, labels: [Label], approvals: [Approval]) {
  require union.is_union_of(labels)
  claim every country: Country {
    union.permits(country) == every label in labels { label.permits(country) }
  }

  claim every country: Country {
    union.permits_with(approvals, country)
      == every label in labels { label.permits_with(approvals, country) }
  }
}

// Applying the first of some approvals leaves the others to do the rest.
pub proof fn approved_in_turn(label: Label, approvals: [Approval], at: Size) {
  require at < approvals.size
  claim if label.approved(approvals[at]) returns next {
    every country: Country {
      next.permits_with(approvals[at + 1..], country)
        == label.permits_with(approvals[at..], country)
    }
  }
}

fn Limit.approved(self, approval: Approval) -> Limit {
  if @restriction != approval.restriction { return self }
  Limit { ..self, approved_for: @approved_for + approval.to }
}
