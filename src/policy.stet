// Where a piece of data may be. Every field and every set of rows carries a Label, which lists the
// restricted source fields that it was derived from.

pub type Country = Text where is_country_code(it), "must be two capital letters, such as JP"

fn is_country_code(text: Str) -> Bool {
  text.size == 2 and text.bytes.all(letter => letter is 'A'..='Z')
}

// One restriction on one source field.
pub data Limit {
  restriction: Text,
  origin: Text,  // The restricted field, as table.field.
  countries: List<Country>,
  approved_for: List<Country> = [],  // More countries, added by the approval of a total.
}

pub fn Limit.permits(self, country: Country) -> Bool {
  @countries.has(country) or @approved_for.has(country)
}

// Lifts one restriction from one total, for the countries in `to`.
pub data Approval { restriction: Text, to: List<Country> }

pub data Label { limits: List<Limit> = [] }

pub fn Label.permits(self, country: Country) -> Bool {
  claim result == every limit in @limits { limit.permits(country) }

  @limits.all(limit => limit.permits(country))
}

// Returns the label of something that's derived from both.
pub fn Label.combined(take self, other: Label) -> Label {
  claim every country: Country {
    result.permits(country) == (@permits(country) and other.permits(country))
  }

  added = other.limits.filter(limit => not @limits.has(limit))
  Label { limits: @limits + added }
}

pub fn Label.approved(self, approval: Approval) -> Label {
  // A country is permitted only if each limit either permitted it already, or is the one that was
  // approved for that very country.
  claim every country: Country {
    result.permits(country) == every limit in @limits {
      limit.permits(country)
        or (limit.restriction == approval.restriction and approval.to.has(country))
    }
  }

  Label { limits: @limits.map(limit => limit.approved(approval)) }
}

fn Limit.approved(self, approval: Approval) -> Limit {
  if @restriction != approval.restriction { return self }
  Limit { ..self, approved_for: @approved_for + approval.to }
}
