fn label_of(restriction: Str, countries: [Country]) -> Label {
  Label { limits: [Limit { restriction, origin: "t.f", countries }] }
}

test "unrestricted data may go anywhere" { expect Label {}.permits("JP") }

test "data from two sources may go only where both may" {
  both = label_of("eu", ["DE", "NL"]).combined(label_of("bank", ["NL", "SG"]))
  expect both.permits("NL")
  expect not both.permits(each("DE", "SG", "JP"))
}

test "combining a label with itself doesn't make it grow" {
  label = label_of("eu", ["DE"])
  expect label.combined(label) == label
}

test "an approval opens only the countries that it names" {
  label = label_of("eu", ["DE"]).approved(Approval { restriction: "eu", to: ["JP"] })
  expect label.permits("DE") and label.permits("JP") and not label.permits("US")
}

test "an approval leaves other restrictions in force" {
  both = label_of("eu", ["DE"]).combined(label_of("bank", ["DE"]))
  expect not both.approved(Approval { restriction: "eu", to: ["JP"] }).permits("JP")
}

test "mixing an approved total with the details restricts it again" {
  details = label_of("eu", ["DE"])
  total = details.approved(Approval { restriction: "eu", to: ["JP"] })
  expect not total.combined(details).permits("JP")
}

test "a country has one spelling" { expect Country.of(each("jp", "JPN", "", "J1")) is none }
