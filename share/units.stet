// The units that a relay is measured in.

pub table Unit | symbol: Str | label: Str {
  miles        | "mi"        | "Miles"
  kilometers   | "km"        | "Kilometers"
}
