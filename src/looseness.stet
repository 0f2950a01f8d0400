// Which way a bound loosens. A bound has a setting, which is higher the looser it is, and it passes
// a value from that value's own setting on. The values are a column's codes, or a count's tallies.
import ./columns { Code }
import ./query { Comparison, Filter, Test }

// A floor loosens as its value goes down, and a ceiling as its value goes up.
pub table Side | sign: Int | inclusive: Comparison | strict: Comparison {
  floor        | -1        | :at_least             | :above
  ceiling      | 1         | :at_most              | :below
}

// Returns none if the filter isn't a bound.
pub fn side_of_filter(filter: Filter) -> Side? {
  match filter.comparison {
    :at_least | :above => :floor
    :at_most | :below => :ceiling
    :equals | :differs => none
  }
}

// Returns none if the count's N isn't a bound.
pub fn side_of_test(test: Test) -> Side? {
  match test {
    :at_least => :floor
    :at_most => :ceiling
    :not_exists | :exactly => none
  }
}

// Returns the lowest setting that passes this value.
pub fn Side.setting_for(self, value: Int) -> Int { @sign * value }

// Returns the last value that this setting passes.
pub fn Side.value_at(self, setting: Int) -> Int { @sign * setting }

// Returns the setting of a filter on this side. A strict one stops just short of its own value.
pub fn Side.setting_of(self, filter: Filter) -> Int {
  @setting_for(filter.code) - if filter.comparison == @strict { 1 } else { 0 }
}

// Sorts the codes into the order in which a loosening bound comes to pass them.
pub fn Side.from_tightest(self, take codes: List<Code>) -> List<Code> {
  codes.sort_by_int(code => @setting_for(code))
  codes
}
