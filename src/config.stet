// What an INI file holds. A setting or a section that's absent has no entry, and one that's empty
// has an empty entry. `==` tells those apart, and ignores order.

pub type Section = Map<Text, Text>
pub type Config = Map<Text, Section>

// Counts the section headers and the settings.
pub fn line_count(settings: Config) -> Int { settings.values().sum(section => 1 + section.size) }

pub fn lines_in_common(first: Config, second: Config) -> Int {
  var count = 0
  for name, section in first {
    other = second.get(name) else continue
    count += 1 + section.count((key, value) => other.get(key) == value)
  }

  count
}
