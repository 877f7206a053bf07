// Finds the part of a host that one owner holds, by the Public Suffix List.
import ./punycode

const published: Str = embed "../vendor/public_suffix_list.dat"

// The rules are kept as one text with a newline around each, which makes the smallest download.
const rules: Text = read_rules(published)

// Every last label is a public suffix anyway, so only the rules that have a dot are kept.
fn read_rules(list: Str) -> Text {
  lines = list.lines().filter(line => line.has('.') and not line.starts_with("//"))
  "\n{lines.map(line => punycode.to_ascii(line)).join("\n")}\n"
}

fn has_rule(rule: Str) -> Bool { rules.contains("\n{rule}\n") }

// Whether unrelated people can have names directly under `domain`, as under com or github.io.
// Chrome counts a wildcard's parent too.
fn is_public(domain: Str) -> Bool {
  (_, some(parent)) = domain.cut('.') else return true
  has_rule(domain)
    or has_rule("*.{domain}")
    or (has_rule("*.{parent}") and not has_rule("!{domain}"))
}

// Returns the host's longest public suffix with one more label, such as example.co.uk.
// It's none if the host is itself a public suffix.
pub fn registrable_domain(host: Str) -> Text? {
  claim if result is some(site) { host == site or host.ends_with(".{site}") }

  var found: Text? = none, domain = host
  while not is_public(domain) {
    found = domain
    domain = domain.cut('.').1 else panic("a single label is always public")
  }

  found
}
