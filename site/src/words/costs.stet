// What's given up by taking a suggested line.
import ../rules/remedy { Change }
import ./prose { code }

pub fn costs(changes: [Change]) -> Text {
  var sentences = changes.map(change => cost(change))
  if changes.any(change => change is :domain(_) | :path(_)) {
    sentences.push("It doesn’t replace the old cookie, so expire that one too.")
  }

  sentences.join(" ")
}

fn cost(change: Change) -> Text {
  match change {
    :domain(domain) => "Every subdomain of {code(domain)} would receive it."
    :path(path) => "Every path under {code(path)} would receive it."
    :lax => "Any site’s links would carry it."
    :unrestricted => "Any site’s requests would carry it, so guard against forged ones."
  }
}
