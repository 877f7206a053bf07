// Writes a host name in ASCII, as it goes over the network (RFC 3492).

const digits = "abcdefghijklmnopqrstuvwxyz0123456789"
const base = 36

pub fn to_ascii(host: Str) -> Text {
  host.split('.').list().map(label => encode_label(label)).join(".")
}

fn encode_label(label: Str) -> Text {
  points = label.char_list().map(c => Int(c))
  var plain = ""
  for c in label.chars {
    if Int(c) < 128 { plain.push_char(c) }
  }

  if plain.size == points.size { return plain }

  var output = if plain.is_empty() { "xn--" } else { "xn--{plain}-" }
  var done = plain.size, floor = 128, delta = 0, bias = 72
  while points.filter(point => point >= floor).min() is some(next) {
    delta += (next - floor) * (done + 1)
    for point in points {
      if point < next { delta += 1 }
      if point != next { continue }
      add_number(edit output, delta, bias)
      bias = adapt(delta, done + 1, done == plain.size)
      delta = 0
      done += 1
    }

    delta += 1
    floor = next + 1
  }

  output
}

fn add_number(edit output: Text, number: Int, bias: Int) {
  var rest = number, place = base
  loop {
    threshold = (place - bias).clamp(1, 26)
    if rest < threshold { break }
    output.push_char(Char(digits[threshold + (rest - threshold) % (base - threshold)]))
    rest = (rest - threshold) / (base - threshold)
    place += base
  }

  output.push_char(Char(digits[rest]))
}

// The numbers here are the RFC's own, from its sections 5 and 6.1.
fn adapt(delta: Int, count: Int, is_first: Bool) -> Int {
  var scaled = delta / (if is_first { 700 } else { 2 }), bias = 0
  scaled += scaled / count
  while scaled > 455 {
    scaled /= base - 1
    bias += base
  }

  bias + base * scaled / (scaled + 38)
}

expect to_ascii("example.com") == "example.com"
expect to_ascii("münchen.de") == "xn--mnchen-3ya.de"
expect to_ascii("公司.香港") == "xn--55qx5d.xn--j6w193g"
