import ../rules/helpers { play }
import ../rules/paste_box { PasteBox }

fn overflows(boxes: [PasteBox]) -> List<Text> { about_jar(play(boxes).jar, []) }

// Over plain http, this machine has a partition of its own.
table Host | written: Str            | site: Str     | is_encrypted: Bool {
  apex     | "https://example.com"   | "example.com" | true
  app      | "https://a.example.com" | "example.com" | true
  local    | "https://localhost"     | "localhost"   | true
  plain    | "http://localhost"      | "localhost"   | false
}

// The last is over the limit for one cookie, and so is rejected.
table Length | letters: Int {
  third      | 1705
  full       | 2045
  excess     | 2048
}

type Kind = partitioned | embedded | shared
type Chunks { host: Host, kind: Kind, lengths: List<Length> }

test "a caution gives each partition's total that's over 10,240 bytes, and no other" (
  drawn: List<Chunks>,
) {
  var boxes = List<PasteBox>(), totals = Map<(Text, Bool?), Int>()
  for index, chunks in drawn {
    flag = if chunks.kind == :shared { "" } else { "; Partitioned" }
    var lines = ""
    for at, length in chunks.lengths {
      pair = "{index.zero_pad(2)}{at.zero_pad(2)}={"é".repeat(length.letters)}"

      // A cookie that's replaced counts once.
      lines.add("{pair}; Secure; SameSite=None{flag}\n".repeat(2))
      if chunks.kind == :shared or length == :excess { continue }
      partition = if chunks.kind == :embedded { none } else { some(chunks.host.is_encrypted) }
      totals.get_or_insert((chunks.host.site, partition), 0) += pair.size - 1
    }

    boxes.push(PasteBox {
      address: chunks.host.written,
      lines,
      is_embedded: chunks.kind == :embedded,
    })
  }

  totals.retain((_, total) => total > 10_240)
  found = overflows(boxes).filter_map(text => {
    (start, some(_)) = text.cut_text(" bytes") else return none
    some(Text(start))
  })

  expect found == totals.map((key, total) => "`{key.0}` has {total.with_commas()}")
}

test "a site's partitions are told apart" {
  lines = List.filled_by(3, i => "s{i}={"x".repeat(4000)}; Secure; SameSite=None; Partitioned")
  box = PasteBox { address: "http://localhost", lines: lines.join("\n") }
  [plain, embedded] =
    overflows([box, PasteBox { ..box, is_embedded: true }]) else panic("there are two")
  expect plain.contains("cookies that were set over plain http,")
  expect embedded.contains("cookies that were set inside another site’s page,")
}
