// Where a Clear-Site-Data header has Chrome delete a site's cookies. The jar here deletes none.
import ./address { Address }
import ./paste_box { Reading }

pub data Clearing { line_number: Int, sender: Address }

pub fn find_all(readings: [Reading]) -> List<Clearing> {
  readings.flat_map(reading => find_in(reading))
}

// Chrome ignores the header unless it came from a secure address.
fn find_in(reading: Reading) -> List<Clearing> {
  followed = reading.followed else return []
  reading.pasted.clearing_lines.filter_map(line_number => {
    sender = try followed.sender_of(line_number)
    if sender.is_secure() { some(Clearing { line_number, sender }) } else { none }
  })
}
