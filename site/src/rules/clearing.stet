// Where a Clear-Site-Data header has Chrome delete a site's cookies. The jar here deletes none.
import ./address { Address }
import ./history { PasteBox }
import ./paste

pub data Clearing { line_number: Int, sender: Address }

pub fn find_all(boxes: [PasteBox]) -> List<Clearing> { boxes.flat_map(box => find_in(box)) }

// Chrome ignores the header unless it came from a secure address.
fn find_in(box: PasteBox) -> List<Clearing> {
  pasted = paste.read(box.lines)
  followed = box.follow(pasted) else return []
  pasted.clearing_lines.filter_map(line_number => {
    sender = try followed.sender_of(line_number)
    if sender.is_secure() { some(Clearing { line_number, sender }) } else { none }
  })
}
