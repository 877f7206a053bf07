// Where a Clear-Site-Data header has Chrome delete a site's cookies. The jar here deletes none.
import ./address { Address }
import ./history { Response }
import ./paste

pub data Clearing { line_number: Int, sender: Address }

pub fn find_all(responses: [Response]) -> List<Clearing> {
  responses.flat_map(response => find_in(response))
}

// Chrome ignores the header unless it came from a secure address.
fn find_in(response: Response) -> List<Clearing> {
  pasted = paste.read(response.lines)
  followed = response.follow(pasted) else return []
  pasted.clearing_lines.filter_map(line_number => {
    sender = try followed.sender_of(line_number)
    if sender.is_secure() { some(Clearing { line_number, sender }) } else { none }
  })
}
