// What the forms and the trail call each kind of request.
import ../rules/chain { Start }
import ../rules/request { Origin }

pub table origin_label(origin: Origin) -> Str {
  :same_site => "The same site, or the address bar"
  :link      => "Another site, by a link"
  :form_post => "Another site, by a POST form"
  :embedded  => "Another site, by a fetch, an image or a frame"
}

pub table start_label(start: Start) -> Str {
  :own_link    => "A link on the first address’s site"
  :address_bar => "The address bar"
  :other_link  => "Another site’s link"
  :other_form  => "Another site’s POST form"
}

pub table kind_label(origin: Origin) -> Str {
  :same_site => "Same-site"
  :link      => "Another site’s link"
  :form_post => "Another site’s POST form"
  :embedded  => "Another site’s fetch"
}
