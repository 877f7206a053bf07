// Which of the five shapes a line has.
fn shapes(line: Str) -> Text {
  all = [
    ("legal", is_legal_header(line)),
    ("spaced", is_spaced_header(line)),
    ("plain", is_plain_header(line)),
    ("starts", starts_with_plain_name(line)),
    ("lone", is_lone_name(line)),
  ]

  all.filter(shape => shape.1).map(shape => shape.0).join(" ")
}

test shapes {
  "Age: 0"                        => "legal spaced plain starts"
  "Age:0"                         => "legal plain starts"
  "Age\t0"                        => "legal spaced starts"
  "Age : 0"                       => "legal spaced starts"
  "Age:"                          => "legal spaced plain starts lone"
  "Age"                           => "starts lone"
  "X-App.debug: 1"                => "legal"
  "Request URL: /x"               => "spaced"
  "Request URL"                   => "lone"
  ":path"                         => "plain starts lone"
  "app:session=1"                 => "legal plain starts"
  "mailto:ann"                    => "legal plain starts"
  "10:00:00 01 Jan 2024"          => "legal plain starts"
  "Mon, 01 Jan 2024 10:00:00 GMT" => ""
  "a=b: c"                        => ""
}
