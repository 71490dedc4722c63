fn form(number: Str) -> Text {
  found = scientific(number)
  "{if found.is_negative { "-" } else { "" }}{found.digits.utf8_lossy()} at {found.power}"
}

test form {
  "1.989e30"   => "1989 at 30"
  "0.00012500" => "125 at -4"
  "-1050E+02"  => "-105 at 5"
  "-0.0e7"     => " at 0"
}
