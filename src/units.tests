fn dots_at_400(text: Str) -> Dots? { (try Length.read(text)).to_dots(400) }

test dots_at_400 {
  "36in"              => 14_400
  "914.4mm"           => 14_400
  "914mm"             => 14_393
  "0.5in"             => 200
  "77dots"            => 77
  "77.9dots"          => 77
  "1.0025in"          => 401
  "1.00251in"         => none
  "0mm"               => 0
  "914"               => none
  "mm"                => none
  "-1mm"              => none
  "2147483647dots"    => 2_147_483_647
  "2147483648dots"    => none
  "900000000000000in" => none
}

test "a length reads back as it's printed" (length: Length) {
  expect Length.read("{length}") == length
}

test describe {
  14_400, 400 => "914.4 mm (14400 dots)"
  2, 400      => "0.1 mm (2 dots)"
  0, 400      => "0.0 mm (0 dots)"
  100, 300    => "8.5 mm (100 dots)"
}
