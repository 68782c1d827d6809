// The lines are extmap values, with a | between them. The server has "mid" and "level".
fn agreed(lines: Str, stream: Direction) -> Text {
  attributes = lines.split('|').map(value => Attribute { name: "extmap", value })
  offered = offered_in(attributes) else panic("there's always a line")
  agree(offered, ["mid", "level", "mid"], stream)
    .map(each => "{each.id} {each.uri} {each.direction.name}")
    .join(", ")
}

test agreed {
  "4 mid|2 other|255 level", :recvonly          => "4 mid sendrecv, 255 level sendrecv"
  "1/sendonly level", :sendrecv                 => "1 level recvonly"
  "1/recvonly level", :sendrecv                 => "1 level sendonly"
  "1/recvonly level", :recvonly                 => "1 level inactive"
  "1 level vad=off", :sendrecv                  => ""
  "1 other|1 mid|2 level|3 level", :sendrecv    => "2 level sendrecv"
  "0 mid|256 mid|x mid|1/up mid|mid", :sendrecv => ""
}
