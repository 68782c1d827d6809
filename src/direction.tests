test answer {
  :sendrecv, :sendrecv => :sendrecv
  :sendrecv, :sendonly => :sendonly
  :sendrecv, :recvonly => :recvonly
  :sendonly, :sendrecv => :recvonly
  :sendonly, :sendonly => :inactive
  :sendonly, :recvonly => :recvonly
  :recvonly, :sendrecv => :sendonly
  :recvonly, :sendonly => :sendonly
  :recvonly, :recvonly => :inactive
}

test "nothing flows if either side is inactive" {
  other = each(Direction.all)
  expect answer(:inactive, other) == :inactive and answer(other, :inactive) == :inactive
}

fn stated(names: Str) -> Direction? { stated_in(names.words().map(name => Attribute { name })) }

test stated {
  ""                  => none
  "rtcp-mux"          => none
  "rtcp-mux sendonly" => some(:sendonly)
  "recvonly"          => some(:recvonly)
  "inactive"          => some(:inactive)
  "sendrecv"          => some(:sendrecv)
  "sendonly sendrecv" => some(:sendonly)
  "sendonly recvonly" => some(:inactive)
}
