fn today_at(utc: Str) -> Text { "{today(time.parse(utc) else never)}" }

test today_at {
  "2027-03-01T04:59:59.999Z" => "2027-02-28"
  "2027-03-01T05:00:00Z"     => "2027-03-01"
  "2027-03-01T12:00:00Z"     => "2027-03-01"
  "2028-01-01T00:00:00Z"     => "2027-12-31"
}
