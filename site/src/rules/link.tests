test read_link {
  "/"                                    => :absent
  "/?"                                   => :absent
  "/?from=chat"                          => :absent
  "/?night_shift=7&shifts=8&from=shift"  => :absent
  "/#top?shift=7"                        => :absent
  "/?shift=1"                            => :to(1)
  "/?shift=999999"                       => :to(999_999)
  "/?shift=0000000000000000000000000007" => :to(7)
  "/?from=chat&shift=0042#top"           => :to(42)
  "/?x=%E0%zz&shift=7&from=?"            => :to(7)
  "/?shift=7&shift=8"                    => :to(7)
  "/?shift"                              => :bad
  "/?shift=#7"                           => :bad
  "/?shift=000"                          => :bad
  "/?shift=1000000"                      => :bad
  "/?shift=18446744073709551623"         => :bad
  "/?shift=+7"                           => :bad
  "/?shift=%2B7"                         => :bad
  "/?shift=7%20"                         => :bad
  "/?shift=1e3"                          => :bad
  "/?shift=1,000"                        => :bad
  "/?shift=1_000"                        => :bad
  "/?shift=٧"                            => :bad
}

expect page_of(each("/a/b", "/a/b?shift=7#top", "/a/b#top?x", "/a/b?x?y")) == "/a/b"

expect link_to("https://a.test:81/b?from=chat&shift=07#top", 42) == "https://a.test:81/b?shift=42"
