test end_of {
  "\x01AAAAA10–\x01AAAAA11", 16 => "…AAAA10–\x01AAAAA11"
  "A3–x\ty\tZ1", 15             => "…y\tZ1"
  "A–B", 3                      => "A–B"
  "A–B", 1                      => "…"
}
