fn size_found(text: Str) -> Int? {
  pattern_at(tokens.tokenize(text), 0, pattern_list("a/an novice, gain … skills"))
}

test size_found {
  "a novice at Go"                 => 2
  "an utter and total novice"      => 5
  "a French novice"                => none
  "a complete"                     => none
  "gain skills"                    => 2
  "gain more Apache Kafka skills"  => 5
  "gain from skills"               => none
  "gain trust, skills"             => none
  "gain one two three four skills" => none
}
