// The claims call `is_named` and `is_same_name`, so a slip here would change the claims too.
test is_named {
  "Elm"      => true
  ""         => false
  " \t\n"    => false
  "\u{3000}" => false
}

test is_same_name {
  "Elm Walk", " elm WALK "       => true
  "École", "e\u{301}cole"        => true
  "Elm Walk", "Elm \u{a0}Walk"   => true
  "Elm Walk", "ElmWalk"          => false
  "Elm Walk", "Elm \u{200b}Walk" => false
  "Işık", "IŞIK"                 => false
  "École", "Ecole"               => false
  "Elm", "Elm Walk"              => false
  "Elm", ""                      => false
  "", "Elm"                      => false
  "", ""                         => false
  " ", " "                       => false
}

test "a set has just the names that are the same as one that was added" {
  spellings = ["", " ", "Elm Walk", " elm \u{a0}WALK", "ElmWalk"]
  (added, sought) = (spellings[each(0..5)], spellings[each(0..5)])
  var set = NameSet()
  set.add(added)
  expect set.has(sought) == is_same_name(added, sought)
  expect set.is_empty() == not is_named(added)
}
