// The claims call these two functions, so a slip here would change the claims too.
test is_named {
  "Elm"      => true
  ""         => false
  " \t\n"    => false
  "\u{3000}" => false
}

test is_same_name {
  "Elm Walk", " elm WALK " => true
  "École", "e\u{301}cole"  => true
  "École", "Ecole"         => false
  "Elm", "Elm Walk"        => false
  "Elm", ""                => false
  "", "Elm"                => false
  "", ""                   => false
  " ", " "                 => false
}
