// The claims call these two functions, so a slip here would change the claims too.
test is_named {
  "Elm"      => true
  ""         => false
  " \t\n"    => false
  "\u{3000}" => false
}

test is_same_name {
  "Elm Walk", " elm WALK "       => true
  "École", "e\u{301}cole"        => true
  "Elm Walk", "Elm \u{a0}Walk"   => true
  "Elm Walk", "ElmWalk"          => false
  "Elm Walk", "Elm \u{200b}Walk" => false
  "Işık", "IŞIK"                 => false
  "École", "Ecole"               => false
  "Elm", "Elm Walk"              => false
  "Elm", ""                      => false
  "", "Elm"                      => false
  "", ""                         => false
  " ", " "                       => false
}
