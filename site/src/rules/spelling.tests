test tidy {
  ""                       => ""
  " "                      => ""
  "Cape Town"              => "Cape Town"
  " Cape Town"             => "Cape Town"
  "Cape Town "             => "Cape Town"
  "Cape  Town"             => "Cape Town"
  "Cape\tTown"             => "Cape Town"
  "Cape\u{a0}\u{200b}Town" => "Cape Town"
  "Kôkstad  Oos"           => "Kôkstad Oos"
}
