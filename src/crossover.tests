test find {
  []                                       => none
  [:faster]                                => none
  [none, :slower, :even, :faster, :faster] => 3
  [:faster, :faster]                       => 0
  [:faster, none, none, :faster]           => 0
  [:faster, :slower, :faster]              => none
  [:faster, :even]                         => none
  [:noisy, :faster, :noisy, :faster]       => 1
  [:faster, :faster, :noisy, :noisy]       => none
  [:faster, :faster, :faster, :noisy]      => 0
  [:slower, :noisy]                        => none
}

test first_unbeaten_win {
  []                                       => none
  [none, :slower, :even, :faster, :faster] => 3
  [:faster, :faster]                       => 0
  [:faster, :slower, :faster]              => 2
  [:faster, :even]                         => none
  [:noisy, :faster, :noisy, :faster]       => 1
  [:slower, :noisy]                        => none
}
