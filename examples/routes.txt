route litho
  steps clean coat expose develop inspect etch

  # The first limit overlaps the other two.
  limit surface from clean to etch within 12h waivable 2h
  limit resist from coat to expose within 2h waivable 30m
  limit image from expose to develop within 1h

  loop recoat via strip back-to coat until etch repairs resist,image allowed 1
