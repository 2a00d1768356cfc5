# An illustration of the language, and not a real site's checklist.
procedure "Wheel check"
pass 70%

list wheel { front, middle, rear }

step isolate     "Isolate and tag"    critical
step jack        "Jack it up"         for wheel critical
step check       "Check the bearing"  for wheel marks 2
step lower       "Lower it"           for wheel
step remove_tag  "Remove the tag"
step shelter     "Go to the shelter"  critical

event siren

do {
  during {
    isolate
    for each wheel { jack, check, lower }
    remove_tag
  } on siren { shelter } then redo {
    isolate
    for each unfinished wheel { jack, check }
  }
}
