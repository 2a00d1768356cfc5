# An illustration of the language, and not a real site's checklist.
procedure "Haul truck pre-start inspection"
pass 75%

step chock_wheels    "Chock the wheels"          critical
step isolate         "Isolate and tag"           critical marks 3
step check_tyre      "Check a tyre"              marks 2
step check_nuts      "Check its wheel nuts"      marks 2
step pull_dipstick   "Pull the dipstick"
step read_oil        "Read the oil level"
step check_coolant   "Check the coolant"
step check_hoses     "Look for hydraulic leaks"  marks 2
step remove_guard    "Remove the fan guard"
step check_belt      "Check the fan belt"
step refit_guard     "Refit the fan guard"       critical
step remove_tag      "Remove the tag"
step sound_horn      "Sound the horn"
step start_engine    "Start the engine"
step test_brakes     "Test the service brakes"   critical marks 3
step test_steering   "Test the steering"         marks 2
step test_lights     "Test the lights"
step sign_logbook    "Sign the logbook"
step submit_form     "Submit the tablet form"
step take_shelter    "Go to the shelter"         critical
step answer_radio    "Answer the radio"

event blast_siren
event radio_call

do {
  chock_wheels

  # Anyone may have touched the truck while the trainee was sheltering.
  during {
    isolate
    interleave {
      repeat 4 { any order { check_tyre, check_nuts } }
      in order { pull_dipstick, read_oil }
      check_coolant
      check_hoses
    }
    optional { remove_guard, check_belt, refit_guard }
    remove_tag
  } on blast_siren { take_shelter } then redo { isolate }

  # A distracted driver starts the cab tests again.
  sound_horn, start_engine
  during {
    any order { test_brakes, test_steering, test_lights }
  } on radio_call { answer_radio } then restart

  one of { sign_logbook, submit_form }
}
