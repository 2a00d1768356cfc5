# Sam scores well, but doesn't isolate the truck again after the blast.
chock_wheels
isolate
check_tyre
check_nuts
check_tyre
check_nuts
blast_siren
take_shelter
check_tyre
check_nuts
check_tyre
check_nuts
pull_dipstick
read_oil
check_hoses
remove_tag
start_engine
sound_horn
test_brakes
test_steering
test_lights
sign_logbook
