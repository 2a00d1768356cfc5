# Alex mixes the checks, and is interrupted twice.
chock_wheels
isolate
check_tyre
check_nuts
pull_dipstick
check_nuts
check_tyre
read_oil
blast_siren
take_shelter
isolate
check_tyre
check_nuts
check_hoses
check_tyre
check_nuts
check_coolant
remove_tag
sound_horn
start_engine
test_lights
radio_call
answer_radio
test_brakes
test_lights
test_steering
submit_form
