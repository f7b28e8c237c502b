# A scooter has one of each of these.
one_of(market_eu, market_uk, market_us, market_jp)
one_of(motor_250w, motor_350w, motor_500w, motor_750w)
one_of(frame_city, frame_folding, frame_cargo, frame_trail)
one_of(color_black, color_white, color_red, color_teal, color_sand)
one_of(battery_small, battery_medium, battery_large)

# Parts that go together.
plug_eu iff market_eu
plug_uk iff market_uk
plug_us iff market_us
plug_jp iff market_jp
controller_15a iff motor_250w
controller_20a iff motor_350w
controller_25a iff motor_500w
controller_35a iff motor_750w
deck_city iff frame_city
deck_folding iff frame_folding
deck_cargo iff frame_cargo
deck_trail iff frame_trail

# Engineering.
motor_750w requires battery_large and disc_brakes
motor_500w excludes battery_small
frame_trail requires suspension and tubeless_tires
frame_folding excludes second_battery or seat or motor_750w
alarm requires gps
at_most_one(basket, phone_mount)

# Markets.
market_eu or market_uk excludes motor_750w
market_jp requires turn_signals and mirror and (motor_250w or motor_350w)
market_eu requires bell
