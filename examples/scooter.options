market_eu market_uk market_us market_jp
motor_250w motor_350w motor_500w motor_750w
frame_city frame_folding frame_cargo frame_trail
color_black color_white color_red color_teal color_sand
battery_small battery_medium battery_large second_battery
disc_brakes suspension turn_signals seat basket rack bell mirror gps alarm phone_mount fast_charger
controller_15a controller_20a controller_25a controller_35a
deck_city deck_folding deck_cargo deck_trail
plug_eu plug_uk plug_us plug_jp
mudguards heated_grips cable_lock tubeless_tires
