; Coin Hop. Run to the pole (|), collect coins (o), bounce on springs (=) and avoid spikes (^).
; coin_hop.stet describes the variables that challenges can read.

buttons = 0
mode = 1
level = 2
x = 3
y = 4
status = 5      ; Lives in bits 0 and 1, and whether the player is in a jump in bit 2.
coins = 6       ; Two decimal digits.
rise = 7        ; How many more steps the player will go up.
clock = 8
held = 9        ; The last frame's buttons.
map = 0x100
screen = 0x600

title = 0
playing = 1
paused = 2
won = 3

row = 81        ; A row of the map is 80 tiles and a line break.
map_size = 648
lives_bits = 3
jumping_bit = 4
left_button = 1
right_button = 2
jump_button = 4
start_button = 8

  call enter_level
frame:
  load a, buttons
  load b, held
  store a, held
  bit_and a, start_button
  bit_and b, start_button
  load c, mode
  if_above a, b
  jump start_pressed
  if_unequal c, playing
  jump draw
  load a, clock             ; The player takes a step on every fourth frame.
  add a, 1
  store a, clock
  bit_and a, 3
  if_unequal a, 0
  jump draw

; During a step, d is x, e is y, and f is where the player's row starts in the map.
  load d, x
  load e, y
  set f, e
  multiply f, row
  load a, buttons
  set b, d
  bit_and a, left_button + right_button
  if_equal a, left_button
  subtract b, 1
  if_equal a, right_button
  add b, 1
  set c, f
  add c, b
  load a, c + map
  if_unequal a, '#'
  set d, b
  add f, d                  ; Now f is the player's own tile.

  load b, rise
  if_equal b, 0
  jump fall
  subtract b, 1
  store b, rise
  if_equal e, 0
  jump touch
  set c, f
  subtract c, row
  load a, c + map
  if_equal a, '#'
  jump touch
  subtract e, 1
  set f, c
  jump touch
fall:
  load a, f + map + row
  if_equal a, '#'
  jump stand
  if_equal a, '='
  jump bounce
  add e, 1
  add f, row
  jump touch
bounce:
  set a, 4
  store a, rise
  jump touch
stand:
  load a, status
  bit_and a, lives_bits
  load b, buttons
  bit_and b, jump_button
  if_equal b, 0
  jump stay
  bit_or a, jumping_bit
  set b, 2
  store b, rise
stay:
  store a, status

touch:
  store d, x
  store e, y
  load a, f + map
  if_equal a, '^'
  jump hurt
  if_equal a, '|'
  jump level_done
  if_unequal a, 'o'
  jump draw
  set a, ' '
  store a, f + map
  load a, coins
  add a, 1
  set b, a
  bit_and b, 15
  if_equal b, 10
  add a, 6
  store a, coins
  jump draw
hurt:
  load a, status
  bit_and a, lives_bits
  subtract a, 1
  store a, status
  if_equal a, 0
  store zero, mode
  call place_player
  jump draw
level_done:
  load a, level
  add a, 1
  set c, won
  if_equal a, 3
  jump set_mode
  store a, level
  call enter_level
  jump draw

start_pressed:
  if_equal c, title
  jump new_game
  add c, 1                  ; Playing becomes paused, paused goes back, and won wraps to the title.
  if_equal c, won
  set c, playing
  bit_and c, 3
  jump set_mode
new_game:
  store zero, level
  store zero, coins
  store zero, clock
  set a, 3
  store a, status
  call enter_level
  set c, playing
set_mode:
  store c, mode

; Copies the 40 columns around the player to the screen.
draw:
  load d, x
  set c, d
  if_below c, 12
  set c, 12
  if_above c, 52
  set c, 52
  subtract c, 12
  subtract d, c
  set b, screen
draw_row:
  set f, b + 40
draw_tile:
  load a, c + map
  store a, b
  add c, 1
  add b, 1
  if_below b, f
  jump draw_tile
  add c, 41
  if_below b, screen + 320
  jump draw_row
  load e, y
  multiply e, 40
  add e, d
  set a, '@'
  store a, e + screen
  wait
  jump frame

enter_level:
  load c, level
  multiply c, map_size
  set b, 0
copy_tile:
  rom a, c
  store a, b + map
  add c, 1
  add b, 1
  if_below b, map_size
  jump copy_tile
place_player:
  set a, 2
  store a, x
  set a, 6
  store a, y
  store zero, rise
  load a, status
  bit_and a, lives_bits
  store a, status
  jump link
